// The shelf of sealed jars.
import ../rules/honey { fill_jars }
import ../session
import ./jar { JarPicture, name_of }

pub view Shelf() {
  // The last jar of the summer is sealed however little it holds.
  live jars = fill_jars(session.poured).filter(jar => jar.is_full() or session.is_over)

  <section id="shelf" aria-label="The shelf" class.is-grand={session.is_over}>
    if @jars.is_empty() { <p>"Your honey will stand here, a jar at a time."</p> }
    for i, jar in @jars key i {
      <button class="plain" aria-label="Jar {i + 1}: {name_of(jar)}, {jar.price()} coins">
        <JarPicture class="glass" jar={jar}/>
        <span>"{jar.price()}"</span>
      </button>
    }
  </section>
}
