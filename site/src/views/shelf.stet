// The shelf of sealed jars.
import ../rules/honey { Jar, fill_jars }
import ../session
import ./jar { JarPicture, name_of }
import ./jar_story { JarStory }

pub view Shelf() {
  var taken_down: Jar? = none

  // The last jar of the summer is sealed however little it holds.
  live jars = fill_jars(session.poured).filter(jar => jar.is_full() or session.is_over)

  <section id="shelf" aria-label="The shelf" class.is-grand={session.is_over}>
    if @jars.is_empty() { <p>"Your honey will stand here, a jar at a time."</p> }
    for i, jar in @jars key i {
      <button
        class="plain"
        aria-label="Jar {i + 1}: {name_of(jar)}, {jar.price()} coins"
        data-tip={name_of(jar)}
        on.click={@taken_down = jar}
      >
        <JarPicture class="glass" jar={jar}/>
        <span>"{jar.price()}"</span>
      </button>
    }
  </section>

  // The jar may have gone, if a new summer was begun in another tab.
  if @taken_down is some(jar) and @jars.has(jar) {
    <JarStory jar={jar} rolls={session.game.rolls} on.close={@taken_down = none}/>
  }
}
