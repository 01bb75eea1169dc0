// The shelf of sealed jars.
import ../rules/honey { Jar, fill_jars }
import ../session
import ./jar { JarPicture }
import ./jar_story { JarStory }

pub view Shelf() {
  var taken_down: Jar? = none

  // When the summer ends, the open jars are sealed however little they hold.
  live jars = fill_jars(session.poured).filter(jar => jar.is_full() or session.is_over)

  // The jar may have gone, if another tab has taken back a pouring or begun a new summer.
  task forget_cleared_jar {
    restart on @jars

    if @taken_down is some(jar) and not @jars.has(jar) { @taken_down = none }
  }

  <section id="shelf" aria-label="The shelf" class.is-grand={session.is_over}>
    if @jars.is_empty() { <p>"Your honey will stand here, a jar at a time."</p> }
    for i, jar in @jars key i {
      <button
        class="plain"
        aria-label="Jar {i + 1}: {jar.name()}, {jar.price()} coins"
        data-tip={jar.name()}
        on.click={@taken_down = jar}
      >
        <JarPicture class="glass" jar={jar}/>
        <span>"{jar.price()}"</span>
      </button>
    }
  </section>

  // This can be drawn before that task has run, and a jar that's gone has no rolls to list.
  if @taken_down is some(jar) and @jars.has(jar) {
    <JarStory jar={jar} rolls={session.game.rolls} on.close={@taken_down = none}/>
  }
}
