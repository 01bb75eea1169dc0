// The jar that's being filled, and what it would take to raise its grade.
import ../rules/honey { Grade, Jar, jar_size, open_jar }
import ../session
import ./jar { JarPicture, Recipe }

pub view OpenJar() {
  live jar = open_jar(session.poured, :left)

  <section id="open-jar" class="panel">
    <JarPicture class="glass" jar={@jar} is_sealed={false}/>
    <div>
      <h2>"The open jar " <small>"{@jar.drops.size} of {jar_size}"</small></h2>
      <p>{prospect(@jar)}</p>
      <Recipe jar={@jar}/>
    </div>
  </section>
}

fn prospect(jar: Jar) -> Text {
  leader = jar.leader() else return "{Grade.varietal.least_drops} drops from one flower pay extra."
  room = jar_size - jar.drops.size
  for grade in Grade.all {
    needed = grade.least_drops - jar.drops_of(leader)
    if 0 < needed <= room {
      return "{needed} more {leader.title} for {grade.coins_a_drop} coins a drop."
    }
  }

  "This one pays {jar.grade().coins_a_drop} coins a drop."
}
