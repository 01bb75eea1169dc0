// The two jars that are being filled, and what it would take to raise each one's grade.
import ../rules/honey { Grade, Jar, Side, count_drops, jar_size, open_jar }
import ../session
import ./jar { Cells, JarPicture, Shares }

pub view OpenJars() {
  <div id="open-jars" class="panel">
    for side in Side.all { <OpenJar side={side}/> }
  </div>
}

view OpenJar(side: Side) {
  live jar = open_jar(session.poured, side)
  live stream = if session.falling_drop?.side == side { session.falling_drop?.flower } else { none }

  <section id="jar-{side.name}">
    <h2>"{side.title} jar " <small>"{@jar.drops.size} of {jar_size}"</small></h2>
    <div class="contents">
      <JarPicture class="glass" jar={@jar} is_sealed={false} stream={@stream}/>
      <Shares jar={@jar}/>
    </div>
    <Cells jar={@jar}/>
    <p>{prospect(@jar)}</p>
  </section>
}

fn prospect(jar: Jar) -> Text {
  leader = jar.leader() else return "{Grade.varietal.least_drops} drops from one flower pay extra."
  room = jar_size - jar.drops.size
  for grade in Grade.all {
    needed = grade.least_drops - count_drops(jar.drops, leader)
    if 0 < needed <= room {
      return "{needed} more {leader.title} for {grade.coins_a_drop} coins a drop."
    }
  }

  "This one pays {jar.grade().coins_a_drop} coins a drop."
}
