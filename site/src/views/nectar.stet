// The nectar that's waiting, the choice of a jar for each flower's, and what would come of it.
import ../rules/calendar { week_count }
import ../rules/flowers { Flower }
import ../rules/honey { Side, count_drops, earnings, open_jar }
import ../rules/pouring { flowers_in, jars_after, pour_out, side_for }
import ../session
import ./clicks { is_deliberate }
import ./jar { Shares }
import ./swatch { FlowerName }

pub view Nectar() {
  live game = session.game
  live after = @game.drops + pour_out(@game.waiting, session.pouring, @game.drops)

  // The last pouring of the summer seals the open jars too.
  live sealed = jars_after(@game.waiting, session.pouring, @game.drops)
    .filter(jar => jar.is_full() or @game.weeks_flown == week_count)

  <section id="nectar" class="panel">
    <h2 tabindex="-1" autofocus>"Waiting nectar " <small>"Choose a jar for each."</small></h2>
    <ul id="choices" class="choices">
      for flower in flowers_in(@game.waiting) { <Choice flower={flower}/> }
    </ul>
    <div class="preview">
      for side in Side.all {
        jar = open_jar(@after, side)
        <div id="preview-{side.name}">
          <p>"{side.title} would hold " <b>{jar.drops.size}</b></p>
          <Shares jar={jar}/>
        </div>
      }
    </div>
    <div id="seals">
      if @sealed.is_empty() { <p>"Nothing would be sealed."</p> }
      for i, jar in @sealed key i {
        <p>"Would seal " <b>{jar.name()}</b> " at {jar.price()} coins."</p>
      }
    </div>
    <footer>
      <button class="primary" on.click={if is_deliberate(event) { session.pour() }}>
        "Pour"
      </button>
      <p id="coins-after" role="status">
        <b>{earnings(@after).with_commas()}</b> " coins afterwards"
      </p>
    </footer>
  </section>
}

view Choice(flower: Flower) {
  live faces = session.latest_rolls.filter(roll => roll.flower == flower).map(roll => "{roll.face}")

  <li>
    <div>
      <div class="load">
        <FlowerName flower={flower}/>
        " "
        <b>{count_drops(session.game.waiting, flower).with_noun("drop", "drops")}</b>
      </div>
      <small>"Rolled {@faces.join(", ")}"</small>
    </div>
    <div class="segmented" role="group" aria-label="The jar for {flower.title}">
      for side in Side.all {
        <button
          aria-label="{flower.title} {side.name}"
          aria-pressed={side == side_for(session.pouring, flower)}
          on.click={if is_deliberate(event) { session.choose_jar(flower, side) }}
        >
          {side.title}
        </button>
      }
    </div>
  </li>
}
