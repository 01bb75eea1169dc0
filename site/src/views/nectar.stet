// The nectar that's waiting, and the choice of a jar for each flower's.
import ../rules/flowers { Flower }
import ../rules/honey { Side }
import ../rules/pouring { drops_from, flowers_in, side_for }
import ../session
import ./swatch { FlowerName }

pub view Nectar() {
  <section id="nectar" class="panel" aria-label="The waiting nectar">
    <ul class="choices">
      for flower in flowers_in(session.game.waiting) { <Choice flower={flower}/> }
    </ul>
    <footer>
      <button class="primary" on.click={session.pour()}>"Pour"</button>
    </footer>
  </section>
}

view Choice(flower: Flower) {
  <li>
    <span class="load">
      <FlowerName flower={flower}/>
      " "
      <b>{drops_from(session.game.waiting, flower).with_noun("drop", "drops")}</b>
    </span>
    <div class="segmented" role="group" aria-label="The jar for {flower.title}">
      for side in Side.all {
        <button
          aria-label="{flower.title} {side.name}"
          aria-pressed={side == side_for(session.sent_right, flower)}
          on.click={session.choose_jar(flower, side)}
        >
          {side.title}
        </button>
      }
    </div>
  </li>
}
