// The rules, in brief for the first week and in full for whoever asks.
import widgets/dialog
import widgets/shortcuts
import ../keys
import ../rules/honey { Grade, jar_size }

pub view Primer() {
  <ol class="primer">
    <li><b>"Each patch hides a die."</b>" Every bee you send there rolls it for nectar."</li>
    <li><b>"Blooms come and go,"</b>" and the faces rise and fade with them."</li>
    <li><b>"Crowds cost."</b>" A bee loses a drop for each one ahead of her."</li>
    <li><b>"Purer honey pays more,"</b>" up to double, so choose a jar for each flower."</li>
  </ol>
}

pub view Help(on.close) {
  <dialog.Dialog class="help" aria-label="How to play" on.close={on.close()}>
    <h2 tabindex="-1" autofocus>"How to play"</h2>
    <p>
      "Earn all you can in twenty weeks. Each week, click a patch once for each bee that’s to go there, and send them. Then pour what they bring."
    </p>
    <p>
      <b>"The dice. "</b>
      "Each patch has a secret die, with up to 9 pips on each face. They rise as its flower blooms, "
      "and then fade. Every flower has its season, and some have a second, weaker one. "
      "It’s all fixed before you begin."
    </p>
    <p>
      <b>"Crowding. "</b>
      "Each bee rolls once, and brings home a drop for each pip. The second bee at a patch loses 1, "
      "the third loses 2, and so on. Lost pips are drawn hollow."
    </p>
    <p>
      <b>"Jars. "</b>
      "A jar holds {jar_size} drops, and each drop sells for {Grade.blend.coins_a_drop} coins. "
      "That rises to {terms(:varietal)} from one flower, and to {terms(:prize)}."
    </p>
    <p>
      <b>"Pouring. "</b>
      "You have two open jars, left and right. Nectar earns nothing until you choose a jar for each "
      "flower and press Pour, which ends the week. The left is poured before the right. On each side "
      "the jar’s leading flower goes first, and then the larger parties of bees. A full jar goes to "
      "the shelf, and the overflow begins another. After week 20, the open jars are shelved too."
    </p>
    <p>
      <b>"Taking back. "</b>
      "Until you send more bees, Take back undoes your latest pouring, and its nectar waits to be "
      "poured again. It costs nothing, however often you do it."
    </p>
    <p>
      <b>"The scout. "</b>
      "She knows only the rolls that you’ve seen. The signs and the flowers show her estimates, "
      "and mist gathers as her news grows old. She takes no notice of trends, so you can beat her. "
      "She also suggests a pouring, by the best price that each jar could still reach."
    </p>
    <shortcuts.Sheet class="keys" commands={keys.commands}/>
    <footer><button class="primary" on.click={on.close()}>"Close"</button></footer>
  </dialog.Dialog>
}

fn terms(grade: Grade) -> Text { "{grade.coins_a_drop} if at least {grade.least_drops} are" }
