// What the summer earned, beside what two other keepers would have earned from the same dice.
import ../rules/game { Ending }
import ../rules/hindsight { informed_earnings, scouts_earnings }
import ../rules/honey { earnings, fill_jars }
import ./new_summer
import ./take_back { TakeBack }

pub view Takings(ending: Ending) {
  live coins = earnings(ending.drops)
  live scouts = scouts_earnings(ending.meadow)
  live informed = informed_earnings(ending.meadow)
  live most = max(@coins, max(@scouts, @informed))

  <section id="takings">
    <div>
      <h2 tabindex="-1" autofocus>
        "{fill_jars(ending.drops).size.with_noun("jar", "jars")} from summer no. {ending.meadow.summer}"
      </h2>
      <p>
        "{verdict(@coins, @scouts, @informed)} Pick up any jar to see where its drops came from."
      </p>
      <div class="row">
        <button class="primary" on.click={new_summer.propose()}>"Play another summer"</button>
        <button on.click={new_summer.copy_link()}>"Challenge a friend"</button>
        <TakeBack/>
      </div>
    </div>
    <dl>
      <Bar label="You" coins={@coins} most={@most}/>
      <Bar label="The scout on her own" coins={@scouts} most={@most}/>
      <Bar label="A keeper who knew the dice" coins={@informed} most={@most}/>
    </dl>
  </section>
}

view Bar(label: Str, coins: Int, most: Int) {
  <dt>{label}</dt>
  <dd>
    <span class="bar" style.width="{70 * coins / max(most, 1)}%"></span>
    {coins.with_commas()}
  </dd>
}

fn verdict(coins: Int, scouts: Int, informed: Int) -> Text {
  gap = (coins - scouts).abs().with_noun("coin", "coins")
  if coins > max(scouts, informed) { return "You beat even the keeper who knew the dice!" }
  if coins > scouts { return "You beat the scout by {gap}." }
  if coins == scouts { "You and the scout came out even." } else { "The scout beat you by {gap}." }
}
