// The title, the date and the purse.
import icons { Icon }
import ../rules/calendar { month_of, week_count }
import ../session
import ./help { Help }
import ./new_summer

pub view Masthead() {
  var shows_help = false

  <header>
    <h1>"A Summer of Unknown Flowers"</h1>
    <p id="date">
      if session.game.week() is some(week) {
        <b>"Week {week + 1}"</b> " of {week_count} · {month_of(week)}"
      } else {
        <b>"Summer’s end"</b>
      }
    </p>
    <p id="coins"><b>{session.coins.with_commas()}</b> " coins"</p>
    <nav aria-label="Game">
      <button class="small" on.click={@shows_help = true} aria-label="How to play">
        <Icon name={icons.book_open}/><span class="wide-only">"How to play"</span>
      </button>
      <button class="small" on.click={new_summer.propose()} aria-label="New summer">
        <Icon name={icons.dices}/><span class="wide-only">"New summer"</span>
      </button>
    </nav>
  </header>
  if @shows_help { <Help on.close={@shows_help = false}/> }
}
