// Beginning another summer, by choice or from a friend's link.
import browser
import router
import widgets/dialog
import widgets/toasts
import ../diary
import ../rules/meadow { Summer }
import ../session

var proposed: Summer? = none

pub fn propose() { @proposed = diary.random_summer() }

// A link never replaces a readable save without asking, unless it's sound and no bees were sent.
pub fn follow_link() {
  number = router.query("summer") else return
  router.replace("/")
  summer = Summer.of(number.to_int() else 0) else {
    toasts.show("That link doesn’t name a summer.")
    return
  }

  if not diary.has_game and session.begin(summer) { return }
  if summer != session.game.summer() { @proposed = summer }
}

pub action copy_link() {
  skip if running

  summer = session.game.summer()
  if await Clipboard.write("{window.location.origin}/?summer={summer}") {
    toasts.show("The link is copied. Whoever opens it will meet the same dice.")
  } else {
    toasts.show("The link couldn’t be copied. Tell your friend to begin summer no. {summer}.")
  }
}

pub view NewSummerDialog() {
  if @proposed is some(summer) { <Chooser suggestion={summer}/> }
}

view Chooser(suggestion: Summer) {
  var choice: Summer? = suggestion

  // A stray Enter or space mustn't clear a game, even one that another tab plays while this is
  // open.
  task prefer_canceling {
    run while diary.has_game

    Window.focus("cancel-summer")
  }

  fn begin() {
    if session.begin(@choice else return) {
      @proposed = none
    } else {
      toasts.show("The game has moved on in another tab, so nothing was cleared.")
    }
  }

  <dialog.Dialog
    aria-label="A new summer"
    aria-describedby="what-is-cleared"
    on.close={@proposed = none}
  >
    <h2>"A new summer"</h2>
    <form on.submit={begin()}>
      <label>
        "Summer number"
        <input inputmode="numeric" value={edit @choice}/>
        <small>"From 1 to 99999. The same number always has the same blooms."</small>
      </label>
      if diary.has_game {
        <p id="what-is-cleared">"This clears the shelf from summer no. {session.game.summer()}."</p>
      }
      <footer>
        <button id="cancel-summer" type="button" on.click={@proposed = none}>"Cancel"</button>
        <button class="primary" disabled={@choice is none}>"Begin"</button>
      </footer>
    </form>
  </dialog.Dialog>
}
