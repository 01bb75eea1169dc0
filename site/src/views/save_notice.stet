// Tells the keeper when the saved game couldn't all be used. It's in the page's flow, so that it
// covers none of the controls.
import ../diary { Loss }

pub view SaveNotice() {
  if diary.loss is some(loss) {
    <div id="save-notice" class="alert warning">
      <p role="alert">{explain(loss)}</p>
      <button class="small" on.click={diary.dismiss_loss()}>"Dismiss"</button>
    </div>
  }
}

fn explain(loss: Loss) -> Text {
  match loss {
    :whole(true) => "Your saved game couldn’t be read, so this is a new summer."
    :whole(false) => "Your saved game couldn’t be read."
    :part(some(week)) => "Part of your saved game couldn’t be used. It resumes at week {week + 1}."
    :part(none) => "Part of your saved game couldn’t be used."
  }
}
