// The buttons that play a week.
import ../session

pub view Controls() {
  <div class="controls">
    <p role="status">{prompt()}</p>
    <button disabled={session.game.weeks_played == 0} on.click={session.repeat_last_week()}>
      "Same again"
    </button>
    <button disabled={session.plan.is_empty()} on.click={session.recall_all()}>"Clear"</button>
    <button class="primary" disabled={session.idle_bees > 0} on.click={session.send_bees()}>
      "Send the bees"
    </button>
  </div>
}

fn prompt() -> Text {
  match session.idle_bees {
    0 => "All {session.workers} bees are placed."
    1 => "Choose a patch for 1 more bee."
    idle if idle == session.workers => "Choose patches for your {idle} bees."
    idle => "Choose patches for {idle} more bees."
  }
}
