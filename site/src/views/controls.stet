// The buttons that play a week.
import ../session
import ./take_back { TakeBack }

pub view Controls() {
  <div class="controls" class.is-resting={session.is_waiting}>
    <p role="status">{prompt()}</p>
    <button disabled={not session.can_repeat} on.click={session.repeat_last_week()}>
      "Same again"
    </button>
    <button disabled={session.plan.is_empty()} on.click={session.clear_bees()}>"Clear"</button>
    <TakeBack/>
    <button class="primary" disabled={not session.is_ready} on.click={session.send_bees()}>
      "Send the bees"
    </button>
  </div>
}

fn prompt() -> Text {
  if session.is_rolling { return "The bees are rolling…" }
  if session.is_waiting { return "{harvest()}Choose a jar for each flower, and pour." }
  if session.workers == 0 { return "{harvest()}That was the last flight." }

  match session.idle_bees {
    0 => "All {session.workers} bees are placed."
    1 => "Choose a patch for 1 more bee."
    idle if idle == session.workers => "{harvest()}Choose patches for your {idle} bees."
    idle => "Choose patches for {idle} more bees."
  }
}

fn harvest() -> Text {
  if session.latest_rolls.is_empty() { return "" }
  kept = session.latest_rolls.sum(roll => roll.nectar())
  lost = session.latest_rolls.sum(roll => roll.face - roll.nectar())
  crowding: Text = if lost > 0 { ", {lost} lost to crowding" } else { "" }
  "{kept.with_noun("drop", "drops")} gathered{crowding}. "
}
