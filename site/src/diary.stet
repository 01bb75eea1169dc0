// The saved game. Whoever can play a week could try one out and learn the dice, so package.stet
// lets no other file of the page do that. This one only plays the weeks that are in the diary.
import json { Json }
import storage
import ./rules/calendar { Week, week_count }
import ./rules/flowers { Flower }
import ./rules/game { Game, Plan }
import ./rules/meadow { Summer }
import ./rules/pouring { Pouring }
import ./session

data Diary { summer: Summer, plans: List<Plan> = [] }
Diary is Json

const all_left = List.filled(week_count, Pouring())

var first_summer = random_summer()

live slot =
  storage.slot("diary", Diary { summer: @first_summer }, on.outside_change: session.set_plan([]))

pub live game = Game.replay(@slot.value.summer, @slot.value.plans, all_left)
live played_plans: List<Plan> = @slot.value.plans[..@game.weeks_played]
pub live latest_plan: Plan = @played_plans.last() else []

pub fn before_latest_week() -> Game {
  Game.replay(@slot.value.summer, @played_plans[..max(0, @played_plans.size - 1)], all_left)
}

pub fn random_summer() -> Summer { 1 + Random.below(99_999) }

pub fn begin(summer: Summer) -> Bool { save(Diary { summer }) }

pub fn record_week(plan: Plan) -> Bool {
  save(Diary { summer: @slot.value.summer, plans: @played_plans + [plan] })
}

// A tab that was frozen may have missed another's saves. Then this returns false, and the game
// catches up with what was saved.
fn save(wanted: Diary) -> Bool {
  is_news = look_for_loss()
  shown = copy @slot.value
  is_accepted = @slot.change(saved => {
    if saved != shown { return false }
    saved = wanted
    true
  })

  // A save ends the notice, unless the keeper has had no chance to read it.
  if is_news { @seen_text = saved_text() } else { _ = look_for_loss() }
  is_accepted
}

// What couldn't be used of a saved game. A tab that already has a game keeps it when the save turns
// unreadable, and a summer that's over has no week to resume at.
pub type Loss = whole(is_new_summer: Bool) | part(resumes_at: Week?)

// The loss that the keeper is being told of, and the saved text that was last looked at for one.
pub var loss: Loss? = none
var seen_text: Text? = none

// The slot doesn't report another tab's save if it can't read it.
live other_tabs = storage.watch("diary", on.outside_change: _ = look_for_loss())

// A friend's link may save a new summer as the page opens. This waits, so that the loss is still
// news to that save.
task look_on_opening {
  await next_draw()
  _ = look_for_loss()
}

pub fn dismiss_loss() { @loss = none }

fn saved_text() -> Text? { Storage.get(:local, "diary") }

// Returns false, and leaves the notice as it is, if the saved text hasn't changed.
fn look_for_loss() -> Bool {
  text = saved_text()
  if text == @seen_text { return false }

  @seen_text = text
  @loss = if text is some(found) { loss_in(found) } else { none }
  true
}

fn loss_in(text: Str) -> Loss? {
  saved = json.try_decode<Diary>(text) else return :whole(is_new_summer: @slot.found is none)
  resumed = Game.replay(saved.summer, saved.plans, all_left)

  // An unknown field is skipped, so if the word "plans" is damaged, its weeks aren't read at all.
  has_unread_weeks = saved.plans.is_empty() and Flower.all.any(flower => text.contains(flower.name))
  if resumed.weeks_played == saved.plans.size and not has_unread_weeks { return none }
  :part(resumed.week())
}
