// The saved game. Whoever can play a week could try one out and learn the dice, so package.stet
// lets no other file of the page do that. This one only plays the weeks that are in the diary.
import json { Json }
import storage
import ./rules/game { Game, Plan }
import ./rules/meadow { Summer }
import ./session

data Diary { summer: Summer, plans: List<Plan> = [] }
Diary is Json

var first_summer = random_summer()

live slot =
  storage.slot("diary", Diary { summer: @first_summer }, on.outside_change: session.set_plan([]))

pub live game = Game.replay(@slot.value.summer, @slot.value.plans)
live played_plans: List<Plan> = @slot.value.plans[..@game.weeks_played]
pub live latest_plan: Plan = @played_plans.last() else []

pub fn before_latest_week() -> Game {
  Game.replay(@slot.value.summer, @played_plans[..max(0, @played_plans.size - 1)])
}

pub fn random_summer() -> Summer { 1 + Random.below(99_999) }

pub fn begin(summer: Summer) -> Bool { save(Diary { summer }) }

pub fn record_week(plan: Plan) -> Bool {
  save(Diary { summer: @slot.value.summer, plans: @played_plans + [plan] })
}

// A tab that was frozen may have missed another's saves. Then this returns false, and the game
// catches up with what was saved.
fn save(wanted: Diary) -> Bool {
  shown = copy @slot.value
  @slot.change(saved => {
    if saved != shown { return false }
    saved = wanted
    true
  })
}
