// The game that's on the screen, and the bees that have been placed for the coming week.
import json { Json }
import storage
import ./rules/calendar { workers_in }
import ./rules/flowers { Flower }
import ./rules/game { Game, Plan }
import ./rules/honey { earnings }
import ./rules/meadow { Summer }
import ./rules/scout

data Diary { summer: Summer, plans: List<Plan> = [] }
Diary is Json

var first_summer = random_summer()
live diary = storage.slot("diary", Diary { summer: @first_summer }, on.outside_change: recall_all())

pub var plan: Plan = []

pub live game = Game.replay(@diary.value.summer, @diary.value.plans)
pub live readings = scout.read_patches(@game.rolls, @game.weeks_played)
pub live coins = earnings(@game.drops)
pub live workers = @game.week().map(week => workers_in(week)) else 0
pub live idle_bees = @workers - @plan.size

pub fn random_summer() -> Summer { 1 + Random.below(99_999) }

pub fn place_bee(flower: Flower) {
  if @idle_bees > 0 { @plan.push(flower) }
}

pub fn recall_bee(flower: Flower) {
  at = @plan.find_last_where(other => other == flower) else return
  _ = @plan.remove(at)
}

pub fn recall_all() { @plan = [] }

// If the colony has shrunk, the bee that was placed last is left out.
pub fn repeat_last_week() {
  @plan = @diary.value.plans.get(@game.weeks_played - 1) else return
  @plan.truncate(@workers)
}

pub fn send_bees() {
  week = @game.week() else return
  if @idle_bees > 0 { return }

  @diary.set(Diary { summer: @game.meadow.summer, plans: @diary.value.plans[..week] + [@plan] })
  recall_all()
}
