// The game that's on the screen, and the bees that have been placed for the coming week.
import ./diary
import ./rules/calendar { workers_in }
import ./rules/flowers { Flower }
import ./rules/game { Plan }
import ./rules/honey { Drop, earnings }
import ./rules/meadow { Summer }
import ./rules/scout

const rolling_time = 900ms
const time_a_drop = 45ms

// A week is settled and saved as soon as the bees are sent. The stages only delay showing it, so
// they can be cut short at any moment.
type Stage = planning | rolling(since: Moment) | pouring(drops_to_come: Int)

var stage = Stage.planning
pub var plan: Plan = []

pub live is_rolling = @stage is :rolling(_)
pub live game = if @is_rolling { diary.before_latest_week() } else { diary.game }
pub live latest_rolls = diary.game.rolls.filter(roll => roll.week == diary.game.weeks_played - 1)
pub live readings = scout.read_patches(@game.rolls, @game.weeks_played)
pub live ending = if @stage is :planning { @game.ending() } else { none }
pub live is_over = @ending is not none

live drops_to_come = if @stage is :pouring(count) { count } else { 0 }
pub live poured: List<Drop> = @game.drops[..max(0, @game.drops.size - @drops_to_come)]
pub live coins = earnings(@poured)

pub live workers = @game.week().map(week => workers_in(week)) else 0
pub live advice: Plan = @game.week().map(week => scout.advise(@game.rolls, week)) else []
pub live can_plan = @workers > 0 and not @is_rolling
pub live can_repeat = not diary.latest_plan.is_empty()
pub live bees_out = if @is_rolling { diary.latest_plan } else { @plan }
pub live idle_bees = @workers - @plan.size
pub live is_ready = @idle_bees == 0 and not @plan.is_empty()

// Returns false, and catches up instead, if another tab has saved a game that this one hasn't
// shown.
pub fn begin(summer: Summer) -> Bool {
  has_begun = diary.begin(summer)
  set_plan([])
  has_begun
}

pub fn prefers_stillness() -> Bool { Window.matches_media("(prefers-reduced-motion: reduce)") }

// This falls from 1 to 0 while the dice are rolling.
pub fn tumble() -> F64 {
  :rolling(since) = @stage else return 0.0
  (1.0 - F64((Clock.now() - since).ms()) / F64(rolling_time.ms())).clamp(0.0, 1.0)
}

// Any bees beyond those that the hive has are left out.
pub fn set_plan(take wanted: Plan) {
  show_week.stop()
  @stage = :planning
  wanted.truncate(@workers)
  @plan = wanted
}

pub fn place_bee(flower: Flower) { set_plan(@plan + [flower]) }

pub fn recall_bee(flower: Flower) {
  at = @plan.find_last_where(other => other == flower) else return
  _ = @plan.remove(at)
}

pub fn repeat_last_week() {
  if @can_repeat { set_plan(diary.latest_plan) }
}

// While the dice are rolling, the advice on show is still last week's.
pub fn follow_scout() {
  if @can_plan { set_plan(@advice) }
}

pub fn send_bees() {
  if not @is_ready { return }

  is_recorded = diary.record_week(@plan)
  set_plan([])
  if is_recorded and not prefers_stillness() { show_week() }
}

action show_week() {
  restart if running

  @stage = :rolling(Clock.now())
  await sleep(rolling_time)
  for count in reverse 0..@latest_rolls.sum(roll => roll.nectar()) {
    @stage = :pouring(count)
    await sleep(time_a_drop)
  }

  @stage = :planning
}
