// The game that's on the screen, and the choices of patches and jars that aren't saved yet.
import ./diary
import ./rules/calendar { workers_in }
import ./rules/flowers { Flower }
import ./rules/game { Plan }
import ./rules/honey { Drop, Side, earnings }
import ./rules/meadow { Summer }
import ./rules/pouring { Pouring, flowers_in, side_for }
import ./rules/scout
import ./scrolling

const rolling_time = 900ms
const time_a_drop = 45ms

// Sending the bees and pouring are each settled and saved at once. The stages only delay showing
// them, as the dice roll or the jars fill, so they can be cut short at any moment.
type Stage = choosing | rolling(since: Moment) | filling(drops_to_come: Int)

var stage = Stage.choosing

// The choices that are being made, of patches for the bees and of jars for their nectar.
pub var plan: Plan = []
pub var pouring: Pouring = []

pub live is_rolling = @stage is :rolling(_)
pub live is_filling = @stage is :filling(_)

// The game on show. It's diary.game, the saved one, except that it's a week behind while the dice
// roll, so that nothing gives away how they'll land.
pub live game = if @is_rolling { diary.before_latest_week() } else { diary.game }

pub live latest_rolls = diary.game.rolls.filter(roll => roll.week == diary.game.weeks_flown - 1)
pub live readings = scout.read_patches(@game.rolls, @game.weeks_flown)
pub live ending = if @stage is :choosing { @game.ending() } else { none }
pub live is_waiting = @game.is_waiting()
pub live is_over = @ending is not none

live drops_to_come = if @stage is :filling(count) { count } else { 0 }
pub live poured: List<Drop> = @game.drops[..max(0, @game.drops.size - @drops_to_come)]
pub live falling_drop: Drop? = if @is_filling { @poured.last() } else { none }
pub live coins = earnings(@poured)

pub live workers = @game.week().map(week => workers_in(week)) else 0
pub live advice: Plan = @game.week().map(week => scout.advise(@game.rolls, week)) else []

pub live pouring_advice: Pouring =
  @game.week().map(week => scout.advise_pouring(@game.waiting, @game.drops, week)) else []

pub live can_follow = @workers > 0 and not @is_rolling
pub live can_repeat = not diary.latest_plan.is_empty() and not @is_waiting

// While the dice are rolling, the game on show is still last week's, but its pouring is final.
pub live can_take_back = diary.game.undoable_pouring() is not none

pub live bees_out = if @is_rolling { diary.latest_plan } else { @plan }
pub live idle_bees = if @is_waiting { 0 } else { @workers - @plan.size }
pub live is_ready = @idle_bees == 0 and not @plan.is_empty()

// Returns false, and catches up instead, if the save has a game or damage that this tab hasn't
// shown.
pub fn begin(summer: Summer) -> Bool {
  has_begun = diary.begin(summer)
  clear_choices()
  has_begun
}

pub fn prefers_stillness() -> Bool { Window.matches_media("(prefers-reduced-motion: reduce)") }

// This falls from 1 to 0 while the dice are rolling.
pub fn tumble() -> F64 {
  :rolling(since) = @stage else return 0.0
  (1.0 - F64((Clock.now() - since).ms()) / F64(rolling_time.ms())).clamp(0.0, 1.0)
}

// Ends the rolling of the dice or the filling of the jars, and so shows the saved game at once.
pub fn skip_ahead() {
  show_rolls.stop()
  show_filling.stop()
  @stage = :choosing
}

// This is for when the saved game has changed, so that no choice is carried into another week.
pub fn clear_choices() {
  skip_ahead()
  clear_bees()
  @pouring = []
  scrolling.release_jars()
}

pub fn clear_bees() { @plan = [] }

// Any bees beyond those that the hive has are left out, and so are all of them while nectar waits.
fn set_plan(take wanted: Plan) {
  wanted.truncate(if @is_waiting { 0 } else { @workers })
  @plan = wanted
}

// A keeper who reaches for the bees doesn't wait for the dice or the jars.
fn turn_to_bees() {
  if @is_filling { scrolling.keep_jars_above() }
  skip_ahead()
}

pub fn place_bee(flower: Flower) {
  turn_to_bees()
  set_plan(@plan + [flower])
}

pub fn recall_bee(flower: Flower) {
  at = @plan.find_last_where(other => other == flower) else return
  _ = @plan.remove(at)
}

pub fn repeat_last_week() {
  if not @can_repeat { return }
  turn_to_bees()
  set_plan(diary.latest_plan)
}

// While the dice are rolling, the advice on show is still last week's.
pub fn follow_scout() {
  if not @can_follow { return }
  if @is_waiting {
    @pouring = @pouring_advice
  } else {
    turn_to_bees()
    set_plan(@advice)
  }
}

pub fn send_bees() {
  if not @is_ready { return }

  is_recorded = diary.record_plan(@plan)
  clear_bees()
  if is_recorded and not prefers_stillness() { show_rolls() }
}

// A flower that brought no drops has no jar to choose.
pub fn choose_jar(flower: Flower, side: Side) {
  @pouring = flowers_in(@game.waiting).filter(other => {
    (if other == flower { side } else { side_for(@pouring, other) }) == :right
  })
}

pub fn switch_jar(flower: Flower) {
  choose_jar(flower, if @pouring.has(flower) { :left } else { :right })
}

pub fn pour() {
  if not @is_waiting { return }

  drops = @game.waiting.size
  is_recorded = diary.record_pouring(@pouring)
  clear_choices()
  if is_recorded and not prefers_stillness() { show_filling(drops) }
}

pub fn take_back() {
  taken_back = diary.take_back_pouring() else return
  clear_choices()
  @pouring = taken_back
}

action show_rolls() {
  restart if running

  @stage = :rolling(Clock.now())
  await sleep(rolling_time)
  @stage = :choosing
}

action show_filling(drops: Int) {
  restart if running

  for count in reverse 0..drops {
    @stage = :filling(count)
    await sleep(time_a_drop)
  }

  @stage = :choosing
}
