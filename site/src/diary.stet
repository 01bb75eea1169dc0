// The saved game. Whoever can play a week could try one out and learn the dice, so package.stet
// lets no other file of the page do that. This one only plays the weeks that are in the diary.
import json { Json }
import storage
import ./rules/calendar { Week }
import ./rules/flowers { Flower }
import ./rules/game { Game, Plan }
import ./rules/meadow { Summer }
import ./rules/pouring { Pouring }
import ./session

// A save from when there was one jar has neither of the last two fields. So if just one of them is
// missing, the save is damaged and not old.
data Diary {
  summer: Summer,
  plans: List<Plan> = [],
  open_jars: Int = 1,
  pourings: List<Pouring>? = none,
}

Diary is Json

fn Diary.chosen(self) -> List<Pouring> {
  @pourings else List.filled(if @open_jars == 1 { @plans.size } else { 0 }, Pouring())
}

fn Diary.replay(self) -> Game { Game.replay(@summer, @plans, @chosen()) }

var first_summer = random_summer()

live slot =
  storage.slot("diary", Diary { summer: @first_summer }, on.outside_change: session.clear_choices())

pub live game = @slot.value.replay()
live flown_plans: List<Plan> = @slot.value.plans[..@game.weeks_flown]
pub live latest_plan: Plan = @flown_plans.last() else []

// Whether beginning a summer would clear anything, even weeks that can't be played. Dismissing
// their notice doesn't change that.
pub live has_game =
  @game.weeks_flown > 0 or (@seen_text is some(text) and loss_in(text) is some(:part(_)))

pub fn before_latest_week() -> Game {
  Game.replay(@game.summer(), @flown_plans[..max(0, @flown_plans.size - 1)], @game.pourings)
}

pub fn random_summer() -> Summer { 1 + Random.below(99_999) }

pub fn begin(summer: Summer) -> Bool { save(summer, [], []) }

pub fn record_plan(plan: Plan) -> Bool {
  save(@game.summer(), @flown_plans + [plan], @game.pourings)
}

pub fn record_pouring(pouring: Pouring) -> Bool {
  save(@game.summer(), @flown_plans, @game.pourings + [pouring])
}

// Returns the pouring that was taken back. Every plan is kept, so no roll is unmade.
pub fn take_back_pouring() -> Pouring? {
  pouring = try @game.undoable_pouring()
  if not save(@game.summer(), @flown_plans, @game.pourings[..@game.weeks_played - 1]) {
    return none
  }

  pouring
}

// A tab that was frozen may have missed another's saves, and one that has just opened may not have
// seen that part of the save can't be used. Then this returns false, and the tab catches up.
fn save(summer: Summer, plans: List<Plan>, pourings: List<Pouring>) -> Bool {
  wanted = Diary { summer, plans, open_jars: 2, pourings }
  is_news = look_for_loss()
  has_unseen_part = is_news and @loss is some(:part(_))
  shown = copy @slot.value
  is_accepted = @slot.change(saved => {
    if has_unseen_part or saved != shown { return false }
    saved = wanted
    true
  })

  // A save ends the notice, unless the keeper has had no chance to read it.
  if is_news { @seen_text = saved_text() } else { _ = look_for_loss() }
  is_accepted
}

// What couldn't be used of a saved game. A tab that already has a game keeps it when the save turns
// unreadable, and a summer that's over has no week to resume at.
pub type Loss = whole(is_new_summer: Bool) | part(resumes_at: Week?)

// The loss that the keeper is being told of, and the saved text that was last looked at for one.
pub var loss: Loss? = none
var seen_text: Text? = none

// The slot doesn't report another tab's save if it can't read it.
live other_tabs = storage.watch("diary", on.outside_change: _ = look_for_loss())

// A friend's link may save a new summer as the page opens. This waits, so that the loss is still
// news to that save.
task look_on_opening {
  await next_draw()
  _ = look_for_loss()
}

pub fn dismiss_loss() { @loss = none }

fn saved_text() -> Text? { Storage.get(:local, "diary") }

// Returns false, and leaves the notice as it is, if the saved text hasn't changed.
fn look_for_loss() -> Bool {
  text = saved_text()
  if text == @seen_text { return false }

  @seen_text = text
  @loss = if text is some(found) { loss_in(found) } else { none }
  true
}

fn loss_in(text: Str) -> Loss? {
  saved = json.try_decode<Diary>(text) else return :whole(is_new_summer: @slot.found is none)
  resumed = saved.replay()
  is_all_used =
    resumed.weeks_flown == saved.plans.size and resumed.pourings.starts_with(saved.chosen())

  // An unknown field is skipped, so if the word "plans" or "pourings" is damaged, its list isn't
  // read at all.
  has_unread_weeks = saved.plans.is_empty() and Flower.all.any(flower => text.contains(flower.name))
  has_unread_pourings = saved.pourings is none and saved.open_jars != 1
  if is_all_used and not has_unread_weeks and not has_unread_pourings { return none }
  :part(resumed.week())
}
