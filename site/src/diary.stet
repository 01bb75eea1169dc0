// The saved game. Whoever can play a week could try one out and learn the dice, so package.stet
// lets no other file of the page do that. This one only plays the weeks that are in the diary.
import json { Json }
import storage
import ./damage { Damage, damage_in }
import ./notice
import ./rules/game { Game, Plan }
import ./rules/meadow { Summer }
import ./rules/pouring { Pouring }
import ./session

// A save from when there was one jar has neither of the last two fields. So if just one of them is
// missing, the save is damaged and not old.
pub data Diary {
  summer: Summer,
  plans: List<Plan> = [],
  open_jars: Int = 1,
  pourings: List<Pouring>? = none,
}

Diary is Json

// A save from when there was one jar has every week poured left.
pub fn Diary.pourings_to_replay(self) -> List<Pouring> {
  @pourings else List.filled(if @open_jars == 1 { @plans.size } else { 0 }, Pouring())
}

fn Diary.replay(self) -> Game { Game.replay(@summer, @plans, @pourings_to_replay()) }

var first_summer = random_summer()

live slot =
  storage.slot("diary", Diary { summer: @first_summer }, on.outside_change: session.clear_choices())

// The slot doesn't say what it couldn't use, or report another tab's save if it can't read it. So
// this file also keeps the text as it last read it, and watches for changes.
var saved_text: Text? = none
live damage: Damage? = if @saved_text is some(text) { judge(text) } else { none }
live other_tabs = storage.watch("diary", on.outside_change: _ = look_for_new_damage())

pub live game = @slot.value.replay()
live flown_plans: List<Plan> = @slot.value.plans[..@game.weeks_flown]
pub live latest_plan: Plan = @flown_plans.last() else []

// Whether beginning a summer would clear anything, even weeks that can't be played.
pub live has_game = @game.weeks_flown > 0 or @damage is some(:partly_usable(_))

pub fn before_latest_week() -> Game {
  Game.replay(@game.summer(), @flown_plans[..max(0, @flown_plans.size - 1)], @game.pourings)
}

pub fn random_summer() -> Summer { 1 + Random.below(99_999) }

pub fn begin(summer: Summer) -> Bool { save(summer, [], []) }

pub fn record_plan(plan: Plan) -> Bool {
  save(@game.summer(), @flown_plans + [plan], @game.pourings)
}

pub fn record_pouring(pouring: Pouring) -> Bool {
  save(@game.summer(), @flown_plans, @game.pourings + [pouring])
}

// Returns the pouring that was taken back. Every plan is kept, so no roll is unmade.
pub fn take_back_pouring() -> Pouring? {
  pouring = try @game.undoable_pouring()
  if not save(@game.summer(), @flown_plans, @game.pourings[..@game.weeks_played - 1]) {
    return none
  }

  pouring
}

// Returns false, and the tab catches up instead, if saving would replace something that the keeper
// hasn't been shown. That's a game that another tab saved while this one was frozen, or the weeks
// of a save that has only now been found to be partly usable. An unreadable save stops nothing,
// since the slot keeps a copy of it.
fn save(summer: Summer, plans: List<Plan>, pourings: List<Pouring>) -> Bool {
  wanted = Diary { summer, plans, open_jars: 2, pourings }
  new_damage = look_for_new_damage()
  shown = copy @slot.value
  is_accepted = @slot.change(saved => {
    if saved != shown or new_damage is some(:partly_usable(_)) { return false }
    saved = wanted
    true
  })

  // The text is unchanged if the save was refused or the storage is full, so a notice outlasts
  // those. So does one that has only just been put up, which she's had no chance to read.
  is_replaced = read_text_again()
  if is_replaced and new_damage is none { notice.end() }
  is_accepted
}

// If the saved text has changed since this tab last read it, this brings the notice up to date and
// returns the new text's damage. It runs as the page opens, after another tab's save, and before
// this tab's own.
pub fn look_for_new_damage() -> Damage? {
  if not read_text_again() { return none }

  if @damage is some(damage) {
    notice.show(damage, has_read_a_game: @slot.found is not none)
  } else {
    notice.end()
  }

  @damage
}

// The replay is done here, since damage.stet could learn the dice if it had the means.
fn judge(text: Str) -> Damage? {
  saved = json.try_decode<Diary>(text) else return :unreadable
  damage_in(text, saved, resumed: saved.replay())
}

// Returns whether the text has changed.
fn read_text_again() -> Bool {
  text = Storage.get(:local, "diary")
  if text == @saved_text { return false }
  @saved_text = text
  true
}
