// Judges how much of a saved text can be used. notice.stet tells the keeper.
import ./diary { Diary }
import ./rules/calendar { Week }
import ./rules/flowers { Flower }
import ./rules/game { Game }

// A summer that's over has no week to resume at.
pub type Damage = unreadable | partly_usable(resumes_at: Week?)

// The text was read as `saved`, which replayed as far as `resumed`. A sound save gives none.
pub fn damage_in(text: Str, saved: Diary, resumed: Game) -> Damage? {
  if is_all_played(saved, resumed)
      and not has_lost_plans(saved, text)
      and not has_lost_pourings(saved) {
    return none
  }

  :partly_usable(resumes_at: resumed.week())
}

// A replay stops at the first plan or pouring that can't be used.
fn is_all_played(saved: Diary, resumed: Game) -> Bool {
  resumed.weeks_flown == saved.plans.size
    and resumed.pourings.starts_with(saved.pourings_to_replay())
}

// The JSON reader skips a field that it doesn't know, so a save whose "plans" is misnamed reads as
// an unplayed summer. But the page writes no flower's name in one of those, so a name in the text
// shows that a list was skipped. A strict reader would be exact, but added 19 KB to the download.
fn has_lost_plans(saved: Diary, text: Str) -> Bool {
  saved.plans.is_empty() and Flower.all.any(flower => text.contains(flower.name))
}

// Only a save from when there was one jar has no list of pourings.
fn has_lost_pourings(saved: Diary) -> Bool { saved.pourings is none and saved.open_jars != 1 }
