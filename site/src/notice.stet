// What the keeper is told of a damaged save, which views/save_notice.stet draws. It's shown when
// diary.stet finds the damage, and ends when she dismisses it or the saved text is replaced.
import ./damage { Damage }

pub var words: Text? = none

// A tab that has already read a game keeps it when the save turns unreadable.
pub fn show(damage: Damage, has_read_a_game: Bool) {
  @words = match damage {
    :unreadable if has_read_a_game => "Your saved game couldn’t be read."
    :unreadable => "Your saved game couldn’t be read, so this is a new summer."
    :partly_usable(resumes_at: some(week)) =>
      "Part of your saved game couldn’t be used. It resumes at week {week + 1}."
    :partly_usable(resumes_at: none) => "Part of your saved game couldn’t be used."
  }
}

pub fn end() { @words = none }
