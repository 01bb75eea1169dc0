// Saved games for the page's tests. Their text is written out here, with none of the page's code.
import ./rules/flowers { Flower }
import ./rules/game { Plan }
import ./rules/meadow { Summer }
import ./rules/pouring { Pouring }
import ./rules/samples { scouts_game, scouts_plans }

// Three weeks of summer 7, from which the tests' answers are worked out by hand. These are the
// rolls, in the order in which they're poured if they all go left.
//   Week 1: Moonclover 8 8, Emberpoppy 1, Sunspur 2, Fenstar 1
//   Week 2: Moonclover 5 8, Blushwort 3 3 3
//   Week 3: Blushwort 5, Moonclover 4 9 7, Sunspur 4
pub const opening: List<Plan> = [
  [:moonclover, :moonclover, :emberpoppy, :sunspur, :fenstar],
  [:blushwort, :blushwort, :blushwort, :moonclover, :moonclover],
  [:moonclover, :moonclover, :moonclover, :sunspur, :blushwort],
]

fn weeks_text(weeks: [List<Flower>]) -> Text {
  "[{weeks.map(week => "[{week.map(flower => "\"{flower.name}\"").join(",")}]").join(",")}]"
}

// A save as the page writes it.
pub fn save_text(summer: Summer, plans: [Plan], pourings: [Pouring]) -> Text {
  "\{\"summer\":{summer},\"plans\":{weeks_text(plans)},"
    + "\"open_jars\":2,\"pourings\":{weeks_text(pourings)}}"
}

// A save from when there was one jar, which opens with every week poured left.
pub fn one_jar_text(summer: Summer, plans: [Plan]) -> Text {
  "\{\"summer\":{summer},\"plans\":{weeks_text(plans)}}"
}

// A test that says "old or new" of a save tries both of these.
pub type Format = one_jar | two_jars

pub fn poured_left_text(summer: Summer, plans: [Plan], format: Format = :two_jars) -> Text {
  match format {
    :one_jar => one_jar_text(summer, plans)
    :two_jars => save_text(summer, plans, List.filled(plans.size, Pouring()))
  }
}

// The save of a keeper who has followed the scout for this many weeks.
pub fn scouts_save_text(summer: Summer, weeks: Int) -> Text {
  save_text(summer, scouts_plans(summer)[..weeks], scouts_game(summer).pourings[..weeks])
}

// The three weeks, with week 1's plan cut to one bee.
pub fn cut_save_text() -> Text {
  save_text(7, [opening[0][..1], opening[1], opening[2]], [[], [], []])
}

// The words of a damaged save's notice.
pub const unreadable = "Your saved game couldn’t be read, so this is a new summer."
pub const cut_short = "Part of your saved game couldn’t be used."
