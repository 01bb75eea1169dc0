// The beekeeper's year.

pub const week_count = 20

// Weeks are counted from 0 here, and from 1 on the page.
pub type Week = Int where 0 <= it < week_count

pub const most_workers = 7

// The colony builds up toward midsummer, and dwindles after it.
pub table workers_in(week: Week) -> Int {
  0..=3   => 5
  4..=7   => 6
  8..=13  => most_workers
  14..=17 => 6
  else    => 5
}

pub table month_of(week: Week) -> Str {
  0..=3   => "May"
  4..=7   => "June"
  8..=11  => "July"
  12..=15 => "August"
  else    => "September"
}
