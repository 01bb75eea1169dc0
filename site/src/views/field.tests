import test_tabs { BrowserTab, wait }
import ../player { colors_across, opening, resume }
import ../rules/samples { plans_from }

with test_tabs

fn pink_at_blushwort(tab: BrowserTab) -> Int {
  colors_across(tab, :blushwort, 0.4).count(color => color.r > color.g + 40 and color.b > color.g)
}

fn is_misty(tab: BrowserTab, flower: Flower) -> Bool {
  colors_across(tab, flower, 0.6).count(color => color.b > 170) > 8
}

// In week 4 of summer 7, Blushwort's die averages 6.
test "a patch in bloom shows no flowers until it's been visited" {
  tab = resume(7, plans_from([:sunspur])[..4])
  wait(1s)
  expect pink_at_blushwort(tab) == 0 and is_misty(tab, :blushwort)
}

test "a patch that has rolled well is full of its own flowers" {
  tab = resume(7, plans_from([:blushwort])[..4])
  wait(1s)
  expect pink_at_blushwort(tab) >= 3 and not is_misty(tab, :blushwort)
}

test "the mist comes back to a patch that's left alone" {
  tab = resume(7, opening + plans_from([:sunspur])[3..8])
  wait(1s)
  expect is_misty(tab, :emberpoppy) and not is_misty(tab, :sunspur)
}
