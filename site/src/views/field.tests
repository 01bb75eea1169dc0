import test_tabs { BrowserTab, css, wait }
import ../player { colors_across, place, resume }
import ../rules/samples { plans_from }
import ../saves { opening }

with test_tabs

fn pink_at_blushwort(tab: BrowserTab) -> Int {
  colors_across(tab, :blushwort, 0.4).count(color => color.r > color.g + 40 and color.b > color.g)
}

fn is_misty(tab: BrowserTab, flower: Flower) -> Bool {
  colors_across(tab, flower, 0.6).count(color => color.b > 170) > 8
}

// In week 4 of summer 7, Blushwort's die averages 6.
test "a patch in bloom shows no flowers until it's been visited" {
  set_time_limit(120s)
  tab = resume(7, plans_from([:sunspur])[..4])
  wait(1s)
  expect pink_at_blushwort(tab) == 0 and is_misty(tab, :blushwort)
}

test "a patch that has rolled well is full of its own flowers" {
  set_time_limit(120s)
  tab = resume(7, plans_from([:blushwort])[..4])
  wait(1s)
  expect pink_at_blushwort(tab) >= 3 and not is_misty(tab, :blushwort)
}

test "the mist comes back to a patch that's left alone" {
  set_time_limit(120s)
  tab = resume(7, opening + plans_from([:sunspur])[3..8])
  wait(1s)
  expect is_misty(tab, :emberpoppy) and not is_misty(tab, :sunspur)
}

// Counts the solid and the hollow pips of the die that's `offset` pixels from a patch's middle.
fn pips_at(tab: BrowserTab, flower: Flower, offset: F64) -> (Int, Int) {
  field = tab.bounding_box(css("#field"))
  plot = tab.bounding_box(css("#{flower.name} .plot"))
  (x, y) = (plot.x - field.x + plot.width / 2.0 + offset, plot.y - field.y + plot.height - 22.0)
  colors = List.filled_by(
    9,
    i => tab.color_at(css("#field"), x + F64(i % 3 * 9 - 9), y + F64(i / 3 * 9 - 9)),
  )
  (colors.count(color => color.r < 100), colors.count(color => color.r > 200 and color.g < 235))
}

test "the dice show last week's rolls, with the pips that crowding took left hollow" {
  set_time_limit(120s)
  tab = resume(7, opening)
  wait(1s)
  expect [-36.0, 0.0, 36.0].map(offset => pips_at(tab, :moonclover, offset))
    == [(4, 0), (8, 1), (5, 2)]
  expect pips_at(tab, :blushwort, 0.0) == (5, 0)
}

test "a bee flies to the patch that she's placed on" {
  set_time_limit(120s)
  tab = resume(7, [])
  tab.set_reduced_motion(true)
  wait(1s)
  (chosen, other) = (colors_across(tab, :fenstar, 0.3), colors_across(tab, :duskbell, 0.3))
  place(tab, [:fenstar])
  wait(1s)
  expect colors_across(tab, :fenstar, 0.3) != chosen
  expect colors_across(tab, :duskbell, 0.3) == other
}
