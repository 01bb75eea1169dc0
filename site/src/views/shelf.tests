import test_tabs { TestColor, css, wait }
import ../player { play, resume }
import ../rules/samples { plans_from }
import ../saves { opening, poured_left_text }

with test_tabs

test "the shelf has the full jars, each with its name and price" {
  set_time_limit(120s)
  tab = resume(7, opening)
  expect tab.texts(css("#shelf button")) == ["120", "90"]
  expect tab.is_visible("Jar 1: Prize Moonclover, 120 coins")
  expect tab.is_visible("Jar 2: Mostly Moonclover, 90 coins")
}

test "the honey on the canvas is exactly the mix of its drops" {
  set_time_limit(120s)
  tab = resume(7, opening)
  wait(1s)

  // The second jar has 18 Moonclover, 11 Blushwort and 1 Sunspur. So its green is
  // (18 × 228 + 11 × 126 + 170) / 30, which is 188.7.
  expect tab.color_at(css("#shelf button:nth-of-type(2) canvas"), 31.0, 32.0)
    == TestColor { r: 248, g: 189, b: 119, a: 255 }
}

test "a jar that was cleared away in another tab doesn't open by itself later" {
  set_time_limit(120s)
  tab = resume(7, opening)
  tab.click("Jar 1: Prize Moonclover, 120 coins")
  expect tab.count(css("dialog")) == 1
  tab.store(:local, "diary", poured_left_text(7, []))
  for plan in opening[..2] { play(tab, plan) }
  wait(3s)
  expect tab.count(css("#shelf button")) == 1 and tab.count(css("dialog")) == 0
}

test "whatever other tabs save, a jar stays open while it's on the shelf, and never reopens" {
  set_time_limit(120s)
  plans = plans_from([:blushwort])
  finished = poured_left_text(7, plans)
  tab = resume(7, plans)

  // The first four jars are full by week 19, and the fifth is only sealed by the summer's end.
  for (summer, weeks, jars_kept) in [(7, 0, 0), (7, 19, 4), (8, 20, 0)] {
    for jar in [1, 5] {
      tab.click(css("#shelf button:nth-of-type({jar})"))
      for save in [poured_left_text(summer, plans[..weeks]), finished] {
        tab.store(:local, "diary", save)
        expect tab.count(css("dialog")) == (if jar <= jars_kept { 1 } else { 0 })
      }

      tab.press("escape")
    }
  }
}
