import test_tabs { css, wait }
import ./player { opening, resume }
import ./rules/samples { plans_from }

with test_tabs

test "a week can be played from the keyboard, but not early or twice" {
  set_time_limit(120s)
  tab = resume(7, [])
  for key in ["3", "s", "c", "1", "1", "2", "4", "6", "s", "s", "f", "s"] { tab.press(key) }
  wait(3s)
  expect tab.texts(css("#date, #coins")) == ["Week 2 of 20 · May", "38 coins"]
  tab.press("a")
  expect tab.texts(css(".party")) == ["2", "1", "1", "1"]
}

test "the keys do nothing while the rules are open" {
  set_time_limit(120s)
  tab = resume(7, opening)
  tab.click("How to play")
  tab.press("f")
  tab.press("escape")
  expect tab.count(css(".party")) == 0
  tab.press("f")
  expect tab.texts(css(".party")) == ["4", "1"]
}

test "the keys can't play a twenty-first week" {
  set_time_limit(120s)
  tab = resume(7, plans_from([:blushwort]))
  saved = tab.stored(:local, "diary")
  for key in ["a", "s", "f", "s", "1", "s"] { tab.press(key) }
  expect tab.stored(:local, "diary") == saved and tab.is_visible("Summer’s end")
}

test "in the first week there's nothing to repeat, so A leaves the bees where they are" {
  set_time_limit(120s)
  tab = resume(7, [])
  for key in ["1", "1", "2", "a"] { tab.press(key) }
  expect tab.texts(css(".party")) == ["2", "1"]
}
