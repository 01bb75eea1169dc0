import test_tabs { BrowserTab, css, wait }
import ./player { open_save, resume, standing }
import ./rules/samples { plans_from }
import ./saves { opening, poured_left_text, save_text }

with test_tabs

test "a week can be played from the keyboard, but not early or twice" {
  set_time_limit(120s)
  tab = resume(7, [])
  for key in ["3", "s", "c", "1", "1", "2", "4", "6", "s", "s", "f", "s", "p"] { tab.press(key) }
  wait(3s)
  expect tab.texts(css("#date, #coins")) == ["Week 1 of 20 · May", "0 coins"]
  for key in ["p", "p"] { tab.press(key) }
  wait(3s)
  expect tab.texts(css("#date, #coins")) == ["Week 2 of 20 · May", "38 coins"]
  tab.press("a")
  expect tab.texts(css(".party")) == ["2", "1", "1", "1"]
}

test "the keys do nothing while the rules are open" {
  set_time_limit(120s)
  tab = resume(7, opening)
  tab.click("How to play")
  tab.press("f")
  tab.press("escape")
  expect tab.count(css(".party")) == 0
  tab.press("f")
  expect tab.texts(css(".party")) == ["4", "1"]
}

test "the keys can't play a twenty-first week" {
  set_time_limit(120s)
  tab = resume(7, plans_from([:blushwort]))
  saved = tab.stored(:local, "diary")
  for key in ["a", "s", "f", "s", "1", "s", "p"] { tab.press(key) }
  expect tab.stored(:local, "diary") == saved and tab.is_visible("Summer’s end")
}

test "in the first week there's nothing to repeat, so A leaves the bees where they are" {
  set_time_limit(120s)
  tab = resume(7, [])
  for key in ["1", "1", "2", "a"] { tab.press(key) }
  expect tab.texts(css(".party")) == ["2", "1"]
}

// Each patch's bees, and then the save.
fn outcome(tab: BrowserTab) -> (List<List<Text>>, Text?) {
  (Flower.all.map(flower => tab.texts(css("#{flower.name} .party"))), tab.stored(:local, "diary"))
}

test "a key does just what its button does, which is nothing while that's disabled" {
  set_time_limit(240s)
  (weeks, typed) = (each(0, 3), each("66", "12345", "12345s"))
  tabs = ["keyboard", "mouse"].map(browser => resume(7, [], browser: browser))
  for (key, button) in [
    ("a", "Same again"), ("c", "Clear"), ("f", "Follow her advice"), ("s", "Send the bees"),
    ("u", "Take back"),
  ] {
    for tab in tabs {
      tab.store(:local, "diary", poured_left_text(8, []))
      tab.store(:local, "diary", poured_left_text(7, opening[..weeks]))
      for letter in typed.chars { tab.press("{letter}") }
    }

    tabs[0].press(key)
    if tabs[1].is_enabled(button) { tabs[1].click(button) }
    expect outcome(tabs[0]) == outcome(tabs[1])
  }
}

test "while nectar waits, a number switches its flower's jar, and only P pours" {
  set_time_limit(120s)
  waiting = save_text(7, opening, [[], []])
  tab = open_save(waiting)

  // Emberpoppy and Fenstar brought nothing.
  for key in ["1", "2", "4", "5", "6", "4", "a", "c", "s"] { tab.press(key) }
  expect tab.texts(css("#nectar [aria-pressed=true], .party")) == ["Right", "Left", "Right"]
  expect tab.stored(:local, "diary") == waiting

  tab.press("f")
  expect tab.texts(css("#nectar [aria-pressed=true]")) == ["Left", "Right", "Right"]
  expect tab.texts(css("#coins, #seals, #coins-after"))
    == ["134 coins", "Nothing would be sealed.", "210 coins afterwards"]

  tab.press("p")
  wait(3s)
  expect tab.texts(css("#coins, #open-jars small")) == ["210 coins", "24 of 30", "9 of 30"]
  expect tab.stored(:local, "diary") == save_text(7, opening, [[], [], [:sunspur, :blushwort]])
}

test "C skips the dice or the nectar that's running in, and doesn't keep the jars above" {
  set_time_limit(120s)
  tab = resume(7, [])
  for key in "11246sc".chars { tab.press("{key}") }
  expect tab.is_visible("Pour")
  for key in ["p", "c"] { tab.press(key) }
  expect standing(tab)[..2] == ["Week 2", "38 coins"] and tab.count(css(".is-at-jars")) == 0
}
