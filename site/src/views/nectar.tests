import test_tabs { BrowserTab, css, wait }
import ../player { open_save, opening, place, play, resume, send, two_jar_text }

with test_tabs

fn standing(tab: BrowserTab) -> List<Text> {
  tab.texts(css("#date b, #coins, #open-jars :is(small, li)"))
}

test "nectar waits, earning nothing, until it's poured" {
  set_time_limit(120s)
  tab = resume(7, [])
  send(tab, opening[0])
  for _ in 0..2 {
    wait(1s)
    tab.press("s")
    place(tab, [:sunspur])
    wait(3s)
    expect standing(tab) == ["Week 1", "0 coins", "0 of 30", "0 of 30"]
    expect tab.texts(css(".load"))
      == ["Moonclover 15 drops", "Emberpoppy 1 drop", "Sunspur 2 drops", "Fenstar 1 drop"]
    expect tab.texts(css("#nectar [aria-pressed=true]")) == ["Left", "Left", "Left", "Left"]
    expect tab.count(css(".party")) == 0 and tab.is_disabled("Same again")
    tab.reload()
  }

  tab.click("Pour")
  wait(3s)
  expect standing(tab)[..2] == ["Week 2", "38 coins"] and tab.count(css("#nectar")) == 0
}

test "Moonclover that's kept apart makes a pure jar" {
  set_time_limit(120s)
  tab = resume(7, [])
  play(tab, opening[0], right: [:emberpoppy, :sunspur, :fenstar])
  play(tab, opening[1], right: [:blushwort])
  wait(3s)
  expect standing(tab)[..4] == ["Week 3", "128 coins", "27 of 30", "Moonclover 27"]
  expect tab.count(css("#shelf button")) == 0

  play(tab, opening[2], right: [:sunspur, :blushwort])
  for _ in 0..2 {
    wait(3s)
    expect standing(tab) == [
      "Week 4", "186 coins", "14 of 30", "Moonclover 14",
      "19 of 30", "Blushwort 11", "Sunspur 6", "Emberpoppy 1", "Fenstar 1",
    ]
    expect tab.texts(css("#open-jars p"))
      == ["2 more Moonclover for 3 coins a drop.", "5 more Blushwort for 3 coins a drop."]
    expect tab.count(css("#shelf button")) == 1
    tab.click("Jar 1: Prize Moonclover, 120 coins")
    expect tab.texts(css("dialog li")) == ["Moonclover 30"]
    expect tab.texts(css("dialog td:last-child")) == ["8", "7", "5", "7", "3 of 4"]
    tab.reload()
  }
}

test "a week with no drops goes straight on to the next" {
  set_time_limit(120s)
  tab = resume(1, [])
  send(tab, List.filled(5, Flower.blushwort))
  for _ in 0..2 {
    wait(1s)
    expect tab.is_visible("Week 2") and tab.count(css("#nectar, #save-notice")) == 0
    tab.reload()
  }

  play(tab, opening[0], right: [:moonclover])
  tab.reload()
  expect tab.is_visible("Week 3") and tab.count(css("#nectar, #save-notice")) == 0
  expect tab.has_text(css("#jar-right"), "Moonclover")
}

fn preview(tab: BrowserTab) -> List<Text> { tab.texts(css("#nectar :is(p, .recipe li)")) }

test "the preview follows the choices, while the jars and the purse stay as they are" {
  set_time_limit(120s)
  tab = open_save(two_jar_text(7, opening, [[], []]))
  before = standing(tab)
  expect before == ["Week 3", "134 coins", "7 of 30", "Blushwort 6", "Moonclover 1", "0 of 30"]
  expect tab.texts(css(".load")) == ["Moonclover 17 drops", "Sunspur 4 drops", "Blushwort 5 drops"]
  expect preview(tab) == [
    "Left would hold 3",
    "Sunspur 3",
    "Right would hold 0",
    "Would seal Mostly Moonclover at 90 coins.",
    "216 coins afterwards",
  ]

  for choice in ["Moonclover right", "Sunspur right", "Blushwort right", "Moonclover left"] {
    tab.click(choice)
  }

  expect tab.texts(css("#nectar [aria-pressed=true]")) == ["Left", "Right", "Right"]
  expect standing(tab) == before
  expect preview(tab) == [
    "Left would hold 24", "Moonclover 18", "Blushwort 6",
    "Right would hold 9", "Blushwort 5", "Sunspur 4",
    "Nothing would be sealed.", "210 coins afterwards",
  ]
}
