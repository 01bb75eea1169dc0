import test_tabs { BrowserTab, css, wait }
import ../player { open_save, open_window, place, play, resume, send, standing }
import ../rules/flowers { Flower }
import ../rules/pouring { Pouring }
import ../rules/samples { plans_from }
import ../saves { opening, save_text }
import ../sight { is_in_window }

with test_tabs

// What the left jar holds, and what the right does.
fn shares(tab: BrowserTab) -> (List<Text>, List<Text>) {
  (tab.texts(css("#jar-left li")), tab.texts(css("#jar-right li")))
}

test "nectar waits, earning nothing, until it's poured" {
  set_time_limit(120s)
  tab = resume(7, [])
  send(tab, opening[0])
  for _ in 0..2 {
    wait(1s)
    tab.press("s")
    place(tab, [:sunspur])
    wait(3s)
    expect standing(tab) == ["Week 1", "0 coins", "0 of 30", "0 of 30"] and shares(tab) == ([], [])
    expect tab.texts(css(".load"))
      == ["Moonclover 15 drops", "Emberpoppy 1 drop", "Sunspur 2 drops", "Fenstar 1 drop"]
    expect tab.texts(css("#nectar [aria-pressed=true]")) == ["Left", "Left", "Left", "Left"]
    expect tab.count(css(".party")) == 0 and tab.is_disabled("Same again")
    tab.reload()
  }

  tab.click("Pour")
  wait(3s)
  expect standing(tab)[..2] == ["Week 2", "38 coins"] and tab.count(css("#nectar")) == 0
}

test "Moonclover that's kept apart makes a pure jar" {
  set_time_limit(120s)
  tab = resume(7, [])
  play(tab, opening[0], right: [:emberpoppy, :sunspur, :fenstar])
  play(tab, opening[1], right: [:blushwort])
  wait(3s)
  expect standing(tab)[..3] == ["Week 3", "128 coins", "27 of 30"]
  expect shares(tab).0 == ["Moonclover 27"]
  expect tab.count(css("#shelf button")) == 0

  play(tab, opening[2], right: [:sunspur, :blushwort])
  for _ in 0..2 {
    wait(3s)
    expect standing(tab) == ["Week 4", "186 coins", "14 of 30", "19 of 30"]
    expect shares(tab)
      == (["Moonclover 14"], ["Blushwort 11", "Sunspur 6", "Emberpoppy 1", "Fenstar 1"])
    expect tab.texts(css("#open-jars p"))
      == ["2 more Moonclover for 3 coins a drop.", "5 more Blushwort for 3 coins a drop."]
    expect tab.count(css("#shelf button")) == 1
    tab.click("Jar 1: Prize Moonclover, 120 coins")
    expect tab.texts(css("dialog li")) == ["Moonclover 30"]
    expect tab.texts(css("dialog td:last-child")) == ["8", "7", "5", "7", "3 of 4"]
    tab.reload()
  }
}

test "a week with no drops goes straight on to the next" {
  set_time_limit(120s)
  tab = resume(1, [])
  send(tab, List.filled(5, Flower.blushwort))
  for _ in 0..2 {
    wait(1s)
    expect tab.is_visible("Week 2") and tab.count(css("#nectar, #save-notice")) == 0
    tab.reload()
  }

  play(tab, opening[0], right: [:moonclover])
  tab.reload()
  expect tab.is_visible("Week 3") and tab.count(css("#nectar, #save-notice")) == 0
  expect tab.has_text(css("#jar-right"), "Moonclover")
}

fn preview(tab: BrowserTab) -> List<Text> { tab.texts(css("#nectar :is(p, .recipe li)")) }

test "the preview follows the choices, while the jars and the purse stay as they are" {
  set_time_limit(120s)
  tab = open_save(save_text(7, opening, [[], []]))
  before = (standing(tab), shares(tab))
  expect before.0 == ["Week 3", "134 coins", "7 of 30", "0 of 30"]
  expect before.1 == (["Blushwort 6", "Moonclover 1"], [])
  expect tab.texts(css(".load")) == ["Moonclover 17 drops", "Sunspur 4 drops", "Blushwort 5 drops"]
  tab.resize(390, 844)
  expect tab.texts(css(".choices small")) == ["Rolled 4, 9, 7", "Rolled 4", "Rolled 5"]
  expect preview(tab) == [
    "Left would hold 3",
    "Sunspur 3",
    "Right would hold 0",
    "Would seal Mostly Moonclover at 90 coins.",
    "216 coins afterwards",
  ]

  for choice in ["Moonclover right", "Sunspur right", "Blushwort right", "Moonclover left"] {
    tab.click(choice)
  }

  expect tab.texts(css("#nectar [aria-pressed=true]")) == ["Left", "Right", "Right"]
  expect (standing(tab), shares(tab)) == before
  expect preview(tab) == [
    "Left would hold 24", "Moonclover 18", "Blushwort 6",
    "Right would hold 9", "Blushwort 5", "Sunspur 4",
    "Nothing would be sealed.", "210 coins afterwards",
  ]
}

// A bee goes to every patch, so there are up to six choices, and as many flowers in a jar.
test "the choices, both jars and Pour are in view together, even under a notice" {
  set_time_limit(240s)
  (width, height) = each((390, 844), (1280, 800))
  plans = plans_from(Flower.all)
  tab = open_window(width, height, has_touch_screen: width == 390)
  var most_choices = 0
  for week in 0..20 {
    tab.store(:local, "diary", save_text(7, plans, List.filled(week, Pouring())))
    expect tab.count(css("#save-notice")) == (if week < 19 { 1 } else { 0 })
    expect ["#open-jars", "#nectar"].all(id => is_in_window(tab, css(id), width, height))
    most_choices = max(most_choices, tab.count(css(".load")))
  }

  expect most_choices == 6
}

test "at any width, nothing is cut off, and Pour is never above or below Send the bees" {
  set_time_limit(120s)
  tab = open_save(save_text(7, [List.filled(5, Flower.moonclover), opening[0]], [[]]))
  for width in [320, 360, 390, 640, 641, 800, 1000, 1001, 1280, 1920] {
    tab.resize(width, 800)
    expect not tab.overflows_horizontally(css("html, .panel, #open-jars section, .choices li"))
    (pouring, sending) = (tab.bounding_box("Pour"), tab.bounding_box("Send the bees"))
    expect pouring.x + pouring.width <= sending.x or sending.x + sending.width <= pouring.x
  }
}

test "wherever the second half of a double click lands, it neither pours nor chooses" {
  set_time_limit(120s)
  tab = resume(7, [])
  tab.resize(each(320, 390, 1280), 568)
  tab.set_reduced_motion(true)
  place(tab, opening[0])
  tab.double_click("Send the bees")
  tab.press("enter")
  expect tab.stored(:local, "diary") == save_text(7, opening[..1], [])
  expect tab.texts(css("#nectar [aria-pressed=true]")) == ["Left", "Left", "Left", "Left"]
}
