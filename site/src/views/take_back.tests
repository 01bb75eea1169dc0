// Taking back a pouring, as the keeper meets it on the page.
import test_tabs { BoundingBox, BrowserTab, css, wait }
import ../player { follow_scout, open_page, open_save, place, play, resume, send, standing, tap_at }
import ../rules/flowers { Flower }
import ../rules/samples { scouts_game, scouts_plans }
import ../saves { opening, save_text, scouts_save_text }

with test_tabs

// Each waiting flower's drops, and then the jar that's chosen for them.
fn choices(tab: BrowserTab) -> List<Text> { tab.texts(css(".load, #nectar [aria-pressed=true]")) }

test "a new summer has nothing to take back, and a double click on Pour only pours" {
  set_time_limit(120s)
  tab = resume(7, [])
  place(tab, opening[0])
  (shown, saved) = (tab.screen(), tab.stored(:local, "diary"))
  tab.press("u")
  expect tab.is_disabled("Take back")
  expect tab.screen() == shown and tab.stored(:local, "diary") == saved

  tab.click("Send the bees")
  wait(1s)
  tab.double_click("Pour")
  wait(3s)
  expect standing(tab)[..2] == ["Week 2", "38 coins"] and tab.is_enabled("Take back")
}

test "a double click on Take back leaves the nectar waiting, with the choices as they were poured" {
  set_time_limit(120s)
  tab = resume(7, [])
  play(tab, opening[0], right: [:emberpoppy, :sunspur, :fenstar])
  tab.double_click("Take back")
  wait(3s)
  expect standing(tab) == ["Week 1", "0 coins", "0 of 30", "0 of 30"]
  expect choices(tab) == [
    "Moonclover 15 drops", "Left", "Emberpoppy 1 drop", "Right",
    "Sunspur 2 drops", "Right", "Fenstar 1 drop", "Right",
  ]

  tab.press("p")
  wait(3s)
  expect standing(tab) == ["Week 2", "38 coins", "15 of 30", "4 of 30"]
}

test "U stops the nectar that's running in, and it can be poured another way" {
  set_time_limit(120s)
  tab = resume(7, [])
  for plan in opening { play(tab, plan) }
  wait(1s)
  expect tab.count(css("#shelf button")) == 2 and not tab.is_visible("216 coins")
  tab.press("u")
  for _ in 0..2 {
    expect standing(tab) == ["Week 3", "134 coins", "7 of 30", "0 of 30"]
    expect tab.name_of(css("#shelf button")) == "Jar 1: Prize Moonclover, 120 coins"
    expect tab.texts(css("#jar-left li")) == ["Blushwort 6", "Moonclover 1"]
    expect tab.color_at(css("#jar-left canvas"), 38.0, 3.0).a == 0
    expect choices(tab)
      == ["Moonclover 17 drops", "Left", "Sunspur 4 drops", "Left", "Blushwort 5 drops", "Left"]
    wait(3s)
  }

  for key in ["f", "p"] { tab.press(key) }
  for _ in 0..2 {
    wait(3s)
    expect standing(tab) == ["Week 4", "210 coins", "24 of 30", "9 of 30"]
    tab.reload()
  }
}

test "the jars that a pouring sealed come off the shelf" {
  set_time_limit(120s)
  tab = open_save(save_text(7, opening, [[:emberpoppy, :sunspur, :fenstar], [:blushwort]]))
  for button in ["Moonclover right", "Sunspur right", "Pour"] { tab.click(button) }
  wait(3s)
  expect standing(tab)[1] == "216 coins"
  expect tab.name_of(css("#shelf button:first-of-type")).contains("Prize Moonclover")
  expect tab.name_of(css("#shelf button:last-of-type")).contains("Mostly Moonclover")

  tab.click("Take back")
  expect standing(tab) == ["Week 3", "128 coins", "27 of 30", "10 of 30"]
  expect tab.count(css("#shelf button")) == 0

  for button in ["Moonclover left", "Blushwort right", "Pour"] { tab.click(button) }
  wait(3s)
  expect standing(tab)[1] == "186 coins" and tab.count(css("#shelf button")) == 1
  expect tab.stored(:local, "diary") == save_text(7, opening, [
    [:emberpoppy, :sunspur, :fenstar],
    [:blushwort],
    [:sunspur, :blushwort],
  ])
}

test "bees that are placed but not sent return to the hive" {
  set_time_limit(120s)
  tab = open_save(save_text(7, opening[..2], [[], []]))
  place(tab, [:duskbell, :duskbell])
  expect tab.texts(css(".party")) == ["2"]
  tab.click("Take back")
  expect standing(tab)[..2] == ["Week 2", "38 coins"] and tab.count(css(".party")) == 0
  expect choices(tab) == ["Moonclover 12 drops", "Left", "Blushwort 6 drops", "Left"]

  tab.click("Pour")
  wait(3s)
  expect standing(tab)[..2] == ["Week 3", "134 coins"]
  expect tab.has_text(css(".controls p"), "Choose patches for your 5 bees.")
}

test "taking back is saved at once, for a reload and for another tab" {
  set_time_limit(120s)
  first = open_save(save_text(7, opening, [[], []]))
  first.click("Pour")
  first.reload()
  second = open_page()
  second.click("Jar 2: Mostly Moonclover, 90 coins")
  first.click("Take back")
  for tab in [first, second] {
    for _ in 0..2 {
      wait(1s)
      expect standing(tab) == ["Week 3", "134 coins", "7 of 30", "0 of 30"]
      expect tab.has_text(css(".controls p"), "26 drops gathered") and choices(tab).size == 6
      expect tab.is_disabled("Take back") and tab.count(css("dialog")) == 0
      tab.reload()
    }
  }
}

test "a keeper who follows the scout ends the same, though she takes back week 10" {
  set_time_limit(120s)
  tab = open_save(scouts_save_text(7, weeks: 10))
  tab.set_reduced_motion(true)
  expect standing(tab)[..2] == ["Week 11", "922 coins"] and tab.count(css("#shelf button")) == 7
  tab.click("Take back")
  expect standing(tab)[..2] == ["Week 10", "814 coins"] and tab.count(css("#shelf button")) == 6
  expect choices(tab) == ["Duskbell 20 drops", "Right", "Fenstar 4 drops", "Right"]

  tab.click("Pour")
  follow_scout(tab, weeks: 10)
  expect tab.texts(css("#coins, #takings h2")) == ["1,725 coins", "16 jars from summer no. 7"]
}

test "once more bees are sent, even with no drops to show, there's nothing to take back" {
  set_time_limit(120s)
  is_dry = each(false, true)
  tab = resume(8, [List.filled(5, Flower.moonclover)])
  expect tab.is_enabled("Take back")
  send(tab, List.filled(5, if is_dry { Flower.sunspur } else { Flower.moonclover }))
  expect tab.is_visible("The bees are rolling…")
  saved = tab.stored(:local, "diary")
  for _ in 0..2 {
    shown = tab.screen()
    tab.press("u")
    expect tab.is_disabled("Take back")
    expect tab.screen() == shown and tab.stored(:local, "diary") == saved
    wait(3s)
  }

  expect tab.is_visible(if is_dry { "Week 3" } else { "Week 2" })
}

test "week 20's pouring can be taken back from the summer's end, but its bees can't be sent again" {
  set_time_limit(120s)
  (plans, pourings) = (scouts_plans(7), scouts_game(7).pourings)
  tab = open_save(save_text(7, plans, pourings))
  before = tab.screen()
  tab.click("Take back")
  for key in ["u", "a", "s"] { tab.press(key) }
  expect tab.texts(css("#date b, #coins, .load, #blooms, #takings"))
    == ["Week 20", "1,662 coins", "Emberpoppy 16 drops"]
  expect tab.count(css("#shelf button")) == 13
  expect tab.stored(:local, "diary") == save_text(7, plans, pourings[..19])

  tab.click("Pour")
  wait(3s)
  expect tab.screen() == before
}

test "only the latest pouring can be taken back, however often" {
  set_time_limit(120s)
  tab = resume(7, opening)
  for _ in 0..3 {
    for key in ["u", "1", "u"] { tab.press(key) }
    expect standing(tab)[..2] == ["Week 3", "134 coins"]
    expect tab.stored(:local, "diary") == save_text(7, opening, [[], []])

    // The second U left the switch alone, so this switches it back.
    for key in ["1", "p"] { tab.press(key) }
    expect tab.stored(:local, "diary") == save_text(7, opening, [[], [], []])
  }
}

test "a tab that has fallen behind takes nothing back, and catches up" {
  set_time_limit(120s)
  tab = open_save(save_text(7, opening[..1], [[:moonclover]]))
  newer = save_text(7, opening[..2], [[:moonclover]])
  tab.store(:local, "diary", newer, is_heard: false)
  tab.press("u")
  expect tab.stored(:local, "diary") == newer
  expect choices(tab) == ["Moonclover 12 drops", "Left", "Blushwort 6 drops", "Left"]
}

test "a pouring can be taken back when nothing can be saved" {
  set_time_limit(120s)
  tab = resume(7, opening)
  tab.set_storage_full(true)
  tab.press("u")
  expect standing(tab) == ["Week 3", "134 coins", "7 of 30", "0 of 30"]
  for key in ["f", "p"] { tab.press(key) }
  wait(3s)
  expect standing(tab) == ["Week 4", "210 coins", "24 of 30", "9 of 30"]
}

fn press_twice(tab: BrowserTab, button: Str, spot: BoundingBox, is_touch: Bool) {
  box = tab.bounding_box(button)
  expect box.overlaps(spot)
  if not is_touch {
    tab.point_at(button, spot.x - box.x, spot.y - box.y)
    tab.double_click(button)
    return
  }

  for _ in 0..2 {
    tap_at(tab, spot.x, spot.y)
    wait(200ms)
  }
}

test "where Pour and Take back take each other's place, a double click or tap presses just one" {
  set_time_limit(240s)
  (is_touch, is_still) = (each(false, true), each(false, true))
  tab = open_save(save_text(7, opening, [[], []]))
  tab.resize(390, 540)
  tab.set_reduced_motion(is_still)
  spot = BoundingBox { x: 184.0, y: 518.0, width: 1.0, height: 1.0 }
  press_twice(tab, "Pour", spot, is_touch)
  wait(3s)
  expect standing(tab)[..2] == ["Week 4", "216 coins"]
  press_twice(tab, "Take back", spot, is_touch)
  wait(3s)
  expect standing(tab)[..2] == ["Week 3", "134 coins"] and tab.bounding_box("Pour").overlaps(spot)
}

// The buttons stay at the bottom of the window, so its height decides what takes their place.
test "whatever the second half of a double click lands on, the choices stay as they were poured" {
  set_time_limit(240s)
  tab = resume(7, opening)
  var has_met_the_scout = false
  for height in 500..=700 by 25 {
    tab.store(:local, "diary", save_text(7, opening, [[], [], [:moonclover]]))
    tab.resize(390, height)
    box = tab.bounding_box("Take back")
    click = BoundingBox { x: box.x + box.width - 9.0, y: box.y + 16.0, width: 1.0, height: 1.0 }
    tab.point_at("Take back", box.width - 9.0, 16.0)
    tab.double_click("Take back")
    expect tab.texts(css("#nectar [aria-pressed=true]")) == ["Right", "Left", "Left"]
    if tab.bounding_box("Follow her advice").overlaps(click) { has_met_the_scout = true }
  }

  expect has_met_the_scout
}
