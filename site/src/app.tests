import test_tabs { css, open_tab, wait }
import ./player { open_page, open_save, place, play, resume, send, standing }
import ./rules/flowers { Flower }
import ./rules/samples { plans_from }
import ./saves { opening, save_text, scouts_save_text }
import ./sight { is_in_window }

with test_tabs

test "the meadow has sky above and grass below, at any size" {
  set_time_limit(120s)
  tab = open_tab("/")
  tab.resize(each(390, 1280), 800)
  wait(100ms)
  (sky, grass) =
    (tab.color_at(css("#scenery"), 180.0, 2.0), tab.color_at(css("#scenery"), 340.0, 400.0))
  expect sky.b > sky.r
  expect grass.g > grass.r > grass.b
}

test "a newcomer who opens summer 7 by its link is talked through a first week, for 38 coins" {
  set_time_limit(120s)
  tab = open_page("/?summer=7")
  expect tab.texts(css(".speech, #shelf p")) == [
    "I know no more than you do. Send each bee to a different patch, and we’ll see what they roll.",
    "Your honey will stand here, a jar at a time.",
  ]
  place(tab, [:moonclover, :moonclover])
  expect tab.is_visible("Choose patches for 3 more bees.")
  place(tab, [:emberpoppy, :sunspur, :fenstar])
  expect tab.is_visible("All 5 bees are placed.")

  tab.click("Send the bees")
  wait(1s)
  tab.click("Pour")
  wait(3s)
  expect standing(tab) == ["Week 2", "38 coins", "19 of 30", "0 of 30"]
  expect tab.name_of(css("#notes-moonclover")) == "8.0 in week 1"
  expect tab.name_of(css("#notes-duskbell")) == "No visits"
}

test "three weeks are played, and the signs and the purse follow the rolls" {
  set_time_limit(120s)
  tab = resume(7, [])
  for week, coins in [38, 134, 216] {
    play(tab, opening[week])
    wait(3s)
    expect tab.texts(css("#date, #coins")) == ["Week {week + 2} of 20 · May", "{coins} coins"]
  }

  expect tab.texts(css(".sign small")) == [
    "About 6.8 · fresh", "About 1.0 · 3 weeks old", "Untried",
    "About 3.6 · fresh", "About 3.8 · fresh", "About 1.0 · 3 weeks old",
  ]
}

test "the bees can't be sent until all are placed, and there are no more to place" {
  set_time_limit(120s)
  tab = resume(7, [])
  place(tab, [:sunspur, :sunspur, :fenstar, :sunspur])
  expect tab.is_visible("Choose a patch for 1 more bee.") and tab.is_disabled("Send the bees")
  place(tab, [:fenstar, :duskbell])
  expect tab.texts(css(".party")) == ["3", "2"] and tab.is_enabled("Send the bees")
  tab.click("Take a bee off Sunspur")
  expect tab.texts(css(".party")) == ["2", "2"] and tab.is_disabled("Send the bees")
  tab.click("Clear")
  expect tab.is_visible("Choose patches for your 5 bees.")
}

test "a double click sends the bees once, and doesn't pour" {
  set_time_limit(120s)
  tab = resume(7, [])
  place(tab, opening[0])
  tab.double_click("Send the bees")
  wait(3s)
  expect tab.is_visible("Week 1") and tab.stored(:local, "diary") == save_text(7, opening[..1], [])
}

test "Same again leaves a new bee to place when the colony grows" {
  set_time_limit(120s)
  tab = resume(7, plans_from([:sunspur])[..4])
  tab.click("Same again")
  expect tab.texts(css("#sunspur .party")) == ["5"]
  expect tab.is_visible("Choose a patch for 1 more bee.")
}

test "Same again drops a bee when the colony shrinks" {
  set_time_limit(120s)
  tab = resume(7, plans_from([:sunspur])[..14])
  tab.click("Same again")
  expect tab.texts(css("#sunspur .party")) == ["6"] and tab.is_enabled("Send the bees")
}

test "the bee that Same again drops is the last that was placed" {
  set_time_limit(120s)
  (keys, bees) = each(("1234561", "111111"), ("1123456", "21111-"))
  tab = open_save(scouts_save_text(7, weeks: 13))
  for key in "{keys}s".chars { tab.press("{key}") }
  wait(1s)
  tab.click("Pour")
  tab.click("Same again")
  expect tab.is_visible("Week 15") and tab.is_visible("All 6 bees are placed.")
  counts = Flower.all.map(flower => tab.texts(css("#{flower.name} .party")).first() else "-")
  expect counts.join("") == bees
}

test "nothing is given away until the dice have landed" {
  set_time_limit(120s)
  tab = resume(7, [])
  send(tab, opening[0])
  wait(500ms)
  expect tab.texts(css("#coins, #moonclover small, .controls p"))
    == ["0 coins", "Untried", "The bees are rolling…"]
  expect not tab.is_visible("Pour")
  wait(2s)
  expect tab.has_text(css("#moonclover small"), "About 8.0 · fresh")
  expect tab.is_visible(
    "19 drops gathered, 1 lost to crowding. Choose a jar for each flower, and pour."
  )
  tab.click("Pour")
  expect tab.is_visible("19 drops gathered, 1 lost to crowding. Choose patches for your 5 bees.")
}

test "someone who doesn't wait for the dice or the pouring loses nothing" {
  set_time_limit(120s)
  tab = resume(7, [])
  send(tab, opening[0])
  place(tab, [:fenstar])
  tab.click("Pour")
  play(tab, opening[1])
  place(tab, [:fenstar])
  expect tab.texts(css("#date, #coins, .party")) == ["Week 3 of 20 · May", "134 coins", "1"]
}

test "with less motion, a week is shown at once" {
  set_time_limit(120s)
  tab = resume(7, [])
  tab.set_reduced_motion(true)
  send(tab, opening[0])
  tab.click("Pour")
  expect tab.texts(css("#coins")) == ["38 coins"]
}

test "the page fits a phone at the start, in the middle and at the end" {
  set_time_limit(120s)
  tab = resume(7, plans_from([:moonclover, :emberpoppy, :sunspur])[..each(0, 12, 20)])
  tab.resize(360, 740)
  expect not tab.overflows_horizontally(css("html"))
}

// The first jar has seventeen rolls, and the flower with the widest name.
test "every dialog opens with its title in view, and nothing cut off at the side" {
  set_time_limit(120s)
  (width, height) = each((320, 568), (360, 740), (740, 360), (1280, 640))
  tab = resume(7, plans_from([:emberpoppy, :sunspur])[..12])
  tab.resize(width, height)
  for opener in ["How to play", "New summer", css("#shelf button:first-of-type")] {
    tab.click(opener)
    wait(1s)
    expect 0.0 <= tab.bounding_box(css("dialog")).y <= tab.bounding_box(css("dialog h2")).y
    expect is_in_window(tab, css("dialog h2"), width, height)
    expect not tab.overflows_horizontally(css("dialog, dialog div"))
    tab.press("escape")
  }
}

test "nothing that's done at random breaks the page" {
  set_time_limit(120s)
  tab = resume(7, plans_from([:duskbell, :sunspur])[..each(0, 19)])
  tab.run_random_steps(30)
}
