// Saving the game, and keeping up with other tabs.
import test_tabs { css, wait }
import ./player { open_page, open_save, place, play, resume, send }
import ./saves { Format, opening, poured_left_text, save_text }

with test_tabs

test "a newcomer's first week is saved with its summer, so a reload meets the same dice" {
  set_time_limit(120s)
  tab = open_page()
  play(tab, opening[0])
  wait(4s)
  shown = tab.screen()
  tab.reload()
  expect tab.is_visible("Week 2") and tab.screen() == shown
}

test "a reload keeps the game, and doesn't roll again" {
  set_time_limit(120s)
  tab = resume(7, opening[..2])
  play(tab, opening[2])
  tab.reload()
  expect tab.texts(css("#date, #coins")) == ["Week 4 of 20 · May", "216 coins"]
}

test "a week that's played in another tab replaces the plan that was being made" {
  set_time_limit(120s)
  first = resume(7, [])
  second = open_page()
  place(first, opening[1])
  play(second, opening[0])
  wait(3s)
  expect first.is_visible("Week 2") and first.is_disabled("Send the bees")
  play(first, opening[1])
  wait(3s)
  expect second.texts(css("#coins")) == ["134 coins"]
}

test "the game goes on when nothing can be saved" {
  set_time_limit(120s)
  tab = resume(7, [])
  tab.set_storage_full(true)
  for plan in opening { play(tab, plan) }
  wait(3s)
  expect tab.texts(css("#coins")) == ["216 coins"]
}

test "a new summer can be begun when nothing can be saved, and is saved once there's room" {
  set_time_limit(120s)
  tab = resume(7, opening)
  tab.set_storage_full(true)
  tab.click("New summer")
  tab.type(css("dialog input"), "12")
  tab.click("Begin")
  expect tab.is_visible("Week 1")
  tab.set_storage_full(false)
  play(tab, opening[0])
  expect tab.stored(:local, "diary") == save_text(12, opening[..1], [[]])
}

// A tab that's frozen, or in the back/forward cache, doesn't hear what another tab saves.
test "a tab that has fallen behind catches up with an old or new save, and plays no week again" {
  set_time_limit(120s)
  format = each(Format.all)
  tab = resume(7, [])
  newer = poured_left_text(each(7, 8), opening, format)
  tab.store(:local, "diary", newer, is_heard: false)
  send(tab, opening[1])
  expect tab.stored(:local, "diary") == newer
  expect tab.texts(css("#date, .party")) == ["Week 4 of 20 · May"]

  play(tab, opening[1])
  wait(3s)
  expect tab.is_visible("Week 5")
}

test "a tab that has fallen behind doesn't clear an old or new save that it never showed" {
  set_time_limit(120s)
  format = each(Format.all)
  tab = resume(7, [])
  tab.store(:local, "diary", poured_left_text(7, opening, format), is_heard: false)
  tab.click("New summer")
  tab.type(css("dialog input"), "12")
  tab.click("Begin")
  expect tab.stored(:local, "diary") == poured_left_text(7, opening, format)
  expect tab.is_visible("This clears the shelf from summer no. 7.")
  expect tab.is_visible("The game has moved on in another tab, so nothing was cleared.")

  tab.click("Begin")
  expect tab.stored(:local, "diary") == save_text(12, [], []) and tab.count(css("dialog")) == 0
}

test "the same nectar waits in every tab, and is poured just once" {
  set_time_limit(120s)
  first = resume(7, [])
  second = open_page()
  send(first, opening[0])
  wait(1s)
  expect second.texts(css(".load")).size == 4 and second.screen() == first.screen()

  // The first tab's choice is overtaken, and isn't carried into the next week.
  first.click("Moonclover right")
  second.click("Sunspur right")
  second.click("Pour")
  send(second, opening[1])
  wait(1s)
  expect first.texts(css("#jar-right li, #nectar [aria-pressed=true]"))
    == ["Sunspur 2", "Left", "Left"]
}

test "a tab that has fallen behind doesn't pour a week that's been poured" {
  set_time_limit(120s)
  tab = open_save(save_text(7, opening[..1], []))
  newer = save_text(7, opening[..2], [[:sunspur]])
  tab.click("Moonclover right")
  tab.store(:local, "diary", newer, is_heard: false)
  tab.click("Pour")
  expect tab.stored(:local, "diary") == newer
  expect tab.texts(css("#date b, #jar-right li, #nectar [aria-pressed=true]"))
    == ["Week 2", "Sunspur 2", "Left", "Left"]
}
