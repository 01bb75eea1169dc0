import test_tabs { css, open_blank_tab, wait }
import ../player { diary_text, opening, open_save, place, resume, send, two_jar_text }
import ../rules/samples { plans_from }

with test_tabs

test "a new summer can be canceled, and needs a proper number" {
  set_time_limit(120s)
  tab = resume(7, opening)
  place(tab, [:sunspur])
  tab.click("New summer")
  for mistake in ["", "0", "100000", "bees"] {
    tab.type(css("dialog input"), mistake)
    expect tab.is_disabled("Begin")
  }

  tab.click("Cancel")
  expect tab.texts(css("#coins, .party")) == ["216 coins", "1"]
}

test "a new summer starts clean, even if the dice are still rolling" {
  set_time_limit(120s)
  tab = resume(7, opening[..2])
  send(tab, opening[2])
  tab.click("New summer")
  tab.type(css("dialog input"), "12")
  tab.click("Begin")
  expect tab.texts(css("#date, #coins, .controls p, #shelf button"))
    == ["Week 1 of 20 · May", "0 coins", "Choose patches for your 5 bees."]
  expect tab.stored(:local, "diary") == two_jar_text(12, [], [])
}

test "a friend who opens the link gets the same summer, unplayed" {
  set_time_limit(120s)
  tab = resume(7, plans_from([:sunspur]))
  tab.click("Challenge a friend")
  expect tab.copied() is some(link) and link.starts_with("http") and link.ends_with("/?summer=7")

  friend = open_blank_tab(browser: "friend")
  friend.visit("/?summer=7")
  expect friend.stored(:local, "diary") == two_jar_text(7, [], [])
  expect friend.address() == "/"
}

test "a link doesn't wipe out a game that's under way" {
  set_time_limit(120s)
  tab = resume(7, opening)
  for (link, dialogs) in [("/?summer=7", 0), ("/?summer=soon", 0), ("/?summer=9", 1)] {
    tab.visit(link)
    expect tab.count(css("dialog")) == dialogs
    expect tab.stored(:local, "diary") == diary_text(7, opening)
  }

  expect tab.value(css("dialog input")) == "9"
}

test "a link doesn't wipe out the first week's nectar either" {
  set_time_limit(120s)
  waiting = two_jar_text(7, opening[..1], [])
  tab = open_save(waiting, address: "/?summer=9")
  expect tab.count(css("dialog")) == 1 and tab.stored(:local, "diary") == waiting
}

test "no run of Enters or spaces clears a summer, on New summer or after a link" {
  set_time_limit(120s)
  (key, address) = (each("enter", "space"), each("/", "/?summer=9"))
  saved = two_jar_text(7, opening, [[], [], []])
  tab = open_save(saved, address: address)
  if address == "/" { tab.focus("New summer") }
  for pause in List.filled(6, 100ms) + List.filled(6, 2s) {
    tab.press(key)
    wait(pause)
    expect tab.texts(css("#date b, #coins")) == ["Week 4", "216 coins"]
    expect tab.stored(:local, "diary") == saved
  }
}
