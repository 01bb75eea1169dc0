// Beginning another summer, and every test of a link, whether the save is sound or damaged.
import test_tabs { BrowserTab, css, open_blank_tab, wait }
import ../player { follow_scout, notices, open_page, open_save, place, resume, send }
import ../rules/samples { plans_from }
import ../saves {
  Format, cut_save_text, cut_short, one_jar_text, opening, poured_left_text, save_text, unreadable,
}

with test_tabs

test "a new summer can be canceled, and needs a proper number" {
  set_time_limit(120s)
  tab = resume(7, opening)
  place(tab, [:sunspur])
  tab.click("New summer")
  for mistake in ["", "0", "100000", "bees"] {
    tab.type(css("dialog input"), mistake)
    expect tab.is_disabled("Begin")
  }

  tab.click("Cancel")
  expect tab.texts(css("#coins, .party")) == ["216 coins", "1"]
}

test "a new summer starts clean, even if the dice are still rolling" {
  set_time_limit(120s)
  tab = resume(7, opening[..2])
  send(tab, opening[2])
  tab.click("New summer")
  tab.type(css("dialog input"), "12")
  tab.click("Begin")
  expect tab.texts(css("#date, #coins, .controls p, #shelf button"))
    == ["Week 1 of 20 · May", "0 coins", "Choose patches for your 5 bees."]
  expect tab.stored(:local, "diary") == save_text(12, [], [])
}

test "a friend who opens the link gets the same summer, unplayed" {
  set_time_limit(120s)
  tab = resume(7, plans_from([:sunspur]))
  tab.click("Challenge a friend")
  expect tab.copied() is some(link) and link.starts_with("http") and link.ends_with("/?summer=7")

  friend = open_blank_tab(browser: "friend")
  friend.visit("/?summer=7")
  expect friend.stored(:local, "diary") == save_text(7, [], [])
  expect friend.address() == "/"
}

test "a link doesn't wipe out a game that's under way, in an old or new save" {
  set_time_limit(120s)
  saved = poured_left_text(7, opening, each(Format.all))
  tab = open_save(saved)
  for (link, dialogs) in [("/?summer=7", 0), ("/?summer=soon", 0), ("/?summer=9", 1)] {
    tab.visit(link)
    expect tab.count(css("dialog")) == dialogs
    expect tab.stored(:local, "diary") == saved
  }

  expect tab.value(css("dialog input")) == "9"
}

test "a link that names no summer says so, and changes nothing" {
  set_time_limit(120s)
  saved = poured_left_text(7, opening)
  tab = open_save(saved, address: "/?summer={each("0", "100000", "soon")}")
  expect tab.is_visible("That link doesn’t name a summer.")
  expect tab.texts(css("#date b, #coins, dialog")) == ["Week 4", "216 coins"]
  expect tab.stored(:local, "diary") == saved
}

test "the last summer can be opened by its link, played to the end and passed on" {
  set_time_limit(120s)
  tab = open_page("/?summer=99999")
  tab.set_reduced_motion(true)
  follow_scout(tab, weeks: 20)
  expect tab.texts(css("#takings :is(h2, dd), #blooms p")) == [
    "15 jars from summer no. 99999",
    "1,386",
    "1,386",
    "2,006",
    "Your bees missed 4 of the 31 weeks of bloom. Blushwort was the one that got away.",
  ]
  tab.click("Challenge a friend")
  expect tab.copied() is some(link) and link.ends_with("/?summer=99999")
  expect tab.is_visible("The link is copied. Whoever opens it will meet the same dice.")
}

test "a link doesn't wipe out the first week's nectar either" {
  set_time_limit(120s)
  waiting = save_text(7, opening[..1], [])
  tab = open_save(waiting, address: "/?summer=9")
  expect tab.count(css("dialog")) == 1 and tab.stored(:local, "diary") == waiting
}

test "no run of Enters or spaces clears a summer, on New summer or after a link" {
  set_time_limit(120s)
  (key, address) = (each("enter", "space"), each("/", "/?summer=9"))
  saved = save_text(7, opening, [[], [], []])
  tab = open_save(saved, address: address)
  if address == "/" { tab.focus("New summer") }
  for pause in List.filled(6, 100ms) + List.filled(6, 2s) {
    tab.press(key)
    wait(pause)
    expect tab.texts(css("#date b, #coins")) == ["Week 4", "216 coins"]
    expect tab.stored(:local, "diary") == saved
  }
}

// The ways in which the dialog can come to be open over a game of summer 7.
type Occasion =
  | first_dice_rolling
  | nectar_waiting
  | summers_end
  | link_to_waiting_nectar
  | link_to_summers_end
  | played_in_another_tab
  | played_while_frozen

fn ask_on(occasion: Occasion) -> BrowserTab {
  (waiting, finished) =
    (save_text(7, opening, [[], []]), poured_left_text(7, plans_from([:sunspur])))
  tab = match occasion {
    :nectar_waiting => open_save(waiting)
    :summers_end => open_save(finished)
    :link_to_waiting_nectar => return open_save(waiting, address: "/?summer=9")
    :link_to_summers_end => return open_save(finished, address: "/?summer=9")
    else => resume(7, [])
  }

  if occasion == :first_dice_rolling { send(tab, opening[0]) }
  tab.press_in(if occasion == :summers_end { "Play another summer" } else { "New summer" }, "enter")
  if occasion is :played_in_another_tab | :played_while_frozen {
    tab.store(:local, "diary", waiting, is_heard: occasion == :played_in_another_tab)
  }

  // This Enter was meant for an unplayed summer, and makes the tab catch up.
  if occasion == :played_while_frozen { tab.press("enter") }
  tab
}

test "whenever there's a game to clear, the dialog warns of it, and Enters and spaces leave it be" {
  set_time_limit(240s)
  tab = ask_on(Occasion.all[each(0..Occasion.all.size)])
  saved = tab.stored(:local, "diary")
  expect saved is some(text) and text.contains("sunspur")
  expect tab.texts(css("dialog p")) == ["This clears the shelf from summer no. 7."]

  // Each key follows each, both at once and after a pause.
  for pause in [0s, 2s] {
    for key in ["enter", "enter", "space", "space", "enter"] {
      tab.press(key)
      wait(pause)
      expect tab.stored(:local, "diary") == saved
    }
  }
}

test "the keyboard alone begins a summer, by Begin or by typing its number" {
  set_time_limit(120s)
  is_typed = each(false, true)
  tab = resume(7, opening)
  tab.press_in("New summer", "enter")
  suggested = tab.value(css("dialog input")).to_int() else panic("a summer should be suggested")
  for key in if is_typed { ["shift+tab", "1", "2", "enter"][..] } else { ["tab", "space"][..] } {
    tab.press(key)
  }

  expect tab.texts(css("#date b, #coins, dialog")) == ["Week 1", "0 coins"]
  expect tab.stored(:local, "diary") == save_text(if is_typed { 12 } else { suggested }, [], [])
}

test "with no game to clear, the dialog opens at its number" {
  set_time_limit(120s)
  tab = resume(7, [])
  tab.press_in("New summer", "enter")
  expect tab.is_focused(css("dialog input")) and tab.count(css("dialog p")) == 0
}

const resumes = "{cut_short} It resumes at week 1."

test "a link asks before it clears a save whose first week can't be played" {
  set_time_limit(120s)
  misnamed = save_text(7, opening, [[], [], []]).replace("plans", "plan")
  damaged = each(cut_save_text(), misnamed)
  tab = open_save(damaged, address: "/?summer=9")
  expect tab.texts(css("dialog p")) == ["This clears the shelf from summer no. 7."]
  expect tab.value(css("dialog input")) == "9"
  tab.click("Cancel")
  expect tab.texts(css("#date b, #save-notice p, dialog")) == ["Week 1", resumes]
  expect tab.stored(:local, "diary") == damaged

  tab.visit("/?summer=9")
  tab.click("Begin")
  expect tab.texts(css("#date b, #save-notice p, dialog")) == ["Week 1"]
  expect tab.stored(:local, "diary") == save_text(9, [], [])
}

test "a link to a damaged save's own summer asks nothing and saves nothing" {
  set_time_limit(120s)
  tab = open_save(cut_save_text(), address: "/?summer=7")
  expect tab.texts(css("#save-notice p, dialog")) == [resumes]
  expect tab.stored(:local, "diary") == cut_save_text()
}

test "a sound save with no bees sent, old or new, gives way to a link at once" {
  set_time_limit(120s)
  tab = open_save(poured_left_text(7, [], each(Format.all)), address: "/?summer=9")
  expect tab.count(css("#save-notice, dialog")) == 0
  expect tab.stored(:local, "diary") == save_text(9, [], [])
}

test "a link begins its summer at once over a save that can't be read, and the notice stays" {
  set_time_limit(120s)
  tab = open_save("honey", address: "/?summer=9")
  wait(3s)
  expect notices(tab) == [unreadable]
  expect tab.stored(:local, "diary") == save_text(9, [], [])
  send(tab, opening[0])
  expect notices(tab) == []
}

test "a link leaves a damaged save's notice up, old or new, until the keeper plays on" {
  set_time_limit(120s)
  damaged = poured_left_text(7, [[:sunspur]], each(Format.all))
  tab = open_save(damaged, address: "/?summer=9")
  wait(3s)
  expect tab.is_visible("Week 1") and notices(tab) == [resumes]
  expect tab.stored(:local, "diary") == damaged
  tab.click("Cancel")
  send(tab, opening[0])
  expect notices(tab) == []
}

// Each of these can be read, and has bees sent in it.
fn saves_with_bees() -> List<Text> {
  var saves = List<Text>()
  for week, plan in opening[..2] {
    for wrong in [[], plan[..1], plan + [:fenstar]] {
      saves.push(save_text(7, opening[..week] + [wrong] + opening[week + 1..], [[], [], []]))
    }
  }

  for sound in [
    one_jar_text(7, opening),
    save_text(7, opening[..1], []),
    save_text(7, opening, [[], [], []]),
    save_text(7, opening[..1], [[:duskbell]]),
  ] {
    saves.push(sound)
    for word in ["plans", "open_jars", "pourings"].filter(word => sound.contains(word)) {
      saves.push(sound.replace(word, "x"))
    }
  }

  saves
}

// The ways in which a summer could be begun over a save by a keeper who hasn't chosen to clear it.
type Slip = other_link | own_link | enter_after_dismissing | enter_while_frozen

test "a readable save with bees in it, old or new, stays whatever its damage, until she chooses Begin" {
  set_time_limit(240s)
  slip = each(Slip.other_link, :own_link, :enter_after_dismissing, :enter_while_frozen)
  unplayed = save_text(7, [], [])
  tab = open_save(unplayed)
  for text in saves_with_bees() {
    tab.store(:local, "diary", unplayed)
    tab.store(:local, "diary", text, is_heard: slip != :enter_while_frozen)
    match slip {
      :other_link => tab.visit("/?summer=9")
      :own_link => tab.visit("/?summer=7")
      :enter_after_dismissing => {
        if tab.is_visible("Dismiss") { tab.click("Dismiss") }
        tab.press_in("New summer", "enter")
      }
      :enter_while_frozen => {
        tab.press_in("New summer", "enter")
        tab.press("enter")
      }
    }

    expect tab.stored(:local, "diary") == text
    expect tab.texts(css("dialog p")) == List.filled(
      if slip == :own_link { 0 } else { 1 },
      "This clears the shelf from summer no. 7.",
    )
    tab.press("enter")
    expect tab.stored(:local, "diary") == text and tab.count(css("dialog")) == 0
  }
}
