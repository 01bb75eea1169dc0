import test_tabs { BrowserTab, css, wait }
import ./player { notices, open_page, open_save, place, play, resume, send }
import ./rules/samples { plans_from }
import ./saves { Format, cut_save_text, one_jar_text, opening, poured_left_text, save_text }
import ./sight { is_in_window }

with test_tabs

const unreadable = "Your saved game couldn’t be read, so this is a new summer."
const cut_short = "Part of your saved game couldn’t be used."

test "a newcomer's first week is saved with its summer, so a reload meets the same dice" {
  set_time_limit(120s)
  tab = open_page()
  play(tab, opening[0])
  wait(4s)
  shown = tab.screen()
  tab.reload()
  expect tab.is_visible("Week 2") and tab.screen() == shown
}

test "a reload keeps the game, and doesn't roll again" {
  set_time_limit(120s)
  tab = resume(7, opening[..2])
  play(tab, opening[2])
  tab.reload()
  expect tab.texts(css("#date, #coins")) == ["Week 4 of 20 · May", "216 coins"]
}

test "a week that's played in another tab replaces the plan that was being made" {
  set_time_limit(120s)
  first = resume(7, [])
  second = open_page()
  place(first, opening[1])
  play(second, opening[0])
  wait(3s)
  expect first.is_visible("Week 2") and first.is_disabled("Send the bees")
  play(first, opening[1])
  wait(3s)
  expect second.texts(css("#coins")) == ["134 coins"]
}

test "a damaged save still gives a game that can be played" {
  set_time_limit(120s)
  tab = resume(7, [])
  tab.store(:local, "diary", each("honey", `{"summer":0}`, `{"summer":7,"plans":[["sunspur"]]}`))
  tab.reload()
  play(tab, opening[0])
  wait(3s)
  expect tab.is_visible("Week 2")
}

test "the game goes on when nothing can be saved" {
  set_time_limit(120s)
  tab = resume(7, [])
  tab.set_storage_full(true)
  for plan in opening { play(tab, plan) }
  wait(3s)
  expect tab.texts(css("#coins")) == ["216 coins"]
}

test "a new summer can be begun when nothing can be saved, and is saved once there's room" {
  set_time_limit(120s)
  tab = resume(7, opening)
  tab.set_storage_full(true)
  tab.click("New summer")
  tab.type(css("dialog input"), "12")
  tab.click("Begin")
  expect tab.is_visible("Week 1")
  tab.set_storage_full(false)
  play(tab, opening[0])
  expect tab.stored(:local, "diary") == save_text(12, opening[..1], [[]])
}

// A tab that's frozen, or in the back/forward cache, doesn't hear what another tab saves.
test "a tab that has fallen behind catches up with an old or new save, and plays no week again" {
  set_time_limit(120s)
  format = each(Format.all)
  tab = resume(7, [])
  newer = poured_left_text(each(7, 8), opening, format)
  tab.store(:local, "diary", newer, is_heard: false)
  send(tab, opening[1])
  expect tab.stored(:local, "diary") == newer
  expect tab.texts(css("#date, .party")) == ["Week 4 of 20 · May"]

  play(tab, opening[1])
  wait(3s)
  expect tab.is_visible("Week 5")
}

test "a tab that has fallen behind doesn't clear an old or new save that it never showed" {
  set_time_limit(120s)
  format = each(Format.all)
  tab = resume(7, [])
  tab.store(:local, "diary", poured_left_text(7, opening, format), is_heard: false)
  tab.click("New summer")
  tab.type(css("dialog input"), "12")
  tab.click("Begin")
  expect tab.stored(:local, "diary") == poured_left_text(7, opening, format)
  expect tab.is_visible("This clears the shelf from summer no. 7.")
  expect tab.is_visible("The game has moved on in another tab, so nothing was cleared.")

  tab.click("Begin")
  expect tab.stored(:local, "diary") == save_text(12, [], []) and tab.count(css("dialog")) == 0
}

test "a save that can't be read is announced, until a week is saved in its place" {
  set_time_limit(120s)
  tab = open_save("honey")
  wait(1m)
  expect tab.is_visible("Week 1") and notices(tab) == [unreadable]
  expect tab.stored(:local, "diary") == "honey"

  send(tab, opening[0])
  expect notices(tab) == [] and tab.stored(:local, "diary.unread") == "honey"
  wait(1s)
  tab.click("Pour")
  tab.reload()
  expect tab.is_visible("Week 2") and notices(tab) == []
}

test "an old or new save with a week that can't be played says where it resumes" {
  set_time_limit(120s)
  format = each(Format.all)
  tab = open_save(poured_left_text(7, [opening[0], [:sunspur], opening[2]], format))
  expect tab.texts(css("#date, #coins")) == ["Week 2 of 20 · May", "38 coins"]
  expect notices(tab) == ["{cut_short} It resumes at week 2."]

  tab.store(:local, "diary", poured_left_text(7, opening[..1], format), is_heard: false)
  tab.reload()
  expect tab.texts(css("#date, #coins")) == ["Week 2 of 20 · May", "38 coins"]
  expect notices(tab) == []
}

test "whichever week of an old or new save has the wrong bees, the notice names the week on show" {
  set_time_limit(120s)
  format = each(Format.all)
  sound = plans_from([:duskbell, :sunspur])
  tab = resume(7, [])
  for week in 0..=20 {
    tab.store(:local, "diary", poured_left_text(7, sound[..week], format))
    expect notices(tab) == []

    // After the last week, even a plan that suited it is one too many.
    plan = sound[min(week, 19)]
    wrong = if week == 20 { plan } else { [[], plan[1..], plan + [:fenstar]][week % 3] }
    tab.store(:local, "diary", poured_left_text(7, sound[..week] + [wrong] + sound[week..], format))
    if week == 20 {
      expect tab.is_visible("Summer’s end") and notices(tab) == [cut_short]
    } else {
      expect tab.is_visible("Week {week + 1}")
      expect notices(tab) == ["{cut_short} It resumes at week {week + 1}."]
    }
  }
}

test "wherever an old save is cut off or has a byte spoiled, the keeper is told of the loss" {
  set_time_limit(240s)
  sound = one_jar_text(7, opening[..1])
  tab = resume(7, [])
  for at in 0..sound.size {
    for damaged in ["{sound[..at]}", "{sound[..at]}x{sound[at + 1..]}"] {
      tab.store(:local, "diary", damaged)
      expect notices(tab).size == 1
      tab.store(:local, "diary", sound)
      expect tab.is_visible("Week 2") and notices(tab) == []
    }
  }
}

test "wherever a new save is cut off or has a byte spoiled, the keeper is told or loses nothing" {
  set_time_limit(240s)
  sound = save_text(7, opening[..1], [[:sunspur]])
  marker = sound.find_bytes("open_jars") else panic("it should be a two-jar save")
  tab = resume(7, [])
  for at in 0..sound.size {
    tab.store(:local, "diary", sound[..at])
    expect notices(tab).size == 1
    tab.store(:local, "diary", sound)
    expect notices(tab) == []

    // The pourings can be used without the word "open_jars".
    tab.store(:local, "diary", "{sound[..at]}x{sound[at + 1..]}")
    if marker <= at < marker + 9 {
      expect notices(tab) == [] and tab.texts(css("#jar-right li")) == ["Sunspur 2"]
    } else {
      expect notices(tab).size == 1
    }
  }
}

test "a pouring that can't be used leaves its week's nectar waiting" {
  set_time_limit(120s)

  // No bee went to Duskbell.
  cases: List<(Int, List<Pouring>, Int, Int)> = [
    (3, [[:duskbell], [], []], 1, 0),
    (3, [[:fenstar], [:blushwort, :duskbell], []], 2, 38),
    (3, [[:fenstar]], 2, 38),
    (2, [[:fenstar], [:duskbell]], 2, 38),
  ]
  tab = resume(7, [])
  for (weeks, pourings, week, coins) in cases {
    tab.store(:local, "diary", save_text(7, opening[..weeks], pourings))
    expect tab.texts(css("#date b, #coins")) == ["Week {week}", "{coins} coins"]
    expect notices(tab) == ["{cut_short} It resumes at week {week}."]

    tab.click("Pour")
    expect notices(tab) == []
    expect tab.stored(:local, "diary")
      == save_text(7, opening[..week], pourings[..week - 1] + [Pouring()])
  }
}

test "a misnamed list of pourings isn't taken for a save from when there was one jar" {
  set_time_limit(120s)
  tab = open_save(save_text(7, opening, [[], [], []]).replace("pourings", "pouring"))
  expect notices(tab) == ["{cut_short} It resumes at week 1."] and tab.is_visible("Pour")
}

test "a pouring with no nectar to pour is announced" {
  set_time_limit(120s)
  dry: Plan = List.filled(5, Flower.blushwort)
  tab = resume(1, [])
  for text in [save_text(1, [dry, dry], [[:blushwort]]), save_text(1, [dry], [[], []])] {
    tab.store(:local, "diary", text)
    expect tab.is_visible("Week 2") and notices(tab) == ["{cut_short} It resumes at week 2."]
  }
}

test "the same nectar waits in every tab, and is poured just once" {
  set_time_limit(120s)
  first = resume(7, [])
  second = open_page()
  send(first, opening[0])
  wait(1s)
  expect second.texts(css(".load")).size == 4 and second.screen() == first.screen()

  // The first tab's choice is overtaken, and isn't carried into the next week.
  first.click("Moonclover right")
  second.click("Sunspur right")
  second.click("Pour")
  send(second, opening[1])
  wait(1s)
  expect first.texts(css("#jar-right li, #nectar [aria-pressed=true]"))
    == ["Sunspur 2", "Left", "Left"]
}

test "a tab that has fallen behind doesn't pour a week that's been poured" {
  set_time_limit(120s)
  tab = open_save(save_text(7, opening[..1], []))
  newer = save_text(7, opening[..2], [[:sunspur]])
  tab.click("Moonclover right")
  tab.store(:local, "diary", newer, is_heard: false)
  tab.click("Pour")
  expect tab.stored(:local, "diary") == newer
  expect tab.texts(css("#date b, #jar-right li, #nectar [aria-pressed=true]"))
    == ["Week 2", "Sunspur 2", "Left", "Left"]
}

// A save that can't be read, and then an old and a new one whose only week has the wrong bees.
fn saves_with_no_week(wrong: Plan) -> List<Text> {
  ["honey", one_jar_text(7, [wrong]), poured_left_text(7, [wrong])]
}

// The ways in which a tab can come upon a save, apart from a link, which new_summer.tests has.
type Arrival = visit | other_tab | frozen_tab | frozen_newcomer

fn come_upon(text: Str, arrival: Arrival) -> BrowserTab {
  if arrival == :visit { return open_save(text) }

  tab = if arrival == :frozen_newcomer { open_page() } else { resume(8, []) }
  expect notices(tab) == []
  tab.store(:local, "diary", text, is_heard: arrival == :other_tab)
  if arrival != :other_tab { send(tab, opening[0]) }
  tab
}

test "however a tab comes upon a damaged save, old or new, it says so" {
  set_time_limit(120s)
  arrival = each(Arrival.all)
  damaged = each(saves_with_no_week([:sunspur]))
  is_readable = damaged != "honey"
  tab = come_upon(damaged, arrival)
  wait(3s)
  if is_readable {
    expect tab.is_visible("Week 1") and notices(tab) == ["{cut_short} It resumes at week 1."]
  } else if arrival is :other_tab | :frozen_tab {
    // These tabs carry on with the summer that they had open.
    expect notices(tab) == ["Your saved game couldn’t be read."]
  } else {
    expect notices(tab) == [unreadable]
  }

  if tab.is_visible("Pour") { tab.click("Pour") } else { send(tab, opening[0]) }
  expect notices(tab) == []
}

test "a first visit has no notice, and nor has an old or new save with nothing lost" {
  set_time_limit(120s)
  format = each(Format.all)
  tab = open_page()
  expect notices(tab) == []
  annotated = poured_left_text(7, opening, format).replace("}", `, "note": "sunny"}`)
  for text in [`{"summer":7}`, `{ "plans": [], "summer": 7 }`, annotated] {
    tab.store(:local, "diary", text)
    expect notices(tab) == []
  }

  expect tab.is_visible("Week 4")
}

test "a dismissed notice stays away, until the page opens or an old or new save is damaged again" {
  set_time_limit(120s)
  format = each(Format.all)
  damaged = poured_left_text(7, [opening[0], []], format)
  tab = open_save(damaged)
  place(tab, [:fenstar])
  expect notices(tab).size == 1
  tab.click("Dismiss")
  tab.hide()
  tab.show()
  wait(1s)
  expect notices(tab) == [] and tab.texts(css(".party")) == ["1"]
  expect tab.stored(:local, "diary") == damaged

  tab.reload()
  tab.click("Dismiss")
  tab.store(:local, "diary", poured_left_text(8, [opening[0], []], format))
  expect notices(tab) == ["{cut_short} It resumes at week 2."]
}

test "an old or new save's notice outlasts a save that fails, and a new summer ends it in every tab" {
  set_time_limit(120s)
  tab = open_save(each(saves_with_no_week([])))
  other = open_page()
  notice = notices(tab)
  tab.set_storage_full(true)
  play(tab, opening[0])
  expect notice.size == 1 and notices(tab) == notice and notices(other) == notice

  tab.set_storage_full(false)
  tab.click("New summer")
  tab.click("Begin")
  wait(1s)
  expect notices(tab) == [] and notices(other) == []
}

test "a notice outlasts a new summer that can't be saved, and goes once its bees are" {
  set_time_limit(120s)
  tab = open_save(cut_save_text())
  tab.set_storage_full(true)
  tab.reload()
  tab.click("New summer")
  tab.type(css("dialog input"), "12")
  tab.click("Begin")
  expect tab.count(css("dialog")) == 0 and tab.stored(:local, "diary") == cut_save_text()
  expect notices(tab) == ["{cut_short} It resumes at week 1."]

  tab.set_storage_full(false)
  send(tab, opening[0])
  expect notices(tab) == [] and tab.stored(:local, "diary") == save_text(12, opening[..1], [])
}

test "on a small phone, the notice is in view and covers nothing" {
  set_time_limit(120s)
  tab = open_save("honey")
  tab.resize(320, 568)
  notice = tab.bounding_box(css("#save-notice"))
  expect is_in_window(tab, css("#save-notice"), 320, 568)
  expect not tab.overflows_horizontally(css("html, #save-notice"))
  expect not tab.bounding_boxes(css("header, .meadow, .controls")).any(box => box.overlaps(notice))
}
