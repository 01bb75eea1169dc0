// When the notice of a damaged save comes, and when it goes.
import test_tabs { BrowserTab, css, wait }
import ./player { notices, open_page, open_save, place, play, resume, send }
import ./rules/game { Plan }
import ./saves {
  Format, cut_save_text, cut_short, one_jar_text, opening, poured_left_text, save_text, unreadable,
}
import ./sight { is_in_window }

with test_tabs

test "a save that can't be read is announced, until a week is saved in its place" {
  set_time_limit(120s)
  tab = open_save("honey")
  wait(1m)
  expect tab.is_visible("Week 1") and notices(tab) == [unreadable]
  expect tab.stored(:local, "diary") == "honey"

  send(tab, opening[0])
  expect notices(tab) == [] and tab.stored(:local, "diary.unread") == "honey"
  wait(1s)
  tab.click("Pour")
  tab.reload()
  expect tab.is_visible("Week 2") and notices(tab) == []
}

// A save that can't be read, and then an old and a new one whose only week has the wrong bees.
fn saves_with_no_week(wrong: Plan) -> List<Text> {
  ["honey", one_jar_text(7, [wrong]), poured_left_text(7, [wrong])]
}

// The ways in which a tab can come upon a save, apart from a link, which new_summer.tests has.
type Arrival = visit | other_tab | frozen_tab | frozen_newcomer

fn come_upon(text: Str, arrival: Arrival) -> BrowserTab {
  if arrival == :visit { return open_save(text) }

  tab = if arrival == :frozen_newcomer { open_page() } else { resume(8, []) }
  expect notices(tab) == []
  tab.store(:local, "diary", text, is_heard: arrival == :other_tab)
  if arrival != :other_tab { send(tab, opening[0]) }
  tab
}

test "however a tab comes upon a damaged save, old or new, it says so" {
  set_time_limit(120s)
  arrival = each(Arrival.all)
  damaged = each(saves_with_no_week([:sunspur]))
  is_readable = damaged != "honey"
  tab = come_upon(damaged, arrival)
  wait(3s)
  if is_readable {
    expect tab.is_visible("Week 1") and notices(tab) == ["{cut_short} It resumes at week 1."]
  } else if arrival is :other_tab | :frozen_tab {
    // These tabs carry on with the summer that they had open.
    expect notices(tab) == ["Your saved game couldn’t be read."]
  } else {
    expect notices(tab) == [unreadable]
  }

  if tab.is_visible("Pour") { tab.click("Pour") } else { send(tab, opening[0]) }
  expect notices(tab) == []
}

test "a dismissed notice stays away, until the page opens or an old or new save is damaged again" {
  set_time_limit(120s)
  format = each(Format.all)
  damaged = poured_left_text(7, [opening[0], []], format)
  tab = open_save(damaged)
  place(tab, [:fenstar])
  expect notices(tab).size == 1
  tab.click("Dismiss")
  tab.hide()
  tab.show()
  wait(1s)
  expect notices(tab) == [] and tab.texts(css(".party")) == ["1"]
  expect tab.stored(:local, "diary") == damaged

  tab.reload()
  tab.click("Dismiss")
  tab.store(:local, "diary", poured_left_text(8, [opening[0], []], format))
  expect notices(tab) == ["{cut_short} It resumes at week 2."]
}

test "an old or new save's notice outlasts a save that fails, and a new summer ends it in every tab" {
  set_time_limit(120s)
  tab = open_save(each(saves_with_no_week([])))
  other = open_page()
  notice = notices(tab)
  tab.set_storage_full(true)
  play(tab, opening[0])
  expect notice.size == 1 and notices(tab) == notice and notices(other) == notice

  tab.set_storage_full(false)
  tab.click("New summer")
  tab.click("Begin")
  wait(1s)
  expect notices(tab) == [] and notices(other) == []
}

test "a notice outlasts a new summer that can't be saved, and goes once its bees are" {
  set_time_limit(120s)
  tab = open_save(cut_save_text())
  tab.set_storage_full(true)
  tab.reload()
  tab.click("New summer")
  tab.type(css("dialog input"), "12")
  tab.click("Begin")
  expect tab.count(css("dialog")) == 0 and tab.stored(:local, "diary") == cut_save_text()
  expect notices(tab) == ["{cut_short} It resumes at week 1."]

  tab.set_storage_full(false)
  send(tab, opening[0])
  expect notices(tab) == [] and tab.stored(:local, "diary") == save_text(12, opening[..1], [])
}

test "on a small phone, the notice is in view and covers nothing" {
  set_time_limit(120s)
  tab = open_save("honey")
  tab.resize(320, 568)
  notice = tab.bounding_box(css("#save-notice"))
  expect is_in_window(tab, css("#save-notice"), 320, 568)
  expect not tab.overflows_horizontally(css("html, #save-notice"))
  expect not tab.bounding_boxes(css("header, .meadow, .controls")).any(box => box.overlaps(notice))
}
