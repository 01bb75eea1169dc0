import test_tabs { BrowserTab, css, wait }
import ../player { open_save, place, play, resume }
import ../rules/samples { drops_of, poured_left }
import ../rules/scout { read_patches }
import ../saves { opening, save_text }

with test_tabs

// Moonclover's first three bees are worth 10.2, 8.7 and 7.2 to her, untried Duskbell's is worth 7,
// and then Moonclover's fourth, at 5.7, beats anything else.
test "following the scout places the bees as she said, in place of any others" {
  set_time_limit(120s)
  tab = resume(7, opening)
  expect tab.texts(css(".speech"))
    == ["The best I know is Moonclover (send 4). Nobody has tried Duskbell (send 1)."]
  place(tab, [:fenstar])
  tab.click("Follow her advice")
  expect tab.texts(css(".party")) == ["4", "1"]
  expect tab.texts(css("#moonclover .party, #duskbell .party")) == ["4", "1"]
}

test "before the first roll, the scout and the signs say the same of any summer" {
  set_time_limit(120s)
  told = css("#scout, .sign")
  first = resume(7, []).texts(told)
  expect resume(8, []).texts(told) == first
}

test "the scout names every patch that she'd send a bee to" {
  readings = read_patches(poured_left(7, opening).rolls, 3)
  expect speech(readings, [:fenstar, :sunspur, :blushwort, :sunspur, :moonclover])
    == "The best I know is Moonclover (send 1). It’s worth another visit to "
      + "Sunspur (send 2), Blushwort (send 1) and Fenstar (send 1)."
}

test "the scout says how she'd pour, and following her selects that in place of any other choice" {
  set_time_limit(120s)
  tab = open_save(save_text(7, opening[..1], []))
  expect tab.texts(css(".speech")) == ["I’d pour it all left."]

  tab.store(:local, "diary", save_text(7, opening, [[], []]))
  expect tab.texts(css(".speech")) == ["I’d pour Sunspur and Blushwort right, and the rest left."]
  tab.click("Moonclover right")
  tab.click("Follow her advice")
  expect tab.texts(css("#date b, #nectar [aria-pressed=true]"))
    == ["Week 3", "Left", "Right", "Right"]
}

test "the scout speaks of no rest when there's none" {
  expect pouring_speech([:sunspur], drops_of([(:sunspur, 3, :left)])) == "I’d pour it all right."
}

fn opacity_at(tab: BrowserTab, week: Int, face: F64) -> Int {
  lane = tab.bounding_box(css("#notes-blushwort"))
  y = lane.height - 4.0 - (lane.height - 8.0) * face / 9.0
  tab.color_at(css("#notes-blushwort"), lane.width * (F64(week) - 0.5) / 20.0, y).a
}

test "the notes have a bar as high as each week's rolls, which fades with age" {
  set_time_limit(120s)
  tab = resume(7, opening[..2])
  play(tab, opening[2])
  wait(3s)
  expect tab.name_of(css("#notes-blushwort")) == "5.0 in week 3, 3.0 in week 2"
  expect opacity_at(tab, 3, 4.4) == 255 and opacity_at(tab, 3, 5.6) == 0
  expect 0 < opacity_at(tab, 2, 2.4) < 200 and opacity_at(tab, 2, 3.6) == 0
  expect opacity_at(tab, 1, 0.8) == 0
}
