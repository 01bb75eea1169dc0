// Where the page is scrolled to, and that the meadow holds still.
import test_tabs { BoundingBox, BrowserTab, css, wait }
import ./player { notices, open_save, open_window, play, resume, send, standing, tap_at }
import ./rules/flowers { Flower }
import ./rules/pouring { Pouring }
import ./rules/samples { plans_from }
import ./saves { opening, poured_left_text, save_text }
import ./sight { is_in_sight, is_in_window }

with test_tabs

test "the choices win over the jars, and a notice wins over both, but only when it's new" {
  (at_meadow, waiting) = (Scene {}, Scene { is_at_jars: true, is_waiting: true })
  (warned, filling) = (Scene { ..waiting, notice: "Damaged" }, Scene { is_at_jars: true })
  expect targets(at_meadow, waiting) == ["open-jars", "choices"]
  expect targets(at_meadow, warned) == ["open-jars", "choices", "save-notice"]
  expect targets(Scene { notice: "Damaged" }, warned) == ["open-jars", "choices"]
  expect targets(waiting, warned) == ["save-notice"] and targets(warned, waiting) == ["choices"]
  expect targets(waiting, filling) == ["open-jars"] and targets(filling, at_meadow) == []
  expect targets(at_meadow, Scene { notice: "Damaged" }) == []
}

test "a keeper who scrolled down to the scout finds the choices in view when the dice land" {
  set_time_limit(120s)
  tab = resume(7, opening)
  tab.resize(390, 844)
  tab.set_reduced_motion(each(false, true))
  tab.scroll_by(css("#scout"), 0.0, 2000.0)
  tab.click("Follow her advice")
  expect tab.bounding_box(css("#coins")).y < 0.0
  tab.click("Send the bees")
  wait(1s)
  expect ["#coins", "#open-jars", "#nectar"].all(id => is_in_window(tab, css(id), 390, 844))

  tab.click("Pour")
  wait(3s)
  expect tab.bounding_box(css(".meadow")).y >= 0.0
}

fn can_see_to_pour(tab: BrowserTab, width: Int, height: Int) -> Bool {
  is_in_sight(tab, css(".choices li"), width, height)
    and ["Pour", css("#coins-after")].all(target => is_in_window(tab, target, width, height))
}

fn four_weeks() -> List<List<Flower>> { opening + [List.filled(5, Flower.moonclover)] }

test "on a phone held sideways, six choices and Pour are in view, after landing or taking back" {
  set_time_limit(120s)
  (width, height) = (844, each(390, 340))
  tab = resume(7, four_weeks())
  tab.resize(width, height)
  expect tab.texts(css("#coins")) == ["285 coins"]
  send(tab, Flower.all)
  wait(1s)
  for _ in 0..2 {
    expect tab.texts(css(".load, #coins-after")) == [
      "Moonclover 3 drops", "Emberpoppy 1 drop", "Duskbell 5 drops", "Sunspur 2 drops",
      "Blushwort 6 drops", "Fenstar 1 drop", "356 coins afterwards",
    ]
    expect tab.count(css(".choices button")) == 12 and can_see_to_pour(tab, width, height)
    tab.click("Pour")
    wait(3s)
    tab.click("Take back")
  }

  expect can_see_to_pour(tab, width, height)
}

// Tabs from the heading through every choice, and back.
fn expect_focus_in_sight(tab: BrowserTab, width: Int, height: Int) {
  names = List.filled_by(tab.count(css(".choices button")), i => {
    tab.name_of(css(".choices li:nth-child({i / 2 + 1}) button:nth-child({i % 2 + 1})"))
  })

  for (key, stops) in [("tab", names), ("shift+tab", names.reversed()[1..].list())] {
    for name in stops {
      tab.press(key)
      expect tab.is_focused(name) and is_in_sight(tab, name, width, height)
    }
  }
}

test "Tab never takes the keeper to a choice that's under Pour" {
  set_time_limit(120s)
  (width, height) = each((844, 390), (320, 568))
  tab = resume(7, [])
  tab.resize(width, height)
  send(tab, opening[0])
  wait(1s)
  expect tab.count(css(".choices button")) == 8
  expect_focus_in_sight(tab, width, height)
}

test "in any window, however it was scrolled, all the choices come into view, and stay so for Tab" {
  set_time_limit(240s)
  (width, height) = each((320, 568), (568, 320), (667, 375), (844, 340), (1001, 400), (1920, 500))
  plans = plans_from(Flower.all)
  tab = open_window(width, height, has_touch_screen: width < 1000)

  // Week 20 is taken back from the summer's end.
  for (weeks, scroll) in [(four_weeks(), -3000.0), (plans[..9], 3000.0), (plans[..19], 300.0)] {
    tab.store(:local, "diary", poured_left_text(7, weeks))
    for keys in [List.filled_by(7, bee => "{bee % 6 + 1}") + ["s"], ["u"]] {
      tab.scroll_by(css("#shelf"), 0.0, scroll)
      for key in keys { tab.press(key) }
      wait(1s)
      expect can_see_to_pour(tab, width, height)
      if keys == ["u"] { continue }
      tab.press("p")
      wait(2s)
    }

    // Now the choices begin under Pour, or below the window.
    tab.scroll_by(css("#nectar footer"), 0.0, -3000.0)
    expect_focus_in_sight(tab, width, height)
  }
}

test "in a short window a damaged save's notice is seen first, and then the choices" {
  set_time_limit(120s)
  tab = resume(7, [])
  tab.resize(844, 340)
  tab.store(:local, "diary", save_text(7, opening, []))
  if each(false, true) { tab.reload() }
  expect is_in_sight(tab, css("#save-notice"), 844, 340)
  tab.click("Dismiss")
  expect can_see_to_pour(tab, 844, 340)
}

test "a page that opens with a notice and waiting nectar keeps its masthead in view" {
  set_time_limit(120s)
  tab = open_save(save_text(7, opening[..2] + [Flower.all[..5], opening[0]], [[], []]))
  tab.resize(320, 568)

  // A reload would put the page back where it was scrolled to, so this comes by a link.
  tab.visit("/?summer=7")
  expect is_in_window(tab, css("main > header, #save-notice"), 320, 568) and notices(tab).size == 1
}

test "Take back is in view once the nectar has run in, even if the keeper had scrolled to pour" {
  set_time_limit(240s)
  (width, height) = each((390, 844), (1280, 800))
  tab = open_window(width, height, has_touch_screen: width == 390)
  plans = plans_from(Flower.all)
  for week in [0, 12, 19] {
    for (is_still, scroll) in [(false, 0.0), (false, 2000.0), (true, 0.0), (true, 2000.0)] {
      tab.store(:local, "diary", save_text(7, plans[..week + 1], List.filled(week, Pouring())))
      tab.set_reduced_motion(is_still)
      tab.scroll_by(css("#nectar"), 0.0, scroll)
      tab.click("Pour")
      wait(2s)
      expect tab.is_enabled("Take back") and is_in_window(tab, "Take back", width, height)
    }
  }
}

test "five taps on one spot, begun while the nectar runs in, place five bees" {
  set_time_limit(120s)
  tab = resume(7, opening[..2])
  tab.resize(768, 1024)
  play(tab, opening[2])
  wait(200ms)
  patch = tab.bounding_box(css("#moonclover"))
  for _ in 0..5 {
    tap_at(tab, patch.x + patch.width / 2.0, patch.y + patch.height / 2.0)
    expect tab.bounding_box(css("#moonclover")) == patch
    wait(500ms)
  }

  expect tab.texts(css("#date b, #coins, #moonclover .party")) == ["Week 4", "216 coins", "5"]
  wait(3s)
  expect tab.bounding_box(css("#moonclover")) == patch
}

// The moments at which a first bee can be placed.
type Opening = at_rest | jars_filling | jar_sealing | dry_dice_rolling | dry_dice_after_pouring

fn reach(tab: BrowserTab, moment: Opening) {
  five_weeks = opening + [List.filled(5, Flower.moonclover), Flower.all]

  // Blushwort brings nothing in week 1 of summer 1, and nor does Sunspur in week 2 of summer 8.
  (save, keys) = match moment {
    :at_rest => (save_text(7, opening, [[], [], []]), "")
    :jars_filling => (save_text(7, five_weeks, [[], [], [], [], Flower.all]), "up")
    :jar_sealing => (save_text(7, opening[..2], [[]]), "p")
    :dry_dice_rolling => (save_text(1, [], []), "55555s")
    :dry_dice_after_pouring => (save_text(8, [List.filled(5, :moonclover)], []), "p44444s")
  }

  tab.store(:local, "diary", save)
  for key in keys.chars { tab.press("{key}") }
}

fn layout(tab: BrowserTab) -> List<BoundingBox> { tab.bounding_boxes(css(".meadow, .plot")) }

test "however and whenever bees are placed, the meadow holds still, and until they're sent" {
  set_time_limit(240s)
  (width, height) = each((320, 568), (380, 900), (768, 1024), (844, 390), (1001, 640), (1280, 800))
  tab = resume(7, [])
  tab.resize(width, height)
  for i, moment in Opening.all {
    for j, scroll in [-3000.0, 3000.0] {
      tab.store(:local, "diary", save_text(2, [], []))
      reach(tab, moment)
      wait(100ms)
      tab.scroll_by(css("header h1"), 0.0, scroll)
      before = layout(tab)

      // The scout's advice can't be followed while the dice roll.
      tab.press(if i < 3 { ["f", "a", "2"][(i + j) % 3] } else { "2" })
      expect tab.count(css(".party")) > 0 and layout(tab) == before
      wait(1500ms)
      expect layout(tab) == before
      for key in ["c", "6"] {
        tab.press(key)
        expect layout(tab) == before
      }
    }
  }
}

test "a notice that comes while bees are placed doesn't move the meadow" {
  set_time_limit(120s)
  (width, height) = (each(390, 1280), each(800, 1400))
  tab = resume(7, opening)
  tab.resize(width, height)
  tab.press("1")
  before = layout(tab)
  tab.store(:local, "diary", "honey")
  expect is_in_window(tab, css("#save-notice p"), width, height) and layout(tab) == before
}

test "left alone after pouring, the keeper sees the nectar run in, and then the meadow" {
  set_time_limit(120s)
  (width, height) = each((320, 568), (768, 1024), (844, 340))
  tab = resume(7, opening[..1])
  tab.resize(width, height)

  // The week before, she didn't wait.
  play(tab, opening[1])
  play(tab, opening[2])
  wait(200ms)
  expect is_in_window(tab, css("#open-jars"), width, height) and not tab.is_visible("216 coins")
  wait(3s)
  expect tab.is_visible("216 coins") and 0.0 <= tab.bounding_box(css(".meadow")).y < 100.0
}

fn are_jars_above_meadow(tab: BrowserTab) -> Bool {
  tab.bounding_box(css("#open-jars")).y < tab.bounding_box(css(".meadow")).y
}

test "jars that a quick bee left above the meadow stay there after Clear, until the next pouring" {
  set_time_limit(120s)
  tab = resume(7, opening[..2])
  tab.resize(768, 1024)
  play(tab, opening[2])
  wait(200ms)
  for key in ["1", "c"] { tab.press(key) }
  wait(3s)
  expect tab.texts(css("#date b, #coins, .party")) == ["Week 4", "216 coins"]
  expect are_jars_above_meadow(tab)

  tab.press("u")
  expect standing(tab)[..2] == ["Week 3", "134 coins"]
  tab.press("p")
  wait(3s)
  expect standing(tab)[..2] == ["Week 4", "216 coins"] and not are_jars_above_meadow(tab)
}
