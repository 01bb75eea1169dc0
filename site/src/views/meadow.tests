import test_tabs { BoundingBox, BrowserTab, css, wait }
import ../player { place, play, resume, standing, tap_at }
import ../rules/samples { plans_from }
import ../rules/flowers { Flower }
import ../saves { opening, save_text }
import ../sight { is_in_window, is_within }

with test_tabs

test "on a small phone, all six names can be read, and a count can be tapped" {
  set_time_limit(120s)
  tab = resume(7, [])
  tab.resize(320, 568)
  place(tab, [:moonclover, :duskbell, :blushwort, :emberpoppy, :emberpoppy])

  // The buttons stay at the bottom of the window, so the meadow has to be scrolled clear of them.
  tab.scroll_by(css(".controls"), 0.0, tab.bounding_box(css("#moonclover")).y)
  covers = tab.bounding_boxes(css(".party, .controls"))
  names = tab.bounding_boxes(css(".sign .flower-name"))
  expect names.size == 6 and is_in_window(tab, css(".sign .flower-name"), 320, 568)
  expect not names.any(name => covers.any(cover => cover.overlaps(name)))

  tab.tap("Take a bee off Emberpoppy")
  expect tab.texts(css("#emberpoppy .party")) == ["1"]
}

// In week 14 there's a bee for every patch, and the widest names have news as long as any.
test "at any width, each sign holds its whole name and news, clear of a full-size count" {
  set_time_limit(240s)
  tab = resume(7, plans_from(Flower.all)[..2] + plans_from([:sunspur])[2..13])
  place(tab, Flower.all)
  expect tab.has_text(css("#emberpoppy small"), "12 weeks old")

  // The signs are narrowest at 320, and where the layout gains a column.
  for width in List.filled_by(60, i => 320 + 15 * i) + [641, 1001, 1280, 1920] {
    tab.resize(width, 800)
    (patches, signs) = (tab.bounding_boxes(css(".patch")), tab.bounding_boxes(css(".sign")))
    words = tab.bounding_boxes(css(".sign :is(.flower-name, small)"))
    counts = tab.bounding_boxes(css(".party"))
    expect words.size == 12 and counts.size == 6
    expect not tab.overflows_horizontally(css(".sign, .sign small"))
    for i, box in words {
      expect is_within(box, signs[i / 2]) and not counts.any(count => count.overlaps(box))
    }

    // The news has its dot just where it's all on one line.
    ages = tab.bounding_boxes(css(".age"))
    for i, news in tab.texts(css(".sign small")) {
      expect news.contains("·") == (ages[i].y < words[2 * i + 1].y + 5.0)
    }

    for i, count in counts {
      expect is_within(count, patches[i]) and count.width > 39.0 and count.height >= 30.0
    }
  }
}

test "a sign's news has no dot on a phone, where it takes two lines" {
  set_time_limit(120s)
  tab = resume(7, plans_from([:moonclover])[..1])
  expect tab.has_text(css("#moonclover small"), " · fresh")
  tab.resize(each(320, 390), 844)
  expect tab.has_text(css("#moonclover small"), "fresh") and not tab.has_text(css(".meadow"), "·")
}

test "five taps on one spot, begun while the nectar runs in, place five bees" {
  set_time_limit(120s)
  tab = resume(7, opening[..2])
  tab.resize(768, 1024)
  play(tab, opening[2])
  wait(200ms)
  patch = tab.bounding_box(css("#moonclover"))
  for _ in 0..5 {
    tap_at(tab, patch.x + patch.width / 2.0, patch.y + patch.height / 2.0)
    expect tab.bounding_box(css("#moonclover")) == patch
    wait(500ms)
  }

  expect tab.texts(css("#date b, #coins, #moonclover .party")) == ["Week 4", "216 coins", "5"]
  wait(3s)
  expect tab.bounding_box(css("#moonclover")) == patch
}

// The moments at which a first bee can be placed.
type Opening = at_rest | jars_filling | jar_sealing | dry_dice_rolling | dry_dice_after_pouring

fn reach(tab: BrowserTab, moment: Opening) {
  five_weeks = opening + [List.filled(5, Flower.moonclover), Flower.all]

  // Blushwort brings nothing in week 1 of summer 1, and nor does Sunspur in week 2 of summer 8.
  (save, keys) = match moment {
    :at_rest => (save_text(7, opening, [[], [], []]), "")
    :jars_filling => (save_text(7, five_weeks, [[], [], [], [], Flower.all]), "up")
    :jar_sealing => (save_text(7, opening[..2], [[]]), "p")
    :dry_dice_rolling => (save_text(1, [], []), "55555s")
    :dry_dice_after_pouring => (save_text(8, [List.filled(5, :moonclover)], []), "p44444s")
  }

  tab.store(:local, "diary", save)
  for key in keys.chars { tab.press("{key}") }
}

fn layout(tab: BrowserTab) -> List<BoundingBox> { tab.bounding_boxes(css(".meadow, .plot")) }

test "however and whenever bees are placed, the meadow holds still, and until they're sent" {
  set_time_limit(240s)
  (width, height) = each((320, 568), (380, 900), (768, 1024), (844, 390), (1001, 640), (1280, 800))
  tab = resume(7, [])
  tab.resize(width, height)
  for i, moment in Opening.all {
    for j, scroll in [-3000.0, 3000.0] {
      tab.store(:local, "diary", save_text(2, [], []))
      reach(tab, moment)
      wait(100ms)
      tab.scroll_by(css("header h1"), 0.0, scroll)
      before = layout(tab)

      // The scout's advice can't be followed while the dice roll.
      tab.press(if i < 3 { ["f", "a", "2"][(i + j) % 3] } else { "2" })
      expect tab.count(css(".party")) > 0 and layout(tab) == before
      wait(1500ms)
      expect layout(tab) == before
      for key in ["c", "6"] {
        tab.press(key)
        expect layout(tab) == before
      }
    }
  }
}

test "a notice that comes while bees are placed doesn't move the meadow" {
  set_time_limit(120s)
  (width, height) = (each(390, 1280), each(800, 1400))
  tab = resume(7, opening)
  tab.resize(width, height)
  tab.press("1")
  before = layout(tab)
  tab.store(:local, "diary", "honey")
  expect is_in_window(tab, css("#save-notice p"), width, height) and layout(tab) == before
}

test "left alone after pouring, the keeper sees the nectar run in, and then the meadow" {
  set_time_limit(120s)
  (width, height) = each((320, 568), (768, 1024), (844, 340))
  tab = resume(7, opening[..1])
  tab.resize(width, height)

  // The week before, she didn't wait.
  play(tab, opening[1])
  play(tab, opening[2])
  wait(200ms)
  expect is_in_window(tab, css("#open-jars"), width, height) and not tab.is_visible("216 coins")
  wait(3s)
  expect tab.is_visible("216 coins") and 0.0 <= tab.bounding_box(css(".meadow")).y < 100.0
}

fn are_jars_above_meadow(tab: BrowserTab) -> Bool {
  tab.bounding_box(css("#open-jars")).y < tab.bounding_box(css(".meadow")).y
}

test "jars that a quick bee left above the meadow stay there after Clear, until the next pouring" {
  set_time_limit(120s)
  tab = resume(7, opening[..2])
  tab.resize(768, 1024)
  play(tab, opening[2])
  wait(200ms)
  for key in ["1", "c"] { tab.press(key) }
  wait(3s)
  expect tab.texts(css("#date b, #coins, .party")) == ["Week 4", "216 coins"]
  expect are_jars_above_meadow(tab)

  tab.press("u")
  expect standing(tab)[..2] == ["Week 3", "134 coins"]
  tab.press("p")
  wait(3s)
  expect standing(tab)[..2] == ["Week 4", "216 coins"] and not are_jars_above_meadow(tab)
}
