import test_tabs { css }
import ../player { place, resume }
import ../rules/flowers { Flower }
import ../rules/samples { plans_from }
import ../sight { is_in_window, is_within }

with test_tabs

test "on a small phone, all six names can be read, and a count can be tapped" {
  set_time_limit(120s)
  tab = resume(7, [])
  tab.resize(320, 568)
  place(tab, [:moonclover, :duskbell, :blushwort, :emberpoppy, :emberpoppy])

  // The buttons stay at the bottom of the window, so the meadow has to be scrolled clear of them.
  tab.scroll_by(css(".controls"), 0.0, tab.bounding_box(css("#moonclover")).y)
  covers = tab.bounding_boxes(css(".party, .controls"))
  names = tab.bounding_boxes(css(".sign .flower-name"))
  expect names.size == 6 and is_in_window(tab, css(".sign .flower-name"), 320, 568)
  expect not names.any(name => covers.any(cover => cover.overlaps(name)))

  tab.tap("Take a bee off Emberpoppy")
  expect tab.texts(css("#emberpoppy .party")) == ["1"]
}

// In week 14 there's a bee for every patch, and the widest names have news as long as any.
test "at any width, each sign holds its whole name and news, clear of a full-size count" {
  set_time_limit(240s)
  tab = resume(7, plans_from(Flower.all)[..2] + plans_from([:sunspur])[2..13])
  place(tab, Flower.all)
  expect tab.has_text(css("#emberpoppy small"), "12 weeks old")

  // The signs are narrowest at 320, and where the layout gains a column.
  for width in List.filled_by(60, i => 320 + 15 * i) + [641, 1001, 1280, 1920] {
    tab.resize(width, 800)
    (patches, signs) = (tab.bounding_boxes(css(".patch")), tab.bounding_boxes(css(".sign")))
    words = tab.bounding_boxes(css(".sign :is(.flower-name, small)"))
    counts = tab.bounding_boxes(css(".party"))
    expect words.size == 12 and counts.size == 6
    expect not tab.overflows_horizontally(css(".sign, .sign small"))
    for i, box in words {
      expect is_within(box, signs[i / 2]) and not counts.any(count => count.overlaps(box))
    }

    // The news has its dot just where it's all on one line.
    ages = tab.bounding_boxes(css(".age"))
    for i, news in tab.texts(css(".sign small")) {
      expect news.contains("·") == (ages[i].y < words[2 * i + 1].y + 5.0)
    }

    for i, count in counts {
      expect is_within(count, patches[i]) and count.width > 39.0 and count.height >= 30.0
    }
  }
}

test "a sign's news has no dot on a phone, where it takes two lines" {
  set_time_limit(120s)
  tab = resume(7, plans_from([:moonclover])[..1])
  expect tab.has_text(css("#moonclover small"), " · fresh")
  tab.resize(each(320, 390), 844)
  expect tab.has_text(css("#moonclover small"), "fresh") and not tab.has_text(css(".meadow"), "·")
}
