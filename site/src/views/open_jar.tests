import test_tabs { BrowserTab, TestColor, css, wait }
import ../player { play, resume }
import ../rules/flowers { Flower }
import ../rules/samples { jar_of }
import ../saves { opening }

test "a better grade is held out only while there's room for it" {
  expect prospect(jar_of([])) == "16 drops from one flower pay extra."
  expect prospect(jar_of([(:sunspur, 15), (:fenstar, 14)])) == "1 more Sunspur for 3 coins a drop."
  expect prospect(jar_of([(:sunspur, 9), (:fenstar, 8), (:duskbell, 7)]))
    == "This one pays 2 coins a drop."
  expect prospect(jar_of([(:sunspur, 6), (:fenstar, 16)])) == "8 more Fenstar for 4 coins a drop."
  expect prospect(jar_of([(:sunspur, 7), (:fenstar, 16)])) == "This one pays 3 coins a drop."
  expect prospect(jar_of([(:fenstar, 24)])) == "This one pays 4 coins a drop."
}

test "the open jar has what overflowed from the first" with test_tabs {
  set_time_limit(120s)
  tab = resume(7, opening[..2])
  expect tab.texts(css("#jar-left :is(small, li)")) == ["7 of 30", "Blushwort 6", "Moonclover 1"]
  expect tab.count(css("#jar-left .cells span")) == 30
    and tab.count(css("#jar-left .unfilled")) == 23
  expect tab.texts(css("#jar-right :is(small, li, p)"))
    == ["0 of 30", "16 drops from one flower pay extra."]
}

// The jar's floor is 94 pixels down, and each drop adds 2.3, so 19 drops come up to 50.5.
test "the honey rises as far as its drops reach" with test_tabs {
  set_time_limit(120s)
  tab = resume(7, [])
  play(tab, opening[0])
  wait(3s)
  glass = css("#jar-left canvas")
  expect tab.color_at(glass, 38.0, 48.0) == TestColor { r: 253, g: 252, b: 244, a: 255 }

  // This is the mix of 15 Moonclover, 2 Sunspur, 1 Emberpoppy and 1 Fenstar.
  expect tab.color_at(glass, 38.0, 51.0) == TestColor { r: 241, g: 210, b: 103, a: 255 }
}

test "on a small phone, each jar is drawn large, with no empty space above it" with test_tabs {
  set_time_limit(120s)

  // Emberpoppy has the widest name.
  tab = resume(7, [List.filled(5, Flower.emberpoppy)])
  expect tab.has_text(css("#jar-left p"), "Emberpoppy")
  for width in [320, 340, 360, 380, 381, 390] {
    tab.resize(width, 568)
    wait(1s)
    expect not tab.overflows_horizontally(css("html, #open-jars :is(section, p, ul)"))
    words = tab.bounding_boxes(css("#open-jars :is(h2, p, li)"))
    for glass in [css("#jar-left canvas"), css("#jar-right canvas")] {
      box = tab.bounding_box(glass)
      expect box.height >= 75.0 and not words.any(other => other.overlaps(box))
      expect tab.color_at(glass, box.width / 2.0, box.height / 4.0).a == 255
    }
  }
}

// What's just above the mouth of each jar.
fn streams(tab: BrowserTab) -> List<TestColor> {
  [css("#jar-left canvas"), css("#jar-right canvas")].map(glass => tab.color_at(glass, 38.0, 3.0))
}

test "nectar runs into the left jar and then the right, in its own color" with test_tabs {
  set_time_limit(120s)
  tab = resume(7, [])
  play(tab, opening[0], right: [:moonclover])
  wait(10ms)
  expect streams(tab) == [TestColor { r: 204, g: 58, b: 24, a: 255 }, TestColor {}]
  wait(500ms)
  expect streams(tab) == [TestColor {}, TestColor { r: 250, g: 228, b: 124, a: 255 }]
  expect tab.texts(css("#open-jars small")) == ["4 of 30", "8 of 30"]
  wait(1s)
  expect streams(tab) == [TestColor {}, TestColor {}]
}

test "with less motion, the jars are filled with no stream" with test_tabs {
  set_time_limit(120s)
  tab = resume(7, [])
  tab.set_reduced_motion(true)
  play(tab, opening[0], right: [:moonclover])
  expect streams(tab) == [TestColor {}, TestColor {}]
  expect tab.texts(css("#open-jars small")) == ["4 of 30", "15 of 30"]
}
