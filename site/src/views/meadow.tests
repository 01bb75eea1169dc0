import test_tabs { BoundingBox, BrowserTab, css }
import ../player { place, resume }

with test_tabs

fn is_within(inner: BoundingBox, outer: BoundingBox) -> Bool {
  outer.x <= inner.x
    and inner.x + inner.width <= outer.x + outer.width
    and outer.y <= inner.y
    and inner.y + inner.height <= outer.y + outer.height
}

test "on a small phone, all six names can be read, and a count can be tapped" {
  set_time_limit(120s)
  tab = resume(7, [])
  tab.resize(320, 568)
  place(tab, [:moonclover, :duskbell, :blushwort, :emberpoppy, :emberpoppy])

  // The buttons stay at the bottom of the window, so the meadow has to be scrolled clear of them.
  tab.scroll_by(css(".controls"), 0.0, tab.bounding_box(css("#moonclover")).y)
  covers = tab.bounding_boxes(css(".party, .controls"))
  names = tab.bounding_boxes(css(".sign .flower-name"))
  expect names.size == 6
  for name in names {
    expect is_within(name, BoundingBox { x: 0.0, y: 0.0, width: 320.0, height: 568.0 })
    expect not covers.any(cover => cover.overlaps(name))
  }

  tab.tap("Take a bee off Emberpoppy")
  expect tab.texts(css("#emberpoppy .party")) == ["1"]
}
