// What the keeper can see, for the tests of layout and scrolling.
import test_tabs { BoundingBox, BrowserTab, css }

pub fn is_within(inner: BoundingBox, outer: BoundingBox) -> Bool {
  outer.x <= inner.x
    and inner.x + inner.width <= outer.x + outer.width
    and outer.y <= inner.y
    and inner.y + inner.height <= outer.y + outer.height
}

// Whether the target is on the page, with all of its matches wholly inside a window of this size.
pub fn is_in_window(tab: BrowserTab, target: Str, width: Int, height: Int) -> Bool {
  window = BoundingBox { x: 0.0, y: 0.0, width: F64(width), height: F64(height) }
  boxes = tab.bounding_boxes(target)
  not boxes.is_empty() and boxes.all(box => is_within(box, window))
}

// Whether it's also clear of the bars that stay at the window's foot.
pub fn is_in_sight(tab: BrowserTab, target: Str, width: Int, height: Int) -> Bool {
  bars = tab.bounding_boxes(css("#nectar footer, .controls"))
  is_in_window(tab, target, width, height)
    and not tab.bounding_boxes(target).any(box => bars.any(bar => bar.overlaps(box)))
}
