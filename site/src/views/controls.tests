import test_tabs { css }
import ../player { resume }
import ../saves { opening }

test "on a phone, a message of two lines stands clear of the buttons" with test_tabs {
  set_time_limit(120s)
  tab = resume(7, opening)
  tab.resize(each(320, 390), 844)
  expect tab.is_visible("26 drops gathered, 3 lost to crowding. Choose patches for your 5 bees.")
  words = tab.bounding_box(css(".controls p"))
  for button in tab.bounding_boxes(css(".controls button")) {
    expect button.y - (words.y + words.height) >= 6.0
  }
}
