import test_tabs { css }
import ../player { resume }
import ../saves { opening }

with test_tabs

test "on a phone, a message of two lines stands clear of the buttons" {
  set_time_limit(120s)
  tab = resume(7, opening)
  tab.resize(each(320, 390), 844)
  expect tab.is_visible("26 drops gathered, 3 lost to crowding. Choose patches for your 5 bees.")
  words = tab.bounding_box(css(".controls p"))
  for button in tab.bounding_boxes(css(".controls button")) {
    expect button.y - (words.y + words.height) >= 6.0
  }
}

test "at any width the four buttons share a line, and hold still as the words change" {
  set_time_limit(240s)
  tab = resume(7, opening)
  for width in [320, 360, 390, 640, 641, 760, 761, 1000, 1001, 1170, 1171, 1280, 1920] {
    tab.resize(width, 900)
    buttons = tab.bounding_boxes(css(".controls button"))
    expect buttons.size == 4 and buttons.all(box => box.y == buttons[0].y and box.width >= 40.0)
    expect not tab.overflows_horizontally(css("html, .controls, .controls button"))
    tab.press("1")
    expect tab.bounding_boxes(css(".controls button")) == buttons
    tab.press("c")
  }
}
