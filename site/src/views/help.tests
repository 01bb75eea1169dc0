import test_tabs { css }
import ../player { resume }

test "How to play tells of taking back, and lists its key" with test_tabs {
  set_time_limit(120s)
  tab = resume(7, [])
  tab.click("How to play")
  expect tab.has_text(css("dialog p"), "Take back undoes your latest pouring")
  expect tab.has_text(css("dialog dl"), "Take back") and tab.texts(css("dialog kbd")).has("U")
}
