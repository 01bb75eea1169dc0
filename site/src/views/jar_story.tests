import test_tabs { css }
import ../player { opening, resume }

test "a jar lists the roll behind each of its drops" with test_tabs {
  set_time_limit(120s)
  tab = resume(7, opening)
  tab.click("Jar 2: Mostly Moonclover, 90 coins")
  expect tab.texts(css("dialog :is(p, li)"))
    == ["30 drops at 3 coins: 90 coins", "Moonclover 18", "Blushwort 11", "Sunspur 1"]
  expect tab.texts(css("dialog tbody tr")) == [
    "2 Moonclover 8 −1 1 of 7",
    "2 Blushwort 3 3",
    "2 Blushwort 3 −1 2",
    "2 Blushwort 3 −2 1",
    "3 Blushwort 5 5",
    "3 Moonclover 4 4",
    "3 Moonclover 9 −1 8",
    "3 Moonclover 7 −2 5",
    "3 Sunspur 4 1 of 4",
  ]
  tab.click("Put it back")
  expect tab.count(css("dialog")) == 0
}
