// Taking back a pouring, as the keeper meets it on the page.
import test_tabs { BrowserTab, css, wait }
import ../player { open_save, opening, play, resume, two_jar_text }

with test_tabs

fn standing(tab: BrowserTab) -> List<Text> {
  tab.texts(css("#date b, #coins, #open-jars small, #save-notice"))
}

// Each waiting flower's drops, and then the jar that's chosen for them.
fn choices(tab: BrowserTab) -> List<Text> { tab.texts(css(".load, #nectar [aria-pressed=true]")) }

test "U stops the nectar that's running in, and it can be poured another way" {
  set_time_limit(120s)
  tab = resume(7, [])
  for plan in opening { play(tab, plan) }
  wait(1s)
  expect tab.count(css("#shelf button")) == 2 and not tab.is_visible("216 coins")
  tab.press("u")
  for _ in 0..2 {
    expect standing(tab) == ["Week 3", "134 coins", "7 of 30", "0 of 30"]
    expect tab.name_of(css("#shelf button")) == "Jar 1: Prize Moonclover, 120 coins"
    expect tab.texts(css("#jar-left li")) == ["Blushwort 6", "Moonclover 1"]
    expect tab.color_at(css("#jar-left canvas"), 38.0, 3.0).a == 0
    expect choices(tab)
      == ["Moonclover 17 drops", "Left", "Sunspur 4 drops", "Left", "Blushwort 5 drops", "Left"]
    wait(3s)
  }

  for key in ["f", "p"] { tab.press(key) }
  for _ in 0..2 {
    wait(3s)
    expect standing(tab) == ["Week 4", "210 coins", "24 of 30", "9 of 30"]
    tab.reload()
  }
}

test "only the latest pouring can be taken back, however often" {
  set_time_limit(120s)
  tab = resume(7, opening)
  for _ in 0..3 {
    for key in ["u", "1", "u"] { tab.press(key) }
    expect standing(tab)[..2] == ["Week 3", "134 coins"]
    expect tab.stored(:local, "diary") == two_jar_text(7, opening, [[], []])

    // The second U left the switch alone, so this switches it back.
    for key in ["1", "p"] { tab.press(key) }
    expect tab.stored(:local, "diary") == two_jar_text(7, opening, [[], [], []])
  }
}

test "a tab that has fallen behind takes nothing back, and catches up" {
  set_time_limit(120s)
  tab = open_save(two_jar_text(7, opening[..1], [[:moonclover]]))
  newer = two_jar_text(7, opening[..2], [[:moonclover]])
  tab.store(:local, "diary", newer, is_heard: false)
  tab.press("u")
  expect tab.stored(:local, "diary") == newer
  expect choices(tab) == ["Moonclover 12 drops", "Left", "Blushwort 6 drops", "Left"]
}

test "a pouring can be taken back when nothing can be saved" {
  set_time_limit(120s)
  tab = resume(7, opening)
  tab.set_storage_full(true)
  tab.press("u")
  expect standing(tab) == ["Week 3", "134 coins", "7 of 30", "0 of 30"]
  for key in ["f", "p"] { tab.press(key) }
  wait(3s)
  expect standing(tab) == ["Week 4", "210 coins", "24 of 30", "9 of 30"]
}

test "How to play tells of taking back, and lists its key" {
  set_time_limit(120s)
  tab = resume(7, [])
  tab.click("How to play")
  expect tab.has_text(css("dialog p"), "Take back undoes your latest pouring")
  expect tab.has_text(css("dialog dl"), "Take back") and tab.texts(css("dialog kbd")).has("U")
}
