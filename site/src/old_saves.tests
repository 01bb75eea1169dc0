// Saves from when there was one jar. The page's other tests play from today's saves, so these show
// that an old one is the same game. Tests of damage, links and tabs say where they try an old one.
import test_tabs { BrowserTab, css, wait }
import ./player { open_save, resume, send, standing }
import ./rules/flowers { Flower }
import ./rules/game { Plan }
import ./rules/samples { plans_from, scouts_plans }
import ./saves { Format, one_jar_text, opening, poured_left_text, save_text }

with test_tabs

test "an old save opens poured left, and can be played on" {
  set_time_limit(120s)
  tab = open_save(one_jar_text(7, opening))
  expect tab.texts(css("#date b, #coins, #open-jars :is(small, li), #nectar, #save-notice"))
    == ["Week 4", "216 coins", "3 of 30", "Sunspur 3", "0 of 30"]
  expect tab.is_visible("Jar 1: Prize Moonclover, 120 coins")
  expect tab.is_visible("Jar 2: Mostly Moonclover, 90 coins")

  send(tab, opening[0])
  expect tab.stored(:local, "diary") == save_text(7, opening + [opening[0]], [[], [], []])
}

// All that's on the screen, and then all that's in each jar's dialog.
fn everything(tab: BrowserTab) -> List<Text> {
  var seen: List<Text> = [tab.screen()]
  for i in 0..tab.count(css("#shelf button")) {
    tab.click(css("#shelf button:nth-of-type({i + 1})"))
    seen.extend(tab.texts(css("dialog")))
    tab.press("escape")
  }

  seen
}

test "an old save's pouring can be taken back, and pouring the same way again gives the same jars" {
  set_time_limit(120s)
  tab = open_save(one_jar_text(7, opening))
  before = everything(tab)
  expect standing(tab)[..2] == ["Week 4", "216 coins"] and before.size == 3
  tab.click("Take back")
  expect standing(tab) == ["Week 3", "134 coins", "7 of 30", "0 of 30"]
  expect tab.texts(css("#nectar [aria-pressed=true]")) == ["Left", "Left", "Left"]

  tab.click("Pour")
  wait(3s)
  expect everything(tab) == before
}

test "in every week, an old save shows what a new one does that's poured left, and plays on alike" {
  set_time_limit(240s)

  // Blushwort brings nothing in week 1 of summer 1, so that keeper has a week with no pouring.
  (summer, plans) = each((1, plans_from([:blushwort])), (99_999, plans_from(Flower.all)))
  tabs = Format.all.map(format => resume(summer, [], browser: format.name))
  for tab in tabs { tab.set_reduced_motion(true) }
  for week in 0..=20 {
    for i, tab in tabs {
      tab.store(:local, "diary", poured_left_text(summer, plans[..week], Format.all[i]))
    }

    expect tabs[0].is_visible(if week < 20 { "Week {week + 1}" } else { "Summer’s end" })
    expect tabs[0].screen() == tabs[1].screen()
    for tab in tabs {
      for key in if week < 20 { ["f", "s"][..] } else { ["u"][..] } { tab.press(key) }
    }

    expect tabs[0].stored(:local, "diary") == tabs[1].stored(:local, "diary")
  }
}

test "a finished old save opens with the coins that it had, and the jars and chart of a new one" {
  set_time_limit(240s)
  (summer, coins) = each((7, "1,580 coins"), (4242, "1,371 coins"))
  saved = one_jar_text(summer, scouts_plans(summer))
  tab = open_save(saved)
  expect tab.texts(css("#coins, #save-notice")) == [coins]
  expect everything(tab) == everything(resume(summer, scouts_plans(summer), browser: "new"))
  expect tab.stored(:local, "diary") == saved
}

test "an old save is a game to clear, and Enter doesn't clear it, though Begin does" {
  set_time_limit(120s)
  saved = one_jar_text(7, plans_from([:sunspur])[..each(3, 20)])
  tab = open_save(saved, address: "/?summer=9")
  for _ in 0..2 {
    expect tab.texts(css("dialog p")) == ["This clears the shelf from summer no. 7."]
    tab.press("enter")
    expect tab.stored(:local, "diary") == saved
    tab.press_in("New summer", "enter")
  }

  tab.type(css("dialog input"), "12")
  tab.click("Begin")
  expect tab.stored(:local, "diary") == save_text(12, [], [])
}

test "an old save can be played on when nothing can be saved, and stays as it is" {
  set_time_limit(120s)
  tab = open_save(one_jar_text(7, opening))
  tab.set_storage_full(true)
  for key in ["u", "f", "p"] { tab.press(key) }
  wait(3s)
  expect standing(tab)[..2] == ["Week 4", "210 coins"]
  expect tab.stored(:local, "diary") == one_jar_text(7, opening)
}
