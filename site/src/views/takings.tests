import test_tabs { BrowserTab, css, wait }
import ../player { notices, open_save, play, resume, send, standing }
import ../rules/samples { plans_from, scouts_game, scouts_plans }
import ../rules/flowers { Flower }
import ../saves { save_text, scouts_save_text }

test "the verdict says who came out ahead" {
  expect verdict(99, 100, 200) == "The scout beat you by 1 coin."
  expect verdict(200, 100, 200) == "You beat the scout by 100 coins."
  expect verdict(201, 100, 200) == "You beat even the keeper who knew the dice!"
}

// A whole summer at Blushwort brings 138 drops, which is four full jars and one of 18.
test "the last week ends the summer, and the unfinished jar joins the shelf" with test_tabs {
  set_time_limit(120s)
  plans = plans_from([:blushwort])
  tab = resume(7, plans[..19])
  expect tab.count(css("#shelf button")) == 4 and tab.count(css("#blooms")) == 0
  play(tab, plans[19])
  wait(3s)
  expect tab.texts(css("#shelf button")) == ["120", "120", "120", "120", "54"]
  expect tab.texts(css("#coins, #takings :is(h2, dd)"))
    == ["534 coins", "5 jars from summer no. 7", "534", "1,725", "2,042"]
  bars = tab.bounding_boxes(css("#takings .bar"))
  expect (bars[0].width / bars[2].width).is_near(534.0 / 2042.0, 0.02)
  expect (bars[1].width / bars[2].width).is_near(1725.0 / 2042.0, 0.02)
  expect tab.count(css("#blooms")) == 1
}

test "someone who follows the scout all summer earns what she's said to" with test_tabs {
  set_time_limit(120s)
  tab = resume(7, [])
  tab.set_reduced_motion(true)
  for _ in 0..20 {
    for button in ["Follow her advice", "Send the bees", "Follow her advice", "Pour"] {
      tab.click(button)
    }
  }

  expect tab.texts(css("#takings dd"))[..2] == ["1,725", "1,725"]
  expect tab.has_text(css("#takings"), "You and the scout came out even.")
}

fn shelf(tab: BrowserTab) -> List<Text> {
  List.filled_by(
    tab.count(css("#shelf button")),
    i => tab.name_of(css("#shelf button:nth-of-type({i + 1})")),
  )
}

test "the summer ends only with week 20's pouring, which shelves both open jars" with test_tabs {
  set_time_limit(120s)
  pourings = scouts_game(7).pourings
  tab = open_save(scouts_save_text(7, weeks: 19))
  tab.click("Follow her advice")
  tab.click("Send the bees")
  for _ in 0..2 {
    wait(3s)
    expect tab.texts(css("#date b, #coins, .load, #blooms, #takings"))
      == ["Week 20", "1,662 coins", "Emberpoppy 16 drops"]
    tab.reload()
  }

  expect pourings[19].is_empty()
  expect tab.texts(css("#seals p, #coins-after")) == [
    "Would seal Prize Emberpoppy at 120 coins.",
    "Would seal Plain Emberpoppy at 30 coins.",
    "Would seal Mostly Sunspur at 75 coins.",
    "1,725 coins afterwards",
  ]
  tab.click("Pour")
  wait(3s)
  expect tab.texts(css("#takings :is(h2, dd)"))
    == ["16 jars from summer no. 7", "1,725", "1,725", "2,042"]
  expect shelf(tab)[13..] == [
    "Jar 14: Prize Emberpoppy, 120 coins",
    "Jar 15: Plain Emberpoppy, 30 coins",
    "Jar 16: Mostly Sunspur, 75 coins",
  ]
}

test "pouring everything right gives the same shelf as pouring it left" with test_tabs {
  set_time_limit(120s)
  plans = scouts_plans(7)
  rolls = scouts_game(7).rolls.filter(roll => roll.nectar() > 0)
  all_right = List.filled_by(20, week => {
    Flower.all.filter(flower => rolls.any(roll => roll.week == week and roll.flower == flower))
  })

  tab = open_save(save_text(7, plans, all_right))
  expect tab.texts(css("#takings dd")) == ["1,580", "1,725", "2,042"]
  expect shelf(tab) == shelf(resume(7, plans, browser: "left"))
}

test "an open jar that ends empty isn't shelved" with test_tabs {
  set_time_limit(120s)
  tab = open_save(scouts_save_text(4242, weeks: 20))
  expect tab.texts(css("#takings :is(h2, dd), #blooms p")) == [
    "14 jars from summer no. 4242",
    "1,464",
    "1,464",
    "1,863",
    "Your bees missed 6 of the 29 weeks of bloom.",
  ]
  expect shelf(tab)[12..]
    == ["Jar 13: Prize Moonclover, 120 coins", "Jar 14: Plain Fenstar, 54 coins"]
}

test "a last week with no drops ends the summer with no pouring, and none to take back"
    with test_tabs {
  set_time_limit(120s)
  tab = open_save(scouts_save_text(8, weeks: 19))
  expect standing(tab) == ["Week 20", "1,591 coins", "20 of 30", "27 of 30"]
  expect shelf(tab).size == 13
  send(tab, List.filled(5, Flower.emberpoppy))
  wait(1s)
  (ending, saved) = (tab.screen(), tab.stored(:local, "diary"))
  expect standing(tab) == ["Summer’s end", "1,591 coins"] and tab.is_disabled("Take back")
  expect shelf(tab)[13..]
    == ["Jar 14: Wildflower honey, 40 coins", "Jar 15: Mostly Blushwort, 81 coins"]

  tab.press("u")
  expect tab.stored(:local, "diary") == saved
  tab.reload()
  expect tab.screen() == ending and notices(tab) == []
}

test "the scores wait while the last nectar runs in, unless the keeper skips ahead" with test_tabs {
  set_time_limit(120s)
  tab = open_save(scouts_save_text(7, weeks: 19))
  for key in ["f", "s"] { tab.press(key) }
  wait(1s)
  for key in ["f", "p"] { tab.press(key) }
  wait(200ms)
  expect tab.texts(css(".controls p, .speech, #takings")) == [
    "16 drops gathered, 10 lost to crowding. That was the last flight.",
    "The flowers are over. Let’s see what we missed.",
  ]
  tab.press("1")
  expect tab.texts(css("#coins, #takings h2")) == ["1,725 coins", "16 jars from summer no. 7"]
}
