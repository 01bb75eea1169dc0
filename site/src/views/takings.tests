import test_tabs { css, wait }
import ../player { play, resume }
import ../rules/samples { plans_from }

test "the verdict says who came out ahead" {
  expect verdict(99, 100, 200) == "The scout beat you by 1 coin."
  expect verdict(200, 100, 200) == "You beat the scout by 100 coins."
  expect verdict(201, 100, 200) == "You beat even the keeper who knew the dice!"
}

// A whole summer at Blushwort brings 138 drops, which is four full jars and one of 18.
test "the last week ends the summer, and the unfinished jar joins the shelf" with test_tabs {
  set_time_limit(120s)
  plans = plans_from([:blushwort])
  tab = resume(7, plans[..19])
  expect tab.count(css("#shelf button")) == 4 and tab.count(css("#blooms")) == 0
  play(tab, plans[19])
  wait(3s)
  expect tab.texts(css("#shelf button")) == ["120", "120", "120", "120", "54"]
  expect tab.texts(css("#coins, #takings :is(h2, dd)"))
    == ["534 coins", "5 jars from summer no. 7", "534", "1,725", "2,042"]
  bars = tab.bounding_boxes(css("#takings .bar"))
  expect (bars[0].width / bars[2].width).is_near(534.0 / 2042.0, 0.02)
  expect (bars[1].width / bars[2].width).is_near(1725.0 / 2042.0, 0.02)
  expect tab.count(css("#blooms")) == 1
}

test "someone who follows the scout's bees, and pours it all left, earns less than she does"
    with test_tabs {
  set_time_limit(120s)
  tab = resume(7, [])
  tab.set_reduced_motion(true)
  for _ in 0..20 {
    tab.click("Follow her advice")
    tab.click("Send the bees")
    tab.click("Pour")
  }

  expect tab.texts(css("#takings dd"))[..2] == ["1,580", "1,725"]
  expect tab.has_text(css("#takings"), "The scout beat you by 145 coins.")
}
