import test_tabs { BrowserTab, TestColor, css, wait }
import ../player { resume }
import ../rules/flowers { Flower }
import ../rules/samples { plans_from, scouts_plans }

with test_tabs

// In summer 7, Blushwort blooms in weeks 3 to 7, Duskbell in 5 to 11, and Sunspur in 9 to 15.
// This keeper spends four weeks at Blushwort, and the rest at Sunspur.
fn finished() -> BrowserTab {
  tab = resume(7, plans_from([:blushwort])[..4] + plans_from([:sunspur])[4..])
  wait(1s)
  tab
}

// Seven pixels in a row, which is enough to cross a line of hatching.
fn colors_at(tab: BrowserTab, flower: Flower, week: Int, face: F64) -> List<TestColor> {
  target = css("#bloom-{flower.name} .lane")
  lane = tab.bounding_box(target)
  (x, y) =
    (lane.width * (F64(week) - 0.5) / 20.0, lane.height - 4.0 - (lane.height - 8.0) * face / 9.0)
  List.filled_by(7, i => tab.color_at(target, x + F64(i - 3), y))
}

test "the missed weeks are counted for each flower, and in all" {
  set_time_limit(120s)
  tab = finished()
  expect tab.texts(css(".caption small")) == [
    "Missed 5 of 5 weeks", "Missed 3 of 3 weeks", "Missed 7 of 7 weeks",
    "Missed 0 of 7 weeks", "Missed 3 of 5 weeks", "Missed 7 of 7 weeks",
  ]
  expect tab.is_visible(
    "Your bees missed 25 of the 34 weeks of bloom. Duskbell and Fenstar were the ones that got away."
  )
}

test "two flowers that tie both got away, and if more do, none is blamed" {
  set_time_limit(120s)
  (summer, coins, words) = each(
    (7, "1,580", "6 of the 34 weeks of bloom. Sunspur and Blushwort were the ones that got away."),
    (4242, "1,371", "6 of the 29 weeks of bloom."),
  )
  tab = resume(summer, scouts_plans(summer))
  expect tab.texts(css("#coins, #blooms p")) == ["{coins} coins", "Your bees missed {words}"]
}

test "a flower that was missed more than any other is named alone" {
  set_time_limit(120s)
  tab = resume(28, scouts_plans(28))
  expect tab.has_text(css("#blooms p"), "weeks of bloom. Fenstar was the one that got away.")
}

// Each flower blooms for two weeks, and a digit of `pattern` in base 3 says how many were missed.
test "however the misses fall, the chart names all of the most missed flowers or none" {
  weeks: List<Week> = [0, 1]
  for pattern in 1..3.pow(6) {
    misses = List.filled_by(6, i => pattern / 3.pow(i) % 3)
    blooms = Flower.all.map(flower => {
      count = misses[Int(flower)]
      Bloom { flower, peak: 0, missed: weeks[..count], caught: weeks[count..] }
    })

    unbeaten = Flower.all.filter(flower => misses.all(count => count <= misses[Int(flower)]))
    tally = "Your bees missed {misses.sum()} of the 12 weeks of bloom."
    expect regret(blooms) == match unbeaten.size {
      1 => "{tally} {unbeaten[0].title} was the one that got away."
      2 => "{tally} {unbeaten[0].title} and {unbeaten[1].title} were the ones that got away."
      else => tally
    }
  }
}

test "a keeper who missed nothing has no flower to regret" {
  blooms = Flower.all.map(flower => Bloom { flower, peak: 0, missed: [], caught: [0] })
  expect regret(blooms) == "None at all. Your bees were there for every week of every bloom."
}

test "the chart is as high as the die's average, solid where visited and hatched where missed" {
  set_time_limit(120s)
  tab = finished()
  expect colors_at(tab, :blushwort, 4, 2.0)
    .all(color => color == TestColor { r: 244, g: 126, b: 120, a: 255 })

  // Blushwort averages 6 in week 5, and 3.2 in week 8.
  missed = colors_at(tab, :blushwort, 5, 5.5)
  expect missed.any(color => color.a > 150) and missed.any(color => color.a < 50)
  expect colors_at(tab, :blushwort, 5, 6.5).all(color => color.a == 0)
  expect colors_at(tab, :blushwort, 8, 2.0).all(color => 0 < color.a < 50)

  // The first bee of week 3 rolled a 5.
  expect colors_at(tab, :blushwort, 3, 5.0)[3] == TestColor { r: 59, g: 42, b: 23, a: 255 }
}

test "the slider and the pointer choose the week whose dice are shown" {
  set_time_limit(120s)
  tab = finished()

  // It opens at the peak of Duskbell, the first of the two that were missed most.
  expect tab.is_visible("The dice in week 7")
  tab.type("Week", "9")
  expect tab.is_visible("The dice in week 10")
  expect tab.name_of(css("#bloom-sunspur .faces")) == "Faces 2, 3, 7, 7, 8, 8"

  // Only an odd face has a pip in its middle.
  middles =
    List.filled_by(6, i => tab.color_at(css("#bloom-sunspur .faces"), F64(15 + 30 * i), 16.0))
  expect middles.map(color => color.r < 100) == [false, true, true, true, false, false]

  tab.point_at(css("#bloom-moonclover .lane"), 2.0, 30.0)
  expect tab.is_visible("The dice in week 1")
  expect tab.name_of(css("#bloom-moonclover .faces")) == "Faces 4, 5, 6, 7, 8, 9"
}
