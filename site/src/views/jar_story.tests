import test_tabs { BrowserTab, TestColor, css, wait }
import ../player { resume }
import ../rules/by_hand { jars_by_hand }
import ../rules/calendar { workers_in }
import ../rules/game { Plan }
import ../rules/meadow { Meadow, Summer }
import ../rules/samples { plans_from, scouts_plans }
import ../saves { opening, poured_left_text }

test "a jar lists the roll behind each of its drops" with test_tabs {
  set_time_limit(120s)
  tab = resume(7, opening)
  tab.click("Jar 2: Mostly Moonclover, 90 coins")
  expect tab.texts(css("dialog :is(p, li)"))
    == ["30 drops at 3 coins: 90 coins", "Moonclover 18", "Blushwort 11", "Sunspur 1"]
  expect tab.texts(css("dialog tbody tr")) == [
    "2 Moonclover 8 −1 1 of 7",
    "2 Blushwort 3 3",
    "2 Blushwort 3 −1 2",
    "2 Blushwort 3 −2 1",
    "3 Blushwort 5 5",
    "3 Moonclover 4 4",
    "3 Moonclover 9 −1 8",
    "3 Moonclover 7 −2 5",
    "3 Sunspur 4 1 of 4",
  ]
  tab.click("Put it back")
  expect tab.count(css("dialog")) == 0
}

const shortfall = "It takes 16 drops from one flower to pay extra."

test "a small last jar is named for its flower, and says why it paid no extra" with test_tabs {
  set_time_limit(120s)
  cases: List<(Summer, Text, Int, List<Text>)> = [
    (7, "Plain Emberpoppy", 20, ["10 drops at 2 coins: 20 coins", shortfall, "Emberpoppy 10"]),
    (
      28,
      "Plain Duskbell",
      32,
      ["16 drops at 2 coins: 32 coins", shortfall, "Duskbell 15", "Fenstar 1"],
    ),
    (30, "Mostly Blushwort", 48, ["16 drops at 3 coins: 48 coins", "Blushwort 16"]),
    (
      37,
      "Plain Blushwort",
      18,
      ["9 drops at 2 coins: 18 coins", shortfall, "Blushwort 5", "Moonclover 4"],
    ),
    (46, "Wildflower honey", 4, ["2 drops at 2 coins: 4 coins", "Moonclover 1", "Fenstar 1"]),
  ]
  (summer, name, price, lines) = cases[each(0..5)]
  tab = resume(summer, scouts_plans(summer))
  jar = css("#shelf button:last-of-type")
  expect tab.name_of(jar) == "Jar {tab.count(css("#shelf button"))}: {name}, {price} coins"
  expect tab.attribute(jar, "data-tip") == name

  tab.click(jar)
  expect tab.name_of(css("dialog")) == name and tab.texts(css("dialog h2")) == [name]
  expect tab.texts(css("dialog :is(p, li)")) == lines
}

test "a long story opens at its top, with the jar in view" with test_tabs {
  set_time_limit(120s)
  tab = resume(7, opening[..1] + plans_from([:sunspur])[1..12])
  tab.resize(1280, 640)
  tab.click("Jar 2: Prize Sunspur, 120 coins")
  wait(1s)
  expect tab.bounding_box(css("dialog .glass")).y >= tab.bounding_box(css("dialog")).y
}

test "the column of drops isn't cut off on a phone" with test_tabs {
  set_time_limit(120s)
  tab = resume(7, opening)
  tab.resize(360, 740)
  tab.click("Jar 1: Prize Moonclover, 120 coins")
  wait(1s)
  expect not tab.overflows_horizontally(css("dialog div"))
}

// The rest of this file works from by_hand.tests, with none of honey.stet. A jar is a list of
// rolls, with one for each of its drops.
fn shares_by_hand(drops: [Roll]) -> List<(Flower, Int)> {
  Flower.all
    .map(flower => (flower, drops.count(drop => drop.flower == flower)))
    .filter(((_, count)) => count > 0)
    .sorted_by(((_, count)) => -count)
}

fn rows_by_hand(drops: [Roll]) -> List<Text> {
  var rows = List<Text>()
  for roll in Set.of(drops) {
    (here, load) = (drops.count(drop => drop == roll), roll.face - roll.crowd)
    var row = "{roll.week + 1} {roll.flower.title} {roll.face}"
    if roll.crowd > 0 { row.add(" −{roll.crowd}") }
    row.add(if here < load { " {here} of {load}" } else { " {here}" })
    rows.push(row)
  }

  rows
}

fn mix_by_hand(drops: [Roll], level: fn(Flower) -> Int) -> Int {
  (F64(drops.sum(drop => level(drop.flower))) / F64(drops.size)).round().to_int_clamped(0, 255)
}

// A jar is drawn in a box of 68 units by 92, and each drop is 2.2 units deep.
fn expect_picture(tab: BrowserTab, glass: Str, drops: [Roll]) {
  box = tab.bounding_box(glass)
  (middle, floor, unit) =
    (box.width / 2.0, box.height * 0.98, min(box.width / 68.0, box.height / 92.0))
  expect tab.color_at(glass, middle, floor - 1.5 * unit) == TestColor {
    r: mix_by_hand(drops, flower => flower.honey.red),
    g: mix_by_hand(drops, flower => flower.honey.green),
    b: mix_by_hand(drops, flower => flower.honey.blue),
    a: 255,
  }

  // The level is read beside the label. Empty glass has far more blue than any honey.
  (side, surface) = (middle + 19.0 * unit, floor - 2.2 * unit * F64(drops.size))
  expect tab.color_at(glass, side, surface + 1.1 * unit).b < 130
  if drops.size < 30 {
    expect tab.color_at(glass, side, surface - 1.1 * unit).b > 200
  }
}

// Reads a jar on the shelf, and then takes it down and reads its story.
fn expect_jar(tab: BrowserTab, number: Int, drops: [Roll]) {
  shares = shares_by_hand(drops)
  (leader, most) = shares[0]
  rate = if most >= 24 { 4 } else if most >= 16 { 3 } else { 2 }
  is_named = most > drops.size - most
  word = ["Plain", "Mostly", "Prize"][rate - 2]
  name: Text = if is_named { "{word} {leader.title}" } else { "Wildflower honey" }
  price = drops.size * rate

  expect_picture(tab, css("#shelf button:nth-of-type({number}) canvas"), drops)
  tab.click("Jar {number}: {name}, {price} coins")
  wait(1s)
  expect_picture(tab, css("dialog canvas"), drops)
  var lines: List<Text> = [
    name,
    "{drops.size.with_noun("drop", "drops")} at {rate} coins: {price} coins",
  ]
  if is_named and most < 16 { lines.push(shortfall) }
  expect tab.texts(css("dialog :is(h2, p)")) == lines
  expect tab.texts(css("dialog li")) == shares.map(((flower, count)) => "{flower.title} {count}")
  expect tab.texts(css("dialog tbody tr")) == rows_by_hand(drops)
  for (flower, count) in shares {
    honey = "rgb({flower.honey.red}, {flower.honey.green}, {flower.honey.blue})"
    expect tab.count(css("dialog .cells [style*='{honey}']")) == count
  }

  tab.click("Put it back")
}

fn expect_shelf(summer: Summer, plans: [Plan]) {
  jars = jars_by_hand(summer, plans)
  tab = resume(summer, plans)
  tab.set_reduced_motion(true)
  wait(1s)
  expect tab.count(css("#shelf button")) == jars.size
  for i, drops in jars { expect_jar(tab, i + 1, drops) }
}

test "a jar of thirty rolls lists them all, and so does a jar of one drop" with test_tabs {
  set_time_limit(120s)
  plans = List.filled_by(20, week => {
    faded = Flower.all.filter(flower => Meadow(43).die(flower, week).all(face => face <= 1))
    List.filled_by(workers_in(week), bee => faded[bee % faded.size])
  })

  expect jars_by_hand(43, plans).map(drops => rows_by_hand(drops).size) == [30, 30, 1]
  expect_shelf(43, plans)
}

test "every jar of a summer has the color, the level, the price and the rows of its own drops"
    with test_tabs {
  set_time_limit(120s)
  plans = plans_from([:duskbell, :duskbell, :duskbell, :fenstar, :fenstar, :emberpoppy])[..13]
    + plans_from([:sunspur])[13..]

  // This shelf has all three grades, and an unfinished jar.
  jars = jars_by_hand(110, plans)
  leads = jars[..jars.size - 1].map(drops => shares_by_hand(drops)[0].1)
  expect leads.any(most => most < 16)
    and leads.any(most => 16 <= most < 24)
    and leads.any(most => most >= 24)
  expect jars[jars.size - 1].size < 30
  expect_shelf(110, plans)
}

test "when another tab changes the summer, the jars are painted again and an open story is closed"
    with test_tabs {
  set_time_limit(120s)
  tab = resume(7, opening)
  tab.set_reduced_motion(true)
  tab.click("Jar 1: Prize Moonclover, 120 coins")
  expect tab.count(css("dialog")) == 1

  plans = plans_from(Flower.all)[..12]
  tab.store(:local, "diary", poured_left_text(574, plans))
  wait(1s)
  expect tab.count(css("dialog")) == 0
  jars = jars_by_hand(574, plans)
  expect_picture(tab, css("#jar-left canvas"), jars[jars.size - 1])
  expect_jar(tab, 1, jars[0])
}
