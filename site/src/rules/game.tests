import ./by_hand { jars_by_hand }
import ./honey { earnings, fill_jars }
import ./pouring { flowers_in }
import ./samples { plans_from, poured_left }

test "each bee rolls once, behind those that went to the same patch" {
  var game = Game(7)
  expect game.send([:fenstar, :duskbell, :fenstar, :fenstar, :duskbell])
  expect game.rolls.map(roll => "{roll.flower.name} {roll.crowd}").sorted()
    == ["duskbell 0", "duskbell 1", "fenstar 0", "fenstar 1", "fenstar 2"]
}

test "a plan with too few workers or too many is refused" {
  var game = Game(7)
  expect not game.send(List.filled(each(0, 4, 6), Flower.sunspur))
  expect game.weeks_played == 0
}

test "a summer is twenty weeks and 120 flights" {
  var game = poured_left(7, plans_from(Flower.all))
  expect game.weeks_played == 20 and game.rolls.size == 120
  expect game.week() is none
  expect not game.send(List.filled(5, Flower.sunspur))
}

test "the dice are given away after the twentieth week, and not before" {
  plans = plans_from(Flower.all)
  expect poured_left(7, plans[..19]).ending() is none
  expect Game.replay(7, plans, List.filled(19, Pouring())).ending() is none
  expect poured_left(7, plans).ending()?.meadow == Meadow(7)
}

test "a replay stops at a plan that couldn't have been played" {
  five = List.filled(5, Flower.sunspur)
  expect poured_left(7, [five, [:sunspur], five]).weeks_played == 1
}

test "a bee's luck doesn't depend on where the others went" {
  (scattered, loyal) = (plans_from(Flower.all), plans_from([:sunspur]))
  loyal_rolls = poured_left(7, loyal).rolls
  visits = poured_left(7, scattered).rolls.filter(roll => roll.flower == :sunspur)
  expect visits.size == 20 and visits.all(roll => loyal_rolls.has(roll))
}

test "the larger parties come first, with ties in the meadow's order" {
  plan: Plan = [:sunspur, :fenstar, :fenstar, :fenstar, :moonclover]
  expect party_order(plan)[..3] == [:fenstar, :moonclover, :sunspur]
}

test "nectar waits until it's poured, and no more bees can be sent meanwhile" {
  plan: Plan = [:moonclover, :moonclover, :emberpoppy, :sunspur, :fenstar]
  var game = Game(7)
  expect not game.pour([]) and game.send(plan)
  expect game.week() == 0 and game.waiting.size == 19 and game.drops.is_empty()
  expect not game.send(plan) and not game.pour([:duskbell])
  expect game.pour([:sunspur]) and not game.pour([])
  expect game.week() == 1 and game.waiting.is_empty() and game.drops.size == 19
}

test "a week with no drops ends without a pouring" {
  var game = Game(1)
  expect game.send(List.filled(5, Flower.blushwort))
  expect game.rolls.map(roll => Int(roll.face)) == [0, 1, 1, 1, 0]
  expect game.week() == 1 and not game.is_waiting()
}

test "a replay stops with the nectar waiting where a pouring is missing or can't be used" {
  plans = plans_from([:moonclover])[..3]
  pourings: List<Pouring> = if each(false, true) { [[]] } else { [[], [:sunspur], []] }
  game = Game.replay(7, plans, pourings)
  expect game.week() == 1 and game.is_waiting()
}

// Each week, one of `picks` says which flowers go right, with a bit for each.
fn played_with(summer: Summer, plans: [Plan], picks: [u8]) -> Game {
  var game = Game(summer)
  for week, plan in plans {
    expect game.send(plan)
    pick = picks[week % picks.size]
    _ = game.pour(flowers_in(game.waiting).filter(flower => (pick >> Int(flower)) % 2 == 1))
  }

  game
}

test "any pourings fill the jars that the rules say, and change no roll" (
  summer: Summer,
  first: Flower,
  others: List<Flower>,
  pick: u8,
  picks: List<u8>,
) {
  plans = plans_from(others + [first])
  game = played_with(summer, plans, picks + [pick])
  expect game.week() is none and game.rolls == poured_left(summer, plans).rolls
  expect fill_jars(game.drops).map(jar => jar.drops.map(drop => game.rolls[drop.roll]))
    == jars_by_hand(summer, plans, game.pourings)
  expect Game.replay(summer, plans, game.pourings) == game
}

test "a pouring can be taken back until more bees are sent, even if they bring nothing" {
  expect poured_left(1, [List.filled(5, Flower.blushwort)]).undoable_pouring() is none

  var game = Game(8)
  expect game.undoable_pouring() is none
  expect game.send(List.filled(5, Flower.moonclover)) and game.undoable_pouring() is none
  expect game.pour([:moonclover]) and game.undoable_pouring() == some([:moonclover])

  is_dry = each(false, true)
  expect game.send(List.filled(5, if is_dry { Flower.sunspur } else { Flower.moonclover }))
  expect game.is_waiting() != is_dry and game.undoable_pouring() is none
}

test "in any week, a replay without the pouring that can be taken back is the game before it" (
  summer: Summer,
  first: Flower,
  others: List<Flower>,
  pick: u8,
  picks: List<u8>,
) {
  plans = plans_from(others + [first])
  var game = Game(summer)
  for week, pouring in played_with(summer, plans, picks + [pick]).pourings {
    expect game.send(plans[week]) and game.undoable_pouring() is none
    before = copy game
    if not game.pour(pouring) { continue }
    expect game.undoable_pouring() == pouring
    expect Game.replay(summer, plans[..week + 1], game.pourings[..week]) == before
  }
}

// Plays a summer by the rules from when there was one jar, with only a tally of each flower in the
// open jar.
fn coins_by_hand(meadow: Meadow, plans: [Plan]) -> Int {
  var coins = 0, tally = [0; 6]
  for week, plan in plans {
    leader = if tally.sum() == 0 { none } else { tally.find(tally.max() else 0) }
    parties = Flower.all.map(flower => plan.count(other => other == flower))
    for patch in [0, 1, 2, 3, 4, 5].sorted_by(i => if i == leader { -99 } else { -parties[i] }) {
      for ahead in 0..parties[patch] {
        for _ in ahead..meadow.roll(Flower.all[patch], week, ahead) {
          tally[patch] += 1
          if tally.sum() == 30 { coins += price_by_hand(replace(edit tally, [0; 6])) }
        }
      }
    }
  }

  coins + price_by_hand(tally)
}

fn price_by_hand(tally: [Int]) -> Int {
  tally.sum() * (2 + tally.count(drops => drops > 15) + tally.count(drops => drops > 23))
}

test "any summer that's poured left earns what it did with one jar" (
  summer: Summer,
  first: Flower,
  others: List<Flower>,
) {
  plans = plans_from(others + [first])
  expect earnings(poured_left(summer, plans).drops) == coins_by_hand(Meadow(summer), plans)
}
