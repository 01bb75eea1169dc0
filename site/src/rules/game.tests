import ./honey { earnings }
import ./samples { plans_from }

test "each bee rolls once, behind those that went to the same patch" {
  var game = Game(7)
  expect game.play([:fenstar, :duskbell, :fenstar, :fenstar, :duskbell])
  expect game.rolls.map(roll => "{roll.flower.name} {roll.crowd}").sorted()
    == ["duskbell 0", "duskbell 1", "fenstar 0", "fenstar 1", "fenstar 2"]
}

test "a plan with too few workers or too many is refused" {
  var game = Game(7)
  expect not game.play(List.filled(each(0, 4, 6), Flower.sunspur))
  expect game.weeks_played == 0
}

test "a summer is twenty weeks and 120 flights" {
  var game = Game.replay(7, plans_from(Flower.all))
  expect game.weeks_played == 20 and game.rolls.size == 120
  expect game.week() is none
  expect not game.play(List.filled(5, Flower.sunspur))
}

test "the dice are given away after the twentieth week, and not before" {
  plans = plans_from(Flower.all)
  expect Game.replay(7, plans[..19]).ending() is none
  expect Game.replay(7, plans).ending()?.meadow == Meadow(7)
}

test "a replay stops at a plan that couldn't have been played" {
  five = List.filled(5, Flower.sunspur)
  expect Game.replay(7, [five, [:sunspur], five]).weeks_played == 1
}

test "a bee's luck doesn't depend on where the others went" {
  (scattered, loyal) = (plans_from(Flower.all), plans_from([:sunspur]))
  loyal_rolls = Game.replay(7, loyal).rolls
  visits = Game.replay(7, scattered).rolls.filter(roll => roll.flower == :sunspur)
  expect visits.size == 20 and visits.all(roll => loyal_rolls.has(roll))
}

test "the open jar's flower is poured first, and then the larger parties" {
  plan: Plan = [:moonclover, :fenstar, :fenstar, :fenstar, :sunspur]
  expect pouring_order(plan, :sunspur)[..3] == [:sunspur, :fenstar, :moonclover]
  expect pouring_order(plan, none)[..3] == [:fenstar, :moonclover, :sunspur]
}

// Plays a summer by the words of the rules, with only a tally of each flower in the open jar.
fn coins_by_hand(meadow: Meadow, plans: [Plan]) -> Int {
  var coins = 0, tally = [0; 6]
  for week, plan in plans {
    leader = if tally.sum() == 0 { none } else { tally.find(tally.max() else 0) }
    parties = Flower.all.map(flower => plan.count(other => other == flower))
    for patch in [0, 1, 2, 3, 4, 5].sorted_by(i => if i == leader { -99 } else { -parties[i] }) {
      for ahead in 0..parties[patch] {
        for _ in ahead..meadow.roll(Flower.all[patch], week, ahead) {
          tally[patch] += 1
          if tally.sum() == 30 { coins += price_by_hand(replace(edit tally, [0; 6])) }
        }
      }
    }
  }

  coins + price_by_hand(tally)
}

fn price_by_hand(tally: [Int]) -> Int {
  tally.sum() * (2 + tally.count(drops => drops > 15) + tally.count(drops => drops > 23))
}

test "any summer earns what the rules say" (summer: Summer, first: Flower, others: List<Flower>) {
  plans = plans_from(others + [first])
  expect earnings(Game.replay(summer, plans).drops) == coins_by_hand(Meadow(summer), plans)
}
