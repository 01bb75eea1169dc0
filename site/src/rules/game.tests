import ./samples { plans_from }

test "each bee rolls once, behind those that went to the same patch" {
  var game = Game(7)
  expect game.play([:fenstar, :duskbell, :fenstar, :fenstar, :duskbell])
  expect game.rolls.map(roll => "{roll.flower.name} {roll.crowd}").sorted()
    == ["duskbell 0", "duskbell 1", "fenstar 0", "fenstar 1", "fenstar 2"]
}

test "a plan with too few workers or too many is refused" {
  var game = Game(7)
  expect not game.play(List.filled(each(0, 4, 6), Flower.sunspur))
  expect game.weeks_played == 0
}

test "a summer is twenty weeks and 120 flights" {
  var game = Game.replay(7, plans_from(Flower.all))
  expect game.weeks_played == 20 and game.rolls.size == 120
  expect game.week() is none
  expect not game.play(List.filled(5, Flower.sunspur))
}

test "a replay stops at a plan that couldn't have been played" {
  five = List.filled(5, Flower.sunspur)
  expect Game.replay(7, [five, [:sunspur], five]).weeks_played == 1
}

test "a bee's luck doesn't depend on where the others went" {
  (scattered, loyal) = (plans_from(Flower.all), plans_from([:sunspur]))
  loyal_rolls = Game.replay(7, loyal).rolls
  visits = Game.replay(7, scattered).rolls.filter(roll => roll.flower == :sunspur)
  expect visits.size == 20 and visits.all(roll => loyal_rolls.has(roll))
}

test "the open jar's flower is poured first, and then the larger parties" {
  plan: Plan = [:moonclover, :fenstar, :fenstar, :fenstar, :sunspur]
  expect pouring_order(plan, :sunspur)[..3] == [:sunspur, :fenstar, :moonclover]
  expect pouring_order(plan, none)[..3] == [:fenstar, :moonclover, :sunspur]
}
