// Plans and jars for the tests.
import ./calendar { week_count, workers_in }
import ./flowers { Flower }
import ./game { Game, Plan }
import ./honey { Drop, Jar, Side }
import ./meadow { Summer }
import ./pouring { Pouring }
import ./scout

// A whole summer's plans, which take their flowers from `choices` in turn, over and over.
pub fn plans_from(choices: [Flower]) -> List<Plan> {
  var plans = List<Plan>(), next = 0
  for week in 0..week_count {
    plans.push(List.filled_by(workers_in(week), bee => choices[(next + bee) % choices.size]))
    next += workers_in(week)
  }

  plans
}

// These weeks played with every drop poured left, as they were when there was one jar.
pub fn poured_left(summer: Summer, plans: [Plan]) -> Game {
  Game.replay(summer, plans, List.filled(plans.size, Pouring()))
}

// The plans of a keeper who follows the scout's advice all summer.
pub fn scouts_plans(summer: Summer) -> List<Plan> {
  var plans = List<Plan>()
  for week in 0..week_count {
    plans.push(scout.advise(poured_left(summer, plans).rolls, week))
  }

  plans
}

// Those plans, with the pourings of a keeper who follows her there too.
pub fn scouts_game(summer: Summer) -> Game {
  var game = Game(summer)
  for week, plan in scouts_plans(summer) {
    expect game.send(plan)
    _ = game.pour(scout.advise_pouring(game.waiting, game.drops, week))
  }

  game
}

pub fn jar_of(layers: [(Flower, Int)]) -> Jar {
  Jar { drops: layers.flat_map(((flower, count)) => List.filled(count, Drop { roll: 0, flower })) }
}

pub fn drops_of(layers: [(Flower, Int, Side)]) -> List<Drop> {
  layers.flat_map(((flower, count, side)) => List.filled(count, Drop { roll: 0, flower, side }))
}
