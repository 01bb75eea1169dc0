// Plans and jars for the tests.
import ./calendar { week_count, workers_in }
import ./flowers { Flower }
import ./game { Plan }
import ./honey { Drop, Jar }

// A whole summer's plans, which take their flowers from `choices` in turn, over and over.
pub fn plans_from(choices: [Flower]) -> List<Plan> {
  var plans = List<Plan>(), next = 0
  for week in 0..week_count {
    plans.push(List.filled_by(workers_in(week), bee => choices[(next + bee) % choices.size]))
    next += workers_in(week)
  }

  plans
}

pub fn jar_of(layers: [(Flower, Int)]) -> Jar {
  Jar { drops: layers.flat_map(((flower, count)) => List.filled(count, Drop { roll: 0, flower })) }
}
