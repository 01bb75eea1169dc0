// Plans for the tests to play.
import ./calendar { week_count, workers_in }
import ./flowers { Flower }
import ./game { Plan }

// A whole summer's plans, which take their flowers from `choices` in turn, over and over.
pub fn plans_from(choices: [Flower]) -> List<Plan> {
  var plans = List<Plan>(), next = 0
  for week in 0..week_count {
    plans.push(List.filled_by(workers_in(week), bee => choices[(next + bee) % choices.size]))
    next += workers_in(week)
  }

  plans
}
