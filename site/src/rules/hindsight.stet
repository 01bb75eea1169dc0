// What can be told once the summer is over, and the dice are no longer secret. Each pub function
// takes an Ending or its Meadow, so the page can't call one during play.
import ./calendar { Week, week_count }
import ./flowers { Flower }
import ./game { Ending, Game, Plan }
import ./honey { earnings }
import ./meadow { Meadow, Summer }
import ./rolls { Roll }
import ./scout

// A patch counts as in bloom while its die averages this much or more.
pub const blooming_face = 4.0

pub fn mean_face(meadow: Meadow, flower: Flower, week: Week) -> F64 {
  claim (result < 4.0) == (meadow.die(flower, week).sum(face => Int(face)) < 24)

  mean_nectar(meadow, flower, week, 0)
}

fn mean_nectar(meadow: Meadow, flower: Flower, week: Week, crowd: Int) -> F64 {
  die = meadow.die(flower, week)
  F64(die.sum(face => Roll { week, flower, crowd, face }.nectar())) / F64(die.size)
}

pub fn was_visited(ending: Ending, flower: Flower, week: Week) -> Bool {
  ending.rolls.any(roll => roll.flower == flower and roll.week == week)
}

// How one flower's summer went. Each week of its bloom is either caught or missed.
pub data Bloom { key flower: Flower, peak: Week, caught: List<Week>, missed: List<Week> }

pub fn Bloom.weeks(self) -> Int { @caught.size + @missed.size }

spec fn is_told_truly(bloom: Bloom, ending: Ending) -> Bool {
  every week: Week { is_week_told_truly(bloom, ending, week) }
}

// A week is in bloom if the die's six faces add up to 24 or more. It's missed if no bee rolled
// there.
spec fn is_week_told_truly(bloom: Bloom, ending: Ending, week: Week) -> Bool {
  is_blooming = ending.meadow.die(bloom.flower, week).sum(face => Int(face)) >= 24
  has_roll = any roll in ending.rolls { roll.flower == bloom.flower and roll.week == week }
  bloom.caught.count(other => other == week) == (if is_blooming and has_roll { 1 } else { 0 })
    and bloom.missed.count(other => other == week)
      == (if is_blooming and not has_roll { 1 } else { 0 })
}

pub fn blooms(ending: Ending) -> List<Bloom> {
  claim result.size == 6
  claim every i in 0..6 {
    Int(result[i].flower) == i and is_told_truly(result[i], ending)
  }

  Flower.all.map(flower => bloom_of(ending, flower))
}

fn bloom_of(ending: Ending, flower: Flower) -> Bloom {
  claim result.flower == flower and is_told_truly(result, ending)

  var bloom = Bloom { flower, peak: 0, caught: [], missed: [] }
  for week in 0..week_count {
    invariant every done: Week {
      if done < week { is_week_told_truly(bloom, ending, done) }
    }

    invariant bloom.caught.all(done => done < week) and bloom.missed.all(done => done < week)

    face = mean_face(ending.meadow, flower, week)
    if face > mean_face(ending.meadow, flower, bloom.peak) { bloom.peak = week }
    if face < blooming_face { continue }
    if was_visited(ending, flower, week) {
      bloom.caught.push(week)
    } else {
      bloom.missed.push(week)
    }
  }

  bloom
}

// What the summer earns if the scout's advice is followed every week, for both bees and jars.
pub fn scouts_earnings(meadow: Meadow) -> Int {
  earnings_by(meadow.summer, (game, week) => scout.advise(game.rolls, week))
}

// What it earns for a keeper who knows every die's faces, though not how they'll land. She shares
// out her bees and pours as the scout does, so this is a good score and not the best possible.
pub fn informed_earnings(meadow: Meadow) -> Int {
  earnings_by(meadow.summer, (_, week) => informed_plan(meadow, week))
}

fn informed_plan(meadow: Meadow, week: Week) -> Plan {
  best = Flower.all.max_by(flower => mean_face(meadow, flower, week).ordered_bits())
  scout.share_out(week, best, (flower, crowd) => mean_nectar(meadow, flower, week, crowd))
}

fn earnings_by(summer: Summer, choose: fn(Game, Week) -> Plan) -> Int {
  var game = Game(summer)
  for week in 0..week_count {
    plan = choose(game, week)
    if not game.send(plan) { panic("a plan didn't use the week's workers") }
    _ = game.pour(scout.advise_pouring(game.waiting, game.drops, week))
  }

  earnings(game.drops)
}
