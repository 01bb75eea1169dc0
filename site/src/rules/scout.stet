// The scout's advice. She's given the record of rolls and the date, and never the meadow, so she
// knows just what the beekeeper does.
import ./calendar { Week, week_count, workers_in }
import ./flowers { Flower }
import ./rolls { Roll }

// The trust in a roll from last week. It's large enough to be halved for every week of the summer.
const full_trust = 1 << week_count

// The scout treats each patch as if she'd also seen one fine roll there, a few weeks ago. That
// hardly counts beside fresh rolls, but it draws her back to a patch as its own rolls age.
const hoped_face = 7
const trust_in_hope = full_trust / 4

// What she supposes of an untried patch, when deciding whether it deserves a second bee.
const guessed_face = 2.0

// Nectar from the best patch counts for half as much again, as a jar that's mostly from it does.
const loyalty = 1.5

// How much a roll counts for after `weeks_played` weeks. One that hasn't happened yet has no say.
pub fn trust(rolled: Week, weeks_played: Int) -> Int {
  require 0 <= weeks_played <= week_count

  if rolled < weeks_played { full_trust >> (weeks_played - rolled - 1) } else { 0 }
}

pub proof fn older_rolls_count_for_less(older: Week, newer: Week, weeks_played: Int) {
  require older < newer < weeks_played <= week_count
  claim 0 < trust(older, weeks_played) < trust(newer, weeks_played)
  claim if newer == older + 1 { trust(newer, weeks_played) == 2 * trust(older, weeks_played) }
}

// What the scout knows of one patch.
pub data Reading { key flower: Flower, trust: Int, trusted_faces: Int, last_visit: Week? }

pub fn read_patch(rolls: [Roll], flower: Flower, weeks_played: Int) -> Reading {
  require 0 <= weeks_played <= week_count
  spec observed = rolls.filter(roll => roll.flower == flower and roll.week < weeks_played)
  claim result.trust == observed.sum(roll => trust(roll.week, weeks_played))
  claim result.trusted_faces == observed.sum(roll => trust(roll.week, weeks_played) * roll.face)

  seen = rolls.filter(roll => roll.flower == flower and roll.week < weeks_played)
  Reading {
    flower,
    trust: seen.sum(roll => trust(roll.week, weeks_played)),
    trusted_faces: seen.sum(roll => trust(roll.week, weeks_played) * roll.face),
    last_visit: seen.map(roll => roll.week).max(),
  }
}

pub fn read_patches(rolls: [Roll], weeks_played: Int) -> List<Reading> {
  Flower.all.map(flower => read_patch(rolls, flower, weeks_played))
}

// The average roll, with each weighed by its trust. It's none for a patch that nobody has tried.
pub fn Reading.estimate(self) -> F64? {
  if @trust == 0 { none } else { F64(@trusted_faces) / F64(@trust) }
}

// How sure the scout is, from 0 to nearly 1.
pub fn Reading.certainty(self) -> F64 { F64(@trust) / F64(@trust + trust_in_hope) }

fn Reading.hope(self) -> F64 {
  F64(@trusted_faces + hoped_face * trust_in_hope) / F64(@trust + trust_in_hope)
}

// The patch with the highest estimate, if any has been tried.
pub fn favorite(readings: [Reading]) -> Flower? {
  tried = readings.filter(reading => reading.trust > 0)
  tried.max_by(reading => (reading.estimate() else 0.0).ordered_bits())?.flower
}

// The nectar that the scout looks for from one more bee, at a patch that has `crowd` already.
fn Reading.promise(self, crowd: Int) -> F64 {
  face = if crowd == 0 { @hope() } else { @estimate() else guessed_face }
  face - F64(crowd)
}

pub fn advise(rolls: [Roll], week: Week) -> List<Flower> {
  claim result.size == workers_in(week)

  readings = read_patches(rolls, week)
  share_out(week, favorite(readings), (flower, crowd) => readings[Int(flower)].promise(crowd))
}

// Sends each of the week's workers in turn to the patch where she's worth the most, given the crowd
// that's already there.
pub fn share_out(week: Week, main_crop: Flower?, nectar: fn(Flower, Int) -> F64) -> List<Flower> {
  var plan = List<Flower>()
  for _ in 0..workers_in(week) {
    var best = Flower.moonclover, best_worth = -F64.infinity()
    for flower in Flower.all {
      crowd = plan.count(other => other == flower)
      worth = nectar(flower, crowd) * (if flower == main_crop { loyalty } else { 1.0 })
      if worth > best_worth { (best, best_worth) = (flower, worth) }
    }

    plan.push(best)
  }

  plan
}
