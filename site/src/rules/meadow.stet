// The secrets of a summer: when each flower blooms, what's on its die, and how each roll will land.
// They all come from the summer's number, and nothing can change a Meadow once it's made.
import random { Rng }
import ./calendar { Week, most_workers, week_count }
import ./flowers { Flower }
import ./rolls { Crowd, Face }

pub type Summer = Int where 1 <= it <= 99_999, "Choose a number from 1 to 99999."

pub type Die = List<Face> where it.size == 6

type Percent = Int where 0 <= it <= 100

// The dice in full bloom, from the steadiest to the wildest. Each summer deals them out afresh.
const full_dice: List<Die> = [
  [5, 6, 6, 6, 6, 7],
  [6, 7, 7, 8, 8, 9],
  [4, 5, 6, 7, 8, 9],
  [3, 4, 5, 6, 7, 8],
  [2, 3, 8, 8, 9, 9],
  [0, 1, 9, 9, 9, 9],
]

// Even out of season, a patch has a few stray flowers.
const stray_bloom = 12

// A spell of flowering, which rises to its peak and fades over `reach` weeks on either side.
data Flush { peak: Week, reach: Int, height: Percent }

fn Flush.bloom(self, week: Week) -> Percent {
  distance = F64(week - @peak) / F64(@reach)
  closeness = max(0.0, 1.0 - distance * distance)
  (F64(@height) * closeness * closeness).round().to_int_clamped(0, 100)
}

data Patch { full_die: Die, flushes: List<Flush> }

fn Patch.bloom(self, week: Week) -> Percent {
  var bloom: Percent = stray_bloom
  for flush in @flushes { bloom = max(bloom, flush.bloom(week)) }
  bloom
}

pub type Meadow { pub readonly summer: Summer, patches: List<Patch> }
  claim @patches.size == Flower.all.size

pub fn Meadow.new(summer: Summer) -> Meadow {
  var rng = random.new(summer)

  // The peaks are spread over the year, so that there's always something to find.
  var earliest_peaks = [0, 4, 7, 10, 13, 17]
  var dice = copy full_dice
  rng.shuffle(edit earliest_peaks)
  rng.shuffle(edit dice)

  var patches = List<Patch>()
  for i, full_die in dice {
    peak = earliest_peaks[i] + rng.below(3)
    patches.push(Patch { full_die, flushes: plan_flushes(edit rng, peak) })
  }

  Meadow { summer, patches }
}

// Every flower has a main flush, and about half have a weaker one at another time of year.
fn plan_flushes(edit rng: Rng, peak: Week) -> List<Flush> {
  var flushes: List<Flush> = [Flush { peak, reach: 5 + rng.below(3), height: 100 }]
  if rng.chance(0.5) {
    other_peak = (peak + 8 + rng.below(5)) % week_count
    flushes.push(Flush { peak: other_peak, reach: 4, height: 45 + rng.below(26) })
  }

  flushes
}

// The faces that a flower's die has in this week.
pub fn Meadow.die(self, flower: Flower, week: Week) -> Die {
  claim never panics

  patch = @patches[Int(flower)]
  bloom = patch.bloom(week)
  patch.full_die.map(face => faded(face, bloom))
}

fn faded(face: Face, bloom: Percent) -> Face { (face * bloom + 50) / 100 }

// Each place at each patch has its own luck for each week. So a reload can't change a roll, and two
// people who play the same summer meet the same dice.
pub fn Meadow.roll(self, flower: Flower, week: Week, crowd: Crowd) -> Face {
  claim @die(flower, week).has(result)
  claim never panics

  place = (week * Flower.all.size + Int(flower)) * most_workers + crowd
  var luck = random.stream(@summer, place + 1)
  @die(flower, week)[luck.below(6)]
}
