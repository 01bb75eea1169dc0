// A plain model of the jars, from the words of the rules and with none of the game's code. A jar is
// a list of rolls, with one for each of its drops.
import ./flowers { Flower }
import ./meadow { Meadow, Summer }
import ./rolls { Roll }

// The open jars are the left and then the right.
pub data Pantry { shelf: List<List<Roll>> = [], open: List<List<Roll>> = [[], []] }

pub fn Pantry.jars(self) -> List<List<Roll>> { @shelf + @open.filter(jar => jar.size > 0) }

// The jar's leading flower, which is the earliest in a tie, and how many drops it has.
pub fn lead_by_hand(jar: [Roll]) -> (Flower?, Int) {
  var leader: Flower? = none, most = 0
  for flower in Flower.all {
    count = jar.count(drop => drop.flower == flower)
    if count > most { (leader, most) = (flower, count) }
  }

  (leader, most)
}

pub fn Pantry.pour(edit self, meadow: Meadow, week: Int, plan: [Flower], right: [Flower]) {
  for side in 0..2 {
    leader = lead_by_hand(@open[side]).0
    parties = Flower.all.map(flower => plan.count(other => other == flower))
    for flower in Flower.all.sorted_by(one => if one == leader {
      -99
    } else {
      -parties[Int(one)]
    }) {
      if right.has(flower) != (side == 1) { continue }
      for crowd in 0..parties[Int(flower)] {
        roll = Roll { week, flower, crowd, face: meadow.roll(flower, week, crowd) }
        for _ in crowd..roll.face {
          @open[side].push(roll)
          if @open[side].size == 30 { @shelf.push(replace(edit @open[side], [])) }
        }
      }
    }
  }
}

// A week that has no pouring in the list goes left.
pub fn jars_by_hand(
  summer: Summer,
  plans: [List<Flower>],
  pourings: [List<Flower>] = [],
) -> List<List<Roll>> {
  var pantry = Pantry {}
  for week, plan in plans {
    pantry.pour(Meadow(summer), week, plan, pourings.get(week) else [])
  }

  pantry.jars()
}

fn value_by_hand(jar: [Roll], week: Int) -> Int {
  most = lead_by_hand(jar).1
  if week == 19 {
    return jar.size * (if most >= 24 { 4 } else if most >= 16 { 3 } else { 2 })
  }

  jar.size * (if jar.size - most <= 6 { 4 } else if jar.size - most <= 14 { 3 } else { 2 })
}

// Tries all 64 ways to pour. False comes before true, so the last key keeps early flowers left.
pub fn Pantry.scouts_choice(self, meadow: Meadow, week: Int, plan: [Flower]) -> List<Flower> {
  ways = List.filled_by(64, bits => Flower.all.filter(flower => (bits >> Int(flower)) % 2 == 1))
  ways.sorted_by(right => {
    var tried = Pantry { open: @open }, fresh = Pantry {}
    tried.pour(meadow, week, plan, right)
    fresh.pour(meadow, week, plan, right)
    (
      -tried.jars().sum(jar => value_by_hand(jar, week)),
      fresh.jars().sum(jar => jar.count(drop => right.has(drop.flower))),
      Flower.all.map(flower => right.has(flower)),
    )
  })[0]
}
