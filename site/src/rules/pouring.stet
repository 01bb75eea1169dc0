// Pouring a week's nectar: which side each drop goes to, and in what order.
import ./flowers { Flower }
import ./honey { Drop, Jar, Side, fill_jars, open_jar }

// The flowers whose nectar goes right. The rest goes left.
pub type Pouring = List<Flower>

pub fn side_for(pouring: [Flower], flower: Flower) -> Side {
  claim (result == :right) == pouring.has(flower)

  if pouring.has(flower) { :right } else { :left }
}

pub fn drops_from(drops: [Drop], flower: Flower) -> Int {
  drops.count(drop => drop.flower == flower)
}

// The flowers that brought drops, in the meadow's order.
pub fn flowers_in(waiting: [Drop]) -> List<Flower> {
  Flower.all.filter(flower => drops_from(waiting, flower) > 0)
}

// A pouring can't be used if it names a flower that brought nothing.
pub fn suits(pouring: [Flower], waiting: [Drop]) -> Bool {
  claim result == every flower in pouring {
    any drop in waiting { drop.flower == flower }
  }

  pouring.all(flower => waiting.any(drop => drop.flower == flower))
}

// The waiting drops, each on its chosen side, in the order in which they follow those of `poured`.
pub fn pour_out(waiting: [Drop], pouring: [Flower], poured: [Drop]) -> List<Drop> {
  pour_side(waiting, pouring, :left, open_jar(poured, :left).leader())
    + pour_side(waiting, pouring, :right, open_jar(poured, :right).leader())
}

// The flower that leads the open jar goes first, and the others keep the order they're waiting in.
fn pour_side(waiting: [Drop], pouring: [Flower], side: Side, leader: Flower?) -> List<Drop> {
  var stream = List<Drop>()
  for is_leader in [true, false] {
    for drop in waiting {
      if side_for(pouring, drop.flower) == side and (drop.flower == leader) == is_leader {
        stream.push(Drop { ..drop, side })
      }
    }
  }

  stream
}

// The jars that a pouring would seal, and then those with drops that it would leave open.
pub fn jars_after(waiting: [Drop], pouring: [Flower], poured: [Drop]) -> List<Jar> {
  unsealed = open_jar(poured, :left).drops + open_jar(poured, :right).drops
  fill_jars(unsealed + pour_out(waiting, pouring, poured))
}
