// Pouring a week's nectar: which side each drop goes to, and in what order.
import ./flowers { Flower }
import ./honey { Drop, Jar, Side, count_drops, fill_jars, open_jar }

// The flowers whose nectar goes right. The rest goes left.
pub type Pouring = List<Flower>

pub fn side_for(pouring: [Flower], flower: Flower) -> Side {
  claim (result == :right) == pouring.has(flower)

  if pouring.has(flower) { :right } else { :left }
}

// The flowers that brought drops, in the meadow's order.
pub fn flowers_in(waiting: [Drop]) -> List<Flower> {
  Flower.all.filter(flower => count_drops(waiting, flower) > 0)
}

// A pouring can't be used if it names a flower that brought nothing.
pub fn suits(pouring: [Flower], waiting: [Drop]) -> Bool {
  claim result == every flower in pouring {
    any drop in waiting { drop.flower == flower }
  }

  pouring.all(flower => waiting.any(drop => drop.flower == flower))
}

// The waiting drops, each on its chosen side, in the order in which they follow those of `poured`.
pub fn pour_out(waiting: [Drop], pouring: [Flower], poured: [Drop]) -> List<Drop> {
  // No drop is lost or made up, and each goes right just when its flower was sent there.
  claim every roll: Int {
    result.count(drop => drop.roll == roll) == waiting.count(drop => drop.roll == roll)
  }

  claim every drop in result {
    (drop.side == :right) == pouring.has(drop.flower)
      and any source in waiting { source.roll == drop.roll and source.flower == drop.flower }
  }

  // The left is poured before the right, and on each side the open jar's leader goes first.
  claim every later in 0..result.size {
    every earlier in 0..later {
      drop_may_precede(
        result[earlier],
        result[later],
        open_jar(poured, result[later].side).leader(),
      )
    }
  }

  // The other flowers keep the order of their rolls, in which the larger parties come first.
  claim if is_in_roll_order(waiting) {
    every i in 1..result.size {
      result[i - 1].side != result[i].side
        or result[i - 1].flower == open_jar(poured, result[i].side).leader()
        or result[i - 1].roll <= result[i].roll
    }
  }

  pour_side(waiting, pouring, :left, open_jar(poured, :left).leader())
    + pour_side(waiting, pouring, :right, open_jar(poured, :right).leader())
}

pub spec fn is_in_roll_order(drops: [Drop]) -> Bool {
  every later in 0..drops.size {
    every earlier in 0..later { drops[earlier].roll <= drops[later].roll }
  }
}

spec fn drop_may_precede(first: Drop, second: Drop, leader: Flower?) -> Bool {
  if first.side != second.side { return first.side == :left }
  first.flower == leader or second.flower != leader
}

// The flower that leads the open jar goes first, and the others keep the order they're waiting in.
fn pour_side(waiting: [Drop], pouring: [Flower], side: Side, leader: Flower?) -> List<Drop> {
  claim every roll: Int {
    result.count(drop => drop.roll == roll)
      == waiting.count(drop => drop.roll == roll and side_for(pouring, drop.flower) == side)
  }

  claim every drop in result {
    drop.side == side
      and side_for(pouring, drop.flower) == side
      and any source in waiting { source.roll == drop.roll and source.flower == drop.flower }
  }

  claim if is_in_roll_order(waiting) {
    every i in 1..result.size {
      result[i - 1].flower == leader or result[i - 1].roll <= result[i].roll
    }
  }

  chosen = waiting.filter(drop => side_for(pouring, drop.flower) == side)
  others = chosen.filter(drop => drop.flower != leader)
  prove if is_in_roll_order(waiting) { is_in_roll_order(chosen) }
  prove if is_in_roll_order(chosen) { is_in_roll_order(others) }

  ordered = chosen.filter(drop => drop.flower == leader) + others
  prove every roll: Int {
    ordered.count(drop => drop.roll == roll) == chosen.count(drop => drop.roll == roll)
  }

  prove every roll: Int {
    chosen.count(drop => drop.roll == roll)
      == waiting.count(drop => drop.roll == roll and side_for(pouring, drop.flower) == side)
  }

  stream = ordered.map(drop => Drop { ..drop, side })
  prove every roll: Int {
    stream.count(drop => drop.roll == roll) == ordered.count(drop => drop.roll == roll)
  }

  stream
}

// The jars that a pouring would seal, and then those with drops that it would leave open.
pub fn jars_after(waiting: [Drop], pouring: [Flower], poured: [Drop]) -> List<Jar> {
  unsealed = open_jar(poured, :left).drops + open_jar(poured, :right).drops
  fill_jars(unsealed + pour_out(waiting, pouring, poured))
}
