// Jars of honey: what's in each, what it's called, what color it is, and what it sells for.
import ./flowers { Channel, Color, Flower }

pub const jar_size = 30

// Each side has an open jar of its own.
pub table Side | title: Str {
  left         | "Left"
  right        | "Right"
}

// One unit of nectar. `roll` is the position in the record of the roll that brought it. It's bound
// for the left unless it's poured right.
pub data Drop { roll: Int, flower: Flower, side: Side = :left }

pub fn count_drops(drops: [Drop], flower: Flower) -> Int {
  drops.count(drop => drop.flower == flower)
}

// A jar's grade goes by how many of its drops came from one flower.
pub table Grade | least_drops: Int | coins_a_drop: Int {
  blend         | 0                | 2
  varietal      | 16               | 3
  prize         | 24               | 4
}

// The drops are in the order in which they were poured.
pub data Jar { drops: List<Drop> = [] }

spec fn share_of(jar: Jar, flower: Flower) -> Int { jar.drops.count(drop => drop.flower == flower) }

// The coins for each drop, as README.md gives them. The claims here spell out their numbers, so
// that a slip in the table above can't change them too.
spec fn posted_rate(jar: Jar) -> Int {
  if any flower: Flower { share_of(jar, flower) >= 24 } { return 4 }
  if any flower: Flower { share_of(jar, flower) >= 16 } { return 3 }
  2
}

// Fills one jar after another on each side. The full jars come in the order in which they were
// filled, and then the open ones that have drops, left first.
pub fn fill_jars(drops: [Drop]) -> List<Jar> {
  // Each drop is in exactly one jar, which is on its own side, and the jars hold nothing else.
  claim every side: Side { on_side(contents(result), side) == on_side(drops, side) }

  claim every jar in result { is_one_sided(jar) }
  claim every jar in result { 1 <= jar.drops.size <= 30 }

  // Only the last jar on each side may be short of full.
  claim every jar in result {
    jar.drops.size == 30 or jar == open_jar(drops, :left) or jar == open_jar(drops, :right)
  }

  var jars = List<Jar>(), left = Jar {}, right = Jar {}
  for at, drop in drops {
    invariant every full in jars { full.drops.size == 30 and is_one_sided(full) }
    invariant left.drops.size < 30 and left.drops.all(other => other.side == :left)
    invariant right.drops.size < 30 and right.drops.all(other => other.side == :right)
    invariant on_side(contents(jars), :left).size % 30 == 0
    invariant on_side(contents(jars), :right).size % 30 == 0
    invariant on_side(contents(jars), :left) + left.drops == on_side(drops[..at], :left)
    invariant on_side(contents(jars), :right) + right.drops == on_side(drops[..at], :right)

    edit jar = if drop.side == :left { left } else { right }
    jar.drops.push(drop)
    if jar.is_full() {
      prove on_side(jar.drops, drop.side) == jar.drops
      prove every side: Side { side == drop.side or on_side(jar.drops, side) == [] }
      jars.push(replace(edit jar, Jar {}))
    }
  }

  prove on_side(left.drops, :left) == left.drops and on_side(left.drops, :right) == []
  prove on_side(right.drops, :right) == right.drops and on_side(right.drops, :left) == []
  if not left.drops.is_empty() { jars.push(left) }
  if not right.drops.is_empty() { jars.push(right) }
  jars
}

spec fn contents(jars: [Jar]) -> [Drop] { jars.flat_map(jar => jar.drops) }

spec fn is_one_sided(jar: Jar) -> Bool {
  jar.drops.all(drop => drop.side == :left) or jar.drops.all(drop => drop.side == :right)
}

spec fn on_side(drops: [Drop], side: Side) -> [Drop] { drops.filter(drop => drop.side == side) }

// The jar that a side's next drop will go into, which is empty if its last has just been filled.
pub fn open_jar(drops: [Drop], side: Side) -> Jar {
  claim result.drops == on_side(drops, side)[on_side(drops, side).size / 30 * 30..]

  poured = drops.filter(drop => drop.side == side)
  Jar { drops: poured[poured.size - poured.size % jar_size..] }
}

pub fn Jar.is_full(self) -> Bool { @drops.size == jar_size }

// How many of the jar's drops each roll brought, in the order in which they were poured.
pub fn Jar.drops_by_roll(self) -> Map<Int, Int> {
  claim every roll: Int {
    (result.get(roll) else 0) == @drops.count(drop => drop.roll == roll)
  }

  var counts = Map<Int, Int>()
  for drop in @drops { counts.get_or_insert(drop.roll, 0) += 1 }
  counts
}

// The flowers that are in the jar, from the most drops to the fewest.
pub fn Jar.flowers(self) -> List<Flower> {
  claim every flower: Flower {
    result.count(other => other == flower) == min(1, share_of(self, flower))
  }

  claim every later in 0..result.size {
    every earlier in 0..later {
      share_of(self, result[earlier]) >= share_of(self, result[later])
    }
  }

  present = Flower.all.filter(flower => count_drops(@drops, flower) > 0)
  prove every flower: Flower {
    present.count(other => other == flower) == min(1, share_of(self, flower))
  }

  present.sorted_by(flower => -count_drops(@drops, flower))
}

pub fn Jar.leader(self) -> Flower? {
  claim (result is none) == @drops.is_empty()
  claim if result is some(leader) {
    every flower: Flower { share_of(self, flower) <= share_of(self, leader) }
  }

  @flowers().first()
}

pub fn Jar.grade(self) -> Grade {
  claim result.coins_a_drop == posted_rate(self)

  if @reaches(:prize) { :prize } else if @reaches(:varietal) { :varietal } else { :blend }
}

fn Jar.reaches(self, grade: Grade) -> Bool {
  Flower.all.any(flower => count_drops(@drops, flower) >= grade.least_drops)
}

// The coins a drop that the jar would pay, if its leading flower filled the rest of it.
pub fn Jar.best_rate(self) -> Int {
  claim if any flower: Flower { @drops.size - share_of(self, flower) <= 6 } {
    result == 4
  } else if any flower: Flower { @drops.size - share_of(self, flower) <= 14 } {
    result == 3
  } else {
    result == 2
  }

  grade: Grade = if @can_reach(:prize) {
    :prize
  } else if @can_reach(:varietal) {
    :varietal
  } else {
    :blend
  }

  grade.coins_a_drop
}

fn Jar.can_reach(self, grade: Grade) -> Bool {
  Flower.all.any(
    flower => count_drops(@drops, flower) + jar_size - @drops.size >= grade.least_drops
  )
}

// One flower has more than half of the jar's drops, but too few to pay extra.
pub fn Jar.is_plain(self) -> Bool {
  claim result == (any flower: Flower {
    2 * share_of(self, flower) > @drops.size and share_of(self, flower) < 16
  })

  @grade() == :blend and Flower.all.any(flower => 2 * count_drops(@drops, flower) > @drops.size)
}

pub fn Jar.name(self) -> Text {
  require @drops.size <= jar_size

  // A jar is named for a flower just when that flower has more than half of its drops.
  claim every flower: Flower {
    result.ends_with(flower.title) == (2 * share_of(self, flower) > @drops.size)
  }

  // The name never promises a better price than the jar fetches, or hides one.
  claim result.starts_with("Prize ") == (posted_rate(self) == 4)
  claim result.starts_with("Mostly ") == (posted_rate(self) == 3)

  leader = @leader() else return "Empty jar"
  proof only_one_has_most(self)

  // No flower's name is the ending of another's.
  prove every flower: Flower {
    "Prize {leader.title}".ends_with(flower.title) == (flower == leader)
      and "Mostly {leader.title}".ends_with(flower.title) == (flower == leader)
      and "Plain {leader.title}".ends_with(flower.title) == (flower == leader)
  }

  match @grade() {
    :prize => "Prize {leader.title}"
    :varietal => "Mostly {leader.title}"
    :blend if @is_plain() => "Plain {leader.title}"
    :blend => "Wildflower honey"
  }
}

proof fn only_one_has_most(jar: Jar) {
  claim every one: Flower {
    every other: Flower {
      one == other or share_of(jar, one) + share_of(jar, other) <= jar.drops.size
    }
  }
}

pub fn Jar.price(self) -> Int {
  claim result == @drops.size * posted_rate(self)

  // A jar pays extra just when one flower fills more than half of it.
  claim (result > 2 * @drops.size)
    == (any flower: Flower { 2 * @drops.count(drop => drop.flower == flower) > jar_size })

  @drops.size * @grade().coins_a_drop
}

// More nectar never makes a jar worth less, whichever flower it's from.
pub proof fn no_drop_spoils_a_jar(jar: Jar, fuller: Jar, drop: Drop) {
  require fuller.drops == jar.drops + [drop] and fuller.drops.size <= jar_size
  claim fuller.price() > jar.price()
}

pub fn earnings(drops: [Drop]) -> Int {
  // Every jar is sold, even an open one, so no drop goes unpaid and none is paid more than double.
  claim result == fill_jars(drops).sum(jar => jar.drops.size * posted_rate(jar))
  claim 2 * drops.size <= result <= 4 * drops.size

  jars = fill_jars(drops)
  proof each_drop_is_on_one_side(drops)
  proof each_drop_is_on_one_side(contents(jars))
  proof each_drop_earns_two_to_four(jars)
  jars.sum(jar => jar.price())
}

proof fn each_drop_is_on_one_side(drops: [Drop]) {
  claim on_side(drops, :left).size + on_side(drops, :right).size == drops.size
}

proof fn each_drop_earns_two_to_four(jars: [Jar]) {
  spec drop_count = jars.flat_map(jar => jar.drops).size
  claim 2 * drop_count <= jars.sum(jar => jar.drops.size * posted_rate(jar)) <= 4 * drop_count

  if jars.size > 0 { each_drop_earns_two_to_four(jars[..jars.size - 1]) }
}

pub fn Jar.color(self) -> Color? {
  claim (result is none) == @drops.is_empty()

  // Every drop has an equal part in the color, and nothing else has any.
  claim if result is some(color) {
    is_nearest(color.red, @drops.sum(drop => drop.flower.honey.red), @drops.size)
      and is_nearest(color.green, @drops.sum(drop => drop.flower.honey.green), @drops.size)
      and is_nearest(color.blue, @drops.sum(drop => drop.flower.honey.blue), @drops.size)
  }

  if @drops.is_empty() { return none }
  Color {
    red: mean(@drops.sum(drop => drop.flower.honey.red), @drops.size),
    green: mean(@drops.sum(drop => drop.flower.honey.green), @drops.size),
    blue: mean(@drops.sum(drop => drop.flower.honey.blue), @drops.size),
  }
}

// No whole number is nearer than `level` to total / count.
spec fn is_nearest(level: Int, total: Int, count: Int) -> Bool {
  -count <= 2 * (level * count - total) <= count
}

fn mean(total: Int, count: Int) -> Channel { (2 * total + count) / (2 * count) }
