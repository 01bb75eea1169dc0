// The scout's advice. She's given the record of rolls, the nectar and the date, and never the
// meadow, so she knows just what the beekeeper does.
import ./calendar { Week, most_workers, week_count, workers_in }
import ./flowers { Flower }
import ./honey { Drop, count_drops }
import ./pouring { Pouring, flowers_in, jars_after, suits }
import ./rolls { Face, Roll, highest_face }

// The trust in a roll from last week. It's large enough to be halved for every week of the summer.
const full_trust = 1 << week_count

// The scout treats each patch as if she'd also seen one fine roll there, a few weeks ago. That
// hardly counts beside fresh rolls, but it draws her back to a patch as its own rolls age.
const hoped_face = 7
const trust_in_hope = full_trust / 4

// What she supposes of an untried patch, when deciding whether it deserves a second bee.
const guessed_face = 2.0

// Nectar from the best patch counts for half as much again, as a jar that's mostly from it does.
const loyalty = 1.5

// How much a roll counts for after `weeks_played` weeks. One that hasn't happened yet has no say.
pub fn trust(rolled: Week, weeks_played: Int) -> Int {
  require 0 <= weeks_played <= week_count
  claim if rolled == weeks_played - 1 { result == 1_048_576 }

  if rolled < weeks_played { full_trust >> (weeks_played - rolled - 1) } else { 0 }
}

pub proof fn older_rolls_count_for_less(older: Week, newer: Week, weeks_played: Int) {
  require older < newer < weeks_played <= week_count
  claim 0 < trust(older, weeks_played) < trust(newer, weeks_played)
  claim if newer == older + 1 { trust(newer, weeks_played) == 2 * trust(older, weeks_played) }
}

pub proof fn trust_halves_each_week(rolled: Week, weeks_played: Int) {
  require rolled < weeks_played < week_count
  claim trust(rolled, weeks_played) == 2 * trust(rolled, weeks_played + 1)
}

// What the scout knows of one patch. Only `read_patch` makes one, and nothing changes it.
pub type Reading {
  pub readonly key flower: Flower,
  trust: Int,
  trusted_faces: Int,
  pub readonly last_visit: Week?,
}
  claim 0 <= @trusted_faces <= highest_face * @trust

pub fn read_patch(rolls: [Roll], flower: Flower, weeks_played: Int) -> Reading {
  require 0 <= weeks_played <= week_count
  spec observed = rolls.filter(roll => roll.flower == flower and roll.week < weeks_played)
  claim result.trust == observed.sum(roll => trust(roll.week, weeks_played))
  claim result.trusted_faces == observed.sum(roll => trust(roll.week, weeks_played) * roll.face)
  claim result.flower == flower and result.last_visit == observed.map(roll => roll.week).max()

  // However long ago a patch was tried, she never takes it for untried.
  claim if observed.is_empty() { result.trust == 0 } else { result.trust > 0 }

  seen = rolls.filter(roll => roll.flower == flower and roll.week < weeks_played)
  proof totals_keep_within(seen, weeks_played, 0, highest_face)
  Reading {
    flower,
    trust: seen.sum(roll => trust(roll.week, weeks_played)),
    trusted_faces: seen.sum(roll => trust(roll.week, weeks_played) * roll.face),
    last_visit: seen.map(roll => roll.week).max(),
  }
}

// However they're weighed, the rolls average no less than the lowest and no more than the highest.
proof fn totals_keep_within(seen: [Roll], weeks_played: Int, lowest: Face, highest: Face) {
  require 0 <= weeks_played <= week_count
  require every roll in seen { lowest <= roll.face <= highest }

  spec total_trust = seen.sum(roll => trust(roll.week, weeks_played))
  claim lowest * total_trust
    <= seen.sum(roll => trust(roll.week, weeks_played) * roll.face)
    <= highest * total_trust

  if seen.size > 0 {
    totals_keep_within(seen[..seen.size - 1], weeks_played, lowest, highest)
  }
}

pub fn read_patches(rolls: [Roll], weeks_played: Int) -> List<Reading> {
  claim result.size == 6
  claim every flower: Flower {
    result[Int(flower)] == read_patch(rolls, flower, weeks_played)
  }

  Flower.all.map(flower => read_patch(rolls, flower, weeks_played))
}

// The average roll, with each weighed by its trust.
spec fn average(reading: Reading) -> F64 { F64(reading.trusted_faces) / F64(reading.trust) }

// This is none for a patch that nobody has tried.
pub fn Reading.estimate(self) -> F64? {
  claim if @trust == 0 { result is none } else { result == average(self) }

  if @trust == 0 { none } else { F64(@trusted_faces) / F64(@trust) }
}

// How sure the scout is, from 0 to nearly 1.
pub fn Reading.certainty(self) -> F64 { F64(@trust) / F64(@trust + trust_in_hope) }

fn Reading.hope(self) -> F64 {
  (F64(@trusted_faces) + F64(hoped_face * trust_in_hope)) / (F64(@trust) + F64(trust_in_hope))
}

// The face that she'll stake a crowd on. An estimate stays the same however old its rolls are, but
// a bloom doesn't last. So once they count for less than one fresh roll, this fades as they do.
fn Reading.safe_bet(self) -> F64 {
  claim identical(result, discounted(self))

  estimate = @estimate() else return guessed_face
  min(estimate, F64(@trusted_faces) / F64(full_trust))
}

// The tried patch with the highest safe bet, if there is one.
pub fn favorite(readings: [Reading]) -> Flower? {
  claim (result is none) == every reading in readings { reading.trust == 0 }
  claim if result is some(flower) {
    any best in readings {
      best.flower == flower
        and best.trust > 0
        and every other in readings { other.trust == 0 or discounted(other) <= discounted(best) }
    }
  }

  tried = readings.filter(reading => reading.trust > 0)
  tried.max_by(reading => reading.safe_bet())?.flower
}

// The nectar that the scout looks for from one more bee, at a patch that has `crowd` already.
fn Reading.promise(self, crowd: Size) -> F64 {
  claim identical(result, expected_nectar(self, crowd))
  claim never panics

  face = if crowd == 0 { @hope() } else { @safe_bet() }
  face - F64(crowd)
}

// The spec functions spell out their numbers, so that a slip in a constant can't change them too.
spec fn discounted(reading: Reading) -> F64 {
  one_week_old = 1_048_576
  if reading.trust == 0 { return 2.0 }
  min(average(reading), F64(reading.trusted_faces) / F64(one_week_old))
}

spec fn expected_nectar(reading: Reading, crowd: Size) -> F64 {
  claim result.is_finite()

  three_weeks_old = 262_144
  if crowd == 0 {
    return (F64(reading.trusted_faces) + F64(7 * three_weeks_old))
      / (F64(reading.trust) + F64(three_weeks_old))
  }

  discounted(reading) - F64(crowd)
}

// What the next bee is worth at a patch, once the bees of `sent` have gone.
spec fn worth_of(readings: [Reading], flower: Flower, sent: [Flower]) -> F64 {
  require readings.size == 6 and sent.size < most_workers
  claim not result.is_nan()

  expected_nectar(readings[Int(flower)], sent.count(other => other == flower))
    * (if flower == favorite(readings) { 1.5 } else { 1.0 })
}

pub fn advise(rolls: [Roll], week: Week) -> List<Flower> {
  claim result.size == workers_in(week)
  claim result == plan_for(read_patches(rolls, week), week)

  plan_for(read_patches(rolls, week), week)
}

fn plan_for(readings: [Reading], week: Week) -> List<Flower> {
  proved require readings.size == 6
  claim result.size == workers_in(week)

  // Each bee in turn goes where she's worth the most.
  claim every bee in 0..result.size {
    every other: Flower {
      worth_of(readings, other, result[..bee]) <= worth_of(readings, result[bee], result[..bee])
    }
  }

  plan =
    share_out(week, favorite(readings), (flower, crowd) => readings[Int(flower)].promise(crowd))
  prove every bee in 0..plan.size {
    every other: Flower {
      weighed(
        other,
        plan[..bee],
        favorite(readings),
        (flower, crowd) => readings[Int(flower)].promise(crowd),
      ) == worth_of(readings, other, plan[..bee])
    }
  }

  plan
}

// Two records that agree on the weeks so far get the same advice, whatever else is in them.
pub proof fn only_observed_rolls_count(rolls: [Roll], others: [Roll], week: Week) {
  require rolls.filter(roll => roll.week < week) == others.filter(roll => roll.week < week)
  claim advise(rolls, week) == advise(others, week)

  prove every flower: Flower {
    rolls.filter(roll => roll.flower == flower and roll.week < week)
      == others.filter(roll => roll.flower == flower and roll.week < week)
  } by {
    filter_by_week_first(rolls, flower, week)
    filter_by_week_first(others, flower, week)  // So both sides filter the same list.
  }

  prove every flower: Flower {
    read_patch(rolls, flower, week) == read_patch(others, flower, week)
  }

  prove read_patches(rolls, week) == read_patches(others, week)
}

proof fn filter_by_week_first(rolls: [Roll], flower: Flower, week: Week) {
  claim rolls.filter(roll => roll.flower == flower and roll.week < week)
    == rolls.filter(roll => roll.week < week).filter(roll => roll.flower == flower)
}

// While a patch stands empty, she sends no bee into a crowd that would take all of its average
// roll.
pub proof fn no_bee_is_wasted(rolls: [Roll], week: Week, bee: Int, empty: Flower) {
  spec plan = advise(rolls, week)

  require 0 <= bee < plan.size and not plan[..bee].has(empty)

  spec readings = read_patches(rolls, week)
  spec reading = readings[Int(plan[bee])]
  spec crowd = plan[..bee].count(other => other == plan[bee])
  claim if crowd > 0 and reading.trust > 0 { average(reading) - F64(crowd) > 0.0 }

  prove worth_of(readings, empty, plan[..bee]) > 0.0
  prove worth_of(readings, plan[bee], plan[..bee]) > 0.0
  prove expected_nectar(reading, crowd) > 0.0
}

spec fn weighed(
  flower: Flower,
  sent: [Flower],
  main_crop: Flower?,
  nectar: fn(Flower, Int) -> F64,
) -> F64 {
  nectar(flower, sent.count(other => other == flower))
    * (if flower == main_crop { 1.5 } else { 1.0 })
}

spec fn is_best(
  choice: Flower,
  sent: [Flower],
  main_crop: Flower?,
  nectar: fn(Flower, Int) -> F64,
) -> Bool {
  every other: Flower {
    not (weighed(other, sent, main_crop, nectar) > weighed(choice, sent, main_crop, nectar))
  }
}

// Sends each of the week's workers in turn to the patch where she's worth the most, given the crowd
// that's already there.
pub fn share_out(week: Week, main_crop: Flower?, nectar: fn(Flower, Int) -> F64) -> List<Flower> {
  claim result.size == workers_in(week)
  claim every bee in 0..result.size { is_best(result[bee], result[..bee], main_crop, nectar) }

  var plan = List<Flower>()
  for _ in 0..workers_in(week) {
    invariant every bee in 0..plan.size { is_best(plan[bee], plan[..bee], main_crop, nectar) }

    var best = Flower.moonclover, best_worth = -F64.infinity()
    for at, flower in Flower.all {
      invariant best_worth == -F64.infinity()
        or best_worth == weighed(best, plan, main_crop, nectar)
      invariant every other: Flower {
        if Int(other) < at { not (weighed(other, plan, main_crop, nectar) > best_worth) }
      }

      crowd = plan.count(other => other == flower)
      worth = nectar(flower, crowd) * (if flower == main_crop { loyalty } else { 1.0 })
      if worth > best_worth { (best, best_worth) = (flower, worth) }
    }

    prove is_best(best, plan, main_crop, nectar)
    plan.push(best)
  }

  plan
}

// The pouring whose jars she values the most, and then the one that sends the fewest drops right.
pub fn advise_pouring(waiting: [Drop], poured: [Drop], week: Week) -> Pouring {
  claim suits(result, waiting)
  claim every other in all_pourings(waiting) {
    value_of(waiting, other, poured, week) <= value_of(waiting, result, poured, week)
  }

  all_pourings(waiting).min_by(
    pouring => (
      -value_of(waiting, pouring, poured, week),
      pouring.sum(flower => count_drops(waiting, flower)),
    )
  ) else panic("pouring it all left is always a choice")
}

// Of any two, the one that keeps left the earliest flower on which they differ comes first.
fn all_pourings(waiting: [Drop]) -> List<Pouring> {
  claim result.size > 0 and every pouring in result { suits(pouring, waiting) }

  var pourings: List<Pouring> = [[]]
  for flower in reverse flowers_in(waiting) {
    pourings.append(pourings.map(later => [flower] + later))
  }

  pourings
}

// In the last week, a jar has no chance left to improve.
fn value_of(waiting: [Drop], pouring: [Flower], poured: [Drop], week: Week) -> Int {
  jars_after(waiting, pouring, poured)
    .sum(jar => if week == week_count - 1 { jar.price() } else { jar.drops.size * jar.best_rate() })
}
