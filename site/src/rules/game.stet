// A summer in play: the bees go out, their rolls are recorded, and their nectar is poured.
import ./calendar { Week, week_count, workers_in }
import ./flowers { Flower }
import ./honey { Drop }
import ./meadow { Meadow, Summer }
import ./pouring { Pouring, is_in_roll_order, pour_out, side_for, suits }
import ./rolls { Crowd, Roll }

// Where each worker is to go.
pub type Plan = List<Flower>

// The meadow is private, so that no other file can read the dice before `ending` gives them away.
// A week is flown when its bees are sent, and played once its nectar is poured. Until then its
// drops are `waiting`, and afterwards they're in `drops`.
pub type Game {
  meadow: Meadow,
  pub readonly weeks_flown: Int = 0,
  pub readonly weeks_played: Int = 0,
  pub readonly rolls: List<Roll> = [],
  pub readonly waiting: List<Drop> = [],
  pub readonly drops: List<Drop> = [],
  pub readonly pourings: List<Pouring> = [],
}
  claim 0 <= @weeks_played <= @weeks_flown <= min(@weeks_played + 1, week_count)
  claim @pourings.size == @weeks_played
  // Every recorded roll is from a week that's been flown, and has the face that was fixed for it.
  claim every roll in @rolls { roll.week < @weeks_flown and is_fair(roll, @meadow) }
  // The bees at a patch are numbered 0, 1, 2 and so on, afresh in each week.
  claim every i in 0..@rolls.size {
    @rolls[i].crowd == visits(@rolls[..i], @rolls[i].flower, @rolls[i].week)
  }
  // Every drop traces to one recorded roll, which was made at that drop's flower. Only this week's
  // are waiting, and the others are on the side that was chosen for their flower in their week.
  claim every drop in @waiting {
    traces_to(drop, @rolls) and @rolls[drop.roll].week == @weeks_played
  }
  claim every drop in @drops {
    traces_to(drop, @rolls)
      and @rolls[drop.roll].week < @weeks_played
      and drop.side == side_for(@pourings[@rolls[drop.roll].week], drop.flower)
  }
  // Every roll has just as many drops as it earned, so none is lost and none is made up.
  claim every i in 0..@rolls.size {
    @waiting.count(drop => drop.roll == i) + @drops.count(drop => drop.roll == i)
      == @rolls[i].nectar()
  }
  // The drops wait in the order of their rolls.
  claim is_in_roll_order(@waiting)

spec fn is_fair(roll: Roll, meadow: Meadow) -> Bool {
  roll.face == meadow.roll(roll.flower, roll.week, roll.crowd)
    and meadow.die(roll.flower, roll.week).has(roll.face)
}

spec fn traces_to(drop: Drop, rolls: [Roll]) -> Bool {
  0 <= drop.roll < rolls.size and rolls[drop.roll].flower == drop.flower
}

spec fn visits(rolls: [Roll], flower: Flower, week: Int) -> Int {
  rolls.count(roll => roll.flower == flower and roll.week == week)
}

// A smaller party never goes before a larger.
spec fn party_may_precede(first: Flower, second: Flower, plan: [Flower]) -> Bool {
  plan.count(other => other == first) >= plan.count(other => other == second)
}

// No bee escapes a crowd. If another got to her patch first, she brings home less than she rolled.
pub proof fn latecomers_lose_nectar(game: Game, first: Int, later: Int) {
  require 0 <= first < later < game.rolls.size
  require game.rolls[first].flower == game.rolls[later].flower
  require game.rolls[first].week == game.rolls[later].week and game.rolls[later].face > 0
  claim (game.waiting + game.drops).count(drop => drop.roll == later) < game.rolls[later].face
}

pub fn Game.new(summer: Summer) -> Game { Game { meadow: Meadow(summer) } }

// A saved game is only its summer, and each week's plan and pouring. This stops at the first of
// them that's refused, or where nectar has no pouring.
pub fn Game.replay(summer: Summer, plans: [Plan], pourings: [Pouring]) -> Game {
  // Whatever is played, the blooms are the ones that were dealt before play began.
  claim result.meadow == Meadow(summer) and result.summer() == summer

  // It plays the weeks in turn, as they were saved.
  claim result == replayed(summer, plans, pourings, plans.size).0
  claim result.weeks_flown <= plans.size
  claim every week in 0..result.weeks_flown {
    every flower: Flower {
      visits(result.rolls, flower, week) == plans[week].count(other => other == flower)
    }
  }

  claim every drop in result.drops {
    pourings.get(result.rolls[drop.roll].week) == result.pourings[result.rolls[drop.roll].week]
  }

  // It stops early only at a plan or a pouring that couldn't have been played. That includes one
  // which sends a flower right in a week with no drops.
  claim if result.week() is some(week) and week < plans.size {
    if result.is_waiting() {
      week >= pourings.size or not suits(pourings[week], result.waiting)
    } else {
      plans[week].size != workers_in(week)
        or (0 < week <= pourings.size and pourings[week - 1] != result.pourings[week - 1])
    }
  }

  var game = Game(summer)
  for week, plan in plans {
    invariant replayed(summer, plans, pourings, week) == (game, true)
    invariant game.weeks_flown == week and (not game.is_waiting() or week > pourings.size)
    invariant every done in 0..week {
      every flower: Flower {
        visits(game.rolls, flower, done) == plans[done].count(other => other == flower)
      }
    }

    invariant every drop in game.drops {
      pourings.get(game.rolls[drop.roll].week) == game.pourings[game.rolls[drop.roll].week]
    }

    proof stays_stopped(summer, plans, pourings, week + 1, plans.size)
    if not game.send(plan) { break }
    pouring = pourings.get(week) else continue
    if not suits(pouring, game.waiting) { break }
    _ = game.pour(pouring)
  }

  game
}

// The week that's being played, or none once the summer is over.
pub fn Game.week(self) -> Week? { Week.of(@weeks_played) }

pub fn Game.is_waiting(self) -> Bool { @weeks_flown > @weeks_played }

pub fn Game.summer(self) -> Summer { @meadow.summer }

// A summer that's over, with its dice on show.
pub type Ending {
  pub readonly meadow: Meadow,
  pub readonly rolls: List<Roll>,
  pub readonly drops: List<Drop>,
}

pub fn Game.ending(self) -> Ending? {
  // The dice are secret until all twenty weeks are played, and then they're the ones that were
  // rolled.
  claim (result is none) == (@weeks_played < 20)
  claim if result is some(ending) {
    ending.meadow == @meadow and ending.rolls == @rolls and ending.drops == @drops
  }

  if @week() is not none { return none }
  Ending { meadow: @meadow, rolls: @rolls, drops: @drops }
}

// Sends a week's bees. It returns false if nectar is still waiting, the summer is over, or the plan
// isn't for just the workers that the hive has.
pub fn Game.send(edit self, plan: [Flower]) -> Bool {
  claim result
    == (not old @is_waiting() and old @week() is some(week) and plan.size == workers_in(week))
  claim if result { @weeks_flown == old @weeks_flown + 1 } else { identical(self, old self) }
  claim identical(@meadow, old @meadow)

  // Sending never pours, and ends the week only if it brings no drops.
  claim @drops == old @drops
  claim if result { @is_waiting() == not @waiting.is_empty() }
  claim if result and not @is_waiting() { @pourings[old @weeks_played].is_empty() }

  // Each bee rolls once, at the patch that she was sent to, and every new roll has this week's
  // date.
  claim if result {
    every flower: Flower {
      visits(@rolls, flower, old @weeks_played) == plan.count(other => other == flower)
    }
  }

  claim every i in (old @rolls.size)..@rolls.size { @rolls[i].week == old @weeks_played }

  // The week's rolls, and so its drops, have the larger parties first.
  claim every later in (old @rolls.size)..@rolls.size {
    every earlier in (old @rolls.size)..later {
      party_may_precede(@rolls[earlier].flower, @rolls[later].flower, plan)
    }
  }

  // What's been recorded is never changed.
  claim @rolls.starts_with(old @rolls) and @pourings.starts_with(old @pourings)

  week = @week() else return false
  if @is_waiting() or plan.size != workers_in(week) { return false }

  @weeks_flown += 1
  order = party_order(plan)
  for at, flower in order {
    invariant every patch: Flower {
      visits(@rolls, patch, week)
        == order[..at].count(other => other == patch) * bees_at(plan, patch)
    }

    invariant every i in (old @rolls.size)..@rolls.size {
      every later in at..order.size { party_may_precede(@rolls[i].flower, order[later], plan) }
    }

    @send_party(flower, week, bees_at(plan, flower))
  }

  if @waiting.is_empty() { @end_week([]) }
  true
}

// Pours the nectar that's waiting, which ends the week. It returns false if none is, or the pouring
// names a flower that brought none.
pub fn Game.pour(edit self, pouring: [Flower]) -> Bool {
  claim result == (old @is_waiting() and suits(pouring, old @waiting))
  claim if not result { identical(self, old self) }
  claim if result {
    @waiting.is_empty() and @pourings == old @pourings + [pouring]
  }

  // What's been poured is never changed, and the new drops follow it.
  claim if result {
    @drops == old @drops + pour_out(old @waiting, pouring, old @drops)
  }

  // No choice of jars changes a roll, or the dice that are to come.
  claim @rolls == old @rolls and @weeks_flown == old @weeks_flown
  claim identical(@meadow, old @meadow)

  if not @is_waiting() or not suits(pouring, @waiting) { return false }
  @end_week(pouring)
  true
}

// The pouring that can be taken back. Sending more bees makes it final, even if they bring no
// drops, since a keeper who could unmake their rolls could try out a week to learn its dice.
pub fn Game.undoable_pouring(self) -> Pouring? {
  // There's one just when the latest bees brought some drops, and those have been poured.
  claim (result is not none)
    == (not @is_waiting() and any drop in @drops { @rolls[drop.roll].week == @weeks_flown - 1 })
  claim if result is some(pouring) { @pourings.last() == pouring }

  if not @drops.any(drop => @rolls[drop.roll].week == @weeks_flown - 1) { return none }
  @pourings.last()
}

fn Game.end_week(edit self, pouring: [Flower]) {
  proved require @is_waiting()

  @drops.append(pour_out(@waiting, pouring, @drops))
  @waiting.clear()
  @pourings.push(pouring)
  @weeks_played += 1
}

pub fn bees_at(plan: [Flower], flower: Flower) -> Int { plan.count(other => other == flower) }

// The larger parties of bees come first. That keeps a lone explorer's nectar from crowding out the
// main crop when it's poured.
fn party_order(plan: [Flower]) -> List<Flower> {
  claim every flower: Flower { result.count(other => other == flower) == 1 }
  claim every later in 0..result.size {
    every earlier in 0..later { party_may_precede(result[earlier], result[later], plan) }
  }

  Flower.all.sorted_by(flower => -bees_at(plan, flower))
}

fn Game.send_party(edit self, flower: Flower, week: Week, bees: Int) {
  proved require week == @weeks_played and @is_waiting()
  proved require bees >= 0 and visits(@rolls, flower, week) == 0
  claim every patch: Flower {
    visits(@rolls, patch, week)
      == visits(old @rolls, patch, week) + (if patch == flower { bees } else { 0 })
  }

  claim @rolls.starts_with(old @rolls)
  claim every i in (old @rolls.size)..@rolls.size {
    @rolls[i].week == week and @rolls[i].flower == flower
  }

  for crowd in 0..bees {
    invariant every patch: Flower {
      visits(@rolls, patch, week)
        == visits(old @rolls, patch, week) + (if patch == flower { crowd } else { 0 })
    }

    @visit(flower, week, crowd)
  }
}

fn Game.visit(edit self, flower: Flower, week: Week, crowd: Crowd) {
  proved require week == @weeks_played and @is_waiting() and crowd == visits(@rolls, flower, week)

  roll = Roll { week, flower, crowd, face: @meadow.roll(flower, week, crowd) }
  @waiting.grow_by(roll.nectar(), Drop { roll: @rolls.size, flower })
  @rolls.push(roll)
}

// A pouring is taken back by saving the game without it. That unmakes no roll, so no week's bees
// can be sent twice. The nectar waits again, and the same pouring gives exactly the game that there
// was.
pub proof fn taking_back_undoes_just_the_pouring(
  summer: Summer,
  plans: [Plan],
  kept: [Pouring],
  latest: Pouring,
) {
  require plans.size == kept.size + 1
  claim if Game.replay(summer, plans, kept + [latest]) returns game
      and Game.replay(summer, plans, kept) returns back {
    if game.weeks_flown == plans.size and game.undoable_pouring() is not none {
      back.rolls == game.rolls
        and back.weeks_flown == game.weeks_flown
        and back.is_waiting()
        and after_pouring(back, latest) == game
    }
  }
}

// Whichever way it's poured next, the save gives the game that this pouring would have at first.
pub proof fn pouring_again_is_as_at_first(
  summer: Summer,
  plans: [Plan],
  kept: [Pouring],
  other: Pouring,
) {
  require plans.size == kept.size + 1
  claim if Game.replay(summer, plans, kept) returns back
      and Game.replay(summer, plans, kept + [other]) returns game {
    if back.weeks_flown == plans.size and after_pouring(back, other) is some(poured) {
      game == poured
    }
  }
}

// The game after a save's first `weeks`, and whether the replay can go on from there.
spec fn replayed(summer: Summer, plans: [Plan], pourings: [Pouring], weeks: Int) -> (Game, Bool) {
  claim result.0.weeks_flown <= max(0, weeks)

  if weeks <= 0 or weeks > plans.size { return (Game(summer), true) }
  (earlier, goes_on) = replayed(summer, plans, pourings, weeks - 1)
  if not goes_on { return (earlier, false) }
  game = after_sending(earlier, plans[weeks - 1]) else return (earlier, false)
  pouring = pourings.get(weeks - 1) else return (game, true)
  (after_pouring(game, pouring) else game, suits(pouring, game.waiting))
}

// These two are only for the claims, which can't edit a game. They're none if it refuses.
fn after_sending(take game: Game, plan: [Flower]) -> Game? {
  if game.send(plan) { game } else { none }
}

fn after_pouring(take game: Game, pouring: [Flower]) -> Game? {
  if game.pour(pouring) { game } else { none }
}

proof fn stays_stopped(summer: Summer, plans: [Plan], pourings: [Pouring], stop: Int, weeks: Int) {
  require 0 <= stop <= weeks <= plans.size
  claim if not replayed(summer, plans, pourings, stop).1 {
    replayed(summer, plans, pourings, weeks) == replayed(summer, plans, pourings, stop)
  }

  if stop < weeks { stays_stopped(summer, plans, pourings, stop, weeks - 1) }
}
