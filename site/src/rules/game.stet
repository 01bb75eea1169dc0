// A summer in play: the bees go out, their rolls are recorded, and their nectar is poured.
import ./calendar { Week, week_count, workers_in }
import ./flowers { Flower }
import ./honey { Drop, open_jar }
import ./meadow { Meadow, Summer }
import ./rolls { Crowd, Roll }

// Where each worker is to go.
pub type Plan = List<Flower>

// The meadow is private, so that no other file can read the dice before `ending` gives them away.
pub type Game {
  meadow: Meadow,
  pub readonly weeks_played: Int = 0,
  pub readonly rolls: List<Roll> = [],
  pub readonly drops: List<Drop> = [],
}
  claim 0 <= @weeks_played <= week_count
  // Every recorded roll is from a week that's been played, and has the face that was fixed for it.
  claim every roll in @rolls { roll.week < @weeks_played and is_fair(roll, @meadow) }
  // The bees at a patch are numbered 0, 1, 2 and so on, afresh in each week.
  claim every i in 0..@rolls.size {
    @rolls[i].crowd == visits(@rolls[..i], @rolls[i].flower, @rolls[i].week)
  }
  // Every drop traces to one recorded roll, which was made at that drop's flower.
  claim every drop in @drops { traces_to(drop, @rolls) }
  // Every roll has just as many drops as it earned, so none is lost and none is made up.
  claim every i in 0..@rolls.size { @drops.count(drop => drop.roll == i) == @rolls[i].nectar() }
  // The drops are poured in the order of their rolls.
  claim every i in 1..@drops.size { @drops[i - 1].roll <= @drops[i].roll }

spec fn is_fair(roll: Roll, meadow: Meadow) -> Bool {
  roll.face == meadow.roll(roll.flower, roll.week, roll.crowd)
    and meadow.die(roll.flower, roll.week).has(roll.face)
}

spec fn traces_to(drop: Drop, rolls: [Roll]) -> Bool {
  0 <= drop.roll < rolls.size and rolls[drop.roll].flower == drop.flower
}

spec fn visits(rolls: [Roll], flower: Flower, week: Int) -> Int {
  rolls.count(roll => roll.flower == flower and roll.week == week)
}

// The flower that leads the open jar goes first, and a smaller party never goes before a larger.
spec fn may_precede(first: Flower, second: Flower, plan: [Flower], leader: Flower?) -> Bool {
  first == leader
    or (second != leader
      and plan.count(other => other == first) >= plan.count(other => other == second))
}

// No bee escapes a crowd. If another got to her patch first, she brings home less than she rolled.
pub proof fn latecomers_lose_nectar(game: Game, first: Int, later: Int) {
  require 0 <= first < later < game.rolls.size
  require game.rolls[first].flower == game.rolls[later].flower
  require game.rolls[first].week == game.rolls[later].week and game.rolls[later].face > 0
  claim game.drops.count(drop => drop.roll == later) < game.rolls[later].face
}

pub fn Game.new(summer: Summer) -> Game { Game { meadow: Meadow(summer) } }

// A saved game is only its summer and its plans. This stops at the first plan that's refused.
pub fn Game.replay(summer: Summer, plans: [Plan]) -> Game {
  // Whatever is played, the blooms are the ones that were dealt before play began.
  claim result.meadow == Meadow(summer) and result.summer() == summer

  // It plays the plans in turn, and stops early only at one that couldn't have been played.
  claim result.weeks_played <= plans.size
  claim every week in 0..result.weeks_played {
    every flower: Flower {
      visits(result.rolls, flower, week) == plans[week].count(other => other == flower)
    }
  }

  claim if result.week() is some(week) and week < plans.size {
    plans[week].size != workers_in(week)
  }

  var game = Game(summer)
  for plan in plans {
    if not game.play(plan) { break }
  }

  game
}

// The week that's next, or none once the summer is over.
pub fn Game.week(self) -> Week? { Week.of(@weeks_played) }

pub fn Game.summer(self) -> Summer { @meadow.summer }

// A summer that's over, with its dice on show.
pub type Ending {
  pub readonly meadow: Meadow,
  pub readonly rolls: List<Roll>,
  pub readonly drops: List<Drop>,
}

pub fn Game.ending(self) -> Ending? {
  // The dice are secret until all twenty weeks are played, and then they're the ones that were
  // rolled.
  claim (result is none) == (@weeks_played < 20)
  claim if result is some(ending) {
    ending.meadow == @meadow and ending.rolls == @rolls and ending.drops == @drops
  }

  if @week() is not none { return none }
  Ending { meadow: @meadow, rolls: @rolls, drops: @drops }
}

// Plays a week. It returns false if the summer is over, or the plan isn't for just the workers
// that the hive has.
pub fn Game.play(edit self, plan: [Flower]) -> Bool {
  claim result == (old @week() is some(week) and plan.size == workers_in(week))
  claim if result { @weeks_played == old @weeks_played + 1 } else { identical(self, old self) }
  claim identical(@meadow, old @meadow)

  // Each bee rolls once, at the patch that she was sent to, and every new roll has this week's
  // date.
  claim if result {
    every flower: Flower {
      visits(@rolls, flower, old @weeks_played) == plan.count(other => other == flower)
    }
  }

  claim every i in (old @rolls.size)..@rolls.size { @rolls[i].week == old @weeks_played }

  // The week's rolls are in the order for pouring.
  claim every later in (old @rolls.size)..@rolls.size {
    every earlier in (old @rolls.size)..later {
      may_precede(
        @rolls[earlier].flower,
        @rolls[later].flower,
        plan,
        open_jar(old @drops, :left).leader(),
      )
    }
  }

  // What's been recorded or poured is never changed.
  claim @rolls.starts_with(old @rolls) and @drops.starts_with(old @drops)

  week = @week() else return false
  if plan.size != workers_in(week) { return false }

  @weeks_played += 1
  leader = open_jar(@drops, :left).leader()
  order = pouring_order(plan, leader)
  for at, flower in order {
    invariant every patch: Flower {
      visits(@rolls, patch, week)
        == order[..at].count(other => other == patch) * bees_at(plan, patch)
    }

    invariant every i in (old @rolls.size)..@rolls.size {
      every waiting in at..order.size {
        may_precede(@rolls[i].flower, order[waiting], plan, leader)
      }
    }

    @send_party(flower, week, bees_at(plan, flower))
  }

  true
}

pub fn bees_at(plan: [Flower], flower: Flower) -> Int { plan.count(other => other == flower) }

// The flower that leads the open jar is poured first, and then the larger parties of bees. That
// keeps a lone explorer's nectar from crowding out the main crop.
fn pouring_order(plan: [Flower], leader: Flower?) -> List<Flower> {
  claim every flower: Flower { result.count(other => other == flower) == 1 }
  claim every later in 0..result.size {
    every earlier in 0..later { may_precede(result[earlier], result[later], plan, leader) }
  }

  Flower.all.sorted_by(flower => (flower != leader, -bees_at(plan, flower)))
}

fn Game.send_party(edit self, flower: Flower, week: Week, bees: Int) {
  proved require week < @weeks_played and bees >= 0 and visits(@rolls, flower, week) == 0
  claim every patch: Flower {
    visits(@rolls, patch, week)
      == visits(old @rolls, patch, week) + (if patch == flower { bees } else { 0 })
  }

  claim @rolls.starts_with(old @rolls)
  claim every i in (old @rolls.size)..@rolls.size {
    @rolls[i].week == week and @rolls[i].flower == flower
  }

  for crowd in 0..bees {
    invariant every patch: Flower {
      visits(@rolls, patch, week)
        == visits(old @rolls, patch, week) + (if patch == flower { crowd } else { 0 })
    }

    @visit(flower, week, crowd)
  }
}

fn Game.visit(edit self, flower: Flower, week: Week, crowd: Crowd) {
  proved require week < @weeks_played and crowd == visits(@rolls, flower, week)

  roll = Roll { week, flower, crowd, face: @meadow.roll(flower, week, crowd) }
  @drops.grow_by(roll.nectar(), Drop { roll: @rolls.size, flower })
  @rolls.push(roll)
}
