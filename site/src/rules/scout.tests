import ./by_hand { Pantry }
import ./game { Game }
import ./meadow { Meadow }
import ./samples { drops_of, plans_from, scouts_plans }
import ./rolls { Crowd }

fn rolled(flower: Flower, week: Week, faces: [Int]) -> List<Roll> {
  List.filled_by(faces.size, crowd => Roll { week, flower, crowd, face: faces[crowd] })
}

fn poor_everywhere_but(spared: [Flower], week: Week) -> List<Roll> {
  Flower.all
    .filter(flower => not spared.has(flower))
    .flat_map(flower => rolled(flower, week, [0, 0]))
}

test "a roll counts half as much for each week of its age" {
  rolls = rolled(:sunspur, 0, [9]) + rolled(:sunspur, 2, [4]) + rolled(:fenstar, 2, [1])
  reading = read_patch(rolls, :sunspur, 3)
  expect reading.estimate() == 5.0  // This is (9 + 4 × 4) / 5.
  expect reading.last_visit == 2
  expect read_patch(rolls.reversed(), :sunspur, 3) == reading
}

test "the estimate is of the die, and isn't lowered by crowding" {
  expect read_patch(rolled(:sunspur, 0, [6, 6, 6]), :sunspur, 1).estimate() == 6.0
}

test "an untried patch has no estimate, but a barren one has" {
  rolls = rolled(:fenstar, 0, [0])
  expect read_patch(rolls, :sunspur, 20).estimate() is none
  expect read_patch(rolls, :fenstar, 20).estimate() == 0.0
}

test "the scout grows less sure of a patch that's left alone" {
  rolls = rolled(:sunspur, 0, [5])
  expect [1, 3, 5].map(now => read_patch(rolls, :sunspur, now).certainty()) == [0.8, 0.5, 0.2]
}

test "knowing nothing, she sends each bee to a different patch" {
  expect Set.of(advise([], 0)).size == 5
}

test "when patches tie, she takes the first of them" {
  expect advise([], 0) == [:moonclover, :emberpoppy, :duskbell, :sunspur, :blushwort]
  rolls = rolled(:fenstar, 0, [6]) + rolled(:duskbell, 0, [6])
  expect favorite(read_patches(rolls, 1)) == :duskbell
}

test "in a barren meadow, she crowds a patch only once all six have a bee" {
  expect advise(poor_everywhere_but([], 8), 9)[..6] == Flower.all
}

test "she prefers the patch that's rising to the one that's fading, though their rolls are the same" {
  fading = rolled(:moonclover, 0, [9]) + rolled(:moonclover, 1, [3])
  rising = rolled(:fenstar, 0, [3]) + rolled(:fenstar, 1, [9])
  plan = advise(fading + rising + poor_everywhere_but([:moonclover, :fenstar], 1), 2)
  expect plan == [:fenstar, :fenstar, :fenstar, :fenstar, :moonclover]
}

test "she sends most bees to a rich patch, and one to a patch that's untried" {
  rolls = rolled(:sunspur, 0, [8]) + poor_everywhere_but([:sunspur, :fenstar], 0)
  expect advise(rolls, 1).sorted_by(flower => Int(flower))
    == [:sunspur, :sunspur, :sunspur, :sunspur, :fenstar]
}

test "she gives a barren patch another try only once the news is old" {
  others = rolled(:sunspur, 9, [7]) + poor_everywhere_but([:sunspur, :fenstar], 9)
  expect not advise(rolled(:fenstar, 9, [0]) + others, 10).has(:fenstar)
  expect advise(rolled(:fenstar, 4, [0]) + others, 10).has(:fenstar)
}

test "rolls from May don't outweigh last week's in August" {
  rolls = rolled(:moonclover, 0, [8, 8]) + rolled(:sunspur, 11, [8, 7, 7, 8, 8, 3, 3])
  expect favorite(read_patches(rolls, 12)) == :sunspur
  expect advise(rolls, 12).count(flower => flower == :moonclover) <= 1
}

// A party whose last bee has `crowd` ahead of her. Any faces beyond hers aren't used.
data Party { flower: Flower, week: Week, crowd: Crowd, faces: [Face; 7] }

type LateWeek = Int where 8 <= it < 20
type GoodFace = Int where 5 <= it <= 9

// No bloom stays near its peak for eight weeks.
test "however good, news from eight weeks ago draws no crowd away from a good roll last week" (
  parties: List<Party>,
  now: LateWeek,
  blooming: Flower,
  face: GoodFace,
) {
  var record = Map<(Flower, Int), List<Roll>>()
  for party in parties {
    week = party.week % (now - 7)
    record[(party.flower, week)] =
      rolled(party.flower, week, party.faces[..=party.crowd].map(seen => Int(seen)))
  }

  old_news = record.values().flat_map(rolls => rolls).filter(roll => roll.flower != blooming)
  rolls = old_news + rolled(blooming, now - 1, [face])
  plan = advise(rolls, now)
  expect favorite(read_patches(rolls, now)) == blooming and plan.has(blooming)
  expect plan.all(flower => flower == blooming or plan.count(other => other == flower) == 1)
}

test "rolls that haven't been seen yet make no difference" (rolls: List<Roll>, week: Week) {
  expect advise(rolls, week) == advise(rolls.filter(roll => roll.week < week), week)
}

test "she keeps two flowers apart, with the fewer drops on the right, or else the later flower" {
  expect advise_pouring(drops_of([(:duskbell, 8, :left), (:fenstar, 9, :left)]), [], 0)
    == [:duskbell]
  expect advise_pouring(drops_of([(:fenstar, 8, :left), (:duskbell, 8, :left)]), [], 0)
    == [:fenstar]
}

test "in week 20 she counts real prices, so a small pure jar is worth no more than a blend" {
  waiting = drops_of([(:duskbell, 8, :left), (:fenstar, 16, :left)])
  expect advise_pouring(waiting, [], 18) == [:duskbell]
  expect advise_pouring(waiting, [], 19) == []
}

test "she pours every week as a plain model of her rule does" {
  set_time_limit(120s)
  summer = each(1..=8)
  plans = [scouts_plans(summer), plans_from(Flower.all)][each(0, 1)]
  var game = Game(summer), pantry = Pantry {}
  for week, plan in plans {
    expect game.send(plan)
    right = advise_pouring(game.waiting, game.drops, week)
    expect right == pantry.scouts_choice(Meadow(summer), week, plan)

    // Now and then the keeper ignores her, so that she meets jars that she wouldn't have made.
    chosen: Pouring = if week % 3 == summer % 4 { flowers_in(game.waiting) } else { right }
    _ = game.pour(chosen)
    pantry.pour(Meadow(summer), week, plan, chosen)
  }
}
