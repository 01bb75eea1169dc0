import test_tabs { BrowserTab, TestColor, css, wait }
import ./player { colors_across, resume }
import ./rules/game { Game, bees_at }
import ./rules/meadow { Meadow }
import ./rules/samples { plans_from, poured_left }
import ./saves { poured_left_text }

// Every flower blooms quite differently in these two summers. They were found by a search for a
// pair in which a keeper can see just the same rolls for all twenty weeks.
const twins: [Summer] = [794, 1119]

// Sends bees only to the places where the twins' rolls agree.
fn twin_plans() -> List<Plan> {
  (one, other) = (Meadow(twins[0]), Meadow(twins[1]))
  List.filled_by(20, week => {
    var places = List<Flower>()
    for crowd in 0..7 {
      for flower in Flower.all {
        agrees = one.roll(flower, week, crowd) == other.roll(flower, week, crowd)
        if agrees and bees_at(places, flower) == crowd { places.push(flower) }
      }
    }

    places.truncate(workers_in(week))
    places
  })
}

fn pips(summer: Summer, flower: Flower, week: Int) -> Int {
  Meadow(summer).die(flower, week).sum(face => Int(face))
}

test "the twin summers give the same rolls, though each flower has weeks when it's far richer in either" {
  games = twins.map(summer => poured_left(summer, twin_plans()))
  expect games[0].rolls.size == 120 and games[0].rolls == games[1].rolls
  for flower in Flower.all {
    gaps = List.filled_by(20, week => pips(twins[0], flower, week) - pips(twins[1], flower, week))
    expect gaps.any(gap => gap >= 12) and gaps.any(gap => gap <= -12)
  }
}

fn patch_colors(tab: BrowserTab) -> List<TestColor> {
  Flower.all.flat_map(flower => colors_across(tab, flower, 0.4))
}

test "the words, the advice and the flowers can't tell the twins apart until the end"
    with test_tabs {
  set_time_limit(240s)
  plans = twin_plans()
  tabs = twins.map(summer => resume(summer, [], browser: "summer{summer}"))
  for tab in tabs { tab.set_reduced_motion(true) }
  for week in 0..20 {
    wait(1s)
    expect patch_colors(tabs[0]) == patch_colors(tabs[1])
    for tab in tabs { tab.click("Follow her advice") }
    expect tabs[0].is_visible("Week {week + 1}") and tabs[0].screen() == tabs[1].screen()
    for i, tab in tabs {
      tab.store(:local, "diary", poured_left_text(twins[i], plans[..week + 1]))
    }
  }

  expect tabs[0].texts(css("#blooms .caption")) != tabs[1].texts(css("#blooms .caption"))
}

// What a patch's sign should say, by the words of the rules.
fn sign_by_hand(played: Game, flower: Flower) -> Text {
  seen = played.rolls.filter(roll => roll.flower == flower)
  latest = seen.last() else return "Untried"
  estimate =
    F64(seen.sum(roll => 2.pow(roll.week) * roll.face)) / F64(seen.sum(roll => 2.pow(roll.week)))
  age = played.weeks_played - latest.week
  "About {estimate.to_fixed(1)} · " + (if age == 1 { "fresh" } else { "{age} weeks old" })
}

test "in other summers too, the signs, the advice and the purse follow the record" with test_tabs {
  set_time_limit(120s)
  plans = plans_from([
    :duskbell, :duskbell, :fenstar, :moonclover, :moonclover, :sunspur, :sunspur, :sunspur,
    :emberpoppy,
  ])
  tab = resume(1, [])
  for (summer, week) in [(1, 1), (42, 5), (310, 9), (2027, 12), (54_321, 16), (99_999, 19)] {
    played = poured_left(summer, plans[..week])
    tab.store(:local, "diary", poured_left_text(summer, plans[..week]))
    expect tab.texts(css(".sign small")) == Flower.all.map(flower => sign_by_hand(played, flower))
    expect tab.texts(css("#coins")) == ["{earnings(played.drops).with_commas()} coins"]

    tab.click("Follow her advice")
    for flower in Flower.all {
      bees = bees_at(scout.advise(played.rolls, week), flower)
      expect tab.texts(css("#{flower.name} .party")) == List.filled(min(bees, 1), "{bees}")
      expect tab.has_text(css(".speech"), "{flower.title} (send {bees})") == (bees > 0)
    }
  }
}
