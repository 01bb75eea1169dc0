// Which saves count as damaged, and where each one resumes.
import test_tabs { css, wait }
import ./player { notices, open_page, open_save, play, resume }
import ./rules/game { Plan }
import ./rules/pouring { Pouring }
import ./rules/samples { plans_from }
import ./saves { Format, cut_short, one_jar_text, opening, poured_left_text, save_text }

with test_tabs

test "a first visit has no notice, and nor has an old or new save with nothing lost" {
  set_time_limit(120s)
  format = each(Format.all)
  tab = open_page()
  expect notices(tab) == []
  annotated = poured_left_text(7, opening, format).replace("}", `, "note": "sunny"}`)
  for text in [`{"summer":7}`, `{ "plans": [], "summer": 7 }`, annotated] {
    tab.store(:local, "diary", text)
    expect notices(tab) == []
  }

  expect tab.is_visible("Week 4")
}

test "a damaged save still gives a game that can be played" {
  set_time_limit(120s)
  tab = resume(7, [])
  tab.store(:local, "diary", each("honey", `{"summer":0}`, `{"summer":7,"plans":[["sunspur"]]}`))
  tab.reload()
  play(tab, opening[0])
  wait(3s)
  expect tab.is_visible("Week 2")
}

test "an old or new save with a week that can't be played says where it resumes" {
  set_time_limit(120s)
  format = each(Format.all)
  tab = open_save(poured_left_text(7, [opening[0], [:sunspur], opening[2]], format))
  expect tab.texts(css("#date, #coins")) == ["Week 2 of 20 · May", "38 coins"]
  expect notices(tab) == ["{cut_short} It resumes at week 2."]

  tab.store(:local, "diary", poured_left_text(7, opening[..1], format), is_heard: false)
  tab.reload()
  expect tab.texts(css("#date, #coins")) == ["Week 2 of 20 · May", "38 coins"]
  expect notices(tab) == []
}

test "whichever week of an old or new save has the wrong bees, the notice names the week on show" {
  set_time_limit(120s)
  format = each(Format.all)
  sound = plans_from([:duskbell, :sunspur])
  tab = resume(7, [])
  for week in 0..=20 {
    tab.store(:local, "diary", poured_left_text(7, sound[..week], format))
    expect notices(tab) == []

    // After the last week, even a plan that suited it is one too many.
    plan = sound[min(week, 19)]
    wrong = if week == 20 { plan } else { [[], plan[1..], plan + [:fenstar]][week % 3] }
    tab.store(:local, "diary", poured_left_text(7, sound[..week] + [wrong] + sound[week..], format))
    if week == 20 {
      expect tab.is_visible("Summer’s end") and notices(tab) == [cut_short]
    } else {
      expect tab.is_visible("Week {week + 1}")
      expect notices(tab) == ["{cut_short} It resumes at week {week + 1}."]
    }
  }
}

test "wherever an old save is cut off or has a byte spoiled, the keeper is told of the loss" {
  set_time_limit(240s)
  sound = one_jar_text(7, opening[..1])
  tab = resume(7, [])
  for at in 0..sound.size {
    for damaged in ["{sound[..at]}", "{sound[..at]}x{sound[at + 1..]}"] {
      tab.store(:local, "diary", damaged)
      expect notices(tab).size == 1
      tab.store(:local, "diary", sound)
      expect tab.is_visible("Week 2") and notices(tab) == []
    }
  }
}

test "wherever a new save is cut off or has a byte spoiled, the keeper is told or loses nothing" {
  set_time_limit(240s)
  sound = save_text(7, opening[..1], [[:sunspur]])
  marker = sound.find_bytes("open_jars") else panic("it should be a two-jar save")
  tab = resume(7, [])
  for at in 0..sound.size {
    tab.store(:local, "diary", sound[..at])
    expect notices(tab).size == 1
    tab.store(:local, "diary", sound)
    expect notices(tab) == []

    // The pourings can be used without the word "open_jars".
    tab.store(:local, "diary", "{sound[..at]}x{sound[at + 1..]}")
    if marker <= at < marker + 9 {
      expect notices(tab) == [] and tab.texts(css("#jar-right li")) == ["Sunspur 2"]
    } else {
      expect notices(tab).size == 1
    }
  }
}

test "a pouring that can't be used leaves its week's nectar waiting" {
  set_time_limit(120s)

  // No bee went to Duskbell.
  cases: List<(Int, List<Pouring>, Int, Int)> = [
    (3, [[:duskbell], [], []], 1, 0),
    (3, [[:fenstar], [:blushwort, :duskbell], []], 2, 38),
    (3, [[:fenstar]], 2, 38),
    (2, [[:fenstar], [:duskbell]], 2, 38),
  ]
  tab = resume(7, [])
  for (weeks, pourings, week, coins) in cases {
    tab.store(:local, "diary", save_text(7, opening[..weeks], pourings))
    expect tab.texts(css("#date b, #coins")) == ["Week {week}", "{coins} coins"]
    expect notices(tab) == ["{cut_short} It resumes at week {week}."]

    tab.click("Pour")
    expect notices(tab) == []
    expect tab.stored(:local, "diary")
      == save_text(7, opening[..week], pourings[..week - 1] + [Pouring()])
  }
}

test "a misnamed list of pourings isn't taken for a save from when there was one jar" {
  set_time_limit(120s)
  tab = open_save(save_text(7, opening, [[], [], []]).replace("pourings", "pouring"))
  expect notices(tab) == ["{cut_short} It resumes at week 1."] and tab.is_visible("Pour")
}

test "a pouring with no nectar to pour is announced" {
  set_time_limit(120s)
  dry: Plan = List.filled(5, Flower.blushwort)
  tab = resume(1, [])
  for text in [save_text(1, [dry, dry], [[:blushwort]]), save_text(1, [dry], [[], []])] {
    tab.store(:local, "diary", text)
    expect tab.is_visible("Week 2") and notices(tab) == ["{cut_short} It resumes at week 2."]
  }
}
