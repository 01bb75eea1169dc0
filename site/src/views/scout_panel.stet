// The scout's advice, and the notes that it comes from.
import ../paint/charts { paint_notes }
import ../rules/flowers { Flower }
import ../rules/game { bees_at }
import ../rules/honey { Drop }
import ../rules/pouring { flowers_in }
import ../rules/rolls { Roll, mean_roll }
import ../rules/scout { Reading, favorite }
import ../session
import ./help { Primer }
import ./picture { Picture }
import ./swatch { FlowerName }

pub view ScoutPanel() {
  <section id="scout" class="panel">
    <header>
      <h2>"The scout"</h2>
      <button class="small" disabled={not session.can_follow} on.click={session.follow_scout()}>
        "Follow her advice"
      </button>
    </header>
    if session.is_waiting {
      <p class="speech is-brief">{pouring_speech(session.pouring_advice, session.game.waiting)}</p>
    } else {
      <p class="speech">{speech(session.readings, session.advice)}</p>
      if session.game.weeks_played == 0 { <Primer/> } else { <Notebook/> }
    }
  </section>
}

view Notebook() {
  <div class="notes">
    for flower in Flower.all {
      <FlowerName flower={flower}/>
      <Notes flower={flower} rolls={session.game.rolls} weeks_played={session.game.weeks_played}/>
    }
  </div>
  <small>
    "Each week’s average roll. She trusts a roll half as much with every week that passes."
  </small>
}

view Notes(flower: Flower, rolls: List<Roll>, weeks_played: Int) {
  <Picture
    id="notes-{flower.name}"
    class="lane"
    role="img"
    aria-label={describe_notes(rolls, flower, weeks_played)}
    subject={rolls}
    on.paint={paint_notes(value, rolls, flower, weeks_played)}
  />
}

fn describe_notes(rolls: [Roll], flower: Flower, weeks_played: Int) -> Text {
  var notes = List<Text>()
  for week in reverse 0..weeks_played {
    mean = mean_roll(rolls, flower, week) else continue
    notes.push("{mean.to_fixed(1)} in week {week + 1}")
  }

  if notes.is_empty() { "No visits" } else { notes.join(", ") }
}

// Why a patch is in the advice, and how the scout says so.
table Reason | words: Str {
  best       | "The best I know is"
  known      | "It’s worth another visit to"
  untried    | "Nobody has tried"
}

fn reason_for(reading: Reading, best: Flower?) -> Reason {
  if reading.flower == best {
    :best
  } else if reading.last_visit is none {
    :untried
  } else {
    :known
  }
}

fn speech(readings: [Reading], advice: [Flower]) -> Text {
  if advice.is_empty() { return "The flowers are over. Let’s see what we missed." }
  best = favorite(readings)
    else return "I know no more than you do. Send each bee to a different patch, and we’ll see what they roll."

  advised = readings.filter(reading => advice.has(reading.flower))
  var sentences = List<Text>()
  for reason in Reason.all {
    parties = advised
      .filter(reading => reason_for(reading, best) == reason)
      .map(reading => party(reading.flower, advice))
    if not parties.is_empty() { sentences.push("{reason.words} {listed(parties)}.") }
  }

  sentences.join(" ")
}

fn pouring_speech(pouring: [Flower], waiting: [Drop]) -> Text {
  if pouring.is_empty() { return "I’d pour it all left." }
  if pouring == flowers_in(waiting) { return "I’d pour it all right." }
  "I’d pour {listed(pouring.map(flower => "{flower.title}"))} right, and the rest left."
}

fn party(flower: Flower, advice: [Flower]) -> Text {
  "{flower.title} (send {bees_at(advice, flower)})"
}

fn listed(items: [Text]) -> Text {
  last = items.size - 1
  if last == 0 { items[0] } else { "{items[..last].join(", ")} and {items[last]}" }
}
