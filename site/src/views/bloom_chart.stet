// The chart that gives the dice away, once the summer is over.
import ../paint/charts { paint_bloom }
import ../paint/dice { paint_faces }
import ../rules/calendar { Week, month_of, week_count }
import ../rules/game { Ending }
import ../rules/hindsight { Bloom, blooming_face }
import ./picture { Picture }
import ./swatch { FlowerName }

pub view BloomChart(ending: Ending) {
  live blooms = hindsight.blooms(ending)
  var week: Week = most_missed(hindsight.blooms(ending)).first()?.peak else 0

  <section id="blooms" class="panel">
    <h2>"The blooms you missed"</h2>
    <p>{regret(@blooms)}</p>
    <Legend/>
    <div class="lane-row axis">
      <div class="months" aria-hidden="true">
        for first in 0..week_count by 4 { <span>{month_of(first)}</span> }
      </div>
      <b>"The dice in week {@week + 1}"</b>
    </div>
    for bloom in @blooms {
      <Lane ending={ending} bloom={bloom} week={edit @week}/>
    }
    <div class="lane-row">
      <input
        type="range"
        aria-label="Week"
        aria-valuetext="Week {@week + 1}"
        min="0"
        max={week_count - 1}
        value={edit @week}
      />
    </div>
  </section>
}

view Legend() {
  <ul class="legend">
    <li>"The height is the die’s true average."</li>
    <li><i class="visited"></i>"Your bees were there"</li>
    <li><i class="missed"></i>"In bloom ({blooming_face.to_fixed(0)} or more), and missed"</li>
    <li><i class="roll"></i>"A roll"</li>
  </ul>
}

view Lane(ending: Ending, bloom: Bloom, edit week: Week) {
  live die = ending.meadow.die(bloom.flower, @week)

  fn point(event: PointerEvent) {
    @week = (event.x / event.width * F64(week_count)).floor().to_int_clamped(0, week_count - 1)
  }

  <div class="lane-row" id="bloom-{bloom.flower.name}">
    <div class="caption">
      <strong><FlowerName flower={bloom.flower}/></strong>
      <small>"Missed {bloom.missed.size} of {bloom.weeks()} weeks"</small>
    </div>
    <Picture
      class="lane"
      role="img"
      aria-label="At its best in week {bloom.peak + 1}"
      subject={(ending.meadow.summer, copy ending.rolls, @week)}
      on.paint={paint_bloom(value, ending, bloom, @week)}
      on.pointerdown={point(event)}
      on.pointermove={point(event)}
    />
    <Picture
      class="faces"
      role="img"
      aria-label="Faces {@die.map(face => "{face}").join(", ")}"
      subject={@die}
      on.paint={paint_faces(value, @die)}
    />
  </div>
}

// The blooms that tie for the most missed weeks, in the meadow's order.
fn most_missed(blooms: [Bloom]) -> List<Bloom> {
  most = blooms.map(bloom => bloom.missed.size).max()
  blooms.filter(bloom => not bloom.missed.is_empty() and bloom.missed.size == most)
}

fn regret(blooms: [Bloom]) -> Text {
  (missed, total) = (blooms.sum(bloom => bloom.missed.size), blooms.sum(bloom => bloom.weeks()))
  tally = "Your bees missed {missed} of the {total} weeks of bloom."
  match most_missed(blooms).map(bloom => bloom.flower) {
    [] => "None at all. Your bees were there for every week of every bloom."
    [only] => "{tally} {only.title} was the one that got away."
    [first, second] => "{tally} {first.title} and {second.title} were the ones that got away."
    else => tally
  }
}
