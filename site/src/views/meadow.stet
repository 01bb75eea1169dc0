// The meadow, where the game is played. Its controls lie over the canvases.
import icons { Icon }
import ../paint/scenery { paint_scenery }
import ../rules/calendar { week_count }
import ../rules/game { bees_at }
import ../rules/scout { Reading }
import ../session
import ./field { Field }
import ./picture { Picture }
import ./swatch { FlowerName }

pub view MeadowView() {
  live season = F64(session.game.weeks_played) / F64(week_count)

  <section class="meadow" aria-label="The meadow">
    <Picture
      id="scenery"
      class="layer"
      aria-hidden="true"
      subject={@season}
      on.paint={paint_scenery(value, @season)}
    />
    <Field class="layer"/>
    <div class="patches">
      for reading in session.readings { <Patch reading={reading}/> }
    </div>
  </section>
}

view Patch(reading: Reading) {
  live flower = reading.flower
  live bees = bees_at(session.plan, @flower)

  <div class="patch" id={@flower.name} role="group" aria-label={@flower.title}>
    <button
      class="plain plot"
      aria-label="Place a bee on {@flower.title}"
      class.is-closed={session.idle_bees == 0}
      on.click={session.place_bee(@flower)}
    ></button>
    <div class="sign">
      <strong><FlowerName flower={@flower}/></strong>
      <News reading={reading} weeks_flown={session.game.weeks_flown}/>
      if @bees > 0 {
        <button
          class="plain party"
          aria-label="Take a bee off {@flower.title}"
          on.click={session.recall_bee(@flower)}
        >
          "{@bees}"
          <Icon name={icons.circle_minus}/>
        </button>
        <span class="sr-only">"{@bees.with_noun("bee", "bees")} placed"</span>
      }
    </div>
  </div>
}

view News(reading: Reading, weeks_flown: Int) {
  <small>
    if (reading.estimate(), reading.last_visit) is (some(estimate), some(last_visit)) {
      age = weeks_flown - last_visit
      "About {estimate.to_fixed(1)} "
      <span class="dot">"· "</span>
      <span class="age">
        if age == 1 { "fresh" } else { "{age} weeks old" }
      </span>
    } else {
      "Untried"
    }
  </small>
}
