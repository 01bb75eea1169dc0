// The meadow, where the game is played.
import ../paint/scenery { paint_scenery }
import ./picture { Picture }

pub view MeadowView() {
  <section class="meadow" aria-label="The meadow">
    <Picture
      id="scenery"
      class="layer"
      aria-hidden="true"
      subject={0.0}
      on.paint={paint_scenery(value, 0.0)}
    />
  </section>
}
