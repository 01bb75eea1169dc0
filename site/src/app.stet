// A Summer of Unknown Flowers, a game of bees and hidden dice.
import ./session
import ./views/controls { Controls }
import ./views/masthead { Masthead }
import ./views/meadow { MeadowView }

view Page() {
  <main class="light">
    <Masthead/>
    <MeadowView/>
    if not session.is_over { <Controls/> }
  </main>
}
