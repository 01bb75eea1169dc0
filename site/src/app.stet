// A Summer of Unknown Flowers, a game of bees and hidden dice.
import ./views/meadow { MeadowView }

view Page() {
  <main class="light">
    <header><h1>"A Summer of Unknown Flowers"</h1></header>
    <MeadowView/>
  </main>
}
