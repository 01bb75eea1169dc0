// A Summer of Unknown Flowers, a game of bees and hidden dice.
import widgets/tooltips
import ./session
import ./views/controls { Controls }
import ./views/masthead { Masthead }
import ./views/meadow { MeadowView }
import ./views/open_jar { OpenJar }
import ./views/scout_panel { ScoutPanel }
import ./views/shelf { Shelf }

view Page() {
  <main class="light">
    <Masthead/>
    if not session.is_over { <Board/> }
    <Shelf/>
    <tooltips.Tooltips/>
  </main>
}

view Board() {
  <div class="board">
    <MeadowView/>
    <Controls/>
    <aside><OpenJar/><ScoutPanel/></aside>
  </div>
}
