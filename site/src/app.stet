// A Summer of Unknown Flowers, a game of bees and hidden dice.
import widgets/shortcuts
import widgets/toasts
import widgets/tooltips
import ./diary
import ./keys
import ./scrolling { BoardScroller, MeadowHolder }
import ./session
import ./views/bloom_chart { BloomChart }
import ./views/controls { Controls }
import ./views/masthead { Masthead }
import ./views/meadow { MeadowView }
import ./views/nectar { Nectar }
import ./views/new_summer { NewSummerDialog, follow_link }
import ./views/open_jar { OpenJars }
import ./views/save_notice { SaveNotice }
import ./views/scout_panel { ScoutPanel }
import ./views/shelf { Shelf }
import ./views/takings { Takings }

// A tab may have missed another's saves, so every save goes through the function that looks first.
claim never uses Storage.set except [diary.save]

task start_up {
  // The link goes first. If it begins a summer over an unreadable save, then saving is what finds
  // the damage, and so leaves its notice up.
  follow_link()

  // A notice comes once the board is drawn, as it would from another tab. If both were drawn at
  // once, scrolling to waiting nectar would push the masthead out of the window.
  await next_draw()
  _ = diary.look_for_new_damage()
}

view Page() {
  var listener = shortcuts.Listener()

  <main
    class="light"
    on.keydown={if @listener.press(event, keys.commands) is some(move) { keys.make(move) }}
  >
    <MeadowHolder/>
    <Masthead/>
    <SaveNotice/>
    if session.ending is some(ending) {
      <Takings ending={ending}/>
    } else {
      <BoardScroller><Board/></BoardScroller>
    }
    <Shelf/>
    if session.ending is some(ending) { <BloomChart ending={ending}/> }
    <NewSummerDialog/>
    <toasts.ToastList/>
    <tooltips.Tooltips/>
  </main>
}

view Board() {
  <div class="board" class.is-at-jars={scrolling.is_at_jars}>
    <MeadowView/>
    <Controls/>
    <aside>
      <OpenJars/>
      if session.is_waiting { <Nectar/> }
      <ScoutPanel/>
    </aside>
  </div>
}
