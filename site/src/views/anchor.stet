// Holds the meadow still on the screen while bees are placed. The first bee cuts short the dice or
// the pouring, so what's above the meadow may grow or shrink.
import browser
import page
import ../notice
import ../session

// Scrolling does it, with a gap where the page can't go back far enough, and more length where it
// can't go on.
var gap = 0.0
var least_scroll = 0.0

// This is outside any view, so that it measures before the masthead or a notice is redrawn.
task hold_meadow {
  restart on session.plan, notice.words

  if session.plan.is_empty() { return }
  top = meadow_top()
  await next_draw()
  shift = (meadow_top() - top).ceil()
  if shift > 0.0 {
    @least_scroll = window.scroll_y + shift
    await next_draw()
  }

  if shift != 0.0 { window.scroll_by(0.0, shift) }
  @gap += top - meadow_top()
}

task let_go {
  restart on session.is_waiting, session.is_at_jars

  @gap = 0.0
  @least_scroll = 0.0
}

fn meadow_top() -> F64 {
  page.rect(".meadow")?.y else panic("the meadow should be drawn")
}

pub view MeadowAnchor(children: view()) {
  <div style.margin-top="{@gap}px">
    children()
    <div class="length" style.height="calc(100% + {@least_scroll}px)"></div>
  </div>
}
