// All that scrolls the page, or holds it still. From the strongest rule to the weakest:
//
// 1. While bees are placed, the meadow holds still, or a second tap would land on another patch.
// 2. While nectar waits, a new notice is shown, since pouring drops the rest of a damaged save.
// 3. While nectar waits, the choices of jar are shown, since nothing can go on without them.
// 4. While nectar waits or runs in, the open jars are shown.
//
// The first never meets the others, as no bee can be placed while nectar waits, and placing one
// ends its running in. The room that's left around each target is its `scroll-margin`, in the CSS.
import browser
import page
import ./notice
import ./session

// On a narrow screen, app.css puts the jars above the meadow while this is true.
pub live is_at_jars = session.is_waiting or session.is_filling or @are_jars_kept_above

// A bee that's placed while nectar runs in would otherwise send the jars back below the meadow,
// leaving a blank where they were. So they stay until session.stet next clears the choices.
var are_jars_kept_above = false

pub fn keep_jars_above() { @are_jars_kept_above = true }

pub fn release_jars() { @are_jars_kept_above = false }

// What decides where the page is scrolled to.
data Scene { is_at_jars: Bool = false, is_waiting: Bool = false, notice: Text? = none }

live scene = Scene { is_at_jars: @is_at_jars, is_waiting: session.is_waiting, notice: notice.words }

// Rules 4, 3 and 2, as the ids to scroll to in turn. Each scroll goes only as far as it must, so a
// tall window shows them all, and in a short one the last wins.
fn targets(before: Scene, now: Scene) -> List<Text> {
  has_come_to_jars =
    now.is_at_jars and (not before.is_at_jars or now.is_waiting != before.is_waiting)
  has_notice_changed = now.notice != before.notice
  var ids = List<Text>()
  if has_come_to_jars { ids.push("open-jars") }
  if not now.is_waiting { return ids }

  if has_come_to_jars or (has_notice_changed and now.notice is none) { ids.push("choices") }
  if has_notice_changed and now.notice is not none { ids.push("save-notice") }
  ids
}

// Rule 1 is kept by scrolling, and these make up for where that falls short. Both are in pixels.
var space_above_board = 0.0
var scrollable_distance = 0.0

// What's above the meadow may grow or shrink, as when the first bee cuts short the dice or the
// filling, or a notice comes. This draws nothing. It comes first in the page, so that it can
// measure after the state has changed and before anything is redrawn.
pub view MeadowHolder() {
  task hold_meadow {
    restart on session.plan, notice.words

    if session.plan.is_empty() { return }
    top = meadow_top()
    await next_draw()

    // The page scrolls by whole pixels. Rounding up leaves the meadow a little too high and never
    // too low, so that the space above can make up the fraction.
    shift = (meadow_top() - top).ceil()

    // A page that's at its end can't scroll on, so it's first made long enough, which takes a draw.
    if shift > 0.0 {
      @scrollable_distance = window.scroll_y + shift
      await next_draw()
    }

    if shift != 0.0 { window.scroll_by(0.0, shift) }

    // What's left is that fraction, and however much the page couldn't scroll back past its top.
    @space_above_board += top - meadow_top()
  }

  // When nectar arrives or has gone, no bee is placed, so the meadow may move and the room can go.
  task let_meadow_go {
    restart on session.is_waiting, @is_at_jars

    @space_above_board = 0.0
    @scrollable_distance = 0.0
  }
}

fn meadow_top() -> F64 {
  page.rect(".meadow")?.y else panic("the meadow should be drawn")
}

// This goes around the board, and so isn't drawn at the summer's end.
pub view BoardScroller(children: view()) {
  var last_scene = Scene {}

  task show_what_is_new {
    restart on @scene

    for id in targets(@last_scene, @scene) { Window.scroll_into_view(id) }
    @last_scene = @scene
  }

  <div style.margin-top="{@space_above_board}px">
    children()
    <div class="page-extender" style.height="calc(100% + {@scrollable_distance}px)"></div>
  </div>
}
