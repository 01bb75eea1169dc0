// Charts of one flower's summer, with the weeks along them and the die's faces up them.
import browser
import ../rules/calendar { Week, week_count }
import ../rules/flowers { Flower }
import ../rules/game { Ending }
import ../rules/hindsight { Bloom, mean_face, was_visited }
import ../rules/meadow { Meadow }
import ../rules/rolls { Roll, highest_face, mean_roll }
import ./pen { Area, Sheet, css, disc, faint_ink, ink, line, outline, paper, slab }

const rule_color = "#dcc99c"
const marked_week_color = "rgb(245 182 46 / 0.22)"
const margin = 4.0
const hatch_gap = 6.0

fn week_width(area: Area) -> F64 { area.width / F64(week_count) }

fn week_start(area: Area, week: Int) -> F64 { week_width(area) * F64(week) }

fn height_of(area: Area, face: F64) -> F64 {
  area.height - margin - (area.height - 2.0 * margin) * face / F64(highest_face)
}

fn paint_frame(sheet: Sheet, marked_week: Int) {
  Sheet { pen, area } = sheet
  slab(
    pen,
    week_start(area, marked_week),
    0.0,
    week_width(area),
    area.height,
    0.0,
    marked_week_color,
  )
  line(pen, 0.0, height_of(area, 0.0), area.width, height_of(area, 0.0), rule_color)
}

// A bar for the average roll of each week with a visit. The older it is, the paler.
pub fn paint_notes(sheet: Sheet, rolls: [Roll], flower: Flower, weeks_played: Int) {
  Sheet { pen, area } = sheet
  paint_frame(sheet, weeks_played)
  for week in 0..weeks_played {
    top = height_of(area, mean_roll(rolls, flower, week) else continue)
    pen.global_alpha = 0.3 + 0.7 * 0.5.powi(weeks_played - week - 1)

    // A bar reaches just below the line, so that a roll of 0 can be told from no visit.
    length = height_of(area, 0.0) + 2.0 - top
    slab(
      pen,
      week_start(area, week) + 1.5,
      top,
      week_width(area) - 3.0,
      length,
      2.0,
      css(flower.honey),
    )
    outline(pen, faint_ink, 0.8)
  }

  pen.global_alpha = 1
}

// The die's true average all summer. It's solid in the weeks when a bee visited, and hatched where
// the patch bloomed with no bee there. Each roll is a dot.
pub fn paint_bloom(sheet: Sheet, ending: Ending, bloom: Bloom, marked_week: Week) {
  Sheet { pen, area } = sheet
  paint_frame(sheet, marked_week)

  pen.save()
  trace_curve(sheet, ending.meadow, bloom.flower)
  pen.clip()
  for week in 0..week_count {
    (left, right) = (week_start(area, week).round(), week_start(area, week + 1).round())
    opacity = if was_visited(ending, bloom.flower, week) { 1.0 } else { 0.14 }
    slab(pen, left, 0.0, right - left, area.height, 0.0, css(bloom.flower.honey, opacity))
    if bloom.missed.has(week) { hatch(sheet, left, right) }
  }

  pen.restore()

  trace_curve(sheet, ending.meadow, bloom.flower)
  outline(pen, faint_ink, 1.0)
  for roll in ending.rolls.filter(roll => roll.flower == bloom.flower) { paint_roll(sheet, roll) }
}

// The curve goes through each week's average, and is closed beyond the chart's sides.
fn trace_curve(sheet: Sheet, meadow: Meadow, flower: Flower) {
  Sheet { pen, area } = sheet
  heights = List.filled_by(week_count, week => height_of(area, mean_face(meadow, flower, week)))
  (floor, right) = (height_of(area, 0.0), area.width + margin)
  pen.begin_path()
  pen.move_to(-margin, floor)
  pen.line_to(-margin, heights[0])
  for week, height in heights {
    pen.line_to(week_start(area, week) + week_width(area) / 2.0, height)
  }

  pen.line_to(right, heights[week_count - 1])
  pen.line_to(right, floor)
}

fn hatch(sheet: Sheet, left: F64, right: F64) {
  Sheet { pen, area } = sheet
  pen.save()
  pen.begin_path()
  pen.rect(left, 0, right - left, area.height)
  pen.clip()

  // The lines keep to one grid, so that they run on from one week into the next.
  var x = ((left - area.height) / hatch_gap).floor() * hatch_gap
  while x < right {
    line(pen, x, area.height, x + area.height, 0.0, faint_ink)
    x += hatch_gap
  }

  pen.restore()
}

// The bees of one party are set a little apart, so that equal rolls don't hide each other.
fn paint_roll(sheet: Sheet, roll: Roll) {
  Sheet { pen, area } = sheet
  side = if roll.crowd % 2 == 0 { -0.13 } else { 0.13 }
  x = week_start(area, roll.week) + week_width(area) * (0.5 + side * F64((roll.crowd + 1) / 2))
  disc(pen, x, height_of(area, F64(roll.face)), min(2.8, week_width(area) / 9.0), ink)
  outline(pen, paper, 0.8)
}
