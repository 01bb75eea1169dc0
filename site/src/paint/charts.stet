// Charts of one flower's summer, with the weeks along them and the die's faces up them.
import browser
import ../rules/calendar { week_count }
import ../rules/flowers { Flower }
import ../rules/rolls { Roll, highest_face, mean_roll }
import ./pen { Area, Sheet, css, faint_ink, line, outline, slab }

const rule_color = "#dcc99c"
const marked_week_color = "rgb(245 182 46 / 0.22)"
const margin = 4.0

fn week_width(area: Area) -> F64 { area.width / F64(week_count) }

fn week_start(area: Area, week: Int) -> F64 { week_width(area) * F64(week) }

fn height_of(area: Area, face: F64) -> F64 {
  area.height - margin - (area.height - 2.0 * margin) * face / F64(highest_face)
}

fn paint_frame(sheet: Sheet, marked_week: Int) {
  Sheet { pen, area } = sheet
  slab(pen, week_start(area, marked_week), 0.0, week_width(area), area.height, 0.0, marked_week_color)
  line(pen, 0.0, height_of(area, 0.0), area.width, height_of(area, 0.0), rule_color)
}

// A bar for the average roll of each week with a visit. The older it is, the paler.
pub fn paint_notes(sheet: Sheet, rolls: [Roll], flower: Flower, weeks_played: Int) {
  Sheet { pen, area } = sheet
  paint_frame(sheet, weeks_played)
  for week in 0..weeks_played {
    top = height_of(area, mean_roll(rolls, flower, week) else continue)
    pen.global_alpha = 0.3 + 0.7 * 0.5.powi(weeks_played - week - 1)

    // A bar reaches just below the line, so that a roll of 0 can be told from no visit.
    length = height_of(area, 0.0) + 2.0 - top
    slab(pen, week_start(area, week) + 1.5, top, week_width(area) - 3.0, length, 2.0, css(flower.honey))
    outline(pen, faint_ink, 0.8)
  }

  pen.global_alpha = 1
}
