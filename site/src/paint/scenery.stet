// The countryside behind the patches. It follows the calendar, and tells nothing of the blooms.
import browser
import math { pi }
import random
import ../rules/flowers { rgb }
import ./pen { Area, Pen, Point, Sheet, between, disc, glow, line, outline, oval, placed, slab }

// The patches begin below this, however large the meadow is. meadow.css leaves the same room.
const horizon = 96.0

pub fn hive_door(area: Area) -> Point { Point { x: area.width / 2.0, y: horizon - 2.0 } }

// `season` runs from 0 in May to 1 at the end of September.
pub fn paint_scenery(sheet: Sheet, season: F64) {
  Sheet { pen, area } = sheet
  hue = between(104.0, 62.0, season * season)
  paint_sky(pen, area, season)
  paint_hill(pen, area, 62.0, 0.8, "hsl({hue + 50.0} 26% 70%)")
  paint_hill(pen, area, 78.0, 3.6, "hsl({hue + 14.0} 32% 60%)")
  paint_hedge(pen, area, hue)
  paint_grass(pen, area, hue)
  placed(pen, hive_door(area), 1.0, () => paint_hive(pen))
}

fn paint_sky(pen: Pen, area: Area, season: F64) {
  sky = pen.create_linear_gradient(0, 0, 0, horizon)
  sky.add_color_stop(0.0, "hsl(200 {between(72.0, 42.0, season)}% 79%)")
  sky.add_color_stop(0.8, "hsl({between(58.0, 28.0, season)} 90% 89%)")
  pen.fill_style = sky
  pen.fill_rect(0, 0, area.width, horizon)

  // The sun takes the whole summer to cross the sky.
  sun = Point { x: area.width * between(0.07, 0.93, season), y: 40.0 - 22.0 * (season * pi).sin() }
  glow(pen, sun, 56.0, 56.0, rgb(255, 244, 190), 0.85)
  disc(pen, sun.x, sun.y, 14.0, "#ffd95e")

  for i, start in [0.22, 0.64, 0.86] {
    x = area.width * (start + season * 0.3).floor_mod(1.0)
    y = 22.0 + 9.0 * F64(i % 2)
    slab(pen, x - 32.0, y - 3.0, 66.0, 13.0, 6.5, "#fbfdfb")
    disc(pen, x - 9.0, y - 3.0, 11.0, "#fbfdfb")
    disc(pen, x + 9.0, y - 1.0, 9.0, "#fbfdfb")
  }
}

fn paint_hill(pen: Pen, area: Area, top: F64, phase: F64, color: Str) {
  pen.begin_path()
  pen.move_to(0, horizon)
  for step in 0..=48 {
    x = area.width * F64(step) / 48.0
    pen.line_to(x, top + 10.0 * (x / 130.0 + phase).sin() + 3.0 * (x / 47.0 + phase).sin())
  }

  pen.line_to(area.width, horizon)
  pen.fill_style = color
  pen.fill()
}

fn paint_hedge(pen: Pen, area: Area, hue: F64) {
  var rng = random.new(3)
  for across in [0.13, 0.18, 0.74, 0.9] {
    (x, y) = (area.width * across, horizon - 28.0 - 9.0 * rng.float())
    line(pen, x, y, x, horizon, "#6f5a3c", width: 4.0)
    oval(pen, x, y + 2.0, 20.0, 13.0, "hsl({hue + 12.0} 32% 41%)")
    disc(pen, x - 2.0, y - 7.0, 13.0, "hsl({hue + 6.0} 35% 47%)")
  }

  for bush in 0..=70 {
    shade = "hsl({hue + 10.0} 33% {43.0 + 8.0 * rng.float()}%)"
    disc(pen, area.width * F64(bush) / 70.0, horizon, 7.0 + 7.0 * rng.float(), shade)
  }
}

fn paint_grass(pen: Pen, area: Area, hue: F64) {
  field = Area { y: horizon, width: area.width, height: area.height - horizon }
  green = pen.create_linear_gradient(0, horizon, 0, area.height)
  green.add_color_stop(0.0, "hsl({hue - 14.0} 46% 64%)")
  green.add_color_stop(1.0, "hsl({hue} 38% 47%)")
  pen.fill_style = green
  pen.fill_rect(0, horizon, field.width, field.height)

  var rng = random.new(5)
  for shade in ["hsl({hue} 42% 34% / 0.3)", "hsl({hue - 20.0} 60% 78% / 0.35)"] {
    pen.begin_path()
    for _ in 0..200 {
      root = field.at(rng.float(), 0.03 + rng.float())
      for lean in [-4.0, 0.5, 4.0] {
        pen.move_to(root.x + lean / 3.0, root.y)
        pen.line_to(root.x + lean, root.y - 4.0 - 5.0 * rng.float())
      }
    }

    outline(pen, shade, 1.2)
  }
}

// A straw skep on a stool, with its door at the origin.
fn paint_hive(pen: Pen) {
  oval(pen, 0.0, 22.0, 42.0, 6.0, "rgb(40 60 20 / 0.25)")
  line(pen, -22.0, 8.0, -26.0, 21.0, "#6b4526", width: 5.0)
  line(pen, 22.0, 8.0, 26.0, 21.0, "#6b4526", width: 5.0)
  slab(pen, -37.0, 4.0, 74.0, 6.0, 3.0, "#8a5a30")
  for coil, reach in [30.0, 30.0, 28.0, 24.5, 19.0, 10.0] {
    top = -5.0 - 8.5 * F64(coil)
    slab(pen, -reach, top, reach * 2.0, 10.0, 5.0, "#e6b352")
    outline(pen, "#a5732a", 1.2)
    line(pen, 6.0 - reach, top + 3.5, -reach / 4.0, top + 3.5, "#f8d98c", width: 2.0)
  }

  pen.begin_path()
  pen.ellipse(0, 4.5, 8, 11, 0, pi, 0)
  pen.fill_style = "#47290f"
  pen.fill()
}
