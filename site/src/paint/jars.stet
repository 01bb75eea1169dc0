// A jar of honey. It stands on the origin, and is 64 units wide and 88 high.
import browser
import math { tau }
import ../rules/flowers { Color, Flower }
import ../rules/honey { Jar, jar_size }
import ./blossoms { paint_blossom }
import ./pen { Pen, Point, Sheet, css, disc, line, outline, oval, paper, placed, slab }

const full_depth = 66.0
const stream_height = 220

// Draws the jar as large as the sheet allows, with any flower's nectar that's running into it.
pub fn paint_jar(sheet: Sheet, jar: Jar, is_sealed: Bool, stream: Flower?) {
  Sheet { pen, area } = sheet
  placed(pen, area.at(0.5, 0.98), min(area.width / 68.0, area.height / 92.0), () => {
    oval(pen, 0.0, -1.0, 31.0, 3.0, "rgb(70 40 10 / 0.25)")
    trace_glass(pen)
    pen.fill_style = "#fdfcf4"
    pen.fill()
    if stream is some(flower) { paint_stream(pen, flower.honey, jar.drops.size) }
    if jar.color() is some(color) { paint_honey(pen, color, jar.drops.size) }
    paint_shine(pen)
    if is_sealed { paint_cloth(pen) }
    if jar.grade() != :blend and jar.leader() is some(flower) {
      paint_label(pen, flower, jar.grade() == :prize)
    }
  })
}

fn trace_glass(pen: Pen) {
  pen.begin_path()
  pen.move_to(-21, -78)
  pen.line_to(-21, -71)
  pen.quadratic_curve_to(-30, -68, -30, -56)
  pen.arc_to(-30, 0, 0, 0, 11)
  pen.arc_to(30, 0, 30, -56, 11)
  pen.line_to(30, -56)
  pen.quadratic_curve_to(30, -68, 21, -71)
  pen.line_to(21, -78)
  pen.close_path()
}

fn paint_honey(pen: Pen, color: Color, drops: Int) {
  depth = full_depth * F64(drops) / F64(jar_size)
  pen.save()
  trace_glass(pen)
  pen.clip()
  pen.fill_style = css(color)
  pen.fill_rect(-30, -depth, 60, depth)
  pen.restore()
}

// It falls from above the sheet, and its beads move down with each drop. The dark edge shows a pale
// nectar against the glass.
fn paint_stream(pen: Pen, color: Color, drops: Int) {
  for (paint, edge) in [("rgb(140 100 40)", 0.9), (css(color)[..], 0.0)] {
    line(pen, 0.0, -F64(stream_height), 0.0, -4.0, paint, width: 5.0 + 2.0 * edge)
    for height in 22 - drops % 3 * 7..stream_height by 21 {
      oval(pen, 0.0, -F64(height), 4.2 + edge, 6.0 + edge, paint)
    }
  }
}

// Only the sides are shaded, so that the middle of the jar shows the honey's exact color.
fn paint_shine(pen: Pen) {
  shade = pen.create_linear_gradient(-30, 0, 30, 0)
  shade.add_color_stop(0.0, "rgb(255 250 220 / 0.4)")
  shade.add_color_stop(0.3, "rgb(255 250 220 / 0)")
  shade.add_color_stop(0.65, "rgb(110 50 0 / 0)")
  shade.add_color_stop(1.0, "rgb(110 50 0 / 0.25)")
  trace_glass(pen)
  pen.fill_style = shade
  pen.fill()
  outline(pen, "rgb(110 80 40 / 0.55)", 1.4)
  line(pen, -23.5, -55.0, -23.5, -30.0, "rgb(255 255 255 / 0.6)", width: 3.5)
  disc(pen, -23.5, -23.0, 1.75, "rgb(255 255 255 / 0.6)")
  slab(pen, -24.0, -80.0, 48.0, 5.0, 2.5, "#f6f1e0")
  outline(pen, "rgb(110 80 40 / 0.55)", 1.2)
}

fn paint_cloth(pen: Pen) {
  pen.begin_path()
  pen.move_to(23, -78)
  pen.line_to(-23, -78)
  for fold in 0..=10 {
    pen.line_to(-29.0 + 5.8 * F64(fold), if fold % 2 == 0 { -68.0 } else { -64.0 })
  }

  pen.close_path()
  pen.fill_style = "#efe2c2"
  pen.fill()
  outline(pen, "#b9a275", 1.0)
  slab(pen, -25.0, -87.0, 50.0, 11.0, 4.5, "#fbf3dc")
  outline(pen, "#b9a275", 1.0)
  line(pen, -23.5, -76.0, 23.5, -76.0, "#8a5a30", width: 2.2)
}

// A jar that's mostly from one flower has its picture, and a prize jar has it on a rosette.
fn paint_label(pen: Pen, flower: Flower, is_prize: Bool) {
  placed(pen, Point { x: 0.0, y: -29.0 }, 0.68, () => {
    if is_prize {
      line(pen, -6.0, 10.0, -12.0, 30.0, "#27488f", width: 8.0)
      line(pen, 6.0, 10.0, 12.0, 30.0, "#27488f", width: 8.0)
      for pleat in 0..14 {
        angle = tau * F64(pleat) / 14.0
        disc(pen, 19.0 * angle.cos(), 19.0 * angle.sin(), 5.2, "#3763bd")
      }
    }

    disc(pen, 0.0, 0.0, 18.5, paper)
    disc(pen, 0.0, 0.0, 16.5, "#41663a")
    paint_blossom(pen, flower)
  })
}
