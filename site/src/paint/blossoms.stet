// The head of each flower. It's drawn about the origin, and is some 24 units across.
import browser
import math { tau }
import ../rules/flowers { Flower }
import ./pen { Pen, Point, disc, oval, placed }

pub fn paint_blossom(pen: Pen, flower: Flower) {
  match flower {
    :moonclover => {
      petals(pen, 11, 10.5, 2.8, "#e3d7a4")
      petals(pen, 8, 8.0, 2.6, "#fbf3cf")
      petals(pen, 5, 5.0, 2.2, "#ffffff")
    }
    :emberpoppy => {
      petals(pen, 4, 12.5, 7.5, "#cf3418")
      petals(pen, 3, 9.0, 6.0, "#ee5a2e")
      disc(pen, 0.0, 0.0, 3.2, "#38181c")
    }
    :duskbell => {
      placed(pen, Point { x: -6.0, y: 2.0 }, 1.0, () => bell(pen, 0.5, "#6b3a96"))
      placed(pen, Point { x: 6.0, y: -1.0 }, 1.0, () => bell(pen, -0.5, "#8350b4"))
      placed(pen, Point { x: -1.0, y: -9.0 }, 0.8, () => bell(pen, 0.2, "#a274d0"))
    }
    :sunspur => {
      petals(pen, 12, 13.5, 2.4, "#ffc31f")
      disc(pen, 0.0, 0.0, 5.2, "#c9770d")
      disc(pen, 0.0, 0.0, 3.6, "#74400f")
    }
    :blushwort => spike(pen)
    :fenstar => {
      star(pen, 14.0, "#1f7a5c")
      star(pen, 11.0, "#b4f2b4")
      disc(pen, 0.0, 0.0, 3.0, "#6f9a1c")
    }
  }
}

fn petals(pen: Pen, count: Int, length: F64, width: F64, color: Str) {
  pen.begin_path()
  for petal in 0..count {
    angle = tau * F64(petal) / F64(count) + 0.4
    (x, y) = (angle.cos() * length, angle.sin() * length)
    pen.move_to(x, y)
    pen.ellipse(x / 2.0, y / 2.0, length / 2.0, width, angle, 0, tau)
  }

  pen.fill_style = color
  pen.fill()
}

fn bell(pen: Pen, tilt: F64, color: Str) {
  pen.rotate(tilt)
  disc(pen, 0.0, 7.0, 1.7, "#ffe9a8")
  pen.begin_path()
  pen.move_to(-7.5, 7)
  pen.bezier_curve_to(-3, 2, -7, -6, 0, -6)
  pen.bezier_curve_to(7, -6, 3, 2, 7.5, 7)
  pen.quadratic_curve_to(0, 4, -7.5, 7)
  pen.fill_style = color
  pen.fill()
}

fn spike(pen: Pen) {
  for tier, color in ["#e45f86", "#f17a9b", "#f898b1", "#fdb9ca"] {
    (y, size) = (8.0 - 6.0 * F64(tier), 5.0 - 0.7 * F64(tier))
    oval(pen, -size * 0.8, y, size, size * 0.7, color, tilt: 0.5)
    oval(pen, size * 0.8, y, size, size * 0.7, color, tilt: -0.5)
  }

  oval(pen, 0.0, -14.0, 2.0, 3.0, "#ffdbe4")
}

fn star(pen: Pen, radius: F64, color: Str) {
  pen.begin_path()
  for corner in 0..10 {
    angle = tau * F64(corner) / 10.0
    reach = if corner % 2 == 0 { radius } else { radius / 2.0 }
    pen.line_to(angle.sin() * reach, -angle.cos() * reach)
  }

  pen.fill_style = color
  pen.fill()
}
