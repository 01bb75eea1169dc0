// The workers, as they fly between the hive and the patches.
import browser
import ./pen { Pen, Point, between, disc, line, outline, oval, placed }

const fur = "#33220f"

pub data Bee { at: Point, faces_left: Bool = false }

pub fn Bee.fly_toward(edit self, goal: Point, fraction: F64) {
  if (goal.x - @at.x).abs() > 0.5 { @faces_left = goal.x < @at.x }
  @at = Point { x: between(@at.x, goal.x, fraction), y: between(@at.y, goal.y, fraction) }
}

// Where a bee has got to on her loop around `center`. Each begins at a different part of it.
pub fn circling(center: Point, reach: F64, bee: Int, seconds: F64) -> Point {
  angle = seconds * 0.9 + F64(bee) * 2.4
  bob = 4.0 * (seconds * 3.1 + F64(bee)).sin()
  Point { x: center.x + reach * angle.cos(), y: center.y + reach * 0.34 * angle.sin() + bob }
}

pub fn paint_bee(pen: Pen, bee: Bee, seconds: F64) {
  placed(pen, bee.at, 1.1, () => {
    if bee.faces_left { pen.scale(-1, 1) }
    flap = 0.3 * (seconds * 45.0 + bee.at.x).sin()
    for tilt in [-0.7 + flap, 0.1 - flap] {
      oval(pen, 6.0 * tilt.sin(), -8.5, 3.8, 6.5, "rgb(255 255 255 / 0.85)", tilt: tilt)
      outline(pen, "rgb(51 34 15 / 0.45)", 0.8)
    }

    oval(pen, 0.0, 0.0, 9.5, 6.5, "#ffcb2e")
    outline(pen, fur, 1.2)
    line(pen, -4.2, -4.6, -4.2, 4.6, fur, width: 2.6)
    line(pen, 1.2, -5.3, 1.2, 5.3, fur, width: 2.6)
    line(pen, 10.0, -3.0, 13.0, -8.0, fur)
    disc(pen, 9.0, 0.0, 4.4, fur)
    disc(pen, 10.6, -1.0, 1.1, "white")
  })
}
