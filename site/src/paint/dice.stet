// Dice: those that the bees have rolled, and those that are still secret.
import browser
import ../rules/rolls { Face, Roll, highest_face }
import ../rules/flowers { Flower }
import ./blossoms { paint_blossom }
import ./pen { Area, Pen, Point, Sheet, css, disc, ink, line, outline, paper, placed, slab }

// The pips sit on a grid of three by three, whose places are numbered in reading order.
const pips: List<List<Int>> = [
  [],
  [4],
  [2, 6],
  [2, 4, 6],
  [0, 2, 6, 8],
  [0, 2, 4, 6, 8],
  [0, 2, 3, 5, 6, 8],
  [0, 2, 3, 4, 5, 6, 8],
  [0, 1, 2, 3, 5, 6, 7, 8],
  [0, 1, 2, 3, 4, 5, 6, 7, 8],
]

const pitch = 36.0

// Draws a row of dice along the front of a patch. `tumble` falls from 1 to 0 as they come to rest.
pub fn paint_dice(pen: Pen, plot: Area, rolls: [Roll], tumble: F64) {
  spacing = min(pitch, plot.width / F64(rolls.size))
  front = plot.at(0.5, 1.0)
  for i, roll in rolls {
    bounce = 70.0 * tumble * (tumble * (8.0 + F64(i))).sin().abs()
    at = Point {
      x: front.x + spacing * (F64(i) - F64(rolls.size - 1) / 2.0),
      y: front.y - 22.0 - bounce,
    }

    placed(pen, at, spacing / pitch, () => {
      pen.rotate(tumble * tumble * (if i % 2 == 0 { 11.0 } else { -9.0 }))
      if tumble > 0.2 {
        // The faces that flash by are made up, so that they tell nothing of the die.
        face = ((tumble * 12.0).to_int_clamped(0, 12) * 7 + i * 3) % highest_face + 1
        paint_die(pen, face, face)
      } else {
        paint_die(pen, roll.face, roll.nectar())
      }
    })
  }
}

// A die 32 units wide. Each solid pip is a drop that was kept, and each hollow one was lost.
pub fn paint_die(pen: Pen, face: Face, kept: Int) {
  slab(pen, -16.0, -13.0, 32.0, 32.0, 7.0, "#b9a275")
  slab(pen, -16.0, -16.0, 32.0, 32.0, 7.0, paper)
  outline(pen, "#b9a275", 1.0)
  for i, place in pips[face] {
    (x, y) = (9.0 * F64(place % 3 - 1), 9.0 * F64(place / 3 - 1))
    if i < kept {
      disc(pen, x, y, 3.2, ink)
    } else {
      disc(pen, x, y, 2.9, "#ffe3d8")
      outline(pen, "#c8452a", 1.1)
    }
  }
}

// All six faces of a die, side by side.
pub fn paint_faces(sheet: Sheet, die: [Face]) {
  count = F64(die.size)
  for i, face in die {
    at = sheet.area.at((F64(i) + 0.5) / count, 0.47)
    placed(sheet.pen, at, sheet.area.width / count / pitch, () => paint_die(sheet.pen, face, face))
  }
}

// A cube seen from one corner, with its flower on top and a question on each side.
pub fn paint_secret_die(pen: Pen, flower: Flower, tilt: F64) {
  pen.rotate(tilt)
  pen.font = "bold 24px Georgia, serif"
  pen.text_align = :center
  for (side, color) in [(-1.0, "#fffaee"), (1.0, "#ecdcb4")] {
    placed(pen, Point { x: side * 14.7, y: 8.5 }, 1.0, () => {
      pen.transform(0.866, -side * 0.5, 0, 1, 0, 0)
      paint_side(pen, color)
      pen.fill_style = ink
      pen.fill_text("?", 0, 8.5)
    })
  }

  placed(pen, Point { x: 0.0, y: -17.0 }, 1.0, () => {
    pen.transform(0.866, 0.5, -0.866, 0.5, 0, 0)
    paint_side(pen, css(flower.honey))
  })

  line(pen, 0.0, -17.0, 0.0, -38.0, "#35662f", width: 2.2)
  placed(pen, Point { x: 0.0, y: -43.0 }, 1.1, () => paint_blossom(pen, flower))
}

fn paint_side(pen: Pen, color: Str) {
  slab(pen, -17.0, -17.0, 34.0, 34.0, 3.0, color)
  outline(pen, "#8f7850", 1.2)
}
