// A patch as the scout pictures it. Its flowers show her estimate and its mist shows her doubt, so
// the drawing can't give the die away.
import browser
import ../rules/flowers { Flower, rgb }
import ../rules/rolls { highest_face }
import ../rules/scout { Reading }
import ./blossoms { paint_blossom }
import ./dice { paint_secret_die }
import ./pen { Area, Pen, Point, between, glow, outline, oval, placed }

const plant_count = 27
const golden_angle = 2.39996
const mist_color = rgb(250, 251, 244)

// These run from 0 to 1. `mystery` is the size of the die that hangs over an untried patch.
pub data Look { bloom: F64, mist: F64, mystery: F64 }

pub fn look_of(reading: Reading) -> Look {
  Look {
    bloom: (reading.estimate() else 0.0) / F64(highest_face),
    mist: 1.0 - reading.certainty(),
    mystery: if reading.last_visit is none { 1.0 } else { 0.0 },
  }
}

pub fn Look.approach(edit self, goal: Look, fraction: F64) {
  @bloom = between(@bloom, goal.bloom, fraction)
  @mist = between(@mist, goal.mist, fraction)
  @mystery = between(@mystery, goal.mystery, fraction)
}

// Plants open in order of rank, from the middle of the bed outward.
data Plant { rank: F64, across: F64, down: F64 }

// They're set out like the seeds of a sunflower, and listed from the back to the front.
const plants: List<Plant> = List
  .filled_by(plant_count, i => {
    (rank, reach) = (F64(i), ((F64(i) + 0.4) / F64(plant_count)).sqrt())
    angle = rank * golden_angle
    Plant {
      rank,
      across: 0.5 + 0.42 * reach * angle.cos(),
      down: 0.62 + 0.25 * reach * angle.sin(),
    }
  })
  .sorted_by(plant => plant.down.ordered_bits())

pub fn paint_patch(pen: Pen, plot: Area, flower: Flower, look: Look, seconds: F64) {
  bed = plot.at(0.5, 0.62)
  oval(pen, bed.x, bed.y, plot.width * 0.49, plot.height * 0.34, "rgb(44 84 34 / 0.2)")
  oval(pen, bed.x, bed.y, plot.width * 0.45, plot.height * 0.29, "rgb(44 84 34 / 0.28)")

  scale = min(plot.width / 240.0, plot.height / 130.0)
  for plant in plants {
    root = plot.at(plant.across, plant.down)
    breeze = (seconds * 1.4 - root.x / 70.0).sin()
    head = Point {
      x: 2.5 * breeze + 5.0 * (plant.rank * 7.0).sin(),
      y: -30.0 - 6.0 * (plant.rank * 5.0 + F64(Int(flower))).sin(),
    }

    openness = (look.bloom * F64(plant_count) - plant.rank).clamp(0.0, 1.0)
    placed(
      pen,
      root,
      scale * between(0.6, 1.0, openness),
      () => paint_plant(pen, flower, head, openness),
    )
  }

  // Each patch keeps its own time, so that they don't all move in step.
  own_time = seconds + 9.0 * F64(Int(flower))
  paint_mist(pen, plot, look.mist, own_time)
  if look.mystery > 0.02 {
    at = plot.at(0.5, 0.52 + 0.02 * own_time.sin())
    placed(
      pen,
      at,
      scale * look.mystery,
      () => paint_secret_die(pen, flower, 0.1 * (own_time * 0.7).cos()),
    )
  }
}

fn paint_plant(pen: Pen, flower: Flower, head: Point, openness: F64) {
  pen.begin_path()
  pen.move_to(0, 0)
  pen.quadratic_curve_to(0, head.y / 2.0, head.x, head.y)
  outline(pen, "#35662f", 1.7)
  oval(pen, -5.0, -8.0, 6.0, 2.2, "#3f7a37", tilt: 0.7)
  oval(pen, 5.0, -11.0, 6.0, 2.2, "#86b95a", tilt: -0.7)
  oval(pen, head.x, head.y, 3.0, 4.2, "#b4d27e")
  if openness > 0.05 {
    placed(pen, head, openness, () => paint_blossom(pen, flower))
  }
}

fn paint_mist(pen: Pen, plot: Area, mist: F64, seconds: F64) {
  // Even one fresh roll leaves a fifth of the doubt, and that much is drawn as clear air.
  thickness = (mist - 0.2) / 0.8
  if thickness < 0.01 { return }

  for puff, across in [0.27, 0.42, 0.58, 0.73] {
    phase = seconds * 0.35 + F64(puff) * 2.0
    at = plot.at(across + 0.03 * phase.sin(), 0.55 + 0.07 * phase.cos())
    glow(pen, at, plot.width * 0.3, plot.height * 0.44, mist_color, 0.62 * thickness)
  }
}
