// The canvas with everything in the meadow that moves.
import browser
import page
import ../paint/bees { Bee, circling, paint_bee }
import ../paint/dice { paint_dice }
import ../paint/patch { Look, look_of, paint_patch }
import ../paint/pen { Area, Point, Sheet, fresh_sheet }
import ../paint/scenery { hive_door }
import ../rules/flowers { Flower }
import ../session

pub view Field(...canvas) {
  <canvas id="field" aria-hidden="true" on.mount={await animate(element)} ...></canvas>
}

// `elapsed` is the time since the frame before. Both times are in seconds.
data Frame { sheet: Sheet, plots: List<Area>, seconds: F64, elapsed: F64 }

// How much of the way to its goal something goes in this frame.
fn Frame.ease(self, speed: F64) -> F64 { 1.0 - (-speed * @elapsed).exp() }

fn animate(canvas: HTMLCanvasElement) {
  var looks = session.readings.map(look_of), swarm = List<Bee>()
  var last_frame = await Window.next_frame()
  loop {
    now = await Window.next_frame()
    sheet = fresh_sheet(canvas) else continue
    plots = measure_plots() else continue

    // For less motion, the clock stands still and everything reaches its goal at once.
    frame = if session.prefers_stillness() {
      Frame { sheet, plots, seconds: 0.0, elapsed: F64.infinity() }
    } else {
      Frame { sheet, plots, seconds: now / 1000.0, elapsed: (now - last_frame) / 1000.0 }
    }

    show_patches(frame, edit looks)
    show_bees(frame, edit swarm)
    last_frame = now
  }
}

// The style sheet lays the patches out, and the drawing follows their buttons.
fn measure_plots() -> List<Area>? {
  field = try page.rect("#field")
  var plots = List<Area>()
  for flower in Flower.all {
    page.Rect { x, y, width, height } = try page.rect("#{flower.name} .plot")
    plots.push(Area { x: x - field.x, y: y - field.y, width, height })
  }

  plots
}

fn show_patches(frame: Frame, edit looks: List<Look>) {
  for i, reading in session.readings {
    looks[i].approach(look_of(reading), frame.ease(3.0))
    paint_patch(frame.sheet.pen, frame.plots[i], reading.flower, looks[i], frame.seconds)
    rolls = session.latest_rolls.filter(roll => roll.flower == reading.flower)
    paint_dice(frame.sheet.pen, frame.plots[i], rolls, session.tumble())
  }
}

fn show_bees(frame: Frame, edit swarm: List<Bee>) {
  swarm.truncate(session.workers)
  swarm.grow_by(session.workers - swarm.size, Bee { at: hive_door(frame.sheet.area) })
  for i, edit bee in swarm {
    bee.fly_toward(goal_of(i, frame), frame.ease(4.5))
    paint_bee(frame.sheet.pen, bee, frame.seconds)
  }
}

fn goal_of(bee: Int, frame: Frame) -> Point {
  if session.bees_out.get(bee) is some(flower) {
    plot = frame.plots[Int(flower)]
    return circling(plot.at(0.5, 0.3), plot.width * 0.25, bee, frame.seconds)
  }

  door = hive_door(frame.sheet.area)
  circling(Point { ..door, y: door.y - 30.0 }, 78.0, bee, frame.seconds)
}
