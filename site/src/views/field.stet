// The canvas with everything in the meadow that moves.
import browser
import page
import ../paint/patch { look_of, paint_patch }
import ../paint/pen { Area, fresh_sheet }
import ../rules/flowers { Flower }
import ../session

pub view Field(...canvas) {
  <canvas id="field" aria-hidden="true" on.mount={await animate(element)} ...></canvas>
}

fn animate(canvas: HTMLCanvasElement) {
  var looks = session.readings.map(look_of)
  var last_frame = await Window.next_frame()
  loop {
    now = await Window.next_frame()
    elapsed = (now - last_frame) / 1000.0
    last_frame = now
    sheet = fresh_sheet(canvas) else continue
    plots = measure_plots() else continue
    for i, reading in session.readings {
      looks[i].approach(look_of(reading), 1.0 - (-3.0 * elapsed).exp())
      paint_patch(sheet.pen, plots[i], reading.flower, looks[i], now / 1000.0)
    }
  }
}

// The style sheet lays the patches out, and the drawing follows their buttons.
fn measure_plots() -> List<Area>? {
  field = try page.rect("#field")
  var plots = List<Area>()
  for flower in Flower.all {
    page.Rect { x, y, width, height } = try page.rect("#{flower.name} .plot")
    plots.push(Area { x: x - field.x, y: y - field.y, width, height })
  }

  plots
}
