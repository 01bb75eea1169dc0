// A canvas that holds still.
import browser
import ../paint/pen { Sheet, fresh_sheet }

// It asks to be painted when it appears, and whenever its size or its `subject` changes.
pub view Picture<T: Equal + Owned + Copy>(subject: T, on.paint: Sheet, ...canvas) {
  var surface: HTMLCanvasElement? = none
  var resizes = 0

  fn watch(element: HTMLCanvasElement) {
    @surface = element
    ResizeObserver(_ => @resizes += 1).observe(element)
  }

  task repaint {
    restart on subject, @resizes

    if @surface is some(surface) and fresh_sheet(surface) is some(sheet) { on.paint(sheet) }
  }

  <canvas on.mount={watch(element)} ...></canvas>
}
