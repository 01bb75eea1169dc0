// Shapes and colors that all the drawings use.
import browser
import math { tau }
import ../rules/flowers { Color }

pub type Pen = CanvasRenderingContext2D

pub data Point { x: F64, y: F64 }
pub data Area { x: F64 = 0.0, y: F64 = 0.0, width: F64, height: F64 }

pub const ink = "#3b2a17"
pub const faint_ink = "#77654c"
pub const paper = "#fffaee"

// The point that's a fraction of the way across the area, and a fraction of the way down it.
pub fn Area.at(self, across: F64, down: F64) -> Point {
  Point { x: @x + @width * across, y: @y + @height * down }
}

// A blank canvas, whose pen works in CSS pixels.
pub data Sheet { pen: Pen, area: Area }

// Wipes a canvas, and gives it as many pixels as it covers on the screen.
pub fn fresh_sheet(canvas: HTMLCanvasElement) -> Sheet? {
  area = Area { width: F64(canvas.client_width), height: F64(canvas.client_height) }
  if area.width == 0.0 or area.height == 0.0 { return none }

  density = window.device_pixel_ratio
  width = (area.width * density).round().to_int_clamped(1, 8192)
  height = (area.height * density).round().to_int_clamped(1, 8192)
  if canvas.width != width { canvas.width = width }
  if canvas.height != height { canvas.height = height }

  pen = try canvas.get_context("2d")
  pen.set_transform(F64(width) / area.width, 0, 0, F64(height) / area.height, 0, 0)
  pen.clear_rect(0, 0, area.width, area.height)
  pen.line_cap = :round
  pen.line_join = :round
  Sheet { pen, area }
}

// Draws with the origin moved to `at`, and then puts the pen back as it was.
pub fn placed(pen: Pen, at: Point, scale: F64, draw: fn()) {
  pen.save()
  pen.translate(at.x, at.y)
  pen.scale(scale, scale)
  draw()
  pen.restore()
}

pub fn disc(pen: Pen, x: F64, y: F64, radius: F64, color: Str) {
  oval(pen, x, y, radius, radius, color)
}

pub fn oval(pen: Pen, x: F64, y: F64, across: F64, down: F64, color: Str, tilt: F64 = 0.0) {
  pen.fill_style = color
  pen.begin_path()
  pen.ellipse(x, y, across, down, tilt, 0, tau)
  pen.fill()
}

pub fn slab(pen: Pen, x: F64, y: F64, width: F64, height: F64, radius: F64, color: Str) {
  pen.fill_style = color
  pen.begin_path()
  pen.round_rect(x, y, width, height, radius)
  pen.fill()
}

pub fn line(pen: Pen, x1: F64, y1: F64, x2: F64, y2: F64, color: Str, width: F64 = 1.0) {
  pen.begin_path()
  pen.move_to(x1, y1)
  pen.line_to(x2, y2)
  outline(pen, color, width)
}

// Strokes the current path.
pub fn outline(pen: Pen, color: Str, width: F64) {
  pen.stroke_style = color
  pen.line_width = width
  pen.stroke()
}

// An oval that fades away toward its edge.
pub fn glow(pen: Pen, at: Point, across: F64, down: F64, color: Color, opacity: F64) {
  placed(pen, at, 1.0, () => {
    pen.scale(across, down)
    fade = pen.create_radial_gradient(0, 0, 0, 0, 0, 1)
    fade.add_color_stop(0.0, css(color, opacity))
    fade.add_color_stop(0.5, css(color, opacity * 0.75))
    fade.add_color_stop(1.0, css(color, 0.0))
    pen.fill_style = fade
    pen.fill_rect(-1, -1, 2, 2)
  })
}

pub fn css(color: Color, opacity: F64 = 1.0) -> Text {
  "rgb({color.red} {color.green} {color.blue} / {opacity.to_fixed(3)})"
}

pub fn between(from: F64, to: F64, fraction: F64) -> F64 { from + (to - from) * fraction }
