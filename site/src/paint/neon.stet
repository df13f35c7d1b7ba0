// Colors, and the strokes that everything else is drawn with.
import browser
import math { tau }
import ../rules/geometry { Point }

pub type Pen = CanvasRenderingContext2D

pub data Color { red: F64, green: F64, blue: F64 }
pub Color is vector

pub const white = rgb(255, 255, 255)
pub const honey = rgb(255, 186, 64)
pub const pink = rgb(255, 46, 154)
pub const orange = rgb(255, 104, 16)
pub const green = rgb(52, 235, 128)
pub const blue = rgb(48, 156, 255)
pub const violet = rgb(150, 104, 255)
pub const night = rgb(9, 7, 22)

pub fn rgb(red: F64, green_part: F64, blue_part: F64) -> Color {
  Color { red, green: green_part, blue: blue_part }
}

pub fn Color.mix(self, other: Color, share: F64) -> Color { self + (other - self) * share }

pub fn Color.css(self, opacity: F64) -> Text {
  "rgb({@red.round()} {@green.round()} {@blue.round()} / {opacity.round_to(3)})"
}

pub fn trace(pen: Pen, line: [Point]) {
  for i, place in line {
    if i == 0 { pen.move_to(place.x, place.y) } else { pen.line_to(place.x, place.y) }
  }
}

pub fn trace_dot(pen: Pen, center: Point, radius: F64) {
  pen.move_to(center.x + radius, center.y)
  pen.arc(center.x, center.y, radius, 0, tau)
}

pub fn fill(pen: Pen, color: Color, opacity: F64) {
  pen.fill_style = color.css(opacity)
  pen.fill()
}

pub fn stroke(pen: Pen, color: Color, opacity: F64, width: F64) {
  pen.stroke_style = color.css(opacity)
  pen.line_width = width
  pen.stroke()
}

// Lights the current path as a glass tube, which is nearly white along its middle.
pub fn tube(pen: Pen, color: Color, width: F64, brightness: F64 = 1.0) {
  stroke(pen, color, 0.16 * brightness, width * 2.4)
  stroke(pen, color, brightness, width)
  stroke(pen, color.mix(white, 0.8), brightness, width * 0.42)
}

pub fn tubes(pen: Pen, lines: [List<Point>], color: Color, width: F64, brightness: F64 = 1.0) {
  pen.begin_path()
  for line in lines { trace(pen, line) }
  tube(pen, color, width, brightness: brightness)
}

// An oval of light that fades to nothing at its rim.
pub fn glow(pen: Pen, center: Point, radii: Point, color: Color, opacity: F64) {
  pen.save()
  pen.translate(center.x, center.y)
  pen.scale(radii.x, radii.y)
  light = pen.create_radial_gradient(0, 0, 0, 0, 0, 1)
  light.add_color_stop(0, color.css(opacity))
  light.add_color_stop(0.5, color.css(opacity * 0.35))
  light.add_color_stop(1, color.css(0))
  pen.fill_style = light
  pen.fill_rect(-1, -1, 2, 2)
  pen.restore()
}

// A number from 0 to 1 that looks random, but is the same in every frame.
pub fn scatter(index: Int, salt: F64) -> F64 {
  ((F64(index) * 12.9898 + salt * 78.233).sin() * 43758.5453).floor_mod(1.0)
}

// Begins a path of closed lines, and rounds off their corners.
pub fn trace_blobs(pen: Pen, lines: [List<Point>]) {
  pen.begin_path()
  for line in lines {
    start = line[line.size - 1].mix(line[0], 0.5)
    pen.move_to(start.x, start.y)
    for i, corner in line {
      end = corner.mix(line[(i + 1) % line.size], 0.5)
      pen.quadratic_curve_to(corner.x, corner.y, end.x, end.y)
    }

    pen.close_path()
  }
}

// Makes blobs look wet and round, with light along their upper left and shade along their lower
// right.
pub fn gloss(pen: Pen, lines: [List<Point>]) {
  pen.save()
  trace_blobs(pen, lines)
  pen.clip()
  pen.translate(-4, -6)
  trace_blobs(pen, lines)
  stroke(pen, night, 0.16, 12)
  pen.translate(8, 11)
  trace_blobs(pen, lines)
  stroke(pen, white, 0.45, 2.2)
  pen.restore()
}

// Adds a four-pointed star to the path.
pub fn trace_glint(pen: Pen, center: Point, radius: F64) {
  Point { x, y } = center
  pen.move_to(x, y - radius)
  pen.quadratic_curve_to(x, y, x + radius, y)
  pen.quadratic_curve_to(x, y, x, y + radius)
  pen.quadratic_curve_to(x, y, x - radius, y)
  pen.quadratic_curve_to(x, y, x, y - radius)
}

// This is nearly always 0, and now and then flares to 1. Each `luck` has its own rhythm.
pub fn twinkle(luck: F64, seconds: F64) -> F64 {
  max(0.0, (seconds * (1.5 + luck) + luck * 900.0).sin()).powi(24)
}
