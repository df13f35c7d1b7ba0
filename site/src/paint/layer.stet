// A canvas that shows a box of the stage, and is drawn on in the stage's units.
import browser
import ../rules/geometry { Point }
import ./neon { Pen }

pub data Layer { canvas: HTMLCanvasElement, pen: Pen, corner: Point, size: Point }

// `sharpness` is how many pixels it has for each unit.
pub fn Layer.new(canvas: HTMLCanvasElement, corner: Point, size: Point, sharpness: F64) -> Layer {
  canvas.width = (size.x * sharpness).round().to_int_clamped(1, 8192)
  canvas.height = (size.y * sharpness).round().to_int_clamped(1, 8192)
  pen = canvas.get_context("2d") else panic("this browser can't draw on a canvas")
  pen.scale(F64(canvas.width) / size.x, F64(canvas.height) / size.y)
  pen.translate(-corner.x, -corner.y)
  pen.line_cap = :round
  pen.line_join = :round
  Layer { canvas, pen, corner, size }
}

pub fn Layer.offscreen(corner: Point, size: Point, sharpness: F64) -> Layer {
  Layer(document.create_element("canvas"), corner, size, sharpness)
}

// When the GPU is reset, the browser takes a canvas away, and then gives it back blank, with a pen
// that has lost all that `new` set.
pub fn Layer.is_wiped(self) -> Bool { @pen.line_cap != :round }

pub fn Layer.clear(self) { @pen.clear_rect(@corner.x, @corner.y, @size.x, @size.y) }

pub fn Layer.draw_on(self, pen: Pen) {
  pen.draw_image(@canvas, @corner.x, @corner.y, @size.x, @size.y)
}

// Draws one level band of it, shifted sideways.
pub fn Layer.draw_strip_on(self, pen: Pen, top: F64, height: F64, shift: F64) {
  sharpness = F64(@canvas.height) / @size.y
  (source_top, source_height) = ((top - @corner.y) * sharpness, height * sharpness)
  left = @corner.x + shift
  pen.draw_image(@canvas, 0, source_top, @canvas.width, source_height, left, top, @size.x, height)
}
