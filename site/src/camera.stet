// Where the stage sits in the window.
import ./rules/geometry { Point, point, stage_height, stage_width }

// In a window that's at least this wide for its height, style.css puts the title and the controls
// beside the stage. In any other, they take these many pixels above and below it.
const wide_shape = 1.25
const title_height = 56.0
const controls_height = 132.0

// style.css ends the bear's speech here on the stage, and lets it be at least this many pixels
// wide.
const speech_right = 121.0
const speech_width = 72.0

// `size` and `origin` are in CSS pixels, and `scale` is how many of those make a unit of the stage.
pub data Camera { size: Point, origin: Point, scale: F64 }

pub fn Camera.new(width: F64, height: F64) -> Camera {
  (above, below) = if width >= height * wide_shape {
    (0.0, 0.0)
  } else {
    (title_height, controls_height)
  }

  room = height - above - below
  scale = max(0.05, min(width / stage_width, room / stage_height))
  origin = point((width - stage_width * scale) / 2.0, above + (room - stage_height * scale) / 2.0)
  Camera { size: point(width, height), origin, scale }
}

pub fn Camera.to_stage(self, pixel: Point) -> Point { (pixel - @origin) / @scale }

// The top left and bottom right corners of the window, in the stage's units.
pub fn Camera.corners(self) -> (Point, Point) { (@to_stage(point(0, 0)), @to_stage(@size)) }

// In a small window, the speech has to reach this far across the stage to be legible.
pub fn Camera.speech_left(self) -> F64 { speech_right - speech_width / @scale }

expect Camera(1280, 500).to_stage(point(640, 250)) == point(320, 500)
expect Camera(320, 888).corners() == (point(0, -312), point(640, 1464))
