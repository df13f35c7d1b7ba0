// Points and curves on the stage, which is the box that holds the awning, the bear and the puddle.
import math { tau }
import vectors

pub const stage_width = 640.0
pub const stage_height = 1000.0

// A place or a velocity in the stage's units, with y pointing down.
pub type Point = vectors.Vec2<F64>

pub const zero = point(0, 0)

pub fn point(x: F64, y: F64) -> Point { Point { x, y } }

pub fn distance(a: Point, b: Point) -> F64 { (a - b).length() }

// The vector of length 1 that points at this angle.
pub fn heading(angle: F64) -> Point { point(angle.cos(), angle.sin()) }

pub fn limited(vector: Point, longest: F64) -> Point {
  length = vector.length()
  if length > longest { vector * (longest / length) } else { vector }
}

// Rises smoothly from 0 at `from` to 1 at `to`, whichever of them is larger.
pub fn ramp(value: F64, from: F64, to: F64) -> F64 {
  share = ((value - from) / (to - from)).clamp(0.0, 1.0)
  share * share * (3.0 - 2.0 * share)
}

// A sunflower's seeds cover a disc evenly, and each is farther out than the one before.
pub fn sunflower_seed(index: Int, spacing: F64) -> Point {
  golden_angle = 2.399963
  heading(F64(index) * golden_angle) * (0.525 * spacing * (F64(index) + 0.5).sqrt())
}

pub fn distance_to_segment(place: Point, from: Point, to: Point) -> F64 {
  along = to - from
  if along == zero { return distance(place, from) }
  share = ((place - from).dot(along) / along.length_squared()).clamp(0.0, 1.0)
  distance(place, from + along * share)
}

// A Catmull-Rom curve through the knots, as a line with `steps` pieces between each two.
pub fn curve(knots: [(F64, F64)], steps: Int = 4) -> List<Point> {
  points = knots.map(((x, y)) => point(x, y))
  last = points.size - 1
  var line = List<Point>()
  for i in 0..last {
    (a, b, c, d) = (points[max(i - 1, 0)], points[i], points[i + 1], points[min(i + 2, last)])
    bend = a * 2.0 - b * 5.0 + c * 4.0 - d
    twist = (b - c) * 3.0 + d - a
    for step in 0..steps {
      t = F64(step) / F64(steps)
      line.push(b + (c - a + (bend + twist * t) * t) * (t / 2.0))
    }
  }

  line.push(points[last])
  line
}

// An ellipse, as a line that ends where it began.
pub fn oval(center: Point, radii: Point, tilt: F64 = 0.0) -> List<Point> {
  List.filled_by(21, i => center + (heading(tau * F64(i) / 20.0) * radii).rotate(heading(tilt)))
}

// The points that come every `gap` along a line.
pub fn evenly_spaced(line: [Point], gap: F64) -> List<Point> {
  var points = List<Point>(), next = 0.0
  for i in 1..line.size {
    length = distance(line[i - 1], line[i])
    while next < length {
      points.push(line[i - 1].mix(line[i], next / length))
      next += gap
    }

    next -= length
  }

  points
}
