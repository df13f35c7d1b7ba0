// How the bear is standing. The itch flows in a bear that never moves, and all that's on the bear
// is bent by the same pose as it's drawn, so nothing can spill when its shoulders sink.
import ./geometry { Point, point, ramp }
import ./world { World, first_pool }

// `slump` is 0 with the first pool of itch, 1 with none, and below 0 with more.
pub data Pose { slump: F64 = 0.0, breath: F64 = 0.0, lean: F64 = 0.0, wiggle: F64 = 0.0 }

// With `is_still`, it doesn't fidget, for someone who has asked for less motion.
pub fn Pose.follow(edit self, world: World, seconds: F64, is_still: Bool) {
  relief = max(-0.3, 1.0 - F64(world.itch.sparks.size) / F64(first_pool))
  slump = @slump + (relief - @slump) * min(1.0, seconds * 1.5)
  unrest = (1.0 - slump) * 3.0 + world.warmth.fever() * 7.0
  time = if is_still { 0.0 } else { world.seconds }
  self = Pose {
    slump,
    breath: (time * 1.4).sin(),
    lean: unrest * (time * 1.9).sin(),
    wiggle: unrest * (time * 7.0).sin()
      * max(world.warmth.fever(), ramp((time * 0.9).sin(), 0.7, 1)),
  }
}

// The feet stay planted, and the shoulders sink further than the head.
fn Pose.shift(self, place: Point) -> Point {
  upper = ramp(place.y, 720, 340)
  hips = ramp(place.y, 730, 620) * (1.0 - upper)
  aside = place.x - 320.0
  arms = ramp(aside.abs(), 60, 170) * ramp(place.y, 240, 350) * ramp(place.y, 730, 520)
  sink = @slump * (26.0 * upper + 28.0 * arms) + @breath * 2.0 * upper
  point(@lean * upper + @wiggle * hips - aside * 0.04 * @slump * arms, sink)
}

pub fn Pose.bend(self, place: Point) -> Point { place + @shift(place) }

pub fn Pose.bend_line(self, line: [Point]) -> List<Point> { line.map(place => @bend(place)) }

pub fn Pose.bend_lines(self, lines: [List<Point>]) -> List<List<Point>> {
  lines.map(line => @bend_line(line))
}

// The place on the unmoving bear that's drawn at `shown`. Each guess is closer than the last.
pub fn Pose.unbend(self, shown: Point) -> Point {
  var guess = shown
  for _ in 0..12 { guess += (shown - @bend(guess)) * 0.8 }
  guess
}
