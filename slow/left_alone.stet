// An hour of play with nothing touched, in the rain and under a shut awning. It takes a few
// minutes, so it's apart from the tests: `stet run slow/left_alone.stet`.
import ../site/src/rules/geometry { distance, point }
import ../site/src/rules/seams { Seam }
import ../site/src/rules/world { World }

const frames_a_second = 60

fn main() -> u8 {
  if stays("in the rain", Seam.all) and stays("under a shut awning", []) { 0 } else { 1 }
}

fn stays(name: Str, open_seams: [Seam]) -> Bool {
  var world = World(), farthest = 0.0
  for seam in open_seams { world.rain.toggle(seam) }
  for frame in 0..3600 * frames_a_second {
    world.advance(1.0 / F64(frames_a_second), none)
    farthest = max(farthest, distance(world.itch.center(), point(322, 450)))
    if farthest > 15.0 or world.itch.sparks.size != 360 {
      Console.print(
        "FAILED {name}: the pool was on its way after {frame / frames_a_second} seconds."
      )
      return false
    }
  }

  Console.print("Passed {name}: its middle stayed within {farthest.to_fixed(2)} units.")
  true
}
