import ./geometry { distance, point }
import ./hand { Tool }

const frame = 0.02

// Drags a tool through these places, at `speed` units a second.
fn World.drag(edit self, tool: Tool, places: [(F64, F64)], speed: F64) {
  points = places.map(((x, y)) => point(x, y))
  for i in 1..points.size {
    stroke = Stroke { tool, from: points[i - 1], to: points[i] }
    frames = (stroke.length() / speed / frame).to_int_clamped(1, 10_000)
    for index in 0..frames { @advance(frame, stroke.part(index, frames)) }
  }
}

fn World.sparks_near(self, x: F64, y: F64, radius: F64) -> Int {
  @itch.sparks.count(spark => distance(spark.place, point(x, y)) < radius)
}

test "an itch that's left alone stays in one pool on the back" {
  var world = World()
  world.advance(10, none)
  expect world.itch.sparks.size == 360
  expect world.itch.sparks.all(spark => distance(spark.place, bear.middle_of_back) < 90.0)
  expect 30.0 < world.itch.spread() < 50.0
}

test "the itch slips aside from a claw at any speed" {
  var world = World()
  world.drag(:claw, [(200.0, 450.0), (322.0, 450.0)], each(150.0, 9000.0))
  expect world.sparks_near(322, 450, 26) == 0 and world.itch.sparks.size == 360
}
