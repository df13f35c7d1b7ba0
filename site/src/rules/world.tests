import ./geometry { distance, point }
import ./hand { Tool }

const frame = 0.02

// Drags a tool through these places, at `speed` units a second.
fn World.drag(edit self, tool: Tool, places: [(F64, F64)], speed: F64) {
  points = places.map(((x, y)) => point(x, y))
  for i in 1..points.size {
    stroke = Stroke { tool, from: points[i - 1], to: points[i] }
    frames = (stroke.length() / speed / frame).to_int_clamped(1, 10_000)
    for index in 0..frames { @advance(frame, stroke.part(index, frames)) }
  }
}

fn World.sparks_near(self, x: F64, y: F64, radius: F64) -> Int {
  @itch.sparks.count(spark => distance(spark.place, point(x, y)) < radius)
}

test "an itch that's left alone stays in one pool on the back" {
  var world = World()
  world.advance(10, none)
  expect world.itch.sparks.size == 360
  expect world.itch.sparks.all(spark => distance(spark.place, bear.middle_of_back) < 90.0)
  expect 30.0 < world.itch.spread() < 50.0
}

test "the itch slips aside from a claw at any speed" {
  var world = World()
  world.drag(:claw, [(200.0, 450.0), (322.0, 450.0)], each(150.0, 9000.0))
  expect world.sparks_near(322, 450, 26) == 0 and world.itch.sparks.size == 360
}

test "once the claw has gone, the itch creeps back to the scratch and spreads along it" {
  var world = World()
  world.drag(:claw, [(322.0, 330.0), (322.0, 640.0)], 600)
  expect world.sparks_near(322, 450, 20) == 0
  world.advance(3, none)
  heights = world.itch.sparks.map(spark => spark.place.y).sorted()
  expect world.itch.sparks.count(spark => (spark.place.x - 322.0).abs() < 40.0) > 320
  expect heights[350] - heights[10] > 200.0
}

test "a slow stroke leads the itch round a corner to its end" {
  var world = World()
  world.drag(:claw, [(322.0, 520.0), (322.0, 620.0), (220.0, 660.0)], each(60.0, 200.0))
  world.advance(9, none)
  expect world.sparks_near(220, 660, 100) > 320
}

// Four seconds of scrubbing, all of it in the middle of the back.
fn World.scrub(edit self) {
  for _ in 0..16 {
    @drag(:claw, [(230.0, 420.0), (410.0, 500.0), (230.0, 420.0)], 1600)
  }
}

test "frantic scrubbing gives the itch the run of the whole bear" {
  var world = World()
  world.scrub()
  world.advance(3, none)
  for (x, y) in [(320.0, 230.0), (110.0, 500.0), (530.0, 500.0), (220.0, 800.0), (480.0, 760.0)] {
    expect world.sparks_near(x, y, 70) > 0
  }

  expect world.itch.spread() > 160.0 and world.itch.sparks.size == 360
}

fn World.places(self) -> List<Point> { @itch.sparks.map(spark => spark.place) }

fn World.hold(edit self, tool: Tool, place: Point, seconds: F64) {
  @advance(seconds, Stroke { tool, from: place, to: place })
}

fn World.cover_the_pool(edit self) {
  for y in [400.0, 450.0, 500.0] { @drag(:balm, [(255.0, y), (390.0, y)], 400) }
}

test "balm holds the itch against a trail, until a scratch melts it all loose" {
  var world = World()
  world.cover_the_pool()
  held = world.places()
  world.drag(:claw, [(322.0, 590.0), (322.0, 660.0)], 100)
  world.advance(4, none)
  expect world.places() == held

  world.drag(:claw, [(322.0, 545.0), (322.0, 660.0)], 100)
  world.advance(9, none)
  expect not held.any(place => world.balm.holds(place))
  expect world.sparks_near(322, 660, 110) > 320
}

test "a fever melts balm that the claw never came near" {
  var world = World()
  world.hold(:balm, point(220, 780), 0.2)
  expect world.balm.holds(point(220, 780))
  world.scrub()
  expect not world.balm.holds(point(220, 780))
}

test "rain alone doesn't reach the itch" {
  var world = World()
  for seam in rain.Seam.all { world.rain.toggle(seam) }
  world.advance(20, none)
  expect world.itch.sparks.size == 360
}

test "an itch that's lured into a rivulet all ends up in the puddle" {
  (seam, from, to) = each(
    (rain.Seam.left, 250.0, 196.0),
    (rain.Seam.middle, 395.0, 448.0),
    (rain.Seam.right, 395.0, 448.0),
  )
  var world = World()
  world.rain.toggle(seam)
  world.drag(:claw, [(from, 450.0), (to, 460.0)], 80)
  world.advance(25, none)
  expect world.itch.runoff.puddle == 360
}

test "balm in a rivulet dams the itch" {
  var world = World()
  world.hold(:balm, point(498, 795), 0.5)
  world.rain.toggle(:left)
  world.drag(:claw, [(250.0, 450.0), (196.0, 460.0)], 80)
  world.advance(20, none)
  expect world.itch.sparks.size == 360 and world.sparks_near(470, 740, 130) > 300
}
