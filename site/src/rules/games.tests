// Steps and questions for the tests that play whole games. Places are in the stage's units.
import ./geometry { Point, distance, point }
import ./hand { Stroke, Tool }
import ./seams { Seam, partings }
import ./world { World }

pub const frame = 1.0 / 60.0

// A drag takes so many seconds from each place to the next, or goes at so many units a second.
pub type Pace = seconds(F64) | speed(F64)

// Begins a press, and drags the tool through these places a frame at a time.
pub fn drag(edit world: World, tool: Tool, places: [(F64, F64)], pace: Pace) {
  points = places.map(((x, y)) => point(x, y))
  world.begin_press()
  for i in 1..points.size {
    stroke = Stroke { tool, from: points[i - 1], to: points[i] }
    seconds = match pace {
      :seconds(given) => given
      :speed(speed) => stroke.length() / speed
    }

    frames = (seconds / frame).round().to_int_clamped(1, 10_000)
    for index in 0..frames {
      world.advance(seconds / F64(frames), stroke.part(index, frames))
    }
  }
}

// Begins a press, and keeps the tool still.
pub fn press(edit world: World, tool: Tool, x: F64, y: F64, seconds: F64) {
  drag(edit world, tool, [(x, y), (x, y)], :seconds(seconds))
}

// Scrubs the middle of the back with the claw, there and back in each quarter of a second.
pub fn scrub(edit world: World, seconds: F64) {
  for _ in 0..(seconds / 0.25).round().to_int_clamped(1, 1000) {
    drag(edit world, :claw, [(230.0, 420.0), (410.0, 500.0), (230.0, 420.0)], :seconds(0.125))
  }
}

// A stroke that doesn't move, for a test that plays a frame of its own and begins no press.
pub fn still(tool: Tool, x: F64, y: F64) -> Stroke {
  Stroke { tool, from: point(x, y), to: point(x, y) }
}

pub fn spark_places(world: World) -> List<Point> { world.itch.sparks.map(spark => spark.place) }

pub fn sparks_near(world: World, x: F64, y: F64, radius: F64) -> Int {
  world.itch.sparks.count(spark => distance(spark.place, point(x, y)) < radius)
}

// Everywhere that a seam's rivulet is running.
pub fn running(world: World, seam: Seam) -> List<Point> {
  rivulet = world.rain.rivulets[Int(seam)]
  var places = List<Point>()
  for node, place in rivulet.course.nodes {
    if rivulet.flow(node) > 0.0 { places.push(place) }
  }

  places
}

pub fn wet_places(world: World) -> List<Point> {
  world.rain.rivulets.flat_map(
    rivulet => running(world, rivulet.seam) + rivulet.beads.map(bead => bead.place)
  )
}

// Whether there's water within a rivulet's width of a place.
pub fn is_wet(world: World, x: F64, y: F64) -> Bool {
  wet_places(world).any(place => distance(place, point(x, y)) < 12.0)
}

pub fn has_pond(world: World, x: F64, y: F64) -> Bool {
  world.rain.ponds().any(pond => pond.covers(point(x, y)))
}

pub fn runs_down_its_parting(world: World, seam: Seam) -> Bool {
  running(world, seam) == partings[Int(seam)] and world.rain.reaches_toe()
}
