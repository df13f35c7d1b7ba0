// How sparks pull and push on each other, so that together they move like quicksilver. This is
// Clavet's "double density" fluid: one pressure draws sparks to a resting density, and a second,
// which acts only up close, keeps them apart. Between them they give the pool its skin.
import ./bear
import ./geometry { Point, limited, ramp, stage_height, stage_width, zero }
import ./itch { Spark }

// The distance between the sparks of a pool at rest.
pub const spacing = 6.8

const reach = 22.0
const resting_density = 8.0
const stiffness = 110.0
const close_stiffness = 240.0
const strongest_cling = 380.0

// These two are rates for each second. Drag is what makes it all lazy.
const viscosity = 2.2
const drag = 3.2
const top_speed = 420.0

// A scratch stirs the itch until its pull has faded to this, which takes about half a minute.
const faintest_pull = 4.0

// The fur can hold an idle pool against this much pull. That's more than all its restlessness, but
// one that's poured into a corner still spreads out.
const fur_grip = 80.0

// What its surroundings do to a spark.
pub data Urge {
  // This is an acceleration.
  pull: Point,
  // This goes from 0, for a liquid, to 1, for a gas.
  looseness: F64,
  // How much of the pull is owed to warmth, running water or the claw.
  stirring: F64,
  // Whether it's stuck on balm, or lies in a dead end's pond.
  is_trapped: Bool,
}

// `nearness` is 1 for sparks that coincide, and 0 for those at the limit of their reach.
data Pair { first: Int, second: Int, direction: Point, nearness: F64 }

pub fn next_velocities(sparks: [Spark], urges: [Urge], seconds: F64) -> List<Point> {
  pairs = neighbors(sparks)
  var density = List.filled(sparks.size, 0.0), close_density = List.filled(sparks.size, 0.0)
  for Pair { first, second, nearness, .. } in pairs {
    density[first] += nearness * nearness
    density[second] += nearness * nearness
    close_density[first] += nearness * nearness * nearness
    close_density[second] += nearness * nearness * nearness
  }

  pressures = List.filled_by(sparks.size, i => pressure(density[i], urges[i].looseness))
  var pulls = List.filled_by(sparks.size, i => urges[i].pull + cushion(sparks[i].place))
  hold_idle_pool(edit pulls, urges, pairs)

  for Pair { first, second, direction, nearness } in pairs {
    crowding = close_stiffness * (close_density[first] + close_density[second]) * nearness
    closing_speed = (sparks[first].velocity - sparks[second].velocity).dot(direction)
    push = (pressures[first] + pressures[second] + crowding) / 2.0 + viscosity * closing_speed
    pulls[first] -= direction * (push * nearness)
    pulls[second] += direction * (push * nearness)
  }

  kept = (-drag * seconds).exp()
  List.filled_by(
    sparks.size,
    i => limited(sparks[i].velocity * kept + pulls[i] * seconds, top_speed),
  )
}

// The largest pool stays put while nothing disturbs it. Whatever the pulls on it add up to would
// make it creep, so that's taken off them, and the rest makes it shimmer. The pushes between its
// own sparks add up to nothing.
fn hold_idle_pool(edit pulls: List<Point>, urges: [Urge], pairs: [Pair]) {
  pool = largest_pool(urges.size, pairs)
  if pool.any(spark => urges[spark].stirring >= faintest_pull or urges[spark].is_trapped) { return }

  var average = zero
  for spark in pool { average += pulls[spark] / F64(pool.size) }
  grip = limited(average, fur_grip)
  for spark in pool { pulls[spark] -= grip }
}

// The most sparks that are all joined by chains of neighbors.
fn largest_pool(count: Int, pairs: [Pair]) -> List<Int> {
  var links = List.filled_by(count, spark => spark)
  for Pair { first, second, .. } in pairs {
    if links[first] == links[second] { continue }
    (one, other) = (leader(links, first), leader(links, second))
    for spark in [one, other, first, second] { links[spark] = min(one, other) }
  }

  var pools = List.filled(count, List<Int>())
  for spark in 0..count { pools[leader(links, spark)].push(spark) }
  pools.max_by(pool => pool.size) else []
}

// Each spark links to an earlier one in its pool, apart from the first, which links to itself.
fn leader(links: [Int], spark: Int) -> Int {
  var found = spark
  while links[found] != found { found = links[found] }
  found
}

fn pressure(density: F64, looseness: F64) -> F64 {
  max(
    stiffness * (density - resting_density * (1.0 - looseness)),
    -strongest_cling * (1.0 - looseness),
  )
}

// The outline pushes back before it's reached, so the itch slides along it and doesn't snag.
fn cushion(place: Point) -> Point {
  closeness = ramp(bear.depth.at(place), 17, 6)
  if closeness > 0.0 { bear.depth.slope(place) * (1800.0 * closeness) } else { zero }
}

const columns = (stage_width / reach).to_int_clamped(3, 100)
const rows = (stage_height / reach).to_int_clamped(3, 100)

// Each spark is compared with the earlier ones in the nine squares around it.
fn neighbors(sparks: [Spark]) -> List<Pair> {
  var squares = List.filled(columns * rows, List<Int>()), pairs = List<Pair>()
  for second, spark in sparks {
    column = (spark.place.x / reach).to_int_clamped(1, columns - 2)
    row = (spark.place.y / reach).to_int_clamped(1, rows - 2)
    for near in 0..9 {
      for first in squares[(row + near / 3 - 1) * columns + column + near % 3 - 1] {
        apart = spark.place - sparks[first].place
        if apart.length_squared() >= reach * reach { continue }
        gap = apart.length()
        direction = if gap > 0.0 { apart / gap } else { Point { x: 1, y: 0 } }
        pairs.push(Pair { first, second, direction, nearness: 1.0 - gap / reach })
      }
    }

    squares[row * columns + column].push(second)
  }

  pairs
}
