// Where each spark wants to go, given the warmth, the water and the claw. liquid.stet adds how the
// sparks pull on each other, and itch.stet decides whether they may move.
import ./balm { Balm, sticky_thickness }
import ./course { away_from }
import ./geometry { Point, distance, limited, point, ramp, zero }
import ./itch { Itch, Spark }
import ./liquid { Urge }
import ./rain { Current, Rain }
import ./warmth { Warmth }

// There's one for each spark, in their order. `time` is how many seconds the game has lasted.
pub fn urges_of(itch: Itch, warmth: Warmth, balm: Balm, rain: Rain, time: F64) -> List<Urge> {
  center = itch.center()
  itch.sparks.map(spark => {
    depth_in_pond = rain.depth_in_dead_end(spark.place)
    idle_wish = match depth_in_pond {
      some(depth) => sinking(depth)
      none => restlessness(spark, center, time)
    }

    // Once the rain has hold of a spark, it forgets about warmth. It also clings less, so the pool
    // is teased away a little at a time.
    warm = warmth.effect_on(spark, time)
    current = rain.current_at(spark.place)
    wish = (warm.pull + idle_wish).mix(carried(spark, current, balm), current.grip)
    pull = wary(wish, spark, itch.claw)
    Urge {
      pull,
      looseness: warm.looseness + (0.55 - warm.looseness) * current.grip,
      stirring: distance(pull, idle_wish),
      is_trapped: depth_in_pond is not none or balm.holds(spark.place),
    }
  })
}

// A rivulet draws a spark up to its own speed.
fn carried(spark: Spark, current: Current, balm: Balm) -> Point {
  rebound = if current.grip > 0.0 { backwash(spark.place, balm) } else { zero }
  (current.velocity - spark.velocity) * 7.0 + rebound
}

// Water rebounds from a bank, and that keeps most of the itch that it carries from sticking.
fn backwash(place: Point, bank: Balm) -> Point {
  is_beside = 0.0 < bank.thickness.at(place) <= sticky_thickness
  if is_beside { away_from(place, near => bank.holds(near)) * 700.0 } else { zero }
}

// In a dead end the itch settles just under the surface, so gently that warmth can lure it out.
fn sinking(depth: F64) -> Point { point(0, 90.0 * ramp(depth, 18, 6)) }

// An itch that's left alone shimmers, and its stray beads slowly find the rest.
fn restlessness(spark: Spark, center: Point, time: F64) -> Point {
  Point { x, y } = spark.place
  sway = Point { x: (y * 0.04 + time * 1.3).sin(), y: (x * 0.045 - time * 1.1).sin() }
  sway * 34.0 + limited((center - spark.place) * 0.4, 26)
}

// The itch feels the claw coming and bulges away, and forgets what it wanted until the claw has
// gone.
fn wary(wish: Point, spark: Spark, claw: Point?) -> Point {
  away = spark.place - (claw else return wish)
  gap = away.length()
  wish * ramp(gap, 40, 84) + away.normalize_or_zero() * (2000.0 * ramp(gap, 56, 28))
}
