// Everything on the stage that changes, and how one moment leads to the next.
import random
import ./bear
import ./geometry { Point, heading, limited, ramp, sunflower_seed, zero }
import ./itch { Itch, Spark }
import ./liquid { Urge }
import ./hand { Stroke }

pub const first_pool = 360

// In any longer step than this, the liquid would shake itself apart.
const longest_step = 0.02

pub type World { pub readonly itch: Itch, pub readonly seconds: F64 = 0.0, rng: random.Rng }

pub fn World.new() -> World {
  var itch = Itch(), rng = random.new(1)
  for index in 0..first_pool {
    place = bear.middle_of_back + sunflower_seed(index, liquid.spacing)
    itch.pour(Spark { place, eagerness: rng.float() })
  }

  World { itch, rng }
}

// `stroke` is what the hand did in that time, or none if it was lifted.
pub fn World.advance(edit self, seconds: F64, stroke: Stroke?) {
  claim @itch.poured == old @itch.poured

  steps = (seconds / longest_step).ceil().to_int_clamped(1, 100_000)
  for index in 0..steps {
    @itch.lift_claw()
    if stroke is some(whole) { @use_tool(whole.part(index, steps)) }
    @step(seconds / F64(steps))
  }
}

fn World.use_tool(edit self, stroke: Stroke) {
  for piece in stroke.pieces() { @itch.dodge(piece.to) }
}

fn World.step(edit self, seconds: F64) {
  @seconds += seconds
  center = @itch.center()
  urges = @itch.sparks.map(spark => @urge(spark, center))
  @itch.drift(liquid.next_velocities(@itch.sparks, urges, seconds), seconds)
}

fn World.urge(self, spark: Spark, center: Point) -> Urge {
  Urge { pull: restlessness(spark, center, @seconds) + fright(spark, @itch.claw) }
}

// An itch that's left alone never quite lies still, and its stray beads slowly find each other.
fn restlessness(spark: Spark, center: Point, seconds: F64) -> Point {
  Point { x, y } = spark.place
  sway = Point { x: (y * 0.04 + seconds * 1.3).sin(), y: (x * 0.045 - seconds * 1.1).sin() }
  sway * 34.0 + limited((center - spark.place) * 0.4, 26)
}

// The itch feels the claw coming, and bulges away ahead of it.
fn fright(spark: Spark, claw: Point?) -> Point {
  away = spark.place - (claw else return zero)
  away.normalize_or_zero() * (2000.0 * ramp(away.length(), 50, 22))
}
