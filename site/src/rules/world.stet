// Everything on the stage that changes, and how one moment leads to the next.
import random
import ./bear
import ./geometry { Point, heading, limited, sunflower_seed, zero }
import ./itch { Itch, Spark }
import ./liquid { Urge }

pub const first_pool = 360

// In any longer step than this, the liquid would shake itself apart.
const longest_step = 0.02

pub type World { pub readonly itch: Itch, pub readonly seconds: F64 = 0.0, rng: random.Rng }

pub fn World.new() -> World {
  var itch = Itch(), rng = random.new(1)
  for index in 0..first_pool {
    place = bear.middle_of_back + sunflower_seed(index, liquid.spacing)
    itch.pour(Spark { place, eagerness: rng.float() })
  }

  World { itch, rng }
}

pub fn World.advance(edit self, seconds: F64) {
  claim @itch.poured == old @itch.poured

  steps = (seconds / longest_step).ceil().to_int_clamped(1, 100_000)
  for _ in 0..steps { @step(seconds / F64(steps)) }
}

fn World.step(edit self, seconds: F64) {
  @seconds += seconds
  center = @itch.center()
  urges = @itch.sparks.map(spark => @urge(spark, center))
  @itch.drift(liquid.next_velocities(@itch.sparks, urges, seconds), seconds)
}

fn World.urge(self, spark: Spark, center: Point) -> Urge {
  Urge { pull: restlessness(spark, center, @seconds) }
}

// An itch that's left alone never quite lies still, and its stray beads slowly find each other.
fn restlessness(spark: Spark, center: Point, seconds: F64) -> Point {
  Point { x, y } = spark.place
  sway = Point { x: (y * 0.04 + seconds * 1.3).sin(), y: (x * 0.045 - seconds * 1.1).sin() }
  sway * 34.0 + limited((center - spark.place) * 0.4, 26)
}
