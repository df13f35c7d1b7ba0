// The itch, and the rules that it always keeps. Other files suggest where its sparks should go, but
// only this one can move, add or remove them.
import ./balm { Balm }
import ./bear
import ./geometry { Point, point, sunflower_seed, zero }
import ./runoff { Drop, Runoff }

part proofs/itch

// This leaves room for the talons, and for the liquid that's drawn around a spark.
pub const claw_radius = 32.0

// The most sparks that the bear has room for. The puddle has no limit.
pub const capacity = 800

// No spark drifts faster than this, across or down, so none can leap to the toe. The liquid's own
// top speed is lower.
const speed_limit = 450.0

// `eagerness` is from 0 to 1. Sparks differ in it, so that a pool strings out as it travels.
pub data Spark { place: Point, velocity: Point = zero, eagerness: F64 = 0.5 }

pub type Itch {
  // These are the sparks that are still in the bear.
  pub readonly sparks: List<Spark> = [],
  pub readonly runoff: Runoff = Runoff(),
  pub readonly poured: Int = 0,
  pub readonly claw: Point? = none,
}
  // Itch is neither made nor lost.
  claim @sparks.size + @runoff.sparks() == @poured
  // The claw never catches it.
  claim every spark in @sparks { not touches(@claw, spark.place) }
  // It stays inside the outline.
  claim every spark in @sparks { bear.holds(spark.place) }
  claim @sparks.size <= capacity
  // It leaves only from the toe. Whenever any goes, every spark that's elsewhere stays as it was.
  claim every method {
    @runoff.total() == old @runoff.total()
      or (@poured == old @poured and identical(off_the_toe(@sparks), off_the_toe(old @sparks)))
  }

pub spec fn Itch.has_spark_at(self, place: Point) -> Bool {
  any spark in @sparks { identical(spark.place, place) }
}

spec fn off_the_toe(sparks: [Spark]) -> [Spark] {
  sparks.filter(spark => not bear.is_at_toe(spark.place))
}

// How many sparks are too far from the toe to get there in this many short moves.
pub spec fn count_beyond(sparks: [Spark], moves: Int) -> Int {
  require 0 <= moves <= 100_000

  sparks.count(spark => is_beyond(spark.place, moves))
}

spec fn is_beyond(place: Point, moves: Int) -> Bool {
  require 0 <= moves <= 100_000

  bear.is_clear_of_toe(place, 15.0 + 10.0 * F64(moves))
}

spec fn is_a_short_move(from: Point, to: Point) -> Bool {
  (to.x - from.x).abs() < 9.5 and (to.y - from.y).abs() < 9.5
}

pub fn Itch.new() -> Itch { Itch {} }

pub fn touches(claw: Point?, place: Point) -> Bool {
  claim if claw is some(tip) { result == ((place - tip).length_squared() < 32.0 * 32.0) }

  tip = claw else return false
  across = place.x - tip.x
  down = place.y - tip.y
  across * across + down * down < claw_radius * claw_radius
}

fn is_free(claw: Point?, place: Point) -> Bool { bear.holds(place) and not touches(claw, place) }

// Adds a spark if there's room for it. This is the only way that itch is made.
pub fn Itch.pour(edit self, spark: Spark) {
  spec has_room = old @sparks.size < capacity and is_free(old @claw, spark.place)
  claim if has_room { @poured == old @poured + 1 } else { identical(self, old self) }

  if @sparks.size >= capacity or not is_free(@claw, spark.place) { return }
  @sparks.push(spark)
  @poured += 1
}

// Puts the claw down, and every spark that was under it slips aside.
pub fn Itch.dodge(edit self, claw: Point) {
  claim identical(@claw, some(claw)) and @sparks.size == old @sparks.size
  claim every i, spark in old @sparks { touches(claw, spark.place) or identical(@sparks[i], spark) }

  @sparks = @sparks.map(spark => dodged(spark, claw))
  @claw = claw
}

pub fn Itch.lift_claw(edit self) { @claw = none }

fn dodged(spark: Spark, claw: Point) -> Spark {
  if touches(claw, spark.place) {
    Spark { ..spark, place: way_out(spark.place, claw) }
  } else {
    spark
  }
}

// A spark slips straight out to the claw's rim if it can. If it's cornered against the outline, it
// squirts past to the nearest free place.
fn way_out(place: Point, claw: Point) -> Point {
  claim is_free(claw, result)

  rim = claw + (place - claw).normalize_or_zero() * (claw_radius + 0.5)
  if can_slip(place, rim, claw) { return rim }
  for index in 0..1000 {
    nearby = place + sunflower_seed(index, 4.0)
    if can_slip(place, nearby, claw) { return nearby }
  }

  // No nook of this bear is deep enough to get here, but the rule doesn't have to rest on that. One
  // claw can't cover both ends of the back.
  if claw.y > 500.0 { point(320, 400) } else { point(320, 600) }
}

// The nearest free place may be across the air, as the flank is from an arm.
fn can_slip(from: Point, to: Point, claw: Point) -> Bool {
  is_free(claw, to) and bear.is_in_sight(from, to, slack: 0)
}

// Moves each spark at its new velocity, unless that would take it somewhere that it can't be.
pub fn Itch.drift(edit self, velocities: [Point], seconds: F64, balm: Balm) {
  require velocities.size == @sparks.size
  claim @sparks.size == old @sparks.size

  claim if 0.0 <= seconds <= 0.021 {
    every i, spark in old @sparks { is_a_short_move(spark.place, @sparks[i].place) }
  }

  claim every moves: u16 {
    if 0.0 <= seconds <= 0.021 {
      count_beyond(@sparks, moves) >= count_beyond(old @sparks, Int(moves) + 1)
    }
  } by {
    none_leaps_to_the_toe(old @sparks, @sparks, moves)
  }

  // Balm holds a spark fast, whatever is pulling at it.
  claim every i, spark in old @sparks {
    if balm.holds(spark.place) { identical(@sparks[i].place, spark.place) }
  }

  @sparks =
    List.filled_by(@sparks.size, i => drifted(@sparks[i], velocities[i], seconds, @claw, balm))
}

fn drifted(spark: Spark, velocity: Point, seconds: F64, claw: Point?, balm: Balm) -> Spark {
  place = spark.place + velocity * seconds
  is_leap = not (velocity.x.abs() <= speed_limit and velocity.y.abs() <= speed_limit)
  if is_free(claw, place) and not is_leap and not balm.holds(spark.place) {
    Spark { ..spark, place, velocity }
  } else {
    Spark { ..spark, velocity: zero }
  }
}

// Rain has reached the toe, and washes the sparks that are there into the drop that hangs from it.
pub fn Itch.rinse_toe(edit self, balm: Balm) {
  claim @poured == old @poured
  claim identical(
    @sparks,
    (old @sparks).filter(spark => balm.holds(spark.place) or not bear.is_at_toe(spark.place)),
  )

  claim every moves: u16 {
    count_beyond(@sparks, moves) == count_beyond(old @sparks, moves)
  } by {
    rinsing_spares_the_rest(old @sparks, balm, moves)
  }

  proof rinsing_spares_the_rest(@sparks, balm, 0)
  before = @sparks.size
  @sparks.retain(spark => balm.holds(spark.place) or not bear.is_at_toe(spark.place))
  @runoff.gather(Drop { sparks: before - @sparks.size, has_rain: true })
}

pub fn Itch.drip(edit self) { @runoff.drip() }

// The middle of the itch that's in the bear.
pub fn Itch.center(self) -> Point {
  var total = zero
  for spark in @sparks { total += spark.place }
  if @sparks.is_empty() { bear.middle_of_back } else { total / F64(@sparks.size) }
}

// How far the average spark is from that middle.
pub fn Itch.spread(self) -> F64 {
  center = @center()
  @sparks.sum(spark => (spark.place - center).length()) / F64(max(1, @sparks.size))
}
