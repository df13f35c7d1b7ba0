// Everything on the stage that changes, and how one moment leads to the next.
import math { tau }
import random
import ./balm { Balm, sticky_thickness }
import ./bear
import ./geometry { Point, distance, heading, point, sunflower_seed }
import ./hand { Hand, Stroke, Tool }
import ./itch { Itch, Spark, count_beyond }
import ./liquid
import ./rain { Rain }
import ./runoff { Drop }
import ./smears { Smears }
import ./urges { urges_of }
import ./warmth { Warmth }

part promises

pub const first_pool = 360

// In any longer step than this, the liquid would shake itself apart.
const longest_step = 0.02

// The seconds from one drip off the toe to the next.
const drip_time = 0.55

// This is in sparks a second.
const pouring_rate = 150.0

pub type World {
  pub readonly itch: Itch,
  pub readonly warmth: Warmth = Warmth(),
  pub readonly balm: Balm = Balm(),
  smears: Smears = Smears(),
  pub rain: Rain = Rain(),
  // From 0 to 1, this is how far it is from one drip off the toe to the next.
  pub readonly drip_phase: F64 = 0.0,
  // The drops whose ripples still show, latest first. Their sparks are already in the puddle.
  pub readonly landed: List<Drop> = [],
  pub readonly seconds: F64 = 0.0,
  // Whether the jar has poured anything since it was tipped. It's tipped afresh by a new press, and
  // also when it's picked up again in the middle of one.
  has_jar_poured: Bool = false,
  rng: random.Rng,
}
  claim 0.0 <= @drip_phase < 1.0
  // These two hold of anything that the page can call.
  claim every pub method { keeps_all_itch(@itch, old @itch) }
  claim every pub method { thickens_only_in_smear(@balm, old @balm, @smears) }
  // Only heat or the claw frees a spark, and they work only in a frame, which has its own claims.
  claim every pub method except [advance] {
    every spark in old @itch.sparks {
      if old @balm.holds(spark.place) {
        @itch.has_spark_at(spark.place) and @balm.holds(spark.place)
      }
    }
  }

pub fn World.new() -> World {
  var itch = Itch(), rng = random.new(1)
  for index in 0..first_pool {
    place = bear.middle_of_back + sunflower_seed(index, liquid.spacing)
    itch.pour(Spark { place, eagerness: rng.float() })
  }

  World { itch, rng }
}

// `stroke` is what the hand did in that time, or none if it was lifted.
pub fn World.advance(edit self, seconds: F64, stroke: Stroke?) {
  require 0.0 <= seconds <= 60.0

  // promises.stet spells out the conditions that are named here.
  claim @follows(old self, stroke) and @has_claw_of(stroke)

  // No frame ends with water running on sticky balm.
  claim @rain.is_off(@balm)

  // Nothing is left in the air, since the toe drips at least once in 0.6 seconds.
  claim @keeps_dripping(old self, seconds / 0.6 - 1e-9)

  // A claw can push a spark further than it could drift.
  claim is_using(stroke, :claw) or @keeps_far_sparks(old self, done: steps_in(seconds), left: 0)

  // Nothing leaves a bear whose toe is dry, whatever the hand does.
  claim before Itch.rinse_toe { last Rain.reaches_toe returned true }

  // Nothing is pushed, cut or scratched unless the claw is pressed.
  claim before Itch.dodge { is_using(stroke, :claw) }
  claim before Balm.cut { is_using(stroke, :claw) }
  claim before Warmth.scratch { is_using(stroke, :claw) }

  // The jar can be put down without ending the press, so `begin_press` wouldn't hear of it.
  if stroke is not some(Stroke { tool: :jar, .. }) { @has_jar_poured = false }

  steps = steps_in(seconds)
  step_time = seconds / F64(steps)
  for index in 0..steps {
    invariant @follows(old self, stroke)
    invariant keeps_all_itch(@itch, old @itch) and thickens_only_in_smear(@balm, old @balm, @smears)
    invariant index < steps or (@has_claw_of(stroke) and @rain.is_off(@balm))
    invariant @keeps_dripping(old self, F64(index) * (step_time / 0.6 - 1e-13))
    invariant is_using(stroke, :claw) or @keeps_far_sparks(old self, index, steps - index)

    @itch.lift_claw()
    if stroke is some(whole) { @use_tool(whole.part(index, steps), step_time) }
    @step(step_time)
  }
}

// Strokes don't show where one press ends and the next begins, since no frame may come between.
pub fn World.begin_press(edit self) {
  claim identical(self, World { ..old self, smears: @smears, has_jar_poured: false })
  claim identical(@smears.older, old @smears.older) and not @smears.has_press_laid()
  claim identical(@smears.older_thickness(@balm), @balm.thickness)

  @smears.begin_press()

  // If no frame came between two taps of the jar, `advance` never saw it put down.
  @has_jar_poured = false
}

// A smear is being drawn until its press ends, even if the hand has picked up another tool.
pub fn World.can_undo(self, hand: Hand) -> Bool {
  claim hand.is_down or result == (@smears.older is not none)

  is_drawing = hand.is_down and (hand.tool == :balm or @smears.has_press_laid())
  @smears.older is not none and not is_drawing
}

pub fn World.undo(edit self, hand: Hand) {
  // It leaves the itch, the warmth and the rain alone, and there's no second step.
  claim identical(self, World { ..old self, balm: @balm, smears: @smears })
  claim not @can_undo(hand) and (old @can_undo(hand) or identical(self, old self))
  claim if hand.is_down and hand.tool == :balm { identical(self, old self) }

  // The smear goes, except where it's holding a spark, and what's left of the older balm stays.
  claim if old @can_undo(hand) and old @smears.older is some(older) {
    older.is_uncovered(@balm, old @balm, @itch.sparks)
  }

  // It never brings any balm back, takes older balm that's sticky, or sets any melting.
  claim (old @balm).has_all_of(@balm) and (old @balm.is_melting() or not @balm.is_melting())
  claim if old @can_undo(hand) and old @smears.older is some(older) {
    every corner, now in @balm.thickness.values {
      left = min(older.thickness.values[corner], (old @balm).thickness.values[corner])
      left <= sticky_thickness or now >= left
    }
  }

  if @can_undo(hand) { @smears.undo(edit @balm, @itch.sparks) }
}

fn steps_in(seconds: F64) -> Int { (seconds / longest_step).ceil().to_int_clamped(1, 3000) }

fn World.use_tool(edit self, stroke: Stroke, seconds: F64) {
  claim @follows(old self, stroke) and thickens_only_in_smear(@balm, old @balm, @smears)

  // Only the claw moves a spark, warms the bear, takes balm away or sets it melting.
  claim if stroke.tool == :claw {
    @has_claw_of(stroke)
  } else {
    @itch.sparks.size >= old @itch.sparks.size
      and identical(@itch.sparks[..old @itch.sparks.size], old @itch.sparks[..])
      and (every left: u16 { @keeps_far_sparks(old self, done: 0, left: left) })
      and identical(@itch.claw, old @itch.claw)
      and identical(@warmth, old @warmth)
      and @balm.has_all_of(old @balm)
      and (old @balm.is_melting() or not @balm.is_melting())
  }

  // A press that has become a smear stays one.
  claim if old @smears.has_press_laid() { @smears.has_press_laid() }

  // No tool takes itch off the bear, or touches the drips or the rain.
  claim identical(@itch.runoff, old @itch.runoff) and identical(@drip_phase, old @drip_phase)
  claim identical(@rain, old @rain)

  match stroke.tool {
    :claw => @scratch(stroke, seconds)
    :balm => @smear(stroke, seconds)
    :jar => @pour(stroke, seconds)
  }
}

fn World.scratch(edit self, stroke: Stroke, seconds: F64) {
  claim @keeps_held_sparks(old self) and (old @balm).has_all_of(@balm)

  @warmth.scratch(stroke, seconds)
  for piece in stroke.pieces() {
    @balm.cut(piece.to)
    @itch.dodge(piece.to)
  }
}

fn World.smear(edit self, stroke: Stroke, seconds: F64) {
  claim @smears.follows(old @smears, old @balm)

  places = stroke.pieces().map(piece => piece.to)
  @smears.lay(edit @balm, places, seconds / F64(places.size))
}

// No spark is poured on top of another, since on balm they'd pile up out of sight. A press keeps
// trying for its first spark, starting right under the jar, so that even a tap pours one.
fn World.pour(edit self, stroke: Stroke, seconds: F64) {
  due = (pouring_rate * seconds + @rng.float()).floor().to_int_clamped(0, 10)
  poured_before = @itch.poured
  for attempt in 0..40 {
    if attempt >= due and @has_jar_poured { break }
    reach = if attempt == 0 and not @has_jar_poured { 0.0 } else { 12.0 }
    splash = heading(tau * @rng.float()) * (reach * @rng.float().sqrt())
    place = stroke.from.mix(stroke.to, @rng.float()) + splash
    if @itch.sparks.any(spark => distance(spark.place, place) < 2.5) { continue }
    @itch.pour(Spark { place, velocity: point(0, 90), eagerness: @rng.float() })
    if @itch.poured > poured_before { @has_jar_poured = true }
  }
}

fn World.step(edit self, seconds: F64) {
  proved require 0.0 <= seconds <= 0.021

  // These are one step's share of what `advance` claims.
  claim @follows(old self, none) and keeps_all_itch(@itch, old @itch) and @rain.is_off(@balm)
  claim @keeps_dripping(old self, seconds / 0.6 - 1e-14)
  claim every left: u16 { @keeps_far_sparks(old self, done: 1, left: left) }

  // It doesn't move the claw or add any balm, and a cool bear's balm stays exactly as it is.
  claim identical(@itch.claw, old @itch.claw) and (old @balm).has_all_of(@balm)
  claim if old @is_cool() { identical(@balm, old @balm) }

  // Nothing leaves a bear whose toe is dry.
  claim @rain.reaches_toe() or @itch.sparks.size == old @itch.sparks.size

  // On a warm bear too, balm goes only by melting, and only where the heat or a thaw has got to.
  claim every corner in 0..@balm.thaw.values.size {
    @balm.has_melted_fairly(old @balm, @warmth, corner)
  }

  // Neither warmth nor rain can shift a spark from balm that hasn't melted.
  claim every held in old @itch.sparks {
    if @balm.holds(held.place) { @itch.has_spark_at(held.place) }
  }

  @seconds += seconds
  if @itch.claw is none { @warmth.lift_claw() }
  @warmth.cool(seconds)
  @balm.melt(@warmth, seconds)
  @rain.trickle(seconds, @balm, is_boiling: @warmth.is_frantic())

  urges = urges_of(@itch, @warmth, @balm, @rain, @seconds)
  @itch.drift(liquid.next_velocities(@itch.sparks, urges, seconds), seconds, @balm)
  @drain(seconds)
}

fn World.drain(edit self, seconds: F64) {
  proved require 0.0 <= seconds <= 0.021

  if @rain.reaches_toe() { @itch.rinse_toe(@balm) }
  @drip_phase += seconds / drip_time
  if @drip_phase >= 1.0 {
    @drip_phase -= 1.0
    @landed.insert(0, @itch.runoff.falling)
    @landed.truncate(4)
    @itch.drip()
  }
}
