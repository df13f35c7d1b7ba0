// Everything on the stage that changes, and how one moment leads to the next.
import math { tau }
import random
import ./balm { Balm, sticky_thickness }
import ./bear
import ./geometry { Point, distance, heading, point, sunflower_seed }
import ./hand { Hand, Stroke }
import ./itch { Itch, Spark, count_beyond }
import ./liquid
import ./rain { Rain }
import ./runoff { Drop }
import ./smears { Smears }
import ./urges { urges_of }
import ./warmth { Warmth }

pub const first_pool = 360

// In any longer step than this, the liquid would shake itself apart.
const longest_step = 0.02

// The seconds from one drip off the toe to the next.
const drip_time = 0.55

// This is in sparks a second.
const pouring_rate = 150.0

pub type World {
  pub readonly itch: Itch,
  pub readonly warmth: Warmth = Warmth(),
  pub readonly balm: Balm = Balm(),
  smears: Smears = Smears(),
  pub rain: Rain = Rain(),
  // From 0 to 1, this is how far it is from one drip off the toe to the next.
  pub readonly drip_phase: F64 = 0.0,
  // The drops whose ripples still show, latest first. Their sparks are already in the puddle.
  pub readonly landed: List<Drop> = [],
  pub readonly seconds: F64 = 0.0,
  // Whether this press of the jar has poured anything yet.
  has_jar_poured: Bool = false,
  rng: random.Rng,
}
  claim 0.0 <= @drip_phase < 1.0
  // Nothing that the page can call loses any itch, or takes any back from the puddle.
  claim every pub method {
    @itch.poured >= old @itch.poured and @itch.runoff.follows(old @itch.runoff)
  }
  // Only heat or the claw frees a spark, and they work only in a frame, which has its own claims.
  claim every pub method except [advance] {
    every spark in old @itch.sparks {
      if old @balm.holds(spark.place) {
        @itch.has_spark_at(spark.place) and @balm.holds(spark.place)
      }
    }
  }
  // Balm gets thicker only in a press that counts as a smear, so Undo never has any unaccounted
  // for.
  claim every pub method { @smears.has_press_laid() or (old @balm).has_all_of(@balm) }

pub fn World.new() -> World {
  var itch = Itch(), rng = random.new(1)
  for index in 0..first_pool {
    place = bear.middle_of_back + sunflower_seed(index, liquid.spacing)
    itch.pour(Spark { place, eagerness: rng.float() })
  }

  World { itch, rng }
}

// `stroke` is what the hand did in that time, or none if it was lifted.
pub fn World.advance(edit self, seconds: F64, stroke: Stroke?) {
  require 0.0 <= seconds <= 60.0

  spec is_pouring = stroke is some(Stroke { tool: :jar, .. })
  claim @itch.poured == old @itch.poured or (is_pouring and @itch.poured > old @itch.poured)
  claim @itch.runoff.puddle >= old @itch.runoff.puddle

  // Nothing is left in the air. Whether the toe is wet or dry, it drips or gets nearer to its next
  // drip, at a pace of at least one in 0.6 seconds.
  claim @itch.runoff.has_dripped_since(old @itch.runoff)
    or @drip_phase >= old @drip_phase + seconds / 0.6 - 1e-9

  // Nothing leaves a bear whose toe is dry, whatever the hand does.
  claim before Itch.rinse_toe { last Rain.reaches_toe returned true }
  claim Itch.rinse_toe called or @itch.runoff.total() == old @itch.runoff.total()
  claim if old @rain.is_dry() {
    @rain.is_dry() and @itch.runoff.total() == old @itch.runoff.total()
  }

  // No frame ends with water running on sticky balm, and not even a fever works the awning.
  claim @rain.is_off(@balm)
  claim @rain.has_seams_of(old @rain)

  // Sparks that are too far away to have drifted to the toe are still in the bear. A claw can push
  // them further.
  claim if not is_clawing(stroke) {
    @itch.sparks.size >= count_beyond(old @itch.sparks, steps_in(seconds))
  }

  // Balm lasts until there's heat, and only the claw brings any. Without it, a cool bear stays
  // cool, and its balm neither thins nor starts to melt.
  claim if old @warmth.is_cool() and not is_clawing(stroke) { @warmth.is_cool() }
  claim if old @is_cool() and not is_clawing(stroke) { @is_cool() and @balm.has_all_of(old @balm) }

  // Whatever the hand does, a spark stays put unless its balm gives way or the claw passes over it.
  claim every held in old @itch.sparks {
    if balm_kept_hold(held.place) and claw_missed(held.place) { @itch.has_spark_at(held.place) }
  }

  // Only balm changes what there is to undo.
  claim stroke is some(Stroke { tool: :balm, .. }) or identical(@smears, old @smears)

  // Nothing is pushed, cut or scratched unless the claw is pressed.
  claim before Itch.dodge { is_clawing(stroke) }
  claim before Balm.cut { is_clawing(stroke) }
  claim before Warmth.scratch { is_clawing(stroke) }

  // The claw that the itch keeps clear of is the one in the person's hand.
  claim if stroke is some(Stroke { tool: :claw, to, .. }) { identical(@itch.claw, some(to)) }
  claim is_clawing(stroke) or @itch.claw is none

  if stroke is not some(Stroke { tool: :jar, .. }) { @has_jar_poured = false }
  steps = steps_in(seconds)
  step_time = seconds / F64(steps)
  for index in 0..steps {
    invariant Itch.rinse_toe called or @itch.runoff.total() == old @itch.runoff.total()
    invariant if old @rain.is_dry() {
      @rain.is_dry() and @itch.runoff.total() == old @itch.runoff.total()
    }

    invariant stroke is some(Stroke { tool: :balm, .. }) or identical(@smears, old @smears)
    invariant @smears.has_press_laid() or (old @balm).has_all_of(@balm)
    invariant index == 0 or @rain.is_off(@balm)
    invariant @rain.has_seams_of(old @rain)
    invariant if not is_clawing(stroke) {
      count_beyond(@itch.sparks, steps - index) >= count_beyond(old @itch.sparks, steps)
    }

    invariant if index == steps and stroke is some(Stroke { tool: :claw, to, .. }) {
      identical(@itch.claw, some(to))
    }

    invariant if old @warmth.is_cool() and not is_clawing(stroke) { @warmth.is_cool() }
    invariant if old @is_cool() and not is_clawing(stroke) {
      @is_cool() and @balm.has_all_of(old @balm)
    }

    invariant every held in old @itch.sparks {
      if balm_kept_hold(held.place) and claw_missed(held.place) { @itch.has_spark_at(held.place) }
    }

    invariant @itch.runoff.follows(old @itch.runoff)
    invariant @itch.runoff.has_dripped_since(old @itch.runoff)
      or @drip_phase >= old @drip_phase + F64(index) * (step_time / 0.6 - 1e-13)

    @itch.lift_claw()
    if stroke is some(whole) { @use_tool(whole.part(index, steps), step_time) }
    @step(step_time)
  }
}

// Strokes don't show where one press ends and the next begins, since no frame may come between.
pub fn World.begin_press(edit self) {
  claim identical(self, World { ..old self, smears: @smears, has_jar_poured: false })
  claim identical(@smears.older, old @smears.older) and not @smears.has_press_laid()
  claim identical(@smears.older_thickness(@balm), @balm.thickness)

  @smears.begin_press()
  @has_jar_poured = false
}

// A smear is being drawn until its press ends, even if the hand has picked up another tool.
pub fn World.can_undo(self, hand: Hand) -> Bool {
  claim hand.is_down or result == (@smears.older is not none)

  is_drawing = hand.is_down and (hand.tool == :balm or @smears.has_press_laid())
  @smears.older is not none and not is_drawing
}

pub fn World.undo(edit self, hand: Hand) {
  // It leaves the itch, the warmth and the rain alone, and there's no second step.
  claim identical(self, World { ..old self, balm: @balm, smears: @smears })
  claim not @can_undo(hand) and (old @can_undo(hand) or identical(self, old self))
  claim if hand.is_down and hand.tool == :balm { identical(self, old self) }

  // The smear goes, except where it's holding a spark, and what's left of the older balm stays.
  claim if old @can_undo(hand) and old @smears.older is some(older) {
    older.is_uncovered(@balm, old @balm, @itch.sparks)
  }

  // It never brings any balm back, takes older balm that's sticky, or sets any melting.
  claim (old @balm).has_all_of(@balm) and (old @balm.is_melting() or not @balm.is_melting())
  claim if old @can_undo(hand) and old @smears.older is some(older) {
    every corner, now in @balm.thickness.values {
      left = min(older.thickness.values[corner], (old @balm).thickness.values[corner])
      left <= sticky_thickness or now >= left
    }
  }

  if @can_undo(hand) { @smears.undo(edit @balm, @itch.sparks) }
}

fn steps_in(seconds: F64) -> Int { (seconds / longest_step).ceil().to_int_clamped(1, 3000) }

spec fn World.is_cool(self) -> Bool { @warmth.is_cool() and not @balm.is_melting() }

// Balm still held the place after each step's melting.
spec fn balm_kept_hold(place: Point) -> Bool {
  every Balm.melt(left, _, _) returned _ { left.holds(place) }
}

// Wherever the claw was put down along its stroke, the place was outside its circle.
spec fn claw_missed(place: Point) -> Bool {
  every Itch.dodge(_, claw) returned _ { not itch.touches(claw, place) }
}

spec fn is_clawing(stroke: Stroke?) -> Bool { stroke is some(Stroke { tool: :claw, .. }) }

fn World.use_tool(edit self, stroke: Stroke, seconds: F64) {
  // Only the claw moves a spark.
  claim if stroke.tool != :claw {
    @itch.sparks.size >= old @itch.sparks.size
      and identical(@itch.sparks[..old @itch.sparks.size], old @itch.sparks[..])
  }

  claim if stroke.tool != :claw {
    every moves: u16 {
      count_beyond(@itch.sparks, moves) >= count_beyond(old @itch.sparks, moves)
    }
  }

  claim if stroke.tool == :claw {
    identical(@itch.claw, some(stroke.to))
  } else {
    identical(@itch.claw, old @itch.claw)
  }

  claim every held in old @itch.sparks {
    if claw_missed(held.place) { @itch.has_spark_at(held.place) }
  }

  // Nor does any other tool warm the bear, take balm away or set it melting.
  claim if stroke.tool != :claw {
    identical(@warmth, old @warmth)
      and @balm.has_all_of(old @balm)
      and (old @balm.is_melting() or not @balm.is_melting())
  }

  // Balm gets thicker only in a smear, and a press that has become one stays one.
  claim @smears.has_press_laid()
    or (not old @smears.has_press_laid() and (old @balm).has_all_of(@balm))

  // No tool takes itch off the bear, or touches the drips or the rain.
  claim identical(@itch.runoff, old @itch.runoff) and identical(@drip_phase, old @drip_phase)
  claim identical(@rain, old @rain)

  match stroke.tool {
    :claw => @scratch(stroke, seconds)
    :balm => @smear(stroke, seconds)
    :jar => @pour(stroke, seconds)
  }
}

fn World.scratch(edit self, stroke: Stroke, seconds: F64) {
  claim every held in old @itch.sparks {
    if claw_missed(held.place) { @itch.has_spark_at(held.place) }
  }

  claim (old @balm).has_all_of(@balm)

  @warmth.scratch(stroke, seconds)
  for piece in stroke.pieces() {
    @balm.cut(piece.to)
    @itch.dodge(piece.to)
  }
}

fn World.smear(edit self, stroke: Stroke, seconds: F64) {
  claim @smears.follows(old @smears, old @balm)

  places = stroke.pieces().map(piece => piece.to)
  @smears.lay(edit @balm, places, seconds / F64(places.size))
}

// No spark is poured on top of another, since on balm they'd pile up out of sight. A press keeps
// trying for its first spark, starting right under the jar, so that even a tap pours one.
fn World.pour(edit self, stroke: Stroke, seconds: F64) {
  due = (pouring_rate * seconds + @rng.float()).floor().to_int_clamped(0, 10)
  poured_before = @itch.poured
  for attempt in 0..40 {
    if attempt >= due and @has_jar_poured { break }
    reach = if attempt == 0 and not @has_jar_poured { 0.0 } else { 12.0 }
    splash = heading(tau * @rng.float()) * (reach * @rng.float().sqrt())
    place = stroke.from.mix(stroke.to, @rng.float()) + splash
    if @itch.sparks.any(spark => distance(spark.place, place) < 2.5) { continue }
    @itch.pour(Spark { place, velocity: point(0, 90), eagerness: @rng.float() })
    if @itch.poured > poured_before { @has_jar_poured = true }
  }
}

fn World.step(edit self, seconds: F64) {
  proved require 0.0 <= seconds <= 0.021

  // These are one step's share of what `advance` claims.
  claim identical(@itch.claw, old @itch.claw)
  claim @rain.is_off(@balm) and @rain.has_seams_of(old @rain)
  claim (old @balm).has_all_of(@balm)
  claim if old @warmth.is_cool() { @warmth.is_cool() }
  claim if old @is_cool() { @is_cool() and identical(@balm, old @balm) }
  claim @itch.runoff.follows(old @itch.runoff)
  claim @itch.runoff.has_dripped_since(old @itch.runoff)
    or @drip_phase >= old @drip_phase + seconds / 0.6 - 1e-14

  // Nothing leaves a bear whose toe is dry.
  claim @rain.reaches_toe() or @itch.sparks.size == old @itch.sparks.size

  // A spark that's more than one move from the toe stays in the bear, and gets at most one nearer.
  claim every moves: u16 {
    count_beyond(@itch.sparks, moves) >= count_beyond(old @itch.sparks, Int(moves) + 1)
  }

  // On a warm bear too, balm goes only by melting, and only where the heat or a thaw has got to.
  claim every corner in 0..@balm.thaw.values.size {
    @balm.has_melted_fairly(old @balm, @warmth, corner)
  }

  // Neither warmth nor rain can shift a spark from balm that hasn't melted.
  claim every held in old @itch.sparks {
    if @balm.holds(held.place) {
      any spark in @itch.sparks { identical(spark.place, held.place) }
    }
  }

  claim every held in old @itch.sparks {
    if balm_kept_hold(held.place) { @itch.has_spark_at(held.place) }
  }

  @seconds += seconds
  if @itch.claw is none { @warmth.lift_claw() }
  @warmth.cool(seconds)
  @balm.melt(@warmth, seconds)
  @rain.trickle(seconds, @balm, is_boiling: @warmth.is_frantic())

  urges = urges_of(@itch, @warmth, @balm, @rain, @seconds)
  @itch.drift(liquid.next_velocities(@itch.sparks, urges, seconds), seconds, @balm)
  @drain(seconds)
}

fn World.drain(edit self, seconds: F64) {
  proved require 0.0 <= seconds <= 0.021

  if @rain.reaches_toe() { @itch.rinse_toe(@balm) }
  @drip_phase += seconds / drip_time
  if @drip_phase >= 1.0 {
    @drip_phase -= 1.0
    @landed.insert(0, @itch.runoff.falling)
    @landed.truncate(4)
    @itch.drip()
  }
}
