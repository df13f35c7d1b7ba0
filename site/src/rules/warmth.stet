// What a claw leaves behind it, and how that draws the itch.
import ./bear
import ./field { Field }
import ./geometry { Point, distance, heading, limited, point, ramp }
import ./hand { Stroke }
import ./itch { Spark }

// In this many seconds, a scratch cools to about a third of its heat.
const cooling_time = 8.0
const hottest = 1.4
const melting_point = 0.34
const lure_radius = 120.0
const most_marks = 900

// A short stretch of a scratch. `glow` starts at 1, and fades as the heat does.
pub data Mark { from: Point, to: Point, glow: F64 = 1.0 }

// What warmth adds to a spark's urge.
pub data Effect { pull: Point, looseness: F64 }

pub type Warmth {
  // Heat builds up with each pass, and loosens the itch.
  heat: Field = Field(),
  // The itch senses heat from further off, and climbs this toward it.
  lure: Field = Field(),
  // A slow stroke combs the fur, and the itch slides the way that it lies.
  grain_across: Field = Field(),
  grain_down: Field = Field(),
  pub readonly marks: List<Mark> = [],
  // The claw's speed, averaged over the last few moments, since a pointer's moves come in bursts.
  pace: F64 = 0.0,
  // Haste that goes on builds this up, until the whole bear is hot.
  irritation: F64 = 0.0,
  // Where the next mark begins, while the claw is on the fur.
  mark_start: Point? = none,
}

pub fn Warmth.new() -> Warmth {
  claim result.is_cool()

  Warmth {}
}

// The heat that the whole bear shares. One quick swipe isn't enough to raise it.
pub fn Warmth.fever(self) -> F64 { ramp(@irritation, 0.25, 1.25) }

pub fn Warmth.is_frantic(self) -> Bool { @fever() > 0.3 }

fn Warmth.at(self, place: Point) -> F64 { @heat.at(place) + @fever() }

// Whether a corner of the grid is hot enough to melt balm.
pub fn Warmth.is_hot_at(self, index: Int) -> Bool {
  claim if @is_cool() { not result }

  @heat.values.get(index) is some(heat) and heat + @fever() > melting_point
}

// There's no fever, and no scratch is still hot.
pub spec fn Warmth.is_cool(self) -> Bool {
  not (@irritation.abs() > 0.25) and every heat in @heat.values { not (heat.abs() > melting_point) }
}

pub fn Warmth.scratch(edit self, stroke: Stroke, seconds: F64) {
  memory = 0.2
  @pace = (@pace + stroke.length() / memory) / (1.0 + seconds / memory)
  if bear.holds(stroke.to) {
    @irritation = min(hottest, @irritation + 0.5 * @haste() * seconds)
  }

  pieces = stroke.pieces()
  for piece in pieces {
    if bear.holds(piece.to) {
      @warm(piece, seconds / F64(pieces.size))
      @comb(piece)
      @mark(piece)
    } else {
      @mark_start = none
    }
  }
}

pub fn Warmth.lift_claw(edit self) {
  @mark_start = none
  @pace = 0.0
}

// From 0 to 1, this is how hard the claw is rubbing the fur.
pub fn Warmth.friction(self) -> F64 {
  if @mark_start is none { 0.0 } else { min(1.0, @pace / 900.0).sqrt() }
}

fn Warmth.haste(self) -> F64 { ramp(@pace, 330, 950) }

// A hasty claw throws its heat much wider than a slow one.
fn Warmth.warm(edit self, piece: Stroke, seconds: F64) {
  radius = 32.0 + 50.0 * @haste()
  dose = 0.42 * piece.length() / radius + 0.4 * seconds
  for (index, nearness) in @heat.around(piece.to, radius) {
    @heat.values[index] = min(hottest, @heat.values[index] + dose * nearness)
  }

  // If the itch could sense warmth across the air, it would get stuck on the wrong side of an
  // armpit.
  for (index, nearness) in @lure.around(piece.to, lure_radius) {
    if nearness > @lure.values[index] and bear.is_in_sight(piece.to, @lure.place_of(index)) {
      @lure.values[index] = nearness
    }
  }
}

fn Warmth.comb(edit self, piece: Stroke) {
  lie = (piece.to - piece.from).normalize_or_zero() * (1.0 - @haste())
  firmness = min(1.0, piece.length() / 14.0)
  for (index, nearness) in @grain_across.around(piece.to, 56) {
    @grain_across.values[index] += (lie.x - @grain_across.values[index]) * firmness * nearness
    @grain_down.values[index] += (lie.y - @grain_down.values[index]) * firmness * nearness
  }
}

fn Warmth.mark(edit self, piece: Stroke) {
  // The claw may have been lifted and put down elsewhere between two frames.
  from = match @mark_start {
    some(start) if distance(start, piece.from) < 12.0 => start
    else => piece.from
  }

  @mark_start = from
  if distance(from, piece.to) >= 7.0 {
    @add_mark(Mark { from, to: piece.to })
    @mark_start = piece.to
  } else if piece.from == piece.to and not @is_freshly_marked(piece.to) {
    // A claw that only rests still warms the fur, so it leaves its print.
    @add_mark(Mark { from: piece.to - point(0, 3), to: piece.to + point(0, 3) })
  }
}

fn Warmth.is_freshly_marked(self, place: Point) -> Bool {
  @marks.last() is some(last) and last.glow > 0.85 and distance(last.to, place) < 12.0
}

fn Warmth.add_mark(edit self, mark: Mark) {
  if @marks.size >= most_marks { _ = @marks.remove(0) }
  @marks.push(mark)
}

pub fn Warmth.cool(edit self, seconds: F64) {
  claim if old @is_cool() { @is_cool() }

  // The prover can't follow `exp`, so its limits are spelled out.
  kept = min(1.0, max(0.0, (-seconds / cooling_time).exp()))
  @irritation *= kept
  @heat.fade(kept)
  @lure.fade(kept)
  @grain_across.fade(kept)
  @grain_down.fade(kept)
  for edit mark in @marks { mark.glow *= kept }
  @marks.retain(mark => mark.glow > 0.1)
}

// A little heat leads the itch along. A lot of it makes the itch boil, and run everywhere that's
// hot.
pub fn Warmth.effect_on(self, spark: Spark, seconds: F64) -> Effect {
  place = spark.place
  looseness = ramp(@at(place), 0.1, 1.15)
  grain = point(@grain_across.at(place), @grain_down.at(place))
  toward_warmth = limited(@lure.slope(place) * lure_radius, 1)
  led = toward_warmth * 230.0 + grain * (90.0 + 150.0 * spark.eagerness)
  whim = heading(spark.eagerness * 700.0 + seconds * (spark.eagerness - 0.5) * 4.0) * 620.0
  Effect { pull: led.mix(whim, looseness * looseness), looseness }
}
