// Balm sticks to the bear until it's heated or wiped off. Once any of a patch melts, the thaw runs
// through it all.
import ./bear
import ./field { Field }
import ./geometry { Point }
import ./warmth { Warmth }

// Balm that's thicker than this holds the itch, and is drawn.
pub const sticky_thickness = 0.3

// A dab is sticky this far out as soon as it lands.
pub const dab_radius = 38.0

// It leaves a film this far out.
pub const dab_reach = 96.0

// The seconds that a corner melts for before its neighbors start to.
const thaw_delay = 0.07

// The seconds that a corner counts as having melted for when it starts to.
const just_begun = 0.001

pub type Balm {
  pub readonly thickness: Field = Field(),
  // How many seconds each corner has been melting for.
  pub readonly thaw: Field = Field(),
}
  claim @thaw.values.size == @thickness.values.size
  claim is_thickness(@thickness)
  claim every seconds in @thaw.values { seconds >= 0.0 }
  // Only a claw, heat or Undo takes any away. Undo has its own claim that it sets none melting.
  claim every pub method except [cut, melt, thin_to] {
    @has_all_of(old self) and (old @is_melting() or not @is_melting())
  }
  // Only a dab adds any.
  claim every pub method except [dab] { (old self).has_all_of(self) }

pub spec fn is_thickness(field: Field) -> Bool {
  every thickness in field.values { 0.0 <= thickness <= 1.0 }
}

// It's nowhere thinner than it was.
pub spec fn Balm.has_all_of(self, earlier: Balm) -> Bool {
  @thickness.values.size == earlier.thickness.values.size
    and every index, was in earlier.thickness.values { @thickness.values[index] >= was }
}

pub fn Balm.new() -> Balm { Balm {} }

pub fn Balm.holds(self, place: Point) -> Bool { @thickness.at(place) > sticky_thickness }

pub fn Balm.is_melting(self) -> Bool { @thaw.values.any(seconds => seconds > 0.0) }

pub spec fn Balm.is_heated_by(self, warmth: Warmth) -> Bool {
  any index, thickness in @thickness.values {
    thickness > sticky_thickness and warmth.is_hot_at(index)
  }
}

spec fn Balm.is_thawing(self, corner: Int) -> Bool {
  0 <= corner < @thaw.values.size and @thaw.values[corner] > 0.0
}

spec fn Balm.is_beside_thaw(self, corner: Int) -> Bool {
  @is_thawing(corner)
    or @is_thawing(corner - 1)
    or @is_thawing(corner + 1)
    or @is_thawing(corner - @thaw.columns)
    or @is_thawing(corner + @thaw.columns)
}

// A dab spreads by building up a film around it. Away from sticky balm, that holds nothing and
// isn't drawn.
fn is_loose_film(thickness: Field, corner: Int) -> Bool {
  0.0 < thickness.values[corner] <= sticky_thickness
    and thickness.around(thickness.place_of(corner), 1.5 * thickness.cell)
      .all(near => thickness.values[near.0] <= sticky_thickness)
}

// Sticky balm that's hot is melting. Any other is as it was, unless a thaw had got to it or next to
// it.
spec fn Balm.has_thawed_fairly(self, earlier: Balm, warmth: Warmth, corner: Int) -> Bool {
  was = earlier.thickness.values.get(corner) else return false
  now = @thickness.values.get(corner) else return false
  if was > sticky_thickness and warmth.is_hot_at(corner) { return @is_thawing(corner) }
  earlier.is_beside_thaw(corner) or (now == was and not @is_thawing(corner))
}

// Apart from that, only loose film goes.
pub spec fn Balm.has_melted_fairly(self, earlier: Balm, warmth: Warmth, corner: Int) -> Bool {
  was = earlier.thickness.values.get(corner) else return false
  @has_thawed_fairly(earlier, warmth, corner)
    or (was <= sticky_thickness
      and is_loose_film(earlier.thickness, corner)
      and not @is_thawing(corner))
}

// A dab spreads for as long as it's pressed, and thins to nothing at the outline. On melting balm,
// it stops the thaw around it, or it would melt as it was put on.
pub fn Balm.dab(edit self, place: Point, seconds: F64) {
  // Unless it lands on melting balm, it neither stops a thaw nor feeds one.
  claim (old @thaw).around(place, 38).any(near => (old self).is_thawing(near.0))
    or every corner, was in old @thickness.values {
      if old @is_thawing(corner) { @is_thawing(corner) and @thickness.values[corner] == was }
    }

  is_on_thaw = @thaw.around(place, dab_radius).any(near => @thaw.values[near.0] > 0.0)
  for (index, nearness) in @thickness.around(place, dab_reach) {
    if @thaw.values[index] > 0.0 and not is_on_thaw { continue }
    dabbed = max(@thickness.values[index], (nearness - 0.4) * 1.4)
    room = (bear.depth.values[index] * 0.1).clamp(0.0, 1.0)
    spread = min(room, dabbed + 2.0 * seconds * nearness * nearness)
    if spread > @thickness.values[index] { @thickness.values[index] = spread }
    @thaw.values[index] = 0.0
  }
}

// A claw is hot enough to cut through at once, so balm never pins the itch under it.
pub fn Balm.cut(edit self, claw: Point) {
  claim @thickness.values.size == old @thickness.values.size
  claim every corner, was in old @thickness.values {
    (old @thickness).around(claw, 28).any(near => near.0 == corner)
      or (@thickness.values[corner] == was and @is_thawing(corner) == old @is_thawing(corner))
  }

  for (index, nearness) in @thickness.around(claw, 28) {
    if @thickness.values[index] > sticky_thickness { @begin_thaw(index) }
    if nearness > 0.35 { @thickness.values[index] = 0.0 }
  }
}

pub fn Balm.melt(edit self, warmth: Warmth, seconds: F64) {
  proved require 0.0 <= seconds <= 0.05

  // With no heat on it, balm that isn't melting already stays exactly as it is.
  claim if not old @is_melting() and not old @is_heated_by(warmth) { identical(self, old self) }

  // The same goes for each corner by itself, even while another patch melts. But heat does melt it.
  claim every corner in 0..@thaw.values.size { @has_melted_fairly(old self, warmth, corner) }

  if @is_melting() { wipe_loose_film(edit @thickness) }
  @run_thaw(warmth, seconds)
}

// If a melted patch's film stayed, the next dab would top it up, and the patch would come back.
pub fn wipe_loose_film(edit thickness: Field) {
  thickness.values = List.filled_by(thickness.values.size, corner => {
    if is_loose_film(thickness, corner) { 0.0 } else { thickness.values[corner] }
  })
}

fn Balm.run_thaw(edit self, warmth: Warmth, seconds: F64) {
  proved require 0.0 <= seconds <= 0.05
  claim if not old @is_melting() and not old @is_heated_by(warmth) { identical(self, old self) }
  claim every corner in 0..@thaw.values.size { @has_thawed_fairly(old self, warmth, corner) }
  claim (old self).has_all_of(self)

  for index in 0..@thickness.values.size {
    invariant (old self).has_all_of(self)
    invariant every done in 0..index { @has_thawed_fairly(old self, warmth, done) }
    invariant every later in index..@thaw.values.size {
      identical(@thickness.values[later], (old @thickness).values[later])
        and ((old self).is_thawing(later) or @thaw.values[later] <= just_begun)
        and ((old self).is_beside_thaw(later) or not @is_thawing(later))
    }

    is_sticky = @thickness.values[index] > sticky_thickness
    if is_sticky and warmth.is_hot_at(index) { @begin_thaw(index) }
    if @thaw.values[index] > 0.0 { @melt_corner(index, seconds) }
  }
}

fn Balm.begin_thaw(edit self, index: Int) {
  if @thaw.values[index] < just_begun { @thaw.values[index] = just_begun }
}

fn Balm.melt_corner(edit self, index: Int, seconds: F64) {
  proved require 0 <= index < @thaw.values.size and 0.0 <= seconds <= 0.05
  claim @thaw.values.size == old @thaw.values.size and @thaw.columns == old @thaw.columns
  claim @thickness.values[index] <= (old @thickness).values[index]
  claim if old @is_thawing(index) and old @thickness.values[index] > sticky_thickness {
    @is_thawing(index)
  }

  claim every other in 0..@thaw.values.size {
    other == index or identical(@thickness.values[other], (old @thickness).values[other])
  }

  // The thaw only spreads to the next corners, and not from one that has just begun.
  claim every other in 0..@thaw.values.size {
    is_next = (other - index).abs() == 1 or (other - index).abs() == @thaw.columns.abs()
    other == index
      or identical(@thaw.values[other], (old @thaw).values[other])
      or (is_next and old @thaw.values[index] > just_begun and @thaw.values[other] == just_begun)
  }

  @thaw.values[index] += seconds
  if @thaw.values[index] < thaw_delay { return }

  // Balm is only ever on the bear, so this corner isn't at the edge of the field.
  for next in [index - 1, index + 1, index - @thaw.columns, index + @thaw.columns] {
    if @thickness.values[next] > sticky_thickness { @begin_thaw(next) }
  }

  @thickness.values[index] -= 1.3 * seconds
  if @thickness.values[index] <= 0.0 {
    @thickness.values[index] = 0.0
    @thaw.values[index] = 0.0
  }
}

// Wipes balm off without melting it, until it's only as thick as `left`.
pub fn Balm.thin_to(edit self, take left: Field) {
  proved require is_thickness(left) and left.is_under(@thickness)

  // A thaw goes with the balm that it was in, or it would spread to another patch beside it.
  @thaw.values = List.filled_by(@thaw.values.size, corner => {
    is_bared =
      left.values[corner] < @thickness.values[corner] and left.values[corner] <= sticky_thickness
    if is_bared { 0.0 } else { @thaw.values[corner] }
  })

  @thickness = left
}
