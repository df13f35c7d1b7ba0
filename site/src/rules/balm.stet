// Balm sticks to the bear until it's heated. Once any of a patch melts, the thaw runs through it
// all.
import ./bear
import ./field { Field }
import ./geometry { Point }
import ./warmth { Warmth }

// Balm that's thicker than this holds the itch, and is drawn.
pub const sticky_thickness = 0.3

const melting_point = 0.34

// The seconds that a corner melts for before its neighbors start to.
const thaw_delay = 0.07

pub type Balm {
  pub readonly thickness: Field = Field(),
  // How many seconds each corner has been melting for.
  pub readonly thaw: Field = Field(),
}

pub fn Balm.new() -> Balm { Balm {} }

pub fn Balm.holds(self, place: Point) -> Bool { @thickness.at(place) > sticky_thickness }

pub fn Balm.is_melting(self) -> Bool { @thaw.values.any(seconds => seconds > 0.0) }

// A dab spreads for as long as it's pressed, and thins to nothing at the outline.
pub fn Balm.dab(edit self, place: Point, seconds: F64) {
  for (index, nearness) in @thickness.around(place, 96) {
    dabbed = max(@thickness.values[index], (nearness - 0.4) * 1.4)
    room = (bear.depth.values[index] * 0.1).clamp(0.0, 1.0)
    @thickness.values[index] = min(room, dabbed + 2.0 * seconds * nearness * nearness)
    @thaw.values[index] = 0.0
  }
}

// A claw is hot enough to cut through at once, so balm never pins the itch under it.
pub fn Balm.cut(edit self, claw: Point) {
  for (index, nearness) in @thickness.around(claw, 28) {
    if @thickness.values[index] > sticky_thickness { @begin_thaw(index) }
    if nearness > 0.35 { @thickness.values[index] = 0.0 }
  }
}

pub fn Balm.melt(edit self, warmth: Warmth, seconds: F64) {
  for index in 0..@thickness.values.size {
    is_sticky = @thickness.values[index] > sticky_thickness
    if is_sticky and warmth.at(@thickness.place_of(index)) > melting_point { @begin_thaw(index) }
    if @thaw.values[index] > 0.0 { @melt_corner(index, seconds) }
  }
}

fn Balm.begin_thaw(edit self, index: Int) { @thaw.values[index] = max(@thaw.values[index], 0.001) }

fn Balm.melt_corner(edit self, index: Int, seconds: F64) {
  @thaw.values[index] += seconds
  if @thaw.values[index] < thaw_delay { return }

  // Balm is only ever on the bear, so this corner isn't at the edge of the field.
  for next in [index - 1, index + 1, index - @thaw.columns, index + @thaw.columns] {
    if @thickness.values[next] > sticky_thickness { @begin_thaw(next) }
  }

  @thickness.values[index] -= 1.3 * seconds
  if @thickness.values[index] <= 0.0 {
    @thickness.values[index] = 0.0
    @thaw.values[index] = 0.0
  }
}
