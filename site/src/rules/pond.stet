// Water that stands in a basin.
import ./balm { Balm }
import ./course { Basin }
import ./descent { corner_at, place_of }
import ./geometry { Point }

// These are in units of depth for each second.
const filling_rate = 30.0
pub const drying_rate = 8.0
pub const emptying_rate = 40.0

pub data Pond { basin: Basin, depth: F64 = 0.0 }

// The height of the water on the stage.
pub fn Pond.surface(self) -> F64 { @basin.bottom - @depth }

// It spills a little before it's full, so a lip that's creeping up doesn't break the rivulet.
pub fn Pond.is_spilling(self) -> Bool { @surface() <= @basin.brim + 2.0 }

pub fn Pond.covers(self, place: Point) -> Bool {
  @depth > 0.0 and place.y >= @surface() and @basin.corners.has(corner_at(place))
}

pub fn Pond.includes(self, other: Pond) -> Bool {
  @surface() <= other.surface() and @basin.corners.has_all(other.basin.corners)
}

pub fn Pond.fill(edit self, seconds: F64) {
  @depth = min(@depth + filling_rate * seconds, @basin.bottom - @basin.brim)
}

pub fn Pond.lower(edit self, drop: F64) {
  @depth = if @depth > 0.0 and @depth > drop { @depth - drop } else { 0.0 }
}

// The pond in a basin that has just been charted. It keeps the level of any that it overlaps, but
// gets no deeper for it.
pub fn Pond.new(basin: Basin, earlier: [Pond]) -> Pond {
  var depth = 0.0
  for pond in earlier {
    if pond.depth > 0.0 and pond.basin.corners.has_any(basin.corners) {
      depth = max(depth, min(pond.depth, basin.bottom - max(basin.brim, pond.surface())))
    }
  }

  Pond { basin, depth }
}

// The part of it that's neither under balm, nor in any of these basins.
pub fn Pond.outside(self, basins: [Basin], balm: Balm) -> Pond {
  corners = @basin.corners.filter(
    corner => not basins.any(basin => basin.corners.has(corner))
      and not balm.holds(place_of(corner))
  )

  Pond { basin: Basin { ..@basin, corners }, depth: @depth }
}

pub fn Pond.has_water(self) -> Bool { @depth > 0.0 and not @basin.corners.is_empty() }
