// The lemmas that older_balm.stet's claims need.
part of older_balm

// A place has either kept its four corners, or has at least the older balm that held it firmly.
proof fn stays_held(balm: Balm, older: OlderBalm, left: Field, place: Point) {
  require is_thickness(left), older.thickness.is_under(left), left.has_grid_of(balm.thickness)
  require if older.needs_smear(balm, place) { left.has_square_of(balm.thickness, place) }
  claim if balm.holds(place) { left.at(place) > sticky_thickness }

  if older.needs_smear(balm, place) {
    same_corners_blend_the_same(balm.thickness, left, place)
  } else {
    thicker_corners_blend_thicker(older.thickness, left, place)
  }
}

proof fn same_corners_blend_the_same(one: Field, other: Field, place: Point) {
  require one.has_grid_of(other)
  claim if other.has_square_of(one, place) { identical(one.at(place), other.at(place)) }
}

// This follows `Field.at`, which mixes along the top and bottom sides, and then between them.
proof fn thicker_corners_blend_thicker(thin: Field, thick: Field, place: Point) {
  require is_thickness(thin), is_thickness(thick), thin.is_under(thick)
  claim thick.at(place) >= thin.at(place) - 1e-11

  [a, b, c, d] = thin.square_at(place) else return
  (low, high) = (thin.values, thick.values)
  if not (0 <= a < low.size and 0 <= b < low.size and 0 <= c < low.size and 0 <= d < low.size) {
    return
  }

  (x, y) = (place.x / thin.cell, place.y / thin.cell)
  (across, down) = (x - x.floor(), y - y.floor())
  sides_rise(low[a], low[b], high[a], high[b], across)
  sides_rise(low[c], low[d], high[c], high[d], across)
  middle_rises(
    between(low[a], low[b], across),
    between(low[c], low[d], across),
    between(high[a], high[b], across),
    between(high[c], high[d], across),
    down,
  )
}

// These two mix from `a` to `b`, and from the thicker `c` to `d`. Their margins are for rounding.
proof fn sides_rise(a: F64, b: F64, c: F64, d: F64, share: F64) {
  require 0.0 <= a <= c <= 1.0, 0.0 <= b <= d <= 1.0, 0.0 <= share <= 1.0
  claim between(c, d, share) >= between(a, b, share) - 1e-12
  claim -2.0 <= between(a, b, share) <= 2.0 and -2.0 <= between(c, d, share) <= 2.0
}

proof fn middle_rises(a: F64, b: F64, c: F64, d: F64, share: F64) {
  require -2.0 <= a <= 2.0,
    -2.0 <= b <= 2.0,
    -2.0 <= c <= 2.0,
    -2.0 <= d <= 2.0,
    0.0 <= share <= 1.0
  require c >= a - 1e-12, d >= b - 1e-12
  claim between(c, d, share) >= between(a, b, share) - 1e-11
}

spec fn between(from: F64, to: F64, share: F64) -> F64 { from + (to - from) * share }
