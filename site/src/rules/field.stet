// A quantity that varies over the stage, such as heat, kept at the corners of a square grid.
import ./geometry { Point, point, stage_height, stage_width }

pub data Field { cell: F64, columns: Int, rows: Int, values: List<F64> }

pub fn Field.new(cell: F64 = 8.0) -> Field {
  columns = (stage_width / cell).to_int_clamped(1, 1000) + 1
  rows = (stage_height / cell).to_int_clamped(1, 1000) + 1
  Field { cell, columns, rows, values: List.filled(columns * rows, 0.0) }
}

pub fn Field.place_of(self, index: Int) -> Point {
  point(F64(index % @columns) * @cell, F64(index / @columns) * @cell)
}

// Blends the four corners around a place. It's 0 off the stage.
pub fn Field.at(self, place: Point) -> F64 {
  x = place.x / @cell
  y = place.y / @cell
  if not (0.0 <= x < F64(@columns - 1) and 0.0 <= y < F64(@rows - 1)) { return 0.0 }

  above = y.floor().to_int_clamped(0, 1000) * @columns + x.floor().to_int_clamped(0, 1000)
  below = above + @columns
  across = x - x.floor()
  top = @values[above] + (@values[above + 1] - @values[above]) * across
  bottom = @values[below] + (@values[below + 1] - @values[below]) * across
  top + (bottom - top) * (y - y.floor())
}

// The four corners that `at` blends. There are none off the stage.
pub fn Field.square_at(self, place: Point) -> List<Int> {
  x = place.x / @cell
  y = place.y / @cell
  if not (0.0 <= x < F64(@columns - 1) and 0.0 <= y < F64(@rows - 1)) { return [] }

  above = y.floor().to_int_clamped(0, 1000) * @columns + x.floor().to_int_clamped(0, 1000)
  [above, above + 1, above + @columns, above + @columns + 1]
}

pub spec fn Field.has_grid_of(self, other: Field) -> Bool {
  identical(@cell, other.cell)
    and @columns == other.columns
    and @rows == other.rows
    and @values.size == other.values.size
}

// It has the same grid as the other, and is no higher at any corner.
pub spec fn Field.is_under(self, other: Field) -> Bool {
  @has_grid_of(other) and every corner, value in @values { value <= other.values[corner] }
}

pub spec fn Field.has_square_of(self, other: Field, place: Point) -> Bool {
  every corner in other.square_at(place) {
    identical(@values.get(corner), other.values.get(corner))
  }
}

pub fn Field.copy_square(edit self, other: Field, place: Point) {
  proved require @has_grid_of(other)
  claim @has_grid_of(other) and @has_square_of(other, place)
  claim every corner, value in @values {
    identical(
      value,
      if other.square_at(place).has(corner) { other.values[corner] } else { (old @values)[corner] },
    )
  }

  for corner in other.square_at(place) { @values[corner] = other.values[corner] }
}

// Points uphill, and is as long as the rise for each unit.
pub fn Field.slope(self, place: Point) -> Point {
  across = @at(point(place.x + @cell, place.y)) - @at(point(place.x - @cell, place.y))
  down = @at(point(place.x, place.y + @cell)) - @at(point(place.x, place.y - @cell))
  point(across, down) / (2.0 * @cell)
}

// The index of each corner in a circle, with its nearness, which is 1 at the center and 0 at the
// rim.
pub fn Field.around(self, center: Point, radius: F64) -> List<(Int, F64)> {
  left = ((center.x - radius) / @cell).to_int_clamped(0, @columns - 1)
  right = ((center.x + radius) / @cell).to_int_clamped(0, @columns - 1)
  top = ((center.y - radius) / @cell).to_int_clamped(0, @rows - 1)
  bottom = ((center.y + radius) / @cell).to_int_clamped(0, @rows - 1)

  var corners = List<(Int, F64)>()
  for row in top..=bottom {
    for column in left..=right {
      gap = point(F64(column) * @cell - center.x, F64(row) * @cell - center.y).length()
      if gap < radius { corners.push((row * @columns + column, 1.0 - gap / radius)) }
    }
  }

  corners
}

pub fn Field.fade(edit self, kept: F64) {
  claim @values.size == old @values.size
  claim every index, was in old @values { identical(@values[index], faded(was, kept)) }

  for edit value in @values { value = faded(value, kept) }
}

// What's too faint to matter becomes 0, since arithmetic on the very smallest floats is slow.
fn faded(value: F64, kept: F64) -> F64 {
  claim kept < 0.0 or kept > 1.0 or not (result.abs() > value.abs())

  if value.abs() < 1e-4 { 0.0 } else { value * kept }
}
