// Finds the shorelines of a field by marching squares, so that a liquid has a crisp edge at any
// size.
import ../rules/field { Field }
import ../rules/geometry { Point }

// A side of a square is named by twice the index of its top or left end, plus 1 if it's upright.
type Side = Int

// The closed lines that go around wherever the field is above `level`. One that would run off the
// stage is left out.
pub fn shorelines(field: Field, level: F64) -> List<List<Point>> {
  var links = link_sides(field, level), lines = List<List<Point>>()
  for start in links.keys() {
    var line = List<Point>(), side = start
    while links.swap_remove(side) is some(next) {
      line.push(crossing(field, level, side))
      side = next
    }

    if side == start and not line.is_empty() { lines.push(line) }
  }

  lines
}

// For each side by which a shoreline enters a square, the side by which it leaves.
fn link_sides(field: Field, level: F64) -> Map<Side, Side> {
  var links = Map<Side, Side>()
  values = field.values
  for row in 0..field.rows - 1 {
    for top in row * field.columns..(row + 1) * field.columns - 1 {
      bottom = top + field.columns
      is_wet = values[top] > level
      if (values[top + 1] > level) == is_wet
          and (values[bottom] > level) == is_wet
          and (values[bottom + 1] > level) == is_wet {
        continue
      }

      // These go clockwise, and each side runs from the corner of the same number to the next.
      wet = [top, top + 1, bottom + 1, bottom].map(corner => values[corner] > level)
      sides = [2 * top, 2 * (top + 1) + 1, 2 * bottom, 2 * top + 1]
      for entry in 0..4 {
        if wet[entry] or not wet[(entry + 1) % 4] { continue }
        var exit = entry + 1
        while wet[(exit + 1) % 4] { exit += 1 }
        links[sides[entry]] = sides[exit % 4]
      }
    }
  }

  links
}

fn crossing(field: Field, level: F64, side: Side) -> Point {
  from = side / 2
  to = from + (if side % 2 == 0 { 1 } else { field.columns })
  share = (level - field.values[from]) / (field.values[to] - field.values[from])
  field.place_of(from).mix(field.place_of(to), share)
}
