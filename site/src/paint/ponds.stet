// The water that stands on the bear, behind balm or in a foot.
import browser
import ../rules/balm { Balm, sticky_thickness }
import ../rules/bear
import ../rules/descent { cell, place_of }
import ../rules/field { Field }
import ../rules/geometry { Point, distance_to_segment }
import ../rules/pond { Pond }
import ../rules/pose { Pose }
import ./contour { shorelines }
import ./neon { Pen, blue, fill, stroke, trace, white }

pub fn all_shores(ponds: [Pond], balm: Balm, pose: Pose) -> List<List<Point>> {
  pose.bend_lines(ponds.flat_map(each => shores_of(each, balm)))
}

// They're all one path, so the water is no bluer where two overlap.
pub fn paint(pen: Pen, shores: [List<Point>]) {
  trace_shores(pen, shores)
  fill(pen, blue, 0.62)
}

// This is drawn over the itch, so that a pond still shows when it's full of that.
pub fn paint_edges(pen: Pen, shores: [List<Point>]) {
  trace_shores(pen, shores)
  stroke(pen, blue.mix(white, 0.25), 1, 3)
}

fn trace_shores(pen: Pen, shores: [List<Point>]) {
  pen.begin_path()
  for shore in shores {
    trace(pen, shore)
    pen.close_path()
  }
}

// The water goes one corner beyond those that it covers, up to its surface, balm or the outline.
fn shores_of(water: Pond, balm: Balm) -> List<List<Point>> {
  places = water.basin.corners.map(place_of)
  var least = places[0], most = places[0]
  for place in places { (least, most) = (least.min(place), most.max(place)) }

  // The field is just large enough to have a dry border.
  origin = least - 2.0 * cell
  (columns, rows) = (cells_in(most.x - least.x) + 5, cells_in(most.y - least.y) + 5)
  var wetness = Field { cell, columns, rows, values: List.filled(columns * rows, -cell) }
  for place in places {
    index = cells_in(place.y - origin.y) * columns + cells_in(place.x - origin.x)
    for row in [index - columns, index, index + columns] {
      for near in row - 1..=row + 1 { wetness.values[near] = 0.0 }
    }
  }

  for index in 0..wetness.values.size {
    if wetness.values[index] < 0.0 { continue }
    place = origin + wetness.place_of(index)
    off_balm = (sticky_thickness - balm.thickness.at(place)) * 60.0
    wetness.values[index] =
      min(place.y - water.surface(), min(off_balm, bear.depth.at(place) - 3.0))
  }

  shorelines(wetness, 0).map(shore => straightened(shore).map(place => origin + place))
}

// Most of a shore is nearly straight, and it's far quicker to draw with only its bends.
fn straightened(shore: [Point]) -> List<Point> {
  var bends: List<Point> = [shore[0]]
  for i in 1..shore.size {
    (last, next) = (bends[bends.size - 1], shore[(i + 1) % shore.size])
    if distance_to_segment(shore[i], last, next) > 0.15 { bends.push(shore[i]) }
  }

  bends
}

fn cells_in(length: F64) -> Int { (length / cell).round().to_int_clamped(0, 1000) }
