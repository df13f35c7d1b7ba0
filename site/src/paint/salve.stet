// The balm: a green jelly that the itch shows through, and that turns to gold where it's melting.
import browser
import ../rules/balm { Balm, sticky_thickness }
import ../rules/geometry { Point, point }
import ../rules/pose { Pose }
import ./contour { shorelines }
import ./neon { Pen, fill, gloss, green, honey, scatter, stroke, trace_blobs, trace_dot, tube }

pub fn shores_of(balm: Balm, pose: Pose) -> List<List<Point>> {
  pose.bend_lines(shorelines(balm.thickness, sticky_thickness))
}

// This is as much of it as a reflection can show.
pub fn paint_plainly(pen: Pen, shores: [List<Point>]) {
  trace_blobs(pen, shores)
  fill(pen, green, 0.42)
}

// `paint_contents` draws whatever is set in the jelly.
pub fn paint(pen: Pen, pose: Pose, balm: Balm, shores: [List<Point>], paint_contents: fn()) {
  trace_blobs(pen, shores)
  fill(pen, green, 0.2)
  paint_contents()
  if shores.is_empty() { return }

  trace_blobs(pen, shores)
  fill(pen, green, 0.16)
  tube(pen, green, 4)
  gloss(pen, shores)
  paint_bubbles(pen, pose, balm, is_melting: false)
  paint_bubbles(pen, pose, balm, is_melting: true)
}

fn paint_bubbles(pen: Pen, pose: Pose, balm: Balm, is_melting: Bool = false) {
  pen.begin_path()
  for index, thickness in balm.thickness.values {
    if thickness < 0.42 or (balm.thaw.values[index] > 0.0) != is_melting { continue }
    if scatter(index, 1) > (if is_melting { 0.6 } else { 0.1 }) { continue }
    place = balm.thickness.place_of(index) + point(scatter(index, 2), scatter(index, 3)) * 6.0 - 3.0
    trace_dot(pen, pose.bend(place), 1.2 + 2.0 * scatter(index, 4) + 4.0 * balm.thaw.values[index])
  }

  stroke(pen, if is_melting { honey } else { green }, 0.85, 1.2)
}
