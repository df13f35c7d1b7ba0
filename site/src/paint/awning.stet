// The striped awning, whose cloth bunches up on either side of a parted seam.
import browser
import ../rules/geometry { Point, point, ramp }
import ../rules/rain { Rain }
import ../rules/seams { Seam }
import ./neon { Pen, blue, fill, night, rgb, stroke, trace, trace_dot, tube, violet }

const ridge = 16.0
const eave = 80.0
pub const hem = 96.0
pub const left_end = -20.0
pub const right_end = 660.0

// There's a panel of cloth on each side of each seam.
const panel_width = 170.0
const stripes_in_panel = 4

pub fn paint(pen: Pen, rain: Rain, pointed_at: Seam?) {
  pen.begin_path()
  trace(pen, [at_ridge(left_end), at_ridge(right_end)])
  trace(pen, [point(left_end, eave), point(right_end, eave)])
  stroke(pen, rgb(70, 60, 116), 1, 3)

  edges = stripe_edges(rain)
  for i, (left, right) in edges { paint_stripe(pen, left, right, is_pale: i % 2 == 0) }
  for rivulet in rain.rivulets {
    paint_pull(pen, rivulet.seam.x - half_gap(rivulet.opening), is_lit: pointed_at == rivulet.seam)
  }
}

// The neon along the hem is drawn with the other lights.
pub fn paint_trim(pen: Pen, rain: Rain) {
  pen.begin_path()
  for (left, right) in stripe_edges(rain) {
    pen.move_to(left, hem + 2.0)
    scallop(pen, left, right, hem + 2.0)
  }

  tube(pen, violet, 5)
}

fn half_gap(opening: F64) -> F64 { 32.0 * ramp(opening, 0, 1) }

fn stripe_edges(rain: Rain) -> List<(F64, F64)> {
  gaps = [0.0].list() + rain.rivulets.map(rivulet => half_gap(rivulet.opening)) + [0.0]
  var edges = List<(F64, F64)>()
  for panel in 0..gaps.size - 1 {
    left = left_end + F64(panel) * panel_width + gaps[panel]
    width = (panel_width - gaps[panel] - gaps[panel + 1]) / F64(stripes_in_panel)
    for i in 0..stripes_in_panel {
      edges.push((left + F64(i) * width, left + F64(i + 1) * width))
    }
  }

  edges
}

// The ridge is farther away than the eave, so it looks shorter.
fn at_ridge(x: F64) -> Point { point(320.0 + (x - 320.0) * 0.87, ridge) }

fn scallop(pen: Pen, left: F64, right: F64, y: F64) {
  pen.bezier_curve_to(left + 2.0, y + 20.0, right - 2.0, y + 20.0, right, y)
}

fn paint_stripe(pen: Pen, left: F64, right: F64, is_pale: Bool = false) {
  pen.begin_path()
  trace(pen, [
    point(right, eave),
    at_ridge(right),
    at_ridge(left),
    point(left, eave),
    point(left, hem),
  ])
  scallop(pen, left, right, hem)
  cloth = if is_pale { rgb(104, 80, 176) } else { rgb(42, 28, 92) }
  shade = pen.create_linear_gradient(0, ridge, 0, hem + 16.0)
  shade.add_color_stop(0, cloth.mix(night, 0.7).css(1))
  shade.add_color_stop(0.66, cloth.css(1))
  shade.add_color_stop(0.68, cloth.mix(night, 0.45).css(1))
  shade.add_color_stop(1, cloth.mix(violet, 0.3).css(1))
  pen.fill_style = shade
  pen.fill()
}

// A ring on a cord shows where the awning can be parted.
fn paint_pull(pen: Pen, x: F64, is_lit: Bool = false) {
  pen.begin_path()
  trace(pen, [point(x, hem), point(x, 118)])
  trace_dot(pen, point(x, 127), if is_lit { 10 } else { 8 })
  if is_lit { fill(pen, blue, 0.6) }
  tube(pen, blue, 3, brightness: if is_lit { 1 } else { 0.8 })
}
