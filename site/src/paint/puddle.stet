// The drips from the toe, and the puddle in which every spark that has left the bear still glows.
import browser
import math { tau }
import ../rules/bear
import ../rules/geometry { Point, heading, point, ramp }
import ../rules/runoff { Drop, Runoff }
import ./layer { Layer }
import ./neon {
  Color, Pen, blue, fill, glow, pink, rgb, scatter, stroke, trace_blobs, trace_dot, trace_glint,
  tube, twinkle, white,
}

const center = point(330, 933)
const radii = point(284, 50)
const landing = point(bear.toe.x, 926)
const shore = List.filled_by(48, i => shore_at(tau * F64(i) / 48.0))

// Any more glints than this would only hide each other, so further sparks just deepen the color.
const most_glints = 1200

fn shore_at(angle: F64) -> Point {
  center
    + heading(angle) * radii * (1.0 + 0.07 * (5.0 * angle + 3.4).sin() + 0.05 * (8.0 * angle).sin())
}

// Each spark makes it pinker, though none makes it wholly so.
fn pinkness(sparks: Int) -> F64 { F64(sparks) / (F64(sparks) + 130.0) }

pub fn paint_water(pen: Pen, sparks: Int) {
  tint = pinkness(sparks)
  glow(pen, center, radii * point(1.7, 3.4), pink, 0.5 * tint)
  trace_blobs(pen, [shore])
  fill(pen, rgb(10, 18, 48).mix(rgb(178, 10, 100), tint), 0.94)
  stroke(pen, blue.mix(pink, ramp(tint, 0, 0.5)).mix(white, 0.25), 0.3 + 0.7 * tint, 2)
}

// The wet street mirrors the bear, foreshortened, in strips that waver. The puddle does so best.
pub fn paint_reflection(pen: Pen, mirrored: Layer, seconds: F64) {
  mirror(pen, mirrored, seconds, 0.2)
  pen.save()
  trace_blobs(pen, [shore])
  pen.clip()
  mirror(pen, mirrored, seconds, 0.4)
  pen.restore()
}

fn mirror(pen: Pen, mirrored: Layer, seconds: F64, opacity: F64) {
  (sole, gutter, strip_height) = (862.0, 872.0, 10.0)
  pen.save()
  pen.global_composite_operation = :lighter
  pen.translate(0, gutter)
  pen.scale(1, -0.24)
  pen.translate(0, -sole)
  for strip in 1..54 {
    depth = F64(strip)
    waver = (depth * 0.9 - seconds * 2.4).sin() + (depth * 0.37 + seconds * 1.3).sin()
    pen.global_alpha = opacity * ramp(depth, 58, 36)
    mirrored.draw_strip_on(
      pen,
      sole - depth * strip_height,
      strip_height,
      waver * (1.0 + depth * 0.07),
    )
  }

  pen.restore()
}

pub fn paint_glints(pen: Pen, sparks: Int, seconds: F64) {
  claim if sparks >= 0 { trace_glint.calls.size == min(sparks, 1200) }
  claim after trace_glint returned _ { fill called }

  pen.begin_path()
  for i in 0..min(sparks, most_glints) {
    trace_glint(pen, glint_place(i, seconds), 2.0 + 4.0 * twinkle(scatter(i, 4), seconds * 0.5))
  }

  fill(pen, pink.mix(white, 0.7), 0.9)
}

pub fn glint_place(index: Int, seconds: F64) -> Point {
  angle = tau * scatter(index, 1) + seconds * 0.08 * (scatter(index, 2) - 0.3)
  center.mix(shore_at(angle), 0.94 * scatter(index, 3).sqrt())
}

// `landed` has the latest drop first, and `phase` is how far it is to the next.
pub fn paint_splashes(pen: Pen, landed: [Drop], phase: F64) {
  for i, drop in landed {
    if drop.is_empty() { continue }
    spread = (F64(i) + phase) / 4.0
    pen.begin_path()
    pen.ellipse(landing.x, landing.y, 6.0 + 110.0 * spread, 1.5 + 24.0 * spread, 0, 0, tau)
    stroke(pen, color_of(drop).mix(white, 0.45), 0.8 * (1.0 - spread), 1.8)
    if i > 0 { continue }

    pen.begin_path()
    for across in [-34.0, -16.0, 12.0, 30.0] {
      leap = point(across * phase, (across.abs() - 56.0) * 3.6 * phase * (1.0 - phase))
      trace_dot(pen, landing + leap, 2.8 * (1.0 - phase))
    }

    fill(pen, color_of(drop).mix(white, 0.4), 1)
  }
}

pub fn paint_drips(pen: Pen, runoff: Runoff, phase: F64) {
  lets_go = bear.toe + point(0, 16)
  paint_drop(pen, runoff.hanging, bear.toe.mix(lets_go, phase), phase.sqrt())
  paint_drop(pen, runoff.falling, lets_go.mix(landing, phase * phase), 1)
}

fn paint_drop(pen: Pen, drop: Drop, place: Point, ripeness: F64) {
  if drop.is_empty() { return }
  radius = ripeness * (4.5 + min(8.0, F64(drop.sparks).sqrt()))
  pen.begin_path()
  pen.move_to(place.x, place.y - 2.2 * radius)
  pen.arc(place.x, place.y, radius, -0.45, tau / 2.0 + 0.45)
  pen.close_path()
  fill(pen, color_of(drop), 0.9)
  tube(pen, color_of(drop), 2.4)
}

fn color_of(drop: Drop) -> Color {
  if drop.sparks > 0 { pink } else { blue }
}
