// The tool in the person's hand, which stands in for the pointer.
import browser
import ../rules/geometry { Point, point }
import ../rules/hand { Hand }
import ../rules/pose { Pose }
import ./neon { Pen, blue, fill, green, night, orange, pink, tube, violet, white }

// Each talon has three corners, and after each comes the point that its next side bulges toward.
const talons: List<List<Point>> = [point(-11, -2), point(0, 0), point(11, 2)].map(
  root => [
    point(-2, -12), point(1, -17), point(4, -12), point(7, 4), point(-5, 15), point(0, 2),
  ].map(offset => root + offset)
)

// `claw` is the one that the itch keeps clear of. No other is drawn as pressed.
pub fn paint(pen: Pen, hand: Hand, claw: Point?, pose: Pose) {
  if claw is some(pressed) { return paint_pressed_claw(pen, pressed, pose) }
  place = hand.place else return
  pen.save()
  pen.translate(place.x, place.y)
  match hand.tool {
    _ if hand.seam() is not none => paint_raindrop(pen)
    :claw => paint_lifted_claw(pen)
    :balm => paint_dollop(pen, hand.is_down)
    :jar => paint_jar(pen, hand.is_down)
  }

  pen.restore()
}

// Lifted, it looms larger.
fn paint_lifted_claw(pen: Pen) {
  pen.scale(1.3, 1.3)
  trace_talons(pen, talons)
  tube(pen, violet, 2.4)
  fill(pen, night, 0.4)
}

fn paint_pressed_claw(pen: Pen, claw: Point, pose: Pose) {
  trace_talons(pen, pressed_talons(claw, pose))
  tube(pen, orange, 2.4)
  fill(pen, white, 1)
}

// A slump squashes the circle that the itch keeps out of, so the claw bends with it to stay inside.
pub fn pressed_talons(claw: Point, pose: Pose) -> List<List<Point>> {
  talons.map(talon => talon.map(offset => pose.bend(claw + offset)))
}

fn trace_talons(pen: Pen, outlines: [List<Point>]) {
  pen.begin_path()
  for talon in outlines {
    pen.move_to(talon[0].x, talon[0].y)
    for i in 1..talon.size by 2 {
      (bulge, corner) = (talon[i], talon[(i + 1) % talon.size])
      pen.quadratic_curve_to(bulge.x, bulge.y, corner.x, corner.y)
    }
  }
}

fn paint_dollop(pen: Pen, is_down: Bool) {
  if is_down { pen.scale(1.15, 0.8) }
  pen.begin_path()
  pen.move_to(4, -22)
  pen.bezier_curve_to(0, -10, 20, -8, 20, 5)
  pen.bezier_curve_to(20, 20, -20, 20, -20, 5)
  pen.bezier_curve_to(-20, -6, -10, -18, 4, -22)
  fill(pen, green, 0.25)
  pen.move_to(-10, 2)
  pen.quadratic_curve_to(-3, 7, 6, 4)
  tube(pen, green, 3)
}

fn paint_raindrop(pen: Pen) {
  pen.begin_path()
  pen.move_to(0, -16)
  pen.bezier_curve_to(28, 22, -28, 22, 0, -16)
  fill(pen, blue, 0.5)
  tube(pen, blue, 3)
}

// Its mouth is at the pointer, and it tips up to pour.
fn paint_jar(pen: Pen, is_down: Bool) {
  pen.rotate(if is_down { -2.3 } else { -0.6 })
  pen.begin_path()
  pen.round_rect(-16, 12, 32, 40, 9)
  fill(pen, night, 0.7)
  pen.round_rect(-9, 2, 18, 10, 3)
  tube(pen, violet, 3)
  pen.begin_path()
  pen.round_rect(-11, if is_down { 17 } else { 27 }, 22, 20, 5)
  fill(pen, pink, 1)
}
