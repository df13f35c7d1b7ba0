// The tool in the person's hand, which stands in for the pointer.
import browser
import ../rules/hand { Hand }
import ./neon { Pen, blue, fill, green, night, orange, pink, tube, violet, white }

pub fn paint(pen: Pen, hand: Hand) {
  place = hand.place else return
  pen.save()
  pen.translate(place.x, place.y)
  match hand.tool {
    _ if hand.seam() is not none => paint_raindrop(pen)
    :claw => paint_claw(pen, hand.is_down)
    :balm => paint_dollop(pen, hand.is_down)
    :jar => paint_jar(pen, hand.is_down)
  }

  pen.restore()
}

// While it's down, all of it fits in the circle that the itch keeps out of. Lifted, it looms
// larger.
fn paint_claw(pen: Pen, is_down: Bool) {
  if not is_down { pen.scale(1.3, 1.3) }
  pen.begin_path()
  for (x, y) in [(-11.0, -2.0), (0.0, 0.0), (11.0, 2.0)] {
    pen.move_to(x - 2.0, y - 12.0)
    pen.quadratic_curve_to(x + 1.0, y - 17.0, x + 4.0, y - 12.0)
    pen.quadratic_curve_to(x + 7.0, y + 4.0, x - 5.0, y + 15.0)
    pen.quadratic_curve_to(x, y + 2.0, x - 2.0, y - 12.0)
  }

  tube(pen, if is_down { orange } else { violet }, 2.4)
  if is_down { fill(pen, white, 1) } else { fill(pen, night, 0.4) }
}

fn paint_dollop(pen: Pen, is_down: Bool) {
  if is_down { pen.scale(1.15, 0.8) }
  pen.begin_path()
  pen.move_to(4, -22)
  pen.bezier_curve_to(0, -10, 20, -8, 20, 5)
  pen.bezier_curve_to(20, 20, -20, 20, -20, 5)
  pen.bezier_curve_to(-20, -6, -10, -18, 4, -22)
  fill(pen, green, 0.25)
  pen.move_to(-10, 2)
  pen.quadratic_curve_to(-3, 7, 6, 4)
  tube(pen, green, 3)
}

fn paint_raindrop(pen: Pen) {
  pen.begin_path()
  pen.move_to(0, -16)
  pen.bezier_curve_to(28, 22, -28, 22, 0, -16)
  fill(pen, blue, 0.5)
  tube(pen, blue, 3)
}

// Its mouth is at the pointer, and it tips up to pour.
fn paint_jar(pen: Pen, is_down: Bool) {
  pen.rotate(if is_down { -2.3 } else { -0.6 })
  pen.begin_path()
  pen.round_rect(-16, 12, 32, 40, 9)
  fill(pen, night, 0.7)
  pen.round_rect(-9, 2, 18, 10, 3)
  tube(pen, violet, 3)
  pen.begin_path()
  pen.round_rect(-11, if is_down { 17 } else { 27 }, 22, 20, 5)
  fill(pen, pink, 1)
}
