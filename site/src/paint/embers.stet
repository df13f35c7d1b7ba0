// Scratches, which smoulder from yellow down to a dull red.
import browser
import ../rules/geometry { Point, point, ramp }
import ../rules/pose { Pose }
import ../rules/warmth { Mark }
import ./neon { Pen, honey, orange, rgb, scatter, stroke, trace }

// Marks that glow about as much as each other are drawn together, in this many batches.
const shades = 20

pub fn paint(pen: Pen, pose: Pose, unbent: [Mark], seconds: F64) {
  marks = unbent.map(mark => Mark { ..mark, from: pose.bend(mark.from), to: pose.bend(mark.to) })
  var start = 0
  while start < marks.size {
    shade = shade_of(marks[start])
    end = marks.partition_point(mark => shade_of(mark) <= shade)
    trace_furrows(pen, marks, start, end)
    glow = F64(shade) / F64(shades)
    stroke(pen, rgb(190, 44, 6).mix(orange, glow), ramp(glow, 0, 0.7), 1.2 + 1.8 * glow * glow)
    stroke(pen, honey, ramp(glow, 0.6, 1), 1.2)
    start = end
  }

  paint_cinders(pen, marks, seconds)
}

// The oldest marks come first, so each shade's are next to each other.
fn shade_of(mark: Mark) -> Int { (mark.glow * F64(shades)).to_int_clamped(0, shades) }

// Each mark is three furrows, which carry on from the last mark's if they're in the same stroke.
fn trace_furrows(pen: Pen, marks: [Mark], start: Int, end: Int) {
  pen.begin_path()
  for offset in [-9.0, 0.0, 9.0] {
    for i in start..end {
      mark = marks[i]
      is_joined = i > 0 and marks[i - 1].to == mark.from
      from = mark.from + sideways(marks[if is_joined { i - 1 } else { i }]) * offset
      to = mark.to + sideways(mark) * offset
      if i == start or not is_joined { pen.move_to(from.x, from.y) }
      pen.line_to(to.x, to.y)
    }
  }
}

fn sideways(mark: Mark) -> Point { (mark.to - mark.from).normalize_or_zero().perpendicular() }

// Cinders drift up from a fresh scratch.
fn paint_cinders(pen: Pen, marks: [Mark], seconds: F64) {
  pen.begin_path()
  for mark in marks {
    luck = scatter(0, mark.to.x + mark.to.y)
    if luck > 0.6 * (mark.glow - 0.5) { continue }
    rise = (seconds * 0.8 + luck * 97.0).floor_mod(1.0)
    place = mark.to + point(7.0 * (rise * 5.0 + luck * 60.0).sin(), -44.0 * rise)
    trace(pen, [place, place + point(0, 3.0 * (1.0 - rise))])
  }

  stroke(pen, orange.mix(honey, 0.5), 0.8, 1.6)
}
