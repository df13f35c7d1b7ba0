// Rain in the air, and rain running down the bear.
import browser
import ../camera { Camera }
import ../rules/balm { Balm }
import ../rules/geometry { Point, heading, point, ramp }
import ../rules/pose { Pose }
import ../rules/rain { Rivulet }
import ./awning
import ./neon { Pen, blue, fill, glow, scatter, stroke, trace, trace_blobs, trace_dot, white }

// It rains all over the street, except under the awning or where the bear's speech goes.
pub fn paint_downpour(pen: Pen, camera: Camera, seconds: F64) {
  (from, to) = camera.corners()
  shelter_left = min(awning.left_end, camera.speech_left() - 3.0)
  size = to - from
  pen.begin_path()
  for i in 0..(size.x * size.y / 6000.0).to_int_clamped(0, 500) {
    nearness = scatter(i, 1)
    fallen = (scatter(i, 2) + seconds * (520.0 + 420.0 * nearness) / size.y).floor_mod(1.0)
    place = from + point(scatter(i, 3) * (size.x + 60.0) - fallen * 60.0, fallen * size.y)
    if shelter_left < place.x < awning.right_end and place.y > 10.0 { continue }
    trace(pen, [place, place + point(-0.06, 1) * (14.0 + 22.0 * nearness)])
  }

  for i in 0..(size.x / 50.0).to_int_clamped(0, 60) {
    turn = seconds * 1.8 + scatter(i, 4)
    x = from.x + scatter(i, turn.floor()) * size.x
    y = 880.0 + scatter(i + 99, turn.floor()) * 120.0
    radius = 2.0 + 13.0 * turn.floor_mod(1.0)
    if awning.left_end < x < awning.right_end { continue }
    pen.move_to(x + radius, y)
    pen.ellipse(x, y, radius, radius / 4.0, 0, 0, 7)
  }

  stroke(pen, blue.mix(white, 0.2), 0.3, 1.3)
}

// The rain that falls through a parted seam, and splashes where it lands.
fn paint_shower(pen: Pen, landing: Point, opening: F64, seconds: F64) {
  if opening == 0.0 { return }
  pen.begin_path()
  for i in 0..(landing.y / 14.0).to_int_clamped(0, 40) {
    fallen = (scatter(i, 5) + seconds * 520.0 / landing.y).floor_mod(1.0)
    x = landing.x + (scatter(i, 6) - 0.5) * (46.0 - 32.0 * fallen) * opening
    y = 40.0 + fallen * (landing.y - 44.0)
    trace(pen, [point(x, y - 20.0), point(x, y)])
  }

  for i in 0..8 {
    flown = (scatter(i, 7) + seconds * 2.2).floor_mod(1.0)
    place = landing + heading(-0.5 - 0.3 * F64(i)) * (38.0 * flown) + point(0, 20.0 * flown * flown)
    trace_dot(pen, place, 1.0 - flown)
  }

  stroke(pen, blue.mix(white, 0.25), 0.85 * opening, 1.8)
}

// Rain that lands on balm bounces off in fat drops.
fn paint_spray(pen: Pen, landing: Point, amount: F64, seconds: F64) {
  pen.begin_path()
  for i in 0..12 {
    flown = (scatter(i, 10) + seconds * 1.7).floor_mod(1.0)
    leap = point((F64(i) - 5.5) * 8.0 * flown, -90.0 * flown * (1.1 - flown))
    trace_dot(pen, landing + leap, 3.6 - 2.4 * flown)
  }

  fill(pen, blue.mix(white, 0.3), 0.9 * amount)
}

// Puffs swell as they rise, and wisps curl up through them.
fn paint_steam(pen: Pen, landing: Point, amount: F64, seconds: F64) {
  if amount == 0.0 { return }
  vapor = white.mix(blue, 0.1)
  for i in 0..8 {
    risen = (F64(i) / 8.0 + seconds * 0.6).floor_mod(1.0)
    place = landing + point((scatter(i, 11) - 0.5) * (24.0 + 50.0 * risen), -8.0 - 70.0 * risen)
    opacity = amount * ramp(risen, 0, 0.12) * (1.0 - risen)
    glow(pen, place, point(1, 1) * (18.0 + 26.0 * risen), vapor, 0.55 * opacity)
    pen.begin_path()
    trace(
      pen,
      List.filled_by(
        9,
        bend => place
          + point(4.0 * (F64(bend + i) * 0.8 - seconds * 4.0).sin(), 8.0 - 4.0 * F64(bend)),
      ),
    )
    stroke(pen, vapor, 0.7 * opacity, 2.2)
  }
}

pub fn paint_rivulet(pen: Pen, pose: Pose, rivulet: Rivulet, balm: Balm, seconds: F64) {
  landing = pose.bend(rivulet.landing())
  paint_shower(pen, landing, rivulet.opening, seconds)
  if rivulet.course.ending == :splash {
    paint_spray(pen, landing, rivulet.opening * (1.0 - rivulet.steam), seconds)
  }

  paint_steam(pen, landing, rivulet.opening * rivulet.steam, seconds)
  trace_blobs(pen, pose.bend_lines(shores_of(rivulet, balm, seconds)))
  fill(pen, blue, 0.7)
  pen.begin_path()
  for bead in rivulet.beads { trace_dot(pen, pose.bend(bead.place), 5.5 * bead.size) }
  fill(pen, blue, 0.6)
}

// The middle of a rivulet, which is drawn over the itch that it carries.
pub fn paint_current(pen: Pen, pose: Pose, rivulet: Rivulet, seconds: F64) {
  if not rivulet.is_running() { return }
  paint_plainly(pen, pose, rivulet, 5.5)
  paint_streaks(pen, pose.bend_line(rivulet.course.nodes), rivulet, seconds)
}

// A line through every other node where the water runs.
pub fn paint_plainly(pen: Pen, pose: Pose, rivulet: Rivulet, width: F64) {
  pen.begin_path()
  var stretch = List<Point>()
  for node in 0..rivulet.course.nodes.size by 2 {
    if rivulet.flow(node) > 0.6 {
      stretch.push(pose.bend(rivulet.course.nodes[node]))
    } else {
      trace(pen, stretch)
      stretch.clear()
    }
  }

  trace(pen, stretch)
  stroke(pen, blue, 1, width)
}

// The edge of the running water. A dry rivulet has none.
fn shores_of(rivulet: Rivulet, balm: Balm, seconds: F64) -> List<List<Point>> {
  nodes = rivulet.course.nodes
  if not rivulet.is_running() { return [] }
  var left_bank = List<Point>(), right_bank = List<Point>()
  for node, place in nodes {
    along = nodes[min(node + 1, nodes.size - 1)] - nodes[max(node - 1, 0)]
    swell = (F64(node) * 0.6 - seconds * 9.0).sin() + (F64(node) * 0.23 - seconds * 4.0).sin()
    across = along.normalize_or_zero().perpendicular() * (rivulet.flow(node) * (6.0 + 1.3 * swell))
    left_bank.push(spread(place, across, balm))
    right_bank.push(spread(place, across * -1.0, balm))
  }

  [left_bank + right_bank.reversed()]
}

// Water spreads out from its course, but not onto balm.
fn spread(place: Point, across: Point, balm: Balm) -> Point {
  share = [1.0, 0.6, 0.3].first_where(part => not balm.holds(place + across * part)) else 0.0
  place + across * share
}

// Streaks of light slide downstream, at the same pace however long the course is.
fn paint_streaks(pen: Pen, course: [Point], rivulet: Rivulet, seconds: F64) {
  (nodes_apart, nodes_a_second) = (5.0, 20.0)
  passed = (seconds * nodes_a_second / nodes_apart).floor()
  pen.begin_path()
  for i in -1..course.size {
    traveled =
      (F64(i) + scatter(8, F64(i) - passed) - passed) * nodes_apart + seconds * nodes_a_second
    if traveled < 0.0 { continue }
    if traveled >= F64(course.size - 2) { break }
    node = traveled.floor().to_int_clamped(0, course.size - 3)
    if rivulet.flow(node) < 0.6 { continue }
    share = traveled - F64(node)
    drift = point(5.0 * scatter(i, 9) - 2.5, 0)
    trace(pen, [node, node + 1].map(at => course[at].mix(course[at + 1], share) + drift))
  }

  stroke(pen, blue.mix(white, 0.8), 0.9, 2)
}
