// The wall and the street, which never change. They run to the window's edges, however far those
// are.
import browser
import ../rules/geometry { Point, point, ramp }
import ./neon { Pen, blue, fill, glow, honey, night, pink, rgb, scatter, stroke, trace, violet }

const wall_foot = 826.0
const curb = 866.0

pub fn paint(pen: Pen, from: Point, to: Point) {
  pen.fill_style = night.css(1)
  pen.fill_rect(from.x, from.y, to.x - from.x, to.y - from.y)
  paint_bricks(pen, from, to)
  paint_shutter(pen)
  paint_drainpipe(pen, from.y)
  paint_sidewalk(pen, from.x, to.x)
  paint_cobbles(pen, from.x, to)

  pen.global_composite_operation = :lighter
  glow(pen, point(320, 480), point(620, 560), violet, 0.07)
  glow(pen, point(250, 850), point(300, 30), honey, 0.2)
  glow(pen, point(-250, 390), point(400, 380), pink, 0.12)
  glow(pen, point(-250, 930), point(170, 130), pink, 0.16)
  glow(pen, point(890, 930), point(150, 130), blue, 0.12)
}

fn paint_bricks(pen: Pen, from: Point, to: Point) {
  (width, height) = (66.0, 27.0)
  for row in 0..=((wall_foot - from.y) / height).to_int_clamped(0, 200) {
    for column in columns(from.x, to.x, width) {
      x = (F64(column) + F64(row % 2) / 2.0) * width
      y = wall_foot - F64(row + 1) * height
      lit = 0.3 + 0.7 * ramp(point(x - 320.0, y - 480.0).length(), 1000, 200)
      pen.begin_path()
      pen.round_rect(x, y, width - 4.0, height - 4.0, 3)
      clay = rgb(34, 22, 58).mix(rgb(50, 22, 52), scatter(column, F64(row)))
      fill(pen, clay, lit * (0.45 + 0.45 * scatter(row, F64(column))))
    }
  }
}

// The shop is shut, which gives the bear something dark and plain to stand against.
fn paint_shutter(pen: Pen) {
  pen.begin_path()
  pen.rect(40, 60, 560, wall_foot - 60.0)
  fill(pen, rgb(11, 9, 26), 1)
  stroke(pen, rgb(32, 25, 58), 1, 8)
  pen.begin_path()
  for y in 130..820 by 18 { trace(pen, [point(46, F64(y)), point(594, F64(y))]) }
  stroke(pen, violet, 0.07, 2)
}

fn paint_drainpipe(pen: Pen, top: F64) {
  pipe = [point(664, top), point(664, 792), point(678, 814)]
  pen.begin_path()
  trace(pen, pipe)
  stroke(pen, night, 0.6, 26)
  stroke(pen, rgb(27, 23, 52), 1, 17)
  pen.begin_path()
  for y in 170..800 by 200 { trace(pen, [point(654, F64(y)), point(674, F64(y))]) }
  stroke(pen, rgb(42, 35, 74), 1, 8)
  pen.begin_path()
  trace(pen, pipe.map(place => place - point(5, 0)))
  stroke(pen, honey, 0.16, 2)
}

fn paint_sidewalk(pen: Pen, left: F64, right: F64) {
  pen.begin_path()
  pen.rect(left, wall_foot, right - left, curb - wall_foot)
  fill(pen, rgb(22, 19, 44), 1)
  pen.begin_path()
  for column in columns(left, right, 150) {
    x = F64(column) * 150.0 + 95.0
    trace(pen, [point(x, wall_foot), point(x + (x - 320.0) * 0.07, curb)])
  }

  stroke(pen, night, 0.8, 2)
  pen.begin_path()
  trace(pen, [point(left, curb), point(right, curb)])
  stroke(pen, violet, 0.25, 2)
}

// Each row of cobbles is nearer than the last, and so larger.
fn paint_cobbles(pen: Pen, left: F64, to: Point) {
  var y = curb + 8.0, height = 9.0
  while y < to.y {
    width = height * 4.0
    for column in columns(left, to.x, width) {
      x = (F64(column) + scatter(0, y)) * width
      pen.begin_path()
      pen.round_rect(x, y, width - 4.0, height - 3.0, height / 2.5)
      fill(pen, rgb(24, 23, 52), 0.35 + 0.5 * scatter(column, y))
      pen.begin_path()
      trace(pen, [point(x + width * 0.2, y + 1.5), point(x + width * 0.6, y + 1.5)])
      wetness = scatter(column, y + 1.0).powi(3)
      stroke(pen, pink.mix(blue, ramp(x, -200, 700)), 0.35 * wetness, 1.4)
    }

    y += height
    height *= 1.14
  }
}

// The numbers of the tiles that it takes to cover a stretch, with one to spare on the left.
fn columns(left: F64, right: F64, width: F64) -> List<Int> {
  first = (left / width).floor().to_int_clamped(-200, 0) - 1
  last = (right / width).to_int_clamped(0, 200)
  List.filled_by(last - first + 1, i => first + i)
}
