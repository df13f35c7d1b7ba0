// The bear's neon outline, with its tail, ears and paws.
import browser
import math { tau }
import ../rules/bear
import ../rules/geometry { Point, curve, heading, oval, point }
import ../rules/pose { Pose }
import ./neon { Pen, fill, honey, orange, stroke, trace, tube, tubes, white }

const inner_ears: List<List<Point>> = [
  curve([(243, 187), (238, 172), (248, 164), (260, 173)]),
  curve([(379, 171), (391, 162), (401, 171), (397, 186)]),
]

const tail = List.filled_by(64, i => {
  angle = tau * F64(i) / 63.0
  point(318, 652) + heading(angle) * (27.0 + 5.0 * (angle * 3.5).sin().abs())
})

// The raised foot shows its sole.
const pads: List<List<Point>> = [
  oval(point(480, 748), point(27, 20), tilt: -0.45),
  oval(point(466, 789), point(7, 8)),
  oval(point(494, 788), point(7, 8)),
  oval(point(517, 769), point(7, 8)),
]

const creases: List<List<Point>> = [
  curve([(236, 304), (268, 311), (298, 310)]),
  curve([(298, 722), (268, 718), (240, 704)]),
  curve([(344, 727), (372, 720), (396, 705)]),
  curve([(92, 558), (94, 541)]),
  curve([(109, 559), (111, 543)]),
  curve([(548, 558), (546, 541)]),
  curve([(531, 559), (529, 543)]),
  curve([(166, 855), (171, 840)]),
  curve([(186, 857), (190, 842)]),
]

const fur: List<List<Point>> = [
  tuft(236, 392), tuft(404, 380), tuft(214, 560), tuft(420, 548), tuft(330, 566), tuft(226, 756),
  tuft(414, 662), tuft(376, 240),
]

fn tuft(x: F64, y: F64) -> List<Point> {
  [
    point(x - 11.0, y),
    point(x - 5.0, y + 9.0),
    point(x, y + 2.0),
    point(x + 5.0, y + 9.0),
    point(x + 11.0, y),
  ]
}

// This goes under whatever is inside the bear.
pub fn paint_coat(pen: Pen, pose: Pose, fever: F64) {
  trace_outline(pen, pose)
  fill(pen, orange, 0.13 * fever)
  tubes(pen, pose.bend_lines(fur), honey, 2, brightness: 0.14)
  tubes(pen, pose.bend_lines(inner_ears + pads + creases + [tail]), honey, 3.4, brightness: 0.7)
}

pub fn paint_outline(pen: Pen, pose: Pose, fever: F64) {
  trace_outline(pen, pose)
  tube(pen, honey.mix(orange, fever), 6)
}

// This is as much of it as a reflection can show.
pub fn paint_plainly(pen: Pen, pose: Pose, fever: F64) {
  trace_outline(pen, pose)
  for line in pose.bend_lines(pads + creases + [tail]) { trace(pen, line) }
  stroke(pen, honey.mix(orange, fever).mix(white, 0.3), 1, 6)
}

fn trace_outline(pen: Pen, pose: Pose) {
  pen.begin_path()
  trace(pen, pose.bend_line(bear.outline))
  pen.close_path()
}
