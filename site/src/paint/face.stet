// The bear's face, which is a few numbers, so that one expression can melt into the next.
import browser
import ../rules/geometry { Point, curve, limited, oval, point, zero }
import ../rules/mood { Mood }
import ../rules/pose { Pose }
import ./neon { Pen, fill, honey, night, trace, trace_dot, tube, tubes, white }

// Each number is about 1 at its strongest. `worry` raises the inner ends of the brows.
pub data Face {
  eyes: F64 = 1.0,
  squint: F64 = 0.0,
  worry: F64 = 0.0,
  smile: F64 = 0.0,
  gape: F64 = 0.0,
  blush: F64 = 0.0,
  gaze: Point = zero,
}

Face is vector

table expression(mood: Mood) -> Face {
  :itchy    => Face { squint: 0.3, worry: 0.8, smile: -0.7 }
  :hopeful  => Face { eyes: 1.1, worry: 0.3, smile: 0.5, gape: 0.45 }
  :frantic  => Face { eyes: 1.4, worry: 1.2, smile: -1, gape: 1 }
  :dismayed => Face { eyes: 0.75, worry: -0.9, smile: -0.9 }
  :soothed  => Face { eyes: 0.62, smile: 0.6, blush: 0.3 }
  :draining => Face { eyes: 0, worry: 0.7, smile: 0.8, gape: 0.9, blush: 0.6 }
  :relieved => Face { eyes: 0, worry: 0.2, smile: 1.3, blush: 1 }
}

// A pink blush would look like the last of the itch.
const blush_lines = [316.0, 327.0, 338.0].map(x => curve([(x, 256.0), (x - 5.0, 267.0)]))

const between_the_eyes = point(286, 222)

pub fn Face.follow(edit self, mood: Mood, watched: Point, seconds: F64) {
  goal = Face { ..expression(mood), gaze: limited((watched - between_the_eyes) / 150.0, 1) }
  self += (goal - self) * min(1.0, seconds * 7.0)
}

pub fn paint(pen: Pen, pose: Pose, face: Face, seconds: F64) {
  shift = pose.bend(between_the_eyes) - between_the_eyes
  pen.save()
  pen.translate(shift.x, shift.y)
  tubes(pen, blush_lines, honey, 2.6, brightness: 0.8 * face.blush)

  unblinking = min(1.0, (seconds.floor_mod(4.3) - 3.0).abs() / 0.11)
  paint_eye(pen, point(256, 221), 10, face.eyes * (1.0 - face.squint) * unblinking, face.gaze)
  paint_eye(pen, point(316, 224), 13, face.eyes * unblinking, face.gaze)
  tubes(pen, [brow(point(258, 202), 1, face), brow(point(318, 203), -1, face)], honey, 3)
  paint_snout(pen, face)
  pen.restore()
}

// The upper lid comes down to meet the lower one, so a shut eye is a contented curve.
fn paint_eye(pen: Pen, center: Point, radius: F64, openness: F64, gaze: Point) {
  (left, right) = (center.x - radius, center.x + radius)
  lower = center.y + radius * (0.8 + 0.4 * min(1.0, openness))
  upper = lower - radius * 2.3 * openness
  pen.save()
  pen.begin_path()
  pen.move_to(left, center.y)
  pen.bezier_curve_to(left + 1.0, lower, right - 1.0, lower, right, center.y)
  pen.bezier_curve_to(right - 1.0, upper, left + 1.0, upper, left, center.y)
  tube(pen, honey, 3.4)
  fill(pen, honey.mix(white, 0.8), 1)
  pen.clip()
  pen.begin_path()
  trace_dot(pen, center + gaze * point(0.45, 0.3) * radius, radius * 0.52)
  fill(pen, night, 1)
  pen.restore()
}

// `inward` is 1 if the nose is to the right of this brow, and -1 if it's to the left.
fn brow(center: Point, inward: F64, face: Face) -> List<Point> {
  middle = center - point(0, 4.0 * face.eyes)
  half = point(9.0 * inward, -4.5 * face.worry)
  [middle - half, middle + half]
}

fn paint_snout(pen: Pen, face: Face) {
  corner = (276.0, 275.0 - 10.0 * face.smile)
  upper_lip = curve([(216.0, 273.0), (246.0, 275.0 + 4.0 * face.smile - 3.0 * face.gape), corner])
  lower_lip = curve([(228.0, 275.0), (250.0, 275.0 + 4.0 * face.smile + 15.0 * face.gape), corner])
  tubes(pen, [lower_lip], honey, 3.4, brightness: min(1.0, face.gape * 3.0))
  tubes(pen, [curve([(211, 258), (216, 273)]), upper_lip], honey, 3.8)

  pen.begin_path()
  trace(pen, oval(point(208, 248), point(15, 10), tilt: -0.3))
  tube(pen, honey, 4)
  fill(pen, honey.mix(white, 0.5), 1)
}
