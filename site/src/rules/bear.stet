// The bear's shape. It's seen from behind, looking over its left shoulder, with its right foot up.
import ./field { Field }
import ./geometry { Point, curve, distance, distance_to_segment, point }

// The outline runs clockwise from the crown, and has a corner wherever two curves meet.
pub const outline: List<Point> = crown
  + right_ear
  + right_cheek
  + right_arm
  + right_leg
  + seat
  + left_foot
  + left_flank
  + left_arm
  + muzzle
  + brow
  + left_ear

const crown = curve([(280, 176), (318, 168), (358, 174)])
const right_ear = curve([(358, 174), (370, 152), (396, 145), (417, 163), (417, 189), (402, 205)])
const right_cheek = curve([(402, 205), (417, 238), (420, 272), (412, 302)])

const right_arm = curve([
  (412, 302), (456, 314), (498, 348), (534, 408), (560, 476), (568, 528), (554, 558), (524, 558),
  (503, 526), (488, 484), (472, 450),
])

const right_leg = curve([
  (472, 450), (481, 520), (498, 590), (503, 650), (514, 698), (534, 740), (534, 782), (506, 808),
  (464, 812), (420, 797), (376, 765), (344, 727),
])

const seat = curve([(344, 727), (320, 727), (298, 722)])

const left_foot = curve([
  (298, 722), (292, 770), (289, 820), (278, 853), (228, 858), (168, 857), (146, 842), (155, 818),
  (180, 806),
])

const left_flank = curve([(180, 806), (160, 745), (141, 670), (141, 595), (159, 520), (168, 450)])

const left_arm = curve([
  (168, 450), (152, 484), (137, 526), (116, 558), (86, 558), (72, 528), (80, 476), (106, 408),
  (142, 348), (186, 316), (236, 304),
])

const muzzle = curve([(236, 304), (208, 293), (189, 272), (192, 247), (220, 232)])
const brow = curve([(220, 232), (226, 218), (236, 205)])
const left_ear = curve([(236, 205), (222, 189), (222, 164), (242, 147), (267, 153), (280, 176)])

// The one spot that no bear can reach.
pub const middle_of_back = point(322, 450)

// The tip of the toe that everything drips from.
pub const toe = point(500, 808)

// How far each place is inside the outline. It's negative outside.
pub const depth = measure_depth()

// A spark stays this far in, so that the neon tube never hides it.
const margin = 5.0

pub fn holds(place: Point) -> Bool {
  claim if result { place.x.abs() <= 641.0 and place.y.abs() <= 1001.0 }

  depth.at(place) >= margin
}

pub fn is_at_toe(place: Point) -> Bool {
  claim if holds(place) and is_clear_of_toe(place, 15.0) { not result }

  distance(place, toe) < 14.0
}

// Whether a place is more than `gap` above the toe, below it or to one side.
pub spec fn is_clear_of_toe(place: Point, gap: F64) -> Bool {
  (place.x - toe.x).abs() > gap or (place.y - toe.y).abs() > gap
}

// Whether the straight way from one place to another stays on the fur, but for its last `slack`
// units.
pub fn is_in_sight(from: Point, to: Point, slack: F64 = 12.0) -> Bool {
  length = distance(from, to)
  var traveled = 0.0
  while traveled < length - slack {
    clearance = depth.at(from.mix(to, traveled / length))
    if clearance < 2.0 { return false }
    traveled += clearance
  }

  true
}

fn measure_depth() -> Field {
  var field = Field()
  for index in 0..field.values.size { field.values[index] = exact_depth(field.place_of(index)) }
  field
}

// A place is inside if a ray going left from it crosses the outline an odd number of times.
fn exact_depth(place: Point) -> F64 {
  var nearest = F64.max_value(), is_inside = false
  for i, from in outline {
    to = outline[(i + 1) % outline.size]
    nearest = min(nearest, distance_to_segment(place, from, to))
    if (from.y > place.y) == (to.y > place.y) { continue }
    crossing = from.mix(to, (place.y - from.y) / (to.y - from.y))
    if crossing.x < place.x { is_inside = not is_inside }
  }

  if is_inside { nearest } else { -nearest }
}
