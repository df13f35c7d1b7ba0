// The itch in the bear: a glossy pink liquid, with every spark glittering inside it.
import browser
import ../rules/bear
import ../rules/field { Field }
import ../rules/geometry { Point }
import ../rules/itch { Itch, claw_radius }
import ../rules/pose { Pose }
import ./contour { shorelines }
import ./neon { Pen, fill, gloss, pink, rgb, trace_blobs, trace_glint, tube, twinkle, white }

const shore_level = 0.66
const deep_pink = rgb(214, 14, 116)

// A shore with no more corners than this holds only a few sparks.
const speck_corners = 20

// The liquid swells around sparks that are heaped at the claw's rim, but comes no nearer than this.
const nearest_to_claw = 26.0

// The edges of the liquid, where they're drawn.
fn shores_of(itch: Itch, pose: Pose) -> List<List<Point>> {
  var thickness = Field(cell: 5)
  for spark in itch.sparks {
    for (index, nearness) in thickness.around(spark.place, 14) {
      thickness.values[index] += nearness * nearness * (3.0 - 2.0 * nearness)
    }
  }

  // It thins to its shore at the outline, however high it's heaped there.
  for index in 0..thickness.values.size {
    if thickness.values[index] == 0.0 { continue }
    room = shore_level + 0.2 * bear.depth.at(thickness.place_of(index))
    thickness.values[index] = min(thickness.values[index], room)
  }

  if itch.claw is some(claw) {
    for (index, nearness) in thickness.around(claw, claw_radius) {
      gap = (1.0 - nearness) * claw_radius
      thickness.values[index] = min(thickness.values[index], shore_level * gap / nearest_to_claw)
    }
  }

  pose.bend_lines(shorelines(thickness, shore_level))
}

// `paint_water` draws over the liquid, but under its rim and its glints.
pub fn paint(pen: Pen, pose: Pose, itch: Itch, seconds: F64, paint_water: fn()) {
  // However few are left, the liquid is traced, and each spark gets a glint where it is.
  claim trace_blobs(lines: shores_of(itch, pose)) called
  claim every spark in itch.sparks { trace_glint(center: pose.bend(spark.place)) called }
  claim after trace_glint returned _ { fill called }

  shores = shores_of(itch, pose)
  trace_blobs(pen, shores)
  fill(pen, deep_pink, 0.9)
  gloss(pen, shores)
  paint_water()

  // A speck is hardly wider than the water, so it goes back on top.
  trace_blobs(pen, shores.filter(shore => shore.size <= speck_corners))
  fill(pen, deep_pink, 0.9)
  trace_blobs(pen, shores)
  tube(pen, pink, 2.6)

  pen.begin_path()
  for spark in itch.sparks {
    trace_glint(pen, pose.bend(spark.place), 1.7 + 4.5 * twinkle(spark.eagerness, seconds))
  }

  fill(pen, pink.mix(white, 0.8), 0.9)
}
