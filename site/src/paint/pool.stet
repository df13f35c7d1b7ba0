// The itch in the bear: a glossy pink liquid, with every spark glittering inside it.
import browser
import ../rules/field { Field }
import ../rules/itch { Spark }
import ../rules/pose { Pose }
import ./contour { shorelines }
import ./neon { Pen, fill, gloss, pink, rgb, trace_blobs, trace_glint, tube, twinkle, white }

pub fn paint(pen: Pen, pose: Pose, sparks: [Spark], seconds: F64) {
  var thickness = Field(cell: 5)
  for spark in sparks {
    for (index, nearness) in thickness.around(spark.place, 14) {
      thickness.values[index] += nearness * nearness * (3.0 - 2.0 * nearness)
    }
  }

  shores = pose.bend_lines(shorelines(thickness, 0.66))
  trace_blobs(pen, shores)
  fill(pen, rgb(214, 14, 116), 0.9)
  gloss(pen, shores)
  trace_blobs(pen, shores)
  tube(pen, pink, 2.6)

  pen.begin_path()
  for spark in sparks {
    trace_glint(pen, pose.bend(spark.place), 1.7 + 4.5 * twinkle(spark.eagerness, seconds))
  }

  fill(pen, pink.mix(white, 0.8), 0.9)
}
