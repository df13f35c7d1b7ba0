import ../helpers { is_within }
import ../rules/geometry { distance, distance_to_segment, heading, point, sunflower_seed }
import ../rules/itch { Spark }
import ./tools { pressed_talons }

const extreme_poses = [
  Pose {},
  Pose { slump: 1, breath: 1, lean: 7, wiggle: -7 },
  Pose { slump: -0.3, breath: -1, lean: -11, wiggle: 11 },
]

fn distance_to_shore(place: Point, shore: [Point]) -> F64 {
  gaps = List.filled_by(
    shore.size,
    i => distance_to_segment(place, shore[i], shore[(i + 1) % shore.size]),
  )
  gaps.min() else panic("a shore has no points")
}

// A slump squashes the flanks most, at about (180, 560).
test "liquid that's heaped at the claw's rim never touches a talon, however the bear stands" {
  set_time_limit(3m)
  pose = each(extreme_poses)
  for x in 100..=540 by 40 {
    for y in 200..=840 by 40 {
      claw = point(F64(x), F64(y))
      if not bear.holds(claw) { continue }
      var itch = Itch()
      itch.dodge(claw)
      for i in 0..200 {
        itch.pour(Spark { place: claw + heading(F64(i)) * (claw_radius + 0.01) })
      }

      shores = shores_of(itch, pose)
      expect not shores.is_empty()

      // The neon around each of them takes up 1.3 units.
      for talon in pressed_talons(claw, pose) {
        for corner in talon {
          expect shores.all(shore => distance_to_shore(corner, shore) > 2.6)
            and not is_within(corner, shores)
        }
      }
    }
  }
}

test "a lone spark is a bead that's big enough to find, even beside the claw" {
  set_time_limit(3m)
  pose = each(extreme_poses)
  has_claw = each(false, true)
  for x in 80..570 by 31 {
    for y in 150..860 by 37 {
      place = point(F64(x) + 0.5, F64(y) + 0.5)
      if not bear.holds(place) { continue }
      var itch = Itch()
      itch.pour(Spark { place })
      if has_claw {
        itch.dodge(place + heading(F64(x + y)) * (claw_radius + 0.01))
      }

      [bead] = shores_of(itch, pose) else panic("there should be one bead")
      expect is_within(pose.bend(place), [bead])
      expect bead.any(edge => bead.any(other => distance(edge, other) > 9.0))
    }
  }
}

test "every spark is in the liquid that's drawn" (places: List<(u8, u8)>) {
  var itch = Itch()
  for (x, y) in places {
    itch.pour(Spark { place: point(200.0 + F64(x), 350.0 + F64(y)) })
  }

  shores = shores_of(itch, Pose {})
  expect itch.sparks.size == places.size
    and itch.sparks.all(spark => is_within(spark.place, shores))
}

// The neon tube covers 3 units beyond the outline, and the liquid's own edge takes 1.3 of them.
fn is_inside_the_neon(itch: Itch) -> Bool {
  shores = shores_of(itch, Pose {})
  not shores.is_empty() and shores.all(shore => shore.all(edge => bear.depth.at(edge) > -1.7))
}

test "itch that's heaped against an arm doesn't show outside it" {
  var itch = Itch()
  for i in 0..60 {
    itch.pour(Spark { place: point(84, 480) + sunflower_seed(i, 3.0) })
  }

  expect is_inside_the_neon(itch)
}

test "a heap of any size, anywhere along the outline, is drawn whole and inside it" (
  along: u8,
  size: u8,
) {
  set_time_limit(3m)
  edge = bear.outline[Int(along) * bear.outline.size / 256]
  var itch = Itch(), seed = 0
  while itch.sparks.size <= size {
    itch.pour(Spark { place: edge + sunflower_seed(seed, 1.5) })
    seed += 1
  }

  shores = shores_of(itch, Pose {})
  expect is_inside_the_neon(itch) and itch.sparks.all(spark => is_within(spark.place, shores))
}
