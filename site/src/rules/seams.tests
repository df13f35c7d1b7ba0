import ./bear
import ./geometry { point }

test "every parting runs downhill inside the bear, from below its seam to the toe" (seam: Seam) {
  parting = partings[Int(seam)]
  expect parting[0].x.is_near(seam.x, 2) and bear.depth.at(parting[0]).abs() < 3.0
  expect bear.is_at_toe(parting[parting.size - 1])
  for node in 1..parting.size - 1 {
    expect bear.holds(parting[node]) and parting[node].y > parting[node - 1].y
  }
}

expect seam_at(point(0, 60)) == Seam.left and seam_at(point(380, 130)) == Seam.middle
expect seam_at(point(396, 155)) is none and seam_at(point(800, 60)) is none
