expect ramp(5, 0, 10) == 0.5 and ramp(-1, 0, 10) == 0.0 and ramp(-1, 10, 0) == 1.0
expect limited(point(6, 8), 5) == point(3, 4) and limited(point(3, 0), 5) == point(3, 0)

test "a segment is measured from its nearest part" {
  expect distance_to_segment(point(5, 2), zero, point(10, 0)) == 2.0
  expect distance_to_segment(point(13, 4), zero, point(10, 0)) == 5.0
  expect distance_to_segment(point(3, 4), zero, zero) == 5.0
}

test "a curve passes through its knots" {
  line = curve([(0.0, 0.0), (10.0, 20.0), (30.0, 5.0)])
  expect line.size == 9
  expect line[0] == zero and line[4] == point(10, 20) and line[8] == point(30, 5)
}
