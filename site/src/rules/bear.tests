test "the bear holds its back, ears, paws and feet" {
  expect holds(
    each(middle_of_back, point(394, 172), point(100, 530), point(200, 836), point(498, 794))
  )
}

test "it doesn't hold the air between its ears, under its arm or between its legs" {
  expect not holds(each(point(318, 155), point(494, 540), point(340, 790), point(-500, 450)))
}

test "every place that the bear holds is inside the outline that's drawn" {
  for x in 0..640 by 3 {
    for y in 0..1000 by 3 {
      place = point(F64(x), F64(y))
      if holds(place) { expect exact_depth(place) > 2.0 }
    }
  }
}

test "the flank is in sight of the shoulder, but not of the arm beside it" {
  expect is_in_sight(point(450, 490), point(450, 340))
  expect not is_in_sight(point(450, 490), point(520, 490))
}
