fn incline() -> Field {
  var field = Field()
  for index in 0..field.values.size {
    place = field.place_of(index)
    field.values[index] = place.x + 3.0 * place.y
  }

  field
}

test "a field blends between its corners, and knows which way is uphill" {
  expect incline().at(point(10, 21)) == 73.0
  expect incline().slope(point(100, 100)) == point(1, 3)
}

test "a field is 0 off the stage" {
  expect incline().at(each(point(-1, 50), point(640, 50), point(50, 1e12))) == 0.0
}

test "a circle that hangs over the edge has only the corners on the stage" {
  expect Field().around(point(0, 0), 10).map(corner => corner.0) == [0, 1, 81]
  expect Field().around(point(-50, 0), 10).is_empty()
}
