import ../rules/geometry { distance, point }

fn cones(centers: [Point]) -> Field {
  var field = Field()
  for center in centers {
    for (index, nearness) in field.around(center, 80) { field.values[index] += nearness }
  }

  field
}

test "halfway up a cone, its shoreline is a circle of half its radius" {
  center = point(203, 301)
  [line] = shorelines(cones([center]), 0.5) else panic("there should be one shoreline")
  expect line.size == 40
  for i, place in line {
    expect distance(place, center).is_near(40, 0.5)
    expect distance(place, line[(i + 1) % line.size]) < 12.0
  }
}

test "two drops share a shoreline only when they're close" {
  expect shorelines(Field(), 0.5).is_empty()
  expect shorelines(cones([point(200, 300), point(270, 300)]), 0.5).size == 1
  expect shorelines(cones([point(200, 300), point(400, 300)]), 0.5).size == 2
}
