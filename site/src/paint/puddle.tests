import ../helpers { is_within }
import ../rules/geometry { distance }

test "each glint has a place of its own in the puddle, however long the page has been open" {
  seconds = each(0.0, 60.0, 86_400.0)
  places = List.filled_by(1200, index => glint_place(index, seconds))
  for i, place in places {
    expect is_within(place, [shore])
    expect places[..i].count(other => distance(place, other) < 1.0) < 3
  }
}

test "every spark makes the puddle pinker, even once there are no more glints" (sparks: u16) {
  expect 0.0 <= pinkness(sparks) < pinkness(Int(sparks) + 1) < 1.0
}
