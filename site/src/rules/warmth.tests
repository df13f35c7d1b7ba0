fn scratched(from: Point, to: Point, seconds: F64) -> Warmth {
  var warmth = Warmth()
  warmth.scratch(Stroke { tool: :claw, from, to }, seconds)
  warmth
}

test "a scratch is warm along its length, and cools away" {
  var warmth = scratched(point(220, 560), point(420, 560), 2)
  expect warmth.heat.at(point(320, 560)) > 0.4 and warmth.heat.at(point(320, 610)) == 0.0
  expect warmth.marks.size == 20
  warmth.cool(30)
  expect warmth.heat.at(point(320, 560)) < 0.02 and warmth.marks.is_empty()
}

test "a hasty scratch is wider, and lays no trail" {
  warmth = scratched(point(220, 560), point(420, 560), 0.01)
  expect warmth.heat.at(point(320, 610)) > 0.05
  expect warmth.grain_across.at(point(320, 560)) == 0.0
}

test "scratching the wall leaves nothing" {
  warmth = scratched(point(60, 600), point(60, 800), 1)
  expect warmth.marks.is_empty() and warmth.lure == Field() and warmth.heat == Field()
}

test "two scratches aren't joined by a mark" {
  var warmth = scratched(point(220, 560), point(260, 560), 1)
  if each(true, false) { warmth.lift_claw() }
  warmth.scratch(Stroke { tool: :claw, from: point(400, 400), to: point(400, 440) }, 1)
  expect warmth.marks.all(mark => distance(mark.from, mark.to) < 11.0)
}

test "a claw that only rests leaves one print" {
  place = point(220, 560)
  var warmth = scratched(place, place, 0.02)
  warmth.scratch(Stroke { tool: :claw, from: place, to: place }, 0.02)
  expect warmth.marks.size == 1
}
