import ./geometry { distance }

test "an itch that's left alone stays in one pool on the back" {
  var world = World()
  world.advance(10)
  expect world.itch.sparks.size == 360
  expect world.itch.sparks.all(spark => distance(spark.place, bear.middle_of_back) < 90.0)
  expect 30.0 < world.itch.spread() < 50.0
}
