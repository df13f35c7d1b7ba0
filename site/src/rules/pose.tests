import ./bear
import ./geometry { distance }

test "the claw lands where it's drawn, in the most extreme poses" {
  pose = Pose { slump: each(-0.3, 1.0), breath: 1, lean: each(-11.0, 11.0), wiggle: 11 }
  for x in 0..640 by 8 {
    for y in 0..1000 by 8 {
      shown = point(F64(x), F64(y))
      expect distance(pose.bend(pose.unbend(shown)), shown) < 0.5
    }
  }
}

test "relief sinks the shoulders further than the head, and leaves the toe where it drips from" {
  pose = Pose { slump: 1, lean: 5, wiggle: 5 }
  expect pose.bend(point(490, 350)).y > 400.0 and pose.bend(point(320, 170)).y == 196.0
  expect pose.bend(bear.toe) == bear.toe
}

test "the bear fidgets, unless it's asked to keep still" {
  var world = World(), pose = Pose {}
  world.advance(1, none)
  pose.follow(world, 1, false)
  expect pose.lean > 1.0
  pose.follow(world, 1, true)
  expect pose == Pose {}
}
