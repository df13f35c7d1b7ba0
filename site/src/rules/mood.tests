import ./geometry { point }
import ./hand { Tool }
import ./itch { Spark }

fn World.remark_on(edit self, tool: Tool, x: F64, y: F64, seconds: F64 = 0.1) -> Text {
  stroke = Stroke { tool, from: point(x, y), to: point(x, y) }
  @advance(seconds, stroke)
  react(self, stroke).remark
}

test "the bear's directions point from the claw to the itch" {
  var world = World()
  expect world.remark_on(:claw, 430, 470) == "A little to the left…"
  expect world.remark_on(:claw, 210, 430) == "A little to the right…"
  expect world.remark_on(:claw, 340, 620) == "Up a bit…"
  expect world.remark_on(:claw, 300, 300) == "Lower, lower…"
}

test "the bear says why the jar has stopped pouring" {
  var world = World()
  expect world.remark_on(:jar, 322, 640) == "Oh, why would you?"
  expect world.remark_on(:jar, 322, 640, seconds: 9) == "I can't hold any more!"
}

test "the bear says when balm holds, and when it melts" {
  var world = World()
  expect world.remark_on(:balm, 322, 450, seconds: 2) == "Ooh, minty. That's holding it."
  expect world.remark_on(:claw, 322, 450) == "Too warm! The balm's melting."
}

test "the description says where the itch is" {
  var itch = Itch()
  itch.pour(Spark { place: point(200, 800) })
  expect describe(itch) == "The itch is low, on the left."
  itch.pour(Spark { place: point(390, 230) })
  expect describe(itch) == "The itch is all over it."
}

test "the bear remarks on a dead end once water gets there, until the awning is shut" {
  var world = World()
  world.rain.toggle(:left)
  expect world.remark_on(:balm, 270, 615) == "Lead it to the water. Slowly, now."
  world.advance(5, none)
  expect react(world, none).remark == "That's a dead end. I'm all soggy."
  world.rain.shut_out()
  expect react(world, none) == greeting
}

test "the bear doesn't point to the water when all of it splashes off" {
  var world = World()
  world.rain.toggle(:left)
  expect world.remark_on(:balm, 155, 350, seconds: 0.3) == "It just splashes off the balm."
  world.rain.toggle(:right)
  expect react(world, none).remark == "Lead it to the water. Slowly, now."
}
