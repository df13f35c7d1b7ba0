// Whole games in which balm steers the rain.
import random
import ./games {
  drag, frame, has_pond, is_wet, press, runs_down_its_parting, scrub, sparks_near, wet_places,
}
import ./mood { react }
import ./seams { Seam }
import ./world { World }

test "a bank brings the rain to the itch, and without it none drains" {
  set_time_limit(3m)
  has_bank = each(true, false)
  var world = World()
  if has_bank {
    drag(edit world, :balm, [(430.0, 320.0), (370.0, 335.0)], :seconds(0.5))
  }

  bank = world.balm
  world.rain.toggle(:middle)
  world.advance(60, none)
  expect world.rain.reaches_toe() and world.balm == bank
  for (x, y) in [(320.0, 340.0), (320.0, 450.0), (320.0, 608.0), (388.0, 646.0)] {
    expect is_wet(world, x, y) == has_bank
  }

  expect if has_bank { world.itch.runoff.puddle >= 180 } else { world.itch.runoff.puddle == 0 }
}

test "a dab turns a running rivulet into a shut seam's parting, and the old stretch dries" {
  var world = World()
  world.rain.toggle(:middle)
  world.advance(5, none)
  expect is_wet(world, 454, 490) and is_wet(world, 466, 660)
  press(edit world, :balm, 465, 490, seconds: 0.05)
  expect not wet_places(world).any(place => world.balm.holds(place))
  world.advance(0.95, none)
  expect is_wet(world, 420, 490) and not wet_places(world).any(place => world.balm.holds(place))
  world.advance(4, none)
  expect is_wet(world, 420, 555) and is_wet(world, 394, 616) and world.rain.reaches_toe()
  expect not is_wet(world, 466, 660)

  settled = wet_places(world)
  for _ in 0..60 {
    world.advance(frame, none)
    expect wet_places(world) == settled
  }
}

test "rain that lands on balm starts no rivulet, and the other seams run as ever" {
  var world = World()
  press(edit world, :balm, 155, 350, seconds: 0.05)
  world.rain.toggle(:left)
  for _ in 0..60 {
    world.advance(0.1, none)
    expect wet_places(world).is_empty() and not world.rain.reaches_toe()
  }

  world.rain.toggle(:right)
  world.advance(5, none)
  expect runs_down_its_parting(world, :right)
}

test "a turned rivulet takes most of its itch past a bank, and frees none that sticks" {
  set_time_limit(3m)
  (from, to) = each(
    ((490.0, 620.0), (440.0, 630.0)),
    ((420.0, 560.0), (430.0, 560.0)),
    ((500.0, 700.0), (400.0, 690.0)),
  )

  var world = World()
  drag(edit world, :balm, [from, to], :seconds(0.4))
  world.rain.toggle(:middle)
  world.advance(2, none)
  press(edit world, :jar, 378, 250, seconds: each(0.1, 2.0))
  world.advance(8, none)
  stuck = world.itch.sparks.filter(spark => world.balm.holds(spark.place))
  world.advance(10, none)
  expect world.itch.runoff.puddle * 4 > (world.itch.poured - 360) * 3
  expect stuck.all(held => world.itch.sparks.any(spark => spark.place == held.place))
}

fn has_no_water(world: World) -> Bool {
  wet_places(world).is_empty() and world.rain.ponds().is_empty()
}

// The left rivulet has been turned into the standing foot, and has taken some new itch there.
fn wrong_foot() -> World {
  var world = World()
  press(edit world, :balm, 270, 615, seconds: 0.05)
  world.rain.toggle(:left)
  world.advance(5, none)
  press(edit world, :jar, 196, 430, seconds: 0.5)
  world.advance(20, none)
  world
}

test "water ends in a pond in the wrong foot, which dries once the awning is shut" {
  set_time_limit(3m)
  var world = wrong_foot()
  expect is_wet(world, 224, 615) and is_wet(world, 224, 760) and not world.rain.reaches_toe()
  expect has_pond(world, 170, 840) and has_pond(world, 270, 826) and not has_pond(world, 270, 820)
  world.rain.shut_out()
  world.advance(10, none)
  expect has_no_water(world)
  world.advance(5, none)
  expect has_no_water(world) and world.itch.sparks.size == world.itch.poured
}

test "three rivulets on one dam make one pond" {
  var world = World()
  drag(edit world, :balm, [(130.0, 690.0), (520.0, 690.0)], :seconds(0.5))
  for seam in Seam.all { world.rain.toggle(seam) }
  world.advance(7, none)
  expect world.rain.ponds().map(pond => pond.depth) == [30.0]
}

test "a dam holds a pond and the itch, until a scratch melts it" {
  set_time_limit(3m)
  var world = World()
  drag(edit world, :balm, [(130.0, 690.0), (520.0, 690.0)], :seconds(2))
  dam = world.balm
  world.rain.toggle(:left)
  world.advance(5, none)
  press(edit world, :jar, 196, 430, seconds: 0.5)
  world.advance(60, none)
  expect has_pond(world, 200, 632) and has_pond(world, 450, 632)
  expect wet_places(world).all(place => place.y < 660.0) and not world.rain.reaches_toe()
  expect world.balm == dam and world.itch.runoff.sparks() == 0

  drag(edit world, :claw, [(400.0, 690.0), (440.0, 700.0)], :seconds(each(0.5, 2.0)))
  world.advance(18, none)
  expect world.balm.thickness.values.all(thickness => thickness <= 0.3)
  expect world.rain.ponds().is_empty() and runs_down_its_parting(world, :left)
  expect world.itch.runoff.puddle > 0
}

// The middle rivulet falls into a cup that's about 20 deep, and whose lower lip is on the right.
fn cupped() -> World {
  var world = World()
  press(edit world, :balm, 384, 290, seconds: 0.05)
  drag(edit world, :balm, [(240.0, 450.0), (320.0, 500.0)], :seconds(0.2))
  drag(edit world, :balm, [(320.0, 500.0), (400.0, 472.0)], :seconds(0.2))
  world.rain.toggle(:middle)
  world
}

test "a rivulet fills a pond before it goes on" {
  var world = cupped()
  while not world.rain.ponds().any(pond => pond.depth > 16.0) { world.advance(frame, none) }
  expect wet_places(world).all(place => place.y < 400.0 or place.x < 345.0)
  world.advance(4, none)
  expect has_pond(world, 320, 445) and is_wet(world, 446, 472) and world.rain.reaches_toe()
}

test "a pond dries once its rivulet is cut off" {
  var world = cupped()
  world.advance(5, none)
  press(edit world, :balm, 320, 180, seconds: 0.05)
  world.advance(0.2, none)
  expect has_pond(world, 320, 445)
  world.advance(2, none)
  expect has_no_water(world)
}

test "itch that's carried to the wrong foot stays there, until it's lured out" {
  set_time_limit(3m)
  var world = wrong_foot()
  added = world.itch.poured - 360
  in_foot = sparks_near(world, 220, 835, 70)
  expect in_foot * 4 > added * 3 and world.itch.runoff.sparks() == 0
  var left_alone = copy world
  left_alone.advance(40, none)
  expect sparks_near(left_alone, 220, 835, 70) >= in_foot

  drag(edit world, :claw, [(250.0, 835.0), (272.0, 800.0)], :seconds(0.5))
  drag(edit world, :claw, [(272.0, 800.0), (285.0, 700.0)], :seconds(1.5))
  world.advance(5, none)
  expect sparks_near(world, 220, 835, 70) * 2 < in_foot
}

test "a speck stays in a paw's pond, though the rest of the itch is on the back" {
  set_time_limit(3m)
  var world = World()
  press(edit world, :balm, 198, 410, seconds: 0.05)
  world.rain.toggle(:left)
  world.advance(2, none)
  press(edit world, :jar, 140, 390, seconds: frame)
  world.advance(60, none)
  in_pond = world.itch.sparks.count(spark => has_pond(world, spark.place.x, spark.place.y))
  expect in_pond > 0 and in_pond == world.itch.poured - 360
}

test "a rivulet that runs along the outline takes its itch round the seat to the toe" {
  set_time_limit(3m)
  var world = World()
  press(edit world, :balm, 360, 640, seconds: 0.05)
  world.rain.toggle(:left)
  world.advance(2, none)
  press(edit world, :jar, 196, 430, seconds: 0.05)
  world.advance(15, none)
  expect is_wet(world, 420, 785) and world.itch.runoff.puddle == world.itch.poured - 360
}

test "scrubbing boils the rain off, and it returns once the bear calms" {
  set_time_limit(3m)
  var world = World()
  for seam in Seam.all { world.rain.toggle(seam) }
  world.advance(3, none)
  scrub(edit world, seconds: 4)
  expect world.rain.rivulets.all(rivulet => rivulet.is_parted and rivulet.steam == 1.0)
  expect has_no_water(world) and react(world, none).remark == "So hot! The rain's all steam!"
  world.advance(10, none)
  expect world.itch.sparks.size >= 180
  world.advance(10, none)
  expect Seam.all.all(seam => runs_down_its_parting(world, seam))
  expect world.rain.rivulets.all(rivulet => rivulet.steam == 0.0)
}

test "a fever dries a full pond within a second, even as its basin melts and deepens" {
  set_time_limit(3m)
  var world = if each(true, false) { wrong_foot() } else { cupped() }
  world.advance(5, none)
  while not world.warmth.is_frantic() { scrub(edit world, seconds: 0.25) }
  scrub(edit world, seconds: 0.75)
  expect has_no_water(world)
}

test "slow strokes boil nothing, even along the rivulet" {
  set_time_limit(3m)
  var world = World()
  world.rain.toggle(:left)
  world.advance(5, none)
  for _ in 0..20 {
    drag(edit world, :claw, [(196.0, 400.0), (196.0, 550.0)], :seconds(0.6))
    drag(edit world, :claw, [(196.0, 550.0), (196.0, 400.0)], :seconds(0.6))
    expect runs_down_its_parting(world, :left) and world.rain.rivulets[0].steam == 0.0
  }
}

test "whatever is built in the rain, it stays whole, and once it's melted each parting runs" {
  set_time_limit(3m)
  var world = World(), rng = random.new(u64(each(0..12)))
  for seam in Seam.all { world.rain.toggle(seam) }
  for _ in 0..4 {
    (x, y) = (100.0 + 440.0 * rng.float(), 160.0 + 680.0 * rng.float())
    end = (100.0 + 440.0 * rng.float(), y + 60.0 * rng.float())
    drag(edit world, :balm, [(x, y), end], :seconds(0.2))
    built = world.balm
    expect not wet_places(world).any(place => built.holds(place))
    world.advance(1, none)
    expect world.balm == built and not wet_places(world).any(place => built.holds(place))
  }

  scrub(edit world, seconds: 2)
  world.advance(8, none)
  expect Seam.all.all(seam => runs_down_its_parting(world, seam)) and world.rain.ponds().is_empty()
}

test "a bear with no itch left still remarks on a dead end" {
  set_time_limit(3m)
  var world = World()
  drag(edit world, :balm, [(430.0, 320.0), (370.0, 335.0)], :seconds(0.5))
  world.rain.toggle(:middle)
  world.advance(30, none)
  expect react(world, none).remark == "Ahhh. That's the spot."
  press(edit world, :balm, 500, 800, seconds: 0.05)
  world.advance(2, none)
  expect react(world, none).remark == "Ahhh. That's a dead end, though."
}
