import ./games { drag, press, scrub, spark_places, sparks_near, still }
import ./geometry { distance_to_segment, zero }
import ./seams { Seam }

// The longest frame that's played in one step, which is when the liquid is least steady.
const slow_frame = 0.02

// The other shared helpers are in games.tests, but this one needs the world's private fields.
pub fn without_itch() -> World { World { itch: Itch(), rng: random.new(1) } }

test "an itch that's left alone stays in one pool on the back" {
  var world = World()
  world.advance(10, none)
  expect world.itch.sparks.size == 360
  expect world.itch.sparks.all(spark => distance(spark.place, bear.middle_of_back) < 90.0)
  expect 30.0 < world.itch.spread() < 50.0
}

// It may go 15 units in an hour. slow/left_alone.stet waits for all of that.
test "the first pool doesn't creep toward the rain" {
  set_time_limit(3m)
  var world = World()
  for seam in Seam.all { world.rain.toggle(seam) }
  for _ in 0..4 { world.advance(60, none) }
  expect world.itch.sparks.size == 360 and distance(world.itch.center(), point(322, 450)) < 1.0
}

test "the itch slips aside from a claw at any speed" {
  var world = World()
  drag(edit world, :claw, [(200.0, 450.0), (322.0, 450.0)], :speed(each(150.0, 9000.0)))
  expect sparks_near(world, 322, 450, 32) == 0 and world.itch.sparks.size == 360
}

test "once the claw has gone, the itch creeps back to the scratch and spreads along it" {
  var world = World()
  drag(edit world, :claw, [(322.0, 330.0), (322.0, 640.0)], :speed(600))
  expect sparks_near(world, 322, 450, 20) == 0
  world.advance(3, none)
  heights = world.itch.sparks.map(spark => spark.place.y).sorted()
  expect world.itch.sparks.count(spark => (spark.place.x - 322.0).abs() < 40.0) > 320
  expect heights[350] - heights[10] > 200.0
}

test "a slow stroke leads the itch round a corner to its end" {
  var world = World()
  speed = each(60.0, 200.0)
  drag(edit world, :claw, [(322.0, 520.0), (322.0, 620.0), (220.0, 660.0)], :speed(speed))
  world.advance(9, none)
  expect sparks_near(world, 220, 660, 100) > 320
}

test "frantic scrubbing gives the itch the run of the whole bear" {
  var world = World()
  scrub(edit world, seconds: 4)
  world.advance(3, none)
  for (x, y) in [(320.0, 230.0), (110.0, 500.0), (530.0, 500.0), (220.0, 800.0), (480.0, 760.0)] {
    expect sparks_near(world, x, y, 70) > 0
  }

  expect world.itch.spread() > 160.0 and world.itch.sparks.size == 360
}

fn cover_the_pool(edit world: World) {
  for y in [400.0, 450.0, 500.0] {
    drag(edit world, :balm, [(255.0, y), (390.0, y)], :speed(400))
  }
}

// The middle of the itch that's loose.
fn middle(world: World) -> Point {
  loose = spark_places(world).filter(place => not world.balm.holds(place))
  var total = zero
  for place in loose { total += place }
  total / F64(loose.size)
}

// A pool has to stay within 15 units for an hour. One that's squeezed in a corner may ease out a
// little, so this watches until it's too slow to get that far in the time.
fn expect_to_stay(edit world: World, frame_time: F64 = slow_frame) {
  start = middle(world)
  for half_minutes_left in reverse 0..120 {
    (from, end) = (middle(world), world.seconds + 30.0)
    while world.seconds < end { world.advance(frame_time, none) }
    gone = distance(middle(world), start)
    expect gone < 15.0
    if gone + distance(middle(world), from) * F64(half_minutes_left) < 15.0 { return }
  }
}

const fur = List
  .filled_by(bear.depth.values.size, corner => bear.depth.place_of(corner))
  .filter(place => bear.holds(place))

test "a pool of any size settles wherever it's poured, and stays there at any frame rate" (
  spot: u16,
  amount: u8,
  frames: u8,
) {
  set_time_limit(3m)
  var world = without_itch()
  Point { x, y } = fur[Int(spot) * 37 % fur.size]
  world.advance(0.001 + F64(amount) / 128.0, still(:jar, x, y))
  world.advance(10, none)
  expect_to_stay(edit world, 1.0 / (10.0 + F64(frames)))
}

test "a speck that's poured into the tip of an ear eases out, and then stays" {
  var world = without_itch()
  world.advance(0.165, still(:jar, 248, 152))
  world.advance(10, none)
  expect_to_stay(edit world, 0.1)
}

test "a pool that's lured against the outline stays there once the scratch has cooled" {
  set_time_limit(3m)
  to = each((322.0, 230.0), (220.0, 830.0), (480.0, 770.0), (170.0, 560.0))
  var world = World()
  drag(edit world, :claw, [(322.0, 450.0), to], :speed(80))
  world.advance(45, none)
  expect_to_stay(edit world)
}

test "a pool doesn't travel to a speck that's stuck far away" {
  set_time_limit(3m)
  var world = World()
  press(edit world, :balm, 230, 700, seconds: 0.1)
  press(edit world, :jar, 230, 700, seconds: 0.1)
  world.advance(5, none)
  expect_to_stay(edit world)
}

test "the itch keeps its lazy pace along a trail, and down a rivulet" {
  set_time_limit(3m)
  var world = World()
  world.advance(5, none)
  drag(edit world, :claw, [(322.0, 520.0), (322.0, 660.0)], :speed(140))
  for y in [539.0, 587.0, 615.0] {
    world.advance(1, none)
    expect (middle(world).y - y).abs() < 4.0
  }

  world = World()
  world.rain.toggle(:middle)
  drag(edit world, :claw, [(395.0, 450.0), (450.0, 460.0)], :speed(55))
  for left in [360, 210, 34] {
    world.advance(4, none)
    expect (world.itch.sparks.size - left).abs() <= 10
  }
}

test "a stray bead finds its way back to the pool" {
  set_time_limit(3m)
  var world = World()
  press(edit world, :jar, 230, 700, seconds: 0.1)
  world.advance(45, none)
  expect world.itch.poured > 360 and sparks_near(world, 322, 450, 100) == world.itch.poured
}

test "balm holds the itch against a trail, until a scratch melts it all loose" {
  var world = World()
  cover_the_pool(edit world)
  held = spark_places(world)
  drag(edit world, :claw, [(322.0, 590.0), (322.0, 660.0)], :speed(100))
  world.advance(4, none)
  expect spark_places(world) == held

  drag(edit world, :claw, [(322.0, 545.0), (322.0, 660.0)], :speed(100))
  world.advance(9, none)
  expect not held.any(place => world.balm.holds(place))
  expect sparks_near(world, 322, 660, 110) > 320
}

test "balm outlasts rain, poured itch and scratches that don't reach it" {
  var world = without_itch()
  press(edit world, :balm, 200, 505, seconds: 0.2)
  dabbed = world.balm
  world.rain.toggle(:left)
  press(edit world, :jar, 200, 505, seconds: 0.2)
  held = spark_places(world)
  for _ in 0..3 {
    drag(edit world, :claw, [(322.0, 420.0), (322.0, 600.0)], :speed(100))
    world.advance(10, none)
  }

  expect world.balm == dabbed and spark_places(world) == held and held.size > 10
}

test "a fever melts balm that the claw never came near" {
  var world = World()
  press(edit world, :balm, 220, 780, seconds: 0.2)
  expect world.balm.holds(point(220, 780))
  scrub(edit world, seconds: 4)
  expect not world.balm.holds(point(220, 780))
}

test "rain alone doesn't reach the itch" {
  var world = World()
  for seam in Seam.all { world.rain.toggle(seam) }
  world.advance(20, none)
  expect world.itch.sparks.size == 360
}

// What a patient person does: strokes from a spark across the back to the water, and waits. A trail
// has to stay on the fur, so the way out of an arm is over the shoulder.
fn coax_toward(edit world: World, seam: Seam) {
  Point { x, y } = (world.itch.sparks.first() else return).place
  is_in_arm = (x - 320.0).abs() > 150.0 and y < 570.0
  turn = if is_in_arm { (x.clamp(160.0, 480.0), 390.0) } else { (322.0, y.clamp(300.0, 650.0)) }
  water = (if seam == :left { 196.0 } else { 450.0 }, 480.0)
  drag(edit world, :claw, [(x, y), turn, water], :speed(100))
  world.advance(8, none)
}

test "a few patient strokes toward any rivulet put the whole itch in the puddle" {
  set_time_limit(3m)
  seam = each(Seam.all)
  var world = World()
  if each(false, true) { scrub(edit world, seconds: 4) }
  world.rain.toggle(seam)
  for _ in 0..10 { coax_toward(edit world, seam) }
  world.advance(2, none)
  expect world.itch.runoff.puddle == 360
}

test "itch that's hanging or falling when the toe dries still lands, at any frame rate" {
  seconds = each(0.004, 0.1)
  var world = without_itch()
  world.rain.toggle(:left)
  world.advance(5, none)
  world.rain.shut_out()
  while world.rain.reaches_toe() { world.advance(slow_frame, still(:jar, 490, 788)) }
  expect world.itch.runoff.hanging.sparks > 0 and world.itch.runoff.falling.sparks > 0

  gone = world.itch.poured - world.itch.sparks.size
  dried_at = world.seconds
  while world.seconds < dried_at + 1.2 { world.advance(seconds, none) }
  expect world.itch.runoff.puddle == gone
}

test "balm in a rivulet dams the itch" {
  var world = World()
  press(edit world, :balm, 498, 795, seconds: 0.5)
  world.rain.toggle(:left)
  drag(edit world, :claw, [(250.0, 450.0), (196.0, 460.0)], :speed(80))
  world.advance(20, none)
  expect world.itch.sparks.size == 360 and sparks_near(world, 470, 740, 130) > 300
}

test "the jar adds itch on the bear, up to what it can hold, and none on the wall" {
  var world = World()
  press(edit world, :jar, 60, 700, seconds: 1)
  expect world.itch.poured == 360
  press(edit world, :jar, 322, 640, seconds: 1)
  expect 420 < world.itch.poured <= 510
  press(edit world, :jar, 322, 640, seconds: 8)
  expect world.itch.poured == 800
}

test "itch that's poured on balm doesn't pile up" {
  var world = World()
  press(edit world, :balm, 322, 640, seconds: 0.5)
  press(edit world, :jar, 322, 640, seconds: 5)
  expect sparks_near(world, 322, 640, 20) < 70
}

// A place is given in steps of four units, so it may be anywhere on the stage or beside it.
type Move = use(Tool, u8, u8) | pull(Seam) | rest

test "whatever is done, the itch stays in the bear and clear of the claw, at a sane speed" (
  moves: List<Move>,
) {
  set_time_limit(3m)
  var world = World(), from = bear.middle_of_back
  for move in moves {
    match move {
      :use(tool, x, y) => {
        to = point(F64(x) * 4.0, F64(y) * 4.0)
        world.advance(slow_frame, Stroke { tool, from, to })
        from = to
        if tool == :claw { expect sparks_near(world, to.x, to.y, 32) == 0 }
      }
      :pull(seam) => world.rain.toggle(seam)
      :rest => world.advance(slow_frame, none)
    }

    expect world.itch.sparks.all(
      spark => bear.depth.at(spark.place) > 0.0 and spark.velocity.length() < 500.0
    )
  }
}

// Rain is running off the raised foot, which has itch on it, and some of that is in balm.
fn busy_foot() -> World {
  var world = without_itch()
  world.rain.toggle(:left)
  world.advance(4, none)
  press(edit world, :balm, 436, 738, seconds: 0.1)
  drag(edit world, :jar, [(400.0, 660.0), (436.0, 738.0), (490.0, 788.0)], :speed(300))
  world
}

// The claims take the world's word for where the claw went. This measures from the stroke itself.
fn expect_fair_frame(was: World, now: World, stroke: Stroke?) {
  var too_far_to_leave = 0
  for Spark { place, .. } in was.itch.sparks {
    if stroke is some(Stroke { tool: :claw, from, to })
        and distance_to_segment(place, from, to) < 32.1 {
      continue
    }

    if distance(place, point(500, 808)) > 60.0 { too_far_to_leave += 1 }
    if was.balm.thickness.at(place) > 0.45 and now.balm.holds(place) {
      expect spark_places(now).has(place)
    }
  }

  expect now.itch.sparks.size >= too_far_to_leave
  if stroke is not some(Stroke { tool: :claw, .. }) { expect now.itch.claw is none }
}

test "in slow frames with any tool, balm keeps its sparks, and none goes but by the toe" (
  moves: List<Move>,
) {
  set_time_limit(3m)
  var world = busy_foot(), from = point(380, 640)
  for move in moves {
    var stroke: Stroke? = none
    match move {
      :use(tool, x, y) => {
        to = point(320.0 + F64(x), 600.0 + F64(y))
        stroke = Stroke { tool, from, to }
        from = to
      }
      :pull(seam) => world.rain.toggle(seam)
      :rest => {}
    }

    was = world
    world.advance(0.1, stroke)
    expect_fair_frame(was, world, stroke)
  }
}

test "one frame's tap of the jar pours some itch, on a screen with 240 frames a second" {
  Point { x, y } = each(point(322, 640), bear.middle_of_back)
  var world = World()
  for _ in 0..40 {
    poured = world.itch.poured
    world.advance(1.0 / 240.0, still(:jar, x, y))
    expect world.itch.poured > poured
    world.advance(0.3, none)
  }
}

test "any tap of the jar on a free spot of the bear pours some, however brief" (
  taps: List<(u8, u8, u8)>,
) {
  set_time_limit(3m)
  var world = World()
  for (x, y, length) in taps {
    place = point(140.0 + 1.5 * F64(x), 340.0 + 2.0 * F64(y))
    poured = world.itch.poured
    is_taken = sparks_near(world, place.x, place.y, 2.5) > 0
    world.advance(0.001 + F64(length) / 16_000.0, still(:jar, place.x, place.y))
    if bear.holds(place) and not is_taken { expect world.itch.poured > poured }
    world.advance(0.001, none)
  }
}

test "each press of the jar pours some, with no frame between that finds it lifted" (
  lengths: List<u8>,
) {
  var world = without_itch()
  for index, length in lengths[..min(lengths.size, 20)] {
    poured = world.itch.poured
    press(edit world, :jar, 320, 300.0 + 20.0 * F64(index), seconds: 0.001 + F64(length) / 16_000.0)
    expect world.itch.poured > poured
  }
}

test "the jar pours as fast at any frame rate" {
  frames = each(10, 60, 360)
  var world = without_itch()
  stroke = Stroke { tool: :jar, from: point(320, 700), to: point(320, 200) }
  for index in 0..frames { world.advance(1.0 / F64(frames), stroke.part(index, frames)) }
  expect 120 < world.itch.poured < 170
}

// One foot is hot, and the whole back is covered in balm.
fn warm_and_balmed() -> World {
  var world = without_itch()
  for y in 380..=620 by 60 {
    drag(edit world, :balm, [(160.0, F64(y)), (480.0, F64(y))], :speed(9000))
  }

  press(edit world, :claw, 220, 820, seconds: 1.2)
  world
}

test "on a warm bear, a frame takes or melts balm only where the claw goes" {
  set_time_limit(3m)
  was = warm_and_balmed()
  tool = each(Tool.all)
  for index in 0..12 {
    from = point(320, 500) + sunflower_seed(index, 70)
    to = from + heading(F64(index)) * 20.0
    var now = copy was
    now.advance(0.06, Stroke { tool, from, to })
    for corner, thickness in was.balm.thickness.values {
      // The unseen film that holds nothing goes with any thaw.
      has_thinned = thickness > 0.3 and now.balm.thickness.values[corner] < thickness
      if has_thinned or now.balm.thaw.values[corner] > 0.0 {
        expect tool == :claw
          and distance_to_segment(now.balm.thaw.place_of(corner), from, to) < 32.0
      }
    }

    expect now.balm.is_melting() == (tool == :claw)
  }
}
