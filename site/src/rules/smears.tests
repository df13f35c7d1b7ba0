// Whole games in which a smear is undone.
import random
import ./bear
import ./games {
  drag, has_pond, is_wet, press, running, runs_down_its_parting, scrub, spark_places, still,
}
import ./geometry { distance, point }
import ./hand { Hand, Stroke, Tool }
import ./world { World, without_itch }

fn undo(edit world: World) { world.undo(Hand()) }

fn can_undo(world: World) -> Bool { world.can_undo(Hand()) }

fn has_balm(world: World, x: F64, y: F64) -> Bool { world.balm.holds(point(x, y)) }

fn is_bare(world: World) -> Bool { world.balm == Balm() }

test "undoing the dab that sent water to the wrong foot sends it back to the toe" {
  var world = World()
  press(edit world, :balm, 270, 615, seconds: 0.05)
  world.rain.toggle(:left)
  world.advance(5, none)
  expect has_pond(world, 220, 845) and can_undo(world)
  undo(edit world)
  expect is_bare(world) and not can_undo(world)
  world.advance(10, none)
  expect world.rain.ponds().is_empty() and not is_wet(world, 224, 760)
  expect runs_down_its_parting(world, :left)
}

test "only the latest smear can be undone" {
  var world = World()
  press(edit world, :balm, 155, 350, seconds: 0.05)
  first = world.balm
  press(edit world, :balm, 465, 490, seconds: 0.05)
  world.rain.toggle(:left)
  world.rain.toggle(:middle)
  world.advance(5, none)
  expect not is_wet(world, 466, 660)
  undo(edit world)
  expect world.balm == first
  world.advance(5, none)
  expect is_wet(world, 466, 660) and running(world, :left).is_empty()
  undo(edit world)
  expect world.balm == first
}

test "undoing a dam leaves the dab that it began on, and lets its pond go" {
  var world = World()
  press(edit world, :balm, 200, 690, seconds: 0.05)
  first = world.balm
  drag(edit world, :balm, [(200.0, 690.0), (520.0, 690.0)], :seconds(1.5))
  world.rain.toggle(:left)
  world.advance(8, none)
  expect world.rain.has_dead_end() and has_balm(world, 400, 690)
  undo(edit world)
  expect world.balm == first and not has_balm(world, 400, 690)
  world.advance(10, none)
  expect world.rain.ponds().is_empty() and world.rain.reaches_toe()
}

test "an undo doesn't bring back a dab that has melted, or change the warmth" {
  var world = World()
  press(edit world, :balm, 230, 800, seconds: 0.05)
  press(edit world, :balm, 110, 500, seconds: 0.05)
  drag(edit world, :claw, [(230.0, 790.0), (230.0, 810.0)], :seconds(0.5))
  world.advance(5, none)
  expect has_balm(world, 110, 500) and not has_balm(world, 230, 800)
  warmth = world.warmth
  undo(edit world)
  expect is_bare(world) and world.warmth == warmth
}

test "a tap on the wall is no smear, and leaves no trace on the fur or on balm" {
  (x, y) = each((30.0, 200.0), (90.0, 690.0), (570.0, 690.0), (-40.0, 500.0))
  var world = World()
  press(edit world, :balm, x, y, seconds: 0.05)
  expect not can_undo(world) and is_bare(world)
  press(edit world, :balm, 180, 690, seconds: 0.05)
  dab = world.balm
  press(edit world, :balm, x, y, seconds: 0.05)
  expect world.balm == dab
  undo(edit world)
  expect not has_balm(world, 180, 690) and not can_undo(world)
}

test "a press on the wall is a smear once its balm reaches the fur" {
  var world = World()
  press(edit world, :balm, 320, 230, seconds: 0.05)
  first = world.balm
  to = each((90.0, 690.0), (160.0, 690.0))
  drag(edit world, :balm, [(90.0, 690.0), to], :seconds(2))
  expect has_balm(world, 152, 690)
  undo(edit world)
  expect world.balm == first
}

test "a press that begins on the wall doesn't bring back balm that melts meanwhile" {
  var world = World()
  press(edit world, :balm, 230, 800, seconds: 0.05)
  press(edit world, :claw, 230, 800, seconds: 0.1)
  drag(edit world, :balm, [(-300.0, 600.0), (125.0, 600.0)], :seconds(4))
  expect has_balm(world, 150, 600) and world.balm.thickness.at(point(260, 800)) == 0.0
  undo(edit world)
  expect is_bare(world)
}

test "a second tap on the same spot is a smear of its own, however brief" {
  var world = World()
  press(edit world, :balm, 320, 600, seconds: each(0.05, 3.0))
  first = world.balm
  world.begin_press()
  world.advance(0.001, still(:balm, 320, 600))
  undo(edit world)
  expect world.balm == first
}

test "a smear over a melted patch goes without uncovering it" {
  var world = World()
  press(edit world, :balm, 230, 700, seconds: 0.05)
  press(edit world, :balm, 320, 230, seconds: 0.05)

  // The one press goes on while the tool changes.
  world.advance(0.1, still(:claw, 230, 700))
  world.advance(5, none)
  world.advance(0.1, still(:balm, 230, 700))
  expect has_balm(world, 230, 700)
  undo(edit world)
  expect is_bare(world)
}

test "a smear can't be undone until its press ends, but another tool's press is no bar" {
  place = point(320, 600)
  var world = World(), hand = Hand()
  press(edit world, :balm, 320, 230, seconds: 0.05)
  hand.press(place)
  world.begin_press()
  for (tool, is_undoable) in [(Tool.jar, true), (Tool.balm, false), (Tool.jar, false)] {
    hand.pick_up(tool)
    expect world.can_undo(hand) == is_undoable
    world.advance(0.02, hand.take_stroke())
  }

  world.undo(hand)
  expect has_balm(world, 320, 600) and has_balm(world, 352, 600)
  hand.lift()
  world.undo(hand)

  // The middle of the dab is holding what the jar poured.
  expect has_balm(world, 320, 230) and not has_balm(world, 352, 600)
}

// The places of the sparks that balm is holding.
fn held(world: World) -> List<Point> {
  spark_places(world).filter(place => world.balm.holds(place))
}

test "itch that a smear holds in the rain stays where it is after an undo" {
  set_time_limit(3m)
  var world = World()
  press(edit world, :balm, 196, 430, seconds: 0.1)
  press(edit world, :jar, 196, 430, seconds: 0.5)
  world.rain.toggle(:left)
  world.advance(20, none)
  stuck = held(world)
  undo(edit world)
  expect stuck.size > 15 and not can_undo(world)
  expect held(world) == stuck
  world.advance(20, none)
  expect stuck.all(place => held(world).has(place))
}

test "an undo takes off the part of a smear that holds nothing, and heat melts the rest" {
  set_time_limit(3m)
  var world = World()
  drag(edit world, :balm, [(322.0, 450.0), (322.0, 700.0)], :seconds(1))
  world.advance(2, none)
  stuck = held(world)
  undo(edit world)
  expect 170 < stuck.size < 230
  expect held(world) == stuck
  expect world.balm.thickness.at(point(322, 600)) == 0.0
  expect world.balm.thickness.at(point(322, 690)) == 0.0

  while not world.warmth.is_frantic() { scrub(edit world, seconds: 0.25) }
  world.advance(10, none)
  expect is_bare(world) and held(world).is_empty()
}

test "a smear goes whole from over older balm that holds the itch by itself" {
  var world = World()
  press(edit world, :balm, 230, 640, seconds: 0.1)
  press(edit world, :jar, 230, 640, seconds: 0.5)
  first = world.balm
  drag(edit world, :balm, [(230.0, 640.0), (420.0, 640.0)], :seconds(0.5))
  undo(edit world)
  expect world.balm == first and held(world).size > 15
}

test "what an undo leaves is older balm to the next smear, and a scratch melts all of it" {
  var world = World()
  press(edit world, :balm, 322, 450, seconds: 0.1)
  undo(edit world)
  left = world.balm
  press(edit world, :balm, 322, 640, seconds: 0.1)
  undo(edit world)
  expect world.balm == left and held(world).size > 100
  press(edit world, :claw, 322, 480, seconds: 0.1)
  world.advance(5, none)
  expect is_bare(world)
}

test "taps beside the hip leave no balm, so an undo takes off just the bank before them" {
  x = each(100.0, 102.0, 90.0)
  var world = World()
  drag(edit world, :balm, [(430.0, 320.0), (370.0, 335.0)], :seconds(0.5))
  bank = world.balm
  for _ in 0..6 { press(edit world, :balm, x, 640, seconds: 0.1) }
  expect world.balm == bank
  undo(edit world)
  expect is_bare(world)
}

test "thirty taps beside the hip either light Undo or leave no balm" {
  set_time_limit(3m)
  x = each(100.0, 102.0, 90.0)
  var world = World()
  for _ in 0..30 { press(edit world, :balm, x, 640, seconds: 0.1) }
  expect can_undo(world) or is_bare(world)
}

// It's up to 128 units from a point of the outline, on either side, and lasts up to a second.
data EdgePress { along: u8, across: i8, down: i8, length: u8 }
type EdgePresses = List<EdgePress> where it.size <= 6

test "any press near the outline either changes no balm, or is all that an undo takes off" (
  presses: EdgePresses,
) {
  set_time_limit(3m)
  var world = without_itch()
  drag(edit world, :balm, [(150.0, 600.0), (150.0, 700.0)], :seconds(0.1))
  var before_smear = Balm()
  for EdgePress { along, across, down, length } in presses {
    edge = bear.outline[Int(along) * bear.outline.size / 256]
    (x, y) = (edge.x + F64(across), edge.y + F64(down))
    was = world.balm
    press(edit world, :balm, x, y, seconds: 0.001 + F64(length) / 256.0)
    if world.balm != was { before_smear = was }

    var undone = copy world
    undo(edit undone)
    expect undone.balm == before_smear
  }
}

// A slow model, which looks after every step at what's left of the balm under the latest smear.
type Game { world: World = World(), older: List<F64>? = none }

fn Game.step(edit self, stroke: Stroke?) {
  @world.advance(0.02, stroke)
  if edit @older is some(older) {
    for corner, now in @world.balm.thickness.values { older[corner] = min(older[corner], now) }
  }
}

// Any tool may be picked up partway through.
fn Game.press(edit self, tools: [Tool], from: Point, to: Point) {
  @world.begin_press()
  var has_laid = false
  for index, tool in tools {
    if tool == :balm and bear.holds(from) and not has_laid {
      @older = @world.balm.thickness.values
      has_laid = true
    }

    for _ in 0..8 { @step(Stroke { tool, from, to }.part(index, tools.size)) }
  }
}

fn Game.undo_and_compare(edit self) {
  (was, stuck) = (@world.balm, held(@world))
  expect can_undo(@world) == (@older is not none)
  undo(edit @world)
  expect held(@world) == stuck
  older = @older.take() else was.thickness.values
  for corner, now in @world.balm.thickness.values {
    // The unseen film that holds nothing goes with any thaw.
    is_older = now == older[corner] or (now == 0.0 and older[corner] <= sticky_thickness)

    // A corner's balm reaches 12 units, and none of the smear may stay over 30 from a held spark.
    place = was.thickness.place_of(corner)
    expect is_older
      or (now == was.thickness.values[corner]
        and stuck.any(spark => distance(spark, place) <= 18.0))
    middle = place + 4.0
    if @world.balm.holds(middle) { expect was.holds(middle) }
  }
}

test "whatever was smeared, scratched or undone, an undo leaves what's left of the older balm" {
  set_time_limit(3m)
  var game = Game {}, rng = random.new(u64(each(0..16)))
  for _ in 0..30 {
    from = point(200.0 + 240.0 * rng.float(), 400.0 + 280.0 * rng.float())
    to = from.mix(point(320, 540), rng.float())
    match rng.below(8) {
      0 | 1 => game.press([:balm], from, to)
      2 => game.press([:balm], point(30, 200), point(30, 260))
      3 => game.press([:claw], from, from)
      4 => game.press(List.filled_by(3, _ => Tool.all[rng.below(3)]), from, to)
      5 => {
        for _ in 0..rng.below(60) { game.step(none) }
      }
      else => game.undo_and_compare()
    }
  }
}
