import ./geometry { distance, point }
import ./hand { Stroke }

test "a dab spreads while it's pressed" {
  var balm = Balm()
  balm.dab(point(320, 560), 0.02)
  expect balm.holds(point(350, 560)) and not balm.holds(point(370, 560))
  balm.dab(point(320, 560), 1.5)
  expect balm.holds(point(370, 560)) and not balm.holds(point(400, 560))
}

test "balm doesn't stick to the wall" {
  var balm = Balm()
  balm.dab(point(140, 630), 1)
  expect balm.holds(point(148, 630)) and not balm.holds(point(132, 630))
}

test "heat at one end melts a whole smear, and leaves a separate dab alone" {
  var balm = Balm(), warmth = Warmth()
  for x in 200..440 by 10 { balm.dab(point(F64(x), 600), 0.02) }
  balm.dab(point(400, 480), 0.02)
  warmth.scratch(Stroke { tool: :claw, from: point(190, 560), to: point(190, 640) }, 1)
  for _ in 0..200 { balm.melt(warmth, 0.02) }
  for x in 200..440 by 10 { expect not balm.holds(point(F64(x), 600)) }
  expect balm.holds(point(400, 480))
}

test "a claw cuts a hole in the balm that it's on, and sets only that patch melting" {
  var balm = Balm()
  balm.dab(point(240, 560), 0.02)
  balm.dab(point(400, 560), 0.02)
  balm.cut(point(320, 560))
  expect not balm.is_melting()
  balm.cut(point(240, 560))
  expect not balm.holds(point(240, 560)) and balm.holds(point(272, 560))
  for _ in 0..100 { balm.melt(Warmth(), 0.02) }
  expect not balm.holds(point(272, 560)) and balm.holds(point(368, 560)) and not balm.is_melting()
}

test "a dab on the wall doesn't save a patch that's melting" {
  var balm = Balm()
  balm.dab(point(120, 630), 0.02)
  balm.cut(point(130, 630))
  balm.dab(point(70, 630), 0.02)
  for _ in 0..100 { balm.melt(Warmth(), 0.02) }
  expect balm.thickness.values.count(thickness => thickness > sticky_thickness) == 0
}

test "fresh balm on a melting patch stays" {
  var balm = Balm()
  balm.dab(point(320, 560), 0.02)
  balm.cut(point(320, 560))
  for _ in 0..each(1, 20, 35) { balm.melt(Warmth(), 0.02) }
  balm.dab(point(320, 560), 0.02)
  for _ in 0..100 { balm.melt(Warmth(), 0.02) }
  expect balm.holds(point(320, 560)) and not balm.is_melting()
}

test "balm that has melted doesn't come back as flecks around the next dab" {
  place = point(320, 560)
  var balm = Balm()
  balm.dab(place, 3)
  balm.cut(place)
  for _ in 0..200 { balm.melt(Warmth(), 0.02) }
  balm.dab(place, 0.5)
  for (index, nearness) in balm.thickness.around(place, 100) {
    if nearness < 0.4 { expect not balm.holds(balm.thickness.place_of(index)) }
  }
}

test "any patch melts without a trace, and leaves a distant one as it was" (
  x: u8,
  y: u8,
  fiftieths: u8,
) {
  set_time_limit(3m)
  place = point(200.0 + F64(x), 420.0 + F64(y))
  (warmth, head) = (Warmth(), point(320, 220))
  var balm = Balm()
  balm.dab(head, 0.5)
  untouched = balm
  balm.dab(place, F64(fiftieths) / 50.0)
  balm.cut(place)
  while balm.is_melting() { balm.melt(warmth, 0.05) }

  // A dab that spans an armpit makes a second patch on the arm, which stays.
  on_arm = balm.thickness.around(place, 96)
    .map(near => balm.thickness.place_of(near.0))
    .filter(corner => balm.holds(corner) and (corner.x - 320.0).abs() > 152.0 and corner.y < 560.0)

  for index, thickness in balm.thickness.values {
    corner = balm.thickness.place_of(index)
    if corner.y < 320.0 {
      expect balm.holds(corner + 3.0) == untouched.holds(corner + 3.0)
    } else if thickness > 0.0 {
      expect on_arm.any(sticky => distance(sticky, corner) < 12.0)
    }
  }
}
