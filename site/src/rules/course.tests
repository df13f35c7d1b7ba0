import random
import ./bear
import ./geometry { point }
import ./seams { partings }

fn parting_of(seam: Seam) -> List<Point> { partings[Int(seam)] }

test "with no balm, a course is its parting" (seam: Seam) {
  expect chart(seam, Balm()) == Course { nodes: parting_of(seam), ending: :toe }
}

fn taps(places: [(F64, F64)]) -> Balm {
  var balm = Balm()
  for (x, y) in places { balm.dab(point(x, y), 0.02) }
  balm
}

fn Course.passes(self, x: F64, y: F64) -> Bool {
  @nodes.any(node => distance(node, point(x, y)) < 9.0)
}

test "a rivulet rounds a dab downhill, falls straight, and takes the next parting that it meets" {
  turned = chart(:middle, taps([(465.0, 490.0)]))
  expect turned.nodes[..40] == parting_of(:middle)[..40]
  expect turned.passes(422, 490) and turned.passes(422, 525) and turned.passes(420, 555)
  expect turned.nodes.reversed()[..35] == parting_of(:right).reversed()[..35]
  expect turned.ending == :toe and turned.basins.is_empty()
}

test "where both ways are equal it takes the toe's side, and otherwise the lower one" {
  // The first dab drops the water down the back, at x = 340.
  (x, side) = each((340.0, 386.0), (336.0, 382.0), (344.0, 298.0))
  expect chart(:middle, taps([(384.0, 290.0), (x, 480.0)])).passes(side, 480)
}

test "water that has no way down ends in the standing foot, or in a paw" {
  (seam, dab, end) = each(
    (Seam.left, (270.0, 615.0), point(215, 852)),
    (Seam.left, (198.0, 410.0), point(100, 556)),
    (Seam.right, (448.0, 410.0), point(540, 556)),
  )

  turned = chart(seam, taps([dab]))
  expect turned.ending == :dead_end and distance(turned.nodes[turned.nodes.size - 1], end) < 40.0
  expect turned.basins.last() is some(basin) and basin.bottom - basin.brim == 30.0
}

test "water that falls into the raised foot finds the toe, unless balm covers it" {
  turned = chart(:left, taps([(410.0, 660.0)]))
  expect turned.passes(420, 790) and turned.ending == :toe
  expect chart(each(Seam.all), taps([(500.0, 800.0)])).ending == :dead_end
}

test "rain that lands on balm splashes off" (seam: Seam) {
  Point { x, y } = parting_of(seam)[0]
  expect chart(seam, taps([(x, y + 10.0)])) == Course { nodes: [], ending: :splash }
}

// The middle rivulet falls into a cup, whose arms rise this far on the left and on the right.
fn cup(left: F64, right: F64) -> Balm {
  var balm = taps([(384.0, 290.0)])
  for i in 0..=10 {
    balm.dab(point(320, 500) + point(-80, -left) * (F64(i) / 10.0), 0)
    balm.dab(point(320, 500) + point(80, -right) * (F64(i) / 10.0), 0)
  }

  balm
}

test "a pond spills over its lowest lip" {
  (left, right, side) = each((20.0, 50.0, 198.0), (50.0, 20.0, 442.0))
  turned = chart(:middle, cup(left, right))
  expect turned.passes(side, 480)
  expect turned.basins[0].corners.has(descent.corner_at(point(320, 454)))
}

// The height of the balm's upper edge.
fn top_of(balm: Balm, x: F64) -> F64 {
  var y = 380.0
  while not balm.holds(point(x, y)) { y += 0.1 }
  y
}

test "a rivulet ends in a pond just when the lip is more than 30 above the bottom" {
  balm = cup(50, F64(each(26..40)))
  rise = top_of(balm, 320) - top_of(balm, 400)
  expect rise.is_near(30, 0.25) or (chart(:middle, balm).ending == :dead_end) == (rise > 30.0)
}

fn wobbly_bank() -> Balm {
  var balm = taps([(384.0, 290.0)])
  for x in 240..=400 by 4 {
    balm.dab(point(F64(x), 560.0 - 0.25 * F64(x) + 14.0 * (F64(x) / 16.0).sin()), 0.01)
  }

  balm
}

test "a wobbly bank still works" {
  turned = chart(:middle, wobbly_bank())
  expect turned.passes(190, 552) and turned.ending == :toe and not turned.basins.is_empty()
}

// Up to eight smears, anywhere on the bear.
fn waterworks(seed: u32) -> Balm {
  var rng = random.new(seed), balm = Balm()
  for _ in 0..=rng.below(8) {
    start = point(70.0 + 500.0 * rng.float(), 150.0 + 710.0 * rng.float())
    along = heading(tau * rng.float()) * point(25, 12) * rng.float()
    for i in 0..=8 { balm.dab(start + along * F64(i), 0.02) }
  }

  balm
}

// A plain flood, which says whether water could get lower than `bottom` without rising above
// `brim`.
fn has_way_down(from: Point, brim: F64, bottom: F64, balm: Balm) -> Bool {
  var waiting: List<(Int, Int)> = [(0, 0)], seen = Set<(Int, Int)>()
  while waiting.pop() is some((x, y)) {
    place = from + point(F64(x), F64(y)) * 4.0
    if place.y < brim or not bear.holds(place) or balm.holds(place) { continue }
    if place.y > bottom { return true }
    if seen.add((x, y)) {
      waiting.extend([(x - 1, y), (x + 1, y), (x, y - 1), (x, y + 1)])
    }
  }

  false
}

fn expect_sound(seam: Seam, balm: Balm) {
  Course { nodes, basins, ending } = chart(seam, balm)
  for i in 1..nodes.size {
    (from, to) = (nodes[i - 1], nodes[i])
    expect distance(from, to) < 16.0 and bear.depth.at(to) > 0.0 and not balm.holds(to)
    expect balm.thickness.at(from.mix(to, 0.5)) < 0.33
    expect to.y > from.y - 5.0
      or basins.any(basin => basin.inlet <= i and from.y > basin.brim - 9.0)
  }

  expect basins.all(basin => basin.bottom - basin.brim <= 30.0)
  expect ending != :toe or bear.is_at_toe(nodes[nodes.size - 1])
  if ending == :dead_end {
    Basin { corners, brim, bottom, .. } = basins[basins.size - 1]
    expect corners.has(descent.corner_at(nodes[nodes.size - 1]))
    expect not has_way_down(nodes[nodes.size - 1], brim, bottom, balm)
  }
}

test "whatever is built, a course is unbroken, on bare fur, and ends only with no way down" (
  seed: u32,
) {
  set_time_limit(3m)
  balm = waterworks(seed)
  for seam in Seam.all { expect_sound(seam, balm) }
}

test "a rivulet doesn't hook uphill where a bank meets two partings, or the outline" {
  expect_sound(:right, waterworks(each(1478809840, 3866361192)))
}

test "the nearest node is the one that a look at every node finds" (seed: u32, seam: Seam) {
  set_time_limit(3m)
  turned = chart(seam, waterworks(seed))
  for i, node in turned.nodes {
    place = node + heading(F64(i)) * F64(i % 30)
    least = turned.nodes.map(other => distance(other, place)).filter(gap => gap < 20.0).min()
    expect turned.node_near(place, 20).map(found => distance(turned.nodes[found], place)) == least
  }
}
