// The search for a rivulet's way down. Off a parting, water always goes on to the lowest spot
// that's next to anywhere it has been. That one rule has it fall straight, follow an edge downhill,
// fill a hollow and spill over the lowest lip. It visits no spot twice, so the search always ends.
import ./balm { Balm }
import ./bear
import ./geometry { Point, distance, distance_to_segment, point, stage_width }
import ./seams { Seam, partings }

// The spots are the corners of a grid. It's twice as fine as the balm's, so there's no balm between
// two neighbors that are bare.
pub const cell = 4.0
const columns = (stage_width / cell).to_int_clamped(1, 1000) + 1

pub const deepest_pond = 30.0

// A dip that's any shallower is lost in the rivulet's own width.
const shallowest_pond = 2.0

// Steps are numbered as they're found, and `from` is the one that the water came by.
pub data Step { number: Int, from: Int?, place: Point, is_on_parting: Bool }

// A step that the water could take next, and the height that it would settle to there.
data Opening { step: Step, floor: F64 }

// The flooded spots from `start` up to `end`, which lie under one surface. `deepest` and `lip` are
// the numbers of steps.
pub data Hollow { start: Int, end: Int, brim: F64, bottom: F64, deepest: Int, lip: Int }

pub type Descent {
  seam: Seam,
  pub readonly reaches_toe: Bool = false,
  steps: List<Step> = [],
  openings: Heap<Opening> = Heap(),
  seen_corners: Set<Int> = Set(),
  seen_nodes: Set<(Seam, Int)> = Set(),
  flooded: List<Point> = [],
  // Each of these spills into the next. Most are one spot with no depth, where water only passes.
  hollows: List<Hollow> = [],
}

pub fn Descent.new(seam: Seam, balm: Balm) -> Descent {
  var search = Descent { seam }
  search.follow_parting(seam, 0, none, balm)
  while not search.reaches_toe and search.openings.pop(comes_first) is some(opening) {
    if not search.flood(opening) { break }
    Step { number, place, .. } = opening.step
    for way in [way_down(place, balm), point(cell, 0), point(-cell, 0), point(0, -cell)] {
      search.open(place + way, number, balm)
    }

    search.join_parting(opening.step, balm)
  }

  search
}

// A rivulet has some width, so as it drops off the end of a bank, its middle swings out that far.
fn way_down(place: Point, balm: Balm) -> Point {
  down = point(0, cell)
  for aside in [point(cell, 0), point(-cell, 0)] {
    if balm.holds(place - aside * 1.5)
        and [aside, aside * 2.5, down, down + aside].all(way => is_bare(place + way, balm)) {
      return down + aside
    }
  }

  down
}

// The lowest comes first, and of two that are level, the one on the toe's side.
fn comes_first(a: Opening, b: Opening) -> Bool {
  if a.floor != b.floor { return a.floor > b.floor }
  (a.step.place.x - bear.toe.x).abs() < (b.step.place.x - bear.toe.x).abs()
}

fn Descent.add_step(edit self, place: Point, from: Int?, is_on_parting: Bool = false) -> Step {
  step = Step { number: @steps.size, from, place, is_on_parting }
  @steps.push(step)
  step
}

fn Descent.follow_parting(edit self, seam: Seam, first: Int, from: Step?, balm: Balm) {
  parting = partings[Int(seam)]
  var last = from
  for node in first..parting.size {
    if not @seen_nodes.add((seam, node)) { return }
    if last is some(step) and meets_balm(step.place, parting[node], balm) is some(edge) {
      return @leave_parting(edge, step, balm)
    }

    if balm.holds(parting[node]) { return }
    last = @add_step(parting[node], last?.number, is_on_parting: true)
  }

  @reaches_toe = true
}

// Moves onto the grid where a parting meets balm. In a crack that's too narrow for that, it backs
// up.
fn Descent.leave_parting(edit self, edge: Point, last: Step, balm: Balm) {
  var place = edge, step = last
  loop {
    (left, right) = ((place.x / cell).floor() * cell, (place.x / cell).ceil() * cell)
    for x in if place.x < bear.toe.x { [right, left] } else { [left, right] } {
      corner = point(x, (place.y / cell).floor() * cell)
      if is_bare(corner, balm) and is_clear(step.place, corner, balm) {
        return @open(corner, step.number, balm)
      }
    }

    if place == step.place { step = @steps[step.from else return] }
    place = step.place
  }
}

fn Descent.open(edit self, place: Point, from: Int, balm: Balm) {
  if not @seen_corners.add(corner_at(place)) or not is_bare(place, balm) { return }
  step = @add_step(place, from)
  @openings.push(Opening { step, floor: floor_below(place, balm) }, comes_first)
}

// Where two partings run together, a rivulet prefers its own.
fn Descent.join_parting(edit self, step: Step, balm: Balm) {
  nearby = junctions.get(corner_at(step.place)) else return
  for (seam, node) in nearby.sorted_by(junction => junction.0 != @seam) {
    if not @seen_nodes.has((seam, node)) and is_clear(step.place, partings[Int(seam)][node], balm) {
      return @follow_parting(seam, node, step, balm)
    }
  }
}

// For each corner that a parting passes, the nodes that it goes on to.
const junctions = find_junctions()

fn find_junctions() -> Map<Int, List<(Seam, Int)>> {
  var found = Map<Int, List<(Seam, Int)>>()
  for seam in Seam.all {
    parting = partings[Int(seam)]
    for node in reverse 1..parting.size {
      for near in 0..49 {
        corner = corner_at(parting[node]) + (near / 7 - 3) * columns + near % 7 - 3
        if distance_to_segment(place_of(corner), parting[node - 1], parting[node]) < 0.75 * cell {
          found.get_or_insert(corner, []).push((seam, node))
        }
      }
    }
  }

  found
}

// Water that rises to a spot joins up every hollow that's no higher. It returns false if that would
// make too deep a pond.
fn Descent.flood(edit self, opening: Opening) -> Bool {
  Opening { step, floor } = opening
  @flooded.push(step.place)
  (end, lip) = (@flooded.size, step.number)
  var hollow = Hollow { start: end - 1, end, brim: floor, bottom: floor, deepest: lip, lip }
  while @hollows.last() is some(lower) and lower.brim >= floor {
    hollow.start = lower.start
    if lower.bottom >= hollow.bottom {
      hollow = Hollow { ..hollow, bottom: lower.bottom, deepest: lower.deepest }
    }

    _ = @hollows.pop()
  }

  @hollows.push(Hollow { ..hollow, brim: max(floor, hollow.bottom - deepest_pond) })
  hollow.bottom - floor <= deepest_pond
}

// The steps from where the rain lands to the toe, or to the bottom of a dead end. There are none if
// it never gets onto bare fur.
pub fn Descent.trail(self) -> List<Step> {
  var trail = List<Step>()
  var next = if @reaches_toe { some(@steps.size - 1) } else { @hollows.last()?.deepest }
  while next is some(number) {
    trail.push(@steps[number])
    next = @steps[number].from
  }

  trail.reversed()
}

// The hollows that are deep enough to hold a pond, and a dead end's however shallow it is.
pub fn Descent.standing_hollows(self) -> List<Hollow> {
  @hollows.filter(hollow => {
    is_dead_end = not @reaches_toe and hollow.end == @flooded.size
    is_dead_end or hollow.bottom - hollow.brim >= shallowest_pond
  })
}

pub fn Descent.corners_of(self, hollow: Hollow) -> Set<Int> {
  Set.of(
    @flooded[hollow.start..hollow.end].filter(place => place.y >= hollow.brim - cell).map(corner_at)
  )
}

// The nearest corner of the grid.
pub fn corner_at(place: Point) -> Int {
  (place.y / cell).round().to_int_clamped(0, 1000) * columns
    + (place.x / cell).round().to_int_clamped(0, 1000)
}

pub fn place_of(corner: Int) -> Point { point(F64(corner % columns), F64(corner / columns)) * cell }

// Whether there's fur here, with no sticky balm on it.
pub fn is_bare(place: Point, balm: Balm) -> Bool { bear.holds(place) and not balm.holds(place) }

pub fn is_clear(from: Point, to: Point, balm: Balm) -> Bool { meets_balm(from, to, balm) is none }

// The last place before the straight way runs into sticky balm, if it does.
fn meets_balm(from: Point, to: Point, balm: Balm) -> Point? {
  count = (distance(from, to) / 2.0).ceil().to_int_clamped(1, 1000)
  for i in 0..count {
    if balm.holds(from.mix(to, F64(i + 1) / F64(count))) {
      return from.mix(to, F64(i) / F64(count))
    }
  }

  none
}

// How low water gets below a corner, as far as the next one. This tells a gentle slope from a
// level.
fn floor_below(corner: Point, balm: Balm) -> F64 {
  if is_bare(corner + point(0, cell), balm) { return corner.y + cell }
  var floor = corner.y
  for drop in [2.0, 1.0, 0.5, 0.25] {
    if is_bare(point(corner.x, floor + drop), balm) { floor += drop }
  }

  floor
}
