// The rivulets that run down the bear wherever the awning is parted. This is the last of the
// water's files. Each builds on the ones before it: seams, descent, course and pond.
import ./balm { Balm }
import ./course { Course, chart }
import ./geometry { Point, distance, ramp, zero }
import ./pond { Pond, drying_rate, emptying_rate }
import ./seams { Seam, node_gap, partings }

const water_speed = 190.0
const carrying_speed = 135.0

// A node with no more water than this is only damp, so nothing runs there or feeds a pond.
const damp_water = 0.3

// With this much, it runs at its full strength.
const full_water = 0.7

// The seconds that a seam takes to part or close.
const parting_time = 0.5

// The seconds from one look at the balm to the next. Charting in every step would cost frames.
const survey_time = 0.2

// The seconds that water takes to dry, once its rivulet has left it.
const drying_time = 0.7

// The seconds that a fever takes to dry a rivulet.
const boiling_time = 0.5

// What's left at a node that a rivulet has turned away from. `size` shrinks from 1 to 0.
pub data Bead { place: Point, size: F64 }

// Where a rivulet would take a spark, and how firmly it has hold of it, from 0 to 1.
pub data Current { velocity: Point = zero, grip: F64 = 0.0 }

// `water` is from 0 to 1, for each node of the course.
pub type Rivulet {
  pub readonly seam: Seam,
  pub readonly is_parted: Bool = false,
  pub readonly opening: F64 = 0.0,
  // From 0 to 1, this is how much of its rain is turning to steam.
  pub readonly steam: F64 = 0.0,
  pub readonly course: Course,
  water: List<F64>,
  pub readonly beads: List<Bead> = [],
  // There's a pond for each basin of the course, and those that it has turned from are running off.
  ponds: List<Pond> = [],
  old_ponds: List<Pond> = [],
  until_survey: F64,
}

// The rivulets take turns to be surveyed, so that no frame has to pay for them all.
fn Rivulet.new(seam: Seam) -> Rivulet {
  parting = partings[Int(seam)]
  Rivulet {
    seam,
    course: Course { nodes: parting, ending: :toe },
    water: List.filled(parting.size, 0.0),
    until_survey: survey_time * F64(Int(seam)) / 3.0,
  }
}

pub fn Rivulet.landing(self) -> Point { partings[Int(@seam)][0] }

// How strongly it runs at a node, from 0 to 1. In a dead end, it dies away just below the surface.
pub fn Rivulet.flow(self, node: Int) -> F64 {
  strength = ramp(@water[node], damp_water, full_water)
  if strength > 0.0 and @dead_end() is some(last) and node >= last.basin.inlet {
    return strength * ramp(@course.nodes[node].y - last.surface(), 18, 4)
  }

  strength
}

pub fn Rivulet.is_running(self) -> Bool { @water.any(water => water > damp_water) }

fn Rivulet.dead_end(self) -> read Pond? {
  if @course.ending == :dead_end { @ponds.last() } else { none }
}

// This has its own figure for `damp_water`, so that changing the code can't change what's proved.
spec fn Rivulet.is_dry(self) -> Bool {
  not @is_parted
    and @opening == 0.0
    and @beads.is_empty()
    and @old_ponds.is_empty()
    and (every standing in @ponds { not (standing.depth > 0.0) })
    and every water in @water { not (water > 0.3) }
}

spec fn Rivulet.is_off(self, balm: Balm) -> Bool {
  (every bead in @beads { not balm.holds(bead.place) }) and every node, place in @course.nodes {
    if balm.holds(place) { @water.get(node) == 0.0 }
  }
}

fn Rivulet.trickle(edit self, seconds: F64, balm: Balm, is_boiling: Bool) {
  claim if seconds >= 0.0 and old @is_dry() { @is_dry() }
  claim @is_off(balm) and @is_parted == old @is_parted

  change = (if @is_parted { seconds } else { -seconds }) / parting_time
  @opening = (@opening + change).clamp(0.0, 1.0)

  @until_survey -= seconds
  if @until_survey <= 0.0 {
    @until_survey += survey_time
    @turn_to(chart(@seam, balm), balm)
  }

  @steam = (@steam + (if is_boiling { seconds } else { -seconds }) / boiling_time).clamp(0.0, 1.0)
  if is_boiling {
    @boil(seconds)
  } else {
    @run(seconds)
    @fill_ponds(seconds)
  }

  @dry_old_course(seconds)
  @keep_off(balm)
}

// Water stays wherever the old course and the new one agree. It has yet to reach the rest of the
// new one, and is left in beads on the rest of the old.
fn Rivulet.turn_to(edit self, take new_course: Course, balm: Balm) {
  claim if old @is_dry() { @is_dry() }

  if new_course == @course { return }
  for node, place in @course.nodes {
    if @flow(node) > 0.0 and new_course.node_near(place, node_gap) is none {
      @beads.push(Bead { place, size: @flow(node) })
    }
  }

  @old_ponds += @ponds
    .map(each => each.outside(new_course.basins, balm))
    .filter(each => each.has_water())
  @ponds = new_course.basins.map(basin => Pond(basin, @ponds))
  @water = new_course.nodes.map(place => @water_near(place))
  @course = new_course
}

fn Rivulet.water_near(self, place: Point) -> F64 {
  @water[@course.node_near(place, node_gap) else return 0.0]
}

fn Rivulet.run(edit self, seconds: F64) {
  claim if old @is_dry() { @is_dry() }

  share = min(1.0, water_speed * seconds / node_gap)
  for node in reverse 0..@water.size {
    @water[node] = if node == 0 { @opening } else { mingled(@water[node], @water[node - 1], share) }
  }
}

// Water goes no further than the bottom of a pond, until that's full.
fn Rivulet.fill_ponds(edit self, seconds: F64) {
  claim if old @is_dry() { @is_dry() }

  for i in 0..@ponds.size {
    sink = @ponds[i].basin.sink
    if @water[sink] > damp_water {
      @ponds[i].fill(seconds)
    } else {
      @ponds[i].lower(drying_rate * seconds)
    }

    if not @ponds[i].is_spilling() and sink + 1 < @water.size { @water[sink + 1] = 0.0 }
  }
}

fn Rivulet.boil(edit self, seconds: F64) {
  claim if seconds >= 0.0 and old @is_dry() { @is_dry() }

  for edit water in @water { water = max(0.0, water - seconds / boiling_time) }
  for edit standing in @ponds { standing.lower(emptying_rate * seconds) }
}

fn Rivulet.dry_old_course(edit self, seconds: F64) {
  claim if old @is_dry() { @is_dry() }

  for edit bead in @beads { bead.size -= seconds / drying_time }
  @beads.retain(bead => bead.size > 0.0)
  for edit left in @old_ponds { left.lower(emptying_rate * seconds) }
  @old_ponds.retain(left => left.has_water())
}

// Fresh balm cuts the water off at once, without waiting for the next survey.
fn Rivulet.keep_off(edit self, balm: Balm) {
  claim if old @is_dry() { @is_dry() }
  claim @is_off(balm)

  @water = List.filled_by(@course.nodes.size, node => {
    if balm.holds(@course.nodes[node]) { 0.0 } else { @water[node] }
  })

  @beads.retain(bead => not balm.holds(bead.place))
}

fn Rivulet.reaches_toe(self) -> Bool { @course.ending == :toe and @flow(@water.size - 1) > 0.0 }

// The `min` keeps rounding from making water.
fn mingled(here: F64, upstream: F64, share: F64) -> F64 {
  min(here + (upstream - here) * share, max(here, upstream))
}

fn Rivulet.current_at(self, place: Point) -> Current {
  reach = 20.0
  nodes = @course.nodes
  nearest = @course.node_near(place, reach) else return Current {}
  downstream = nodes[min(nearest + 3, nodes.size - 1)]
  Current {
    velocity: (downstream - place).normalize_or_zero() * carrying_speed,
    grip: @flow(nearest) * ramp(distance(place, nodes[nearest]), reach, 6),
  }
}

pub type Rain { pub readonly rivulets: List<Rivulet> }

pub fn Rain.new() -> Rain {
  claim result.is_dry()

  Rain { rivulets: Seam.all.map(seam => Rivulet(seam)) }
}

pub fn Rain.is_let_in(self) -> Bool { @rivulets.any(rivulet => rivulet.is_parted) }

pub fn Rain.toggle(edit self, seam: Seam) {
  edit rivulet = @rivulets[Int(seam)]
  rivulet.is_parted = not rivulet.is_parted
}

pub fn Rain.shut_out(edit self) {
  for edit rivulet in @rivulets { rivulet.is_parted = false }
}

// The awning is shut, and there's too little water on the fur to run anywhere.
pub spec fn Rain.is_dry(self) -> Bool {
  every rivulet in @rivulets { rivulet.is_dry() }
}

// No rivulet has any water where there's sticky balm.
pub spec fn Rain.is_off(self, balm: Balm) -> Bool {
  every rivulet in @rivulets { rivulet.is_off(balm) }
}

pub spec fn Rain.has_seams_of(self, earlier: Rain) -> Bool {
  @rivulets.size == earlier.rivulets.size
    and every i, was in earlier.rivulets { @rivulets[i].is_parted == was.is_parted }
}

pub fn Rain.trickle(edit self, seconds: F64, balm: Balm, is_boiling: Bool = false) {
  // No rain gets past a shut awning.
  claim if seconds >= 0.0 and old @is_dry() { @is_dry() }
  claim @is_off(balm) and @has_seams_of(old self)

  for edit rivulet in @rivulets { rivulet.trickle(seconds, balm, is_boiling) }
}

pub fn Rain.reaches_toe(self) -> Bool {
  claim if @is_dry() { not result }

  @rivulets.any(rivulet => rivulet.reaches_toe())
}

// Whether rain is running into a pond that it can't get out of.
pub fn Rain.has_dead_end(self) -> Bool {
  @rivulets.any(
    rivulet => rivulet.is_parted and rivulet.dead_end() is some(last) and last.has_water()
  )
}

// Whether the rain that's let in does nothing but splash off balm.
pub fn Rain.only_splashes(self) -> Bool {
  @is_let_in()
    and @rivulets.all(rivulet => not rivulet.is_parted or rivulet.course.ending == :splash)
}

// How far a place is below the surface, if it's in a dead end's pond.
pub fn Rain.depth_in_dead_end(self, place: Point) -> F64? {
  for rivulet in @rivulets {
    if rivulet.dead_end() is some(last) and last.covers(place) { return place.y - last.surface() }
  }

  none
}

// Every pond that has water in it. One that several rivulets share is given once.
pub fn Rain.ponds(self) -> List<Pond> {
  var found = List<Pond>()
  for rivulet in @rivulets {
    add_missing(edit found, rivulet.ponds)
    add_missing(edit found, rivulet.old_ponds)
  }

  found
}

fn add_missing(edit found: List<Pond>, ponds: [Pond]) {
  for next in ponds {
    if next.has_water() and not found.any(other => other.includes(next)) { found.push(next) }
  }
}

// Where two rivulets meet, the one with the firmer grip wins.
pub fn Rain.current_at(self, place: Point) -> Current {
  var strongest = Current {}
  for rivulet in @rivulets {
    current = rivulet.current_at(place)
    if current.grip > strongest.grip { strongest = current }
  }

  strongest
}
