// The awning, and the rivulets that run down the bear wherever it's parted.
import ./course { node_gap, partings }
import ./geometry { Point, distance, ramp, zero }

// The awning can part in three places.
pub table Seam | x: F64 {
  left         | 150.0
  middle       | 320.0
  right        | 490.0
}

const water_speed = 190.0
const carrying_speed = 135.0

// The seconds that a seam takes to part or close.
const parting_time = 0.5

// Where a rivulet would take a spark, and how firmly it has hold of it, from 0 to 1.
pub data Current { velocity: Point = zero, grip: F64 = 0.0 }

// `water` is from 0 to 1, for each node of the course.
pub type Rivulet {
  pub readonly seam: Seam,
  pub readonly is_parted: Bool = false,
  pub readonly opening: F64 = 0.0,
  pub readonly course: List<Point>,
  water: List<F64>,
}

fn Rivulet.new(seam: Seam) -> Rivulet {
  parting = partings[Int(seam)]
  Rivulet { seam, water: List.filled(parting.size, 0.0), course: parting }
}

// How strongly it runs at a node, from 0 to 1.
pub fn Rivulet.flow(self, node: Int) -> F64 { ramp(@water[node], 0.3, 0.7) }

spec fn Rivulet.is_dry(self) -> Bool {
  not @is_parted and @opening == 0.0 and every water in @water { not (water > 0.3) }
}

fn Rivulet.trickle(edit self, seconds: F64) {
  claim if seconds >= 0.0 and old @is_dry() { @is_dry() }

  change = (if @is_parted { seconds } else { -seconds }) / parting_time
  @opening = (@opening + change).clamp(0.0, 1.0)

  share = min(1.0, water_speed * seconds / node_gap)
  for node in reverse 1..@water.size {
    @water[node] = mingled(@water[node], @water[node - 1], share)
  }

  @water[0] = @opening
}

// The `min` keeps rounding from making water.
fn mingled(here: F64, upstream: F64, share: F64) -> F64 {
  min(here + (upstream - here) * share, max(here, upstream))
}

fn Rivulet.current_at(self, place: Point) -> Current {
  reach = 20.0
  var gap = reach, nearest = 0
  for node in @course.partition_point(each => each.y < place.y - reach)..@course.size {
    if @course[node].y > place.y + reach { break }
    if distance(place, @course[node]) < gap {
      (gap, nearest) = (distance(place, @course[node]), node)
    }
  }

  downstream = @course[min(nearest + 3, @course.size - 1)]
  Current {
    velocity: (downstream - place).normalize_or_zero() * carrying_speed,
    grip: @flow(nearest) * ramp(gap, reach, 6),
  }
}

pub type Rain { pub readonly rivulets: List<Rivulet> }

pub fn Rain.new() -> Rain {
  claim result.is_dry()

  Rain { rivulets: Seam.all.map(seam => Rivulet(seam)) }
}

pub fn Rain.is_let_in(self) -> Bool { @rivulets.any(rivulet => rivulet.is_parted) }

pub fn Rain.toggle(edit self, seam: Seam) {
  edit rivulet = @rivulets[Int(seam)]
  rivulet.is_parted = not rivulet.is_parted
}

pub fn Rain.shut_out(edit self) {
  for edit rivulet in @rivulets { rivulet.is_parted = false }
}

// The awning is shut, and there's too little water on the fur to run anywhere.
pub spec fn Rain.is_dry(self) -> Bool {
  every rivulet in @rivulets { rivulet.is_dry() }
}

pub fn Rain.trickle(edit self, seconds: F64) {
  // No rain gets past a shut awning.
  claim if seconds >= 0.0 and old @is_dry() { @is_dry() }

  for edit rivulet in @rivulets { rivulet.trickle(seconds) }
}

pub fn Rain.reaches_toe(self) -> Bool {
  claim if @is_dry() { not result }

  @rivulets.any(rivulet => rivulet.flow(rivulet.course.size - 1) > 0.0)
}

// Where two rivulets meet, the one with the firmer grip wins.
pub fn Rain.current_at(self, place: Point) -> Current {
  var strongest = Current {}
  for rivulet in @rivulets {
    current = rivulet.current_at(place)
    if current.grip > strongest.grip { strongest = current }
  }

  strongest
}

// The seam that a press would pull at, if it's on the awning.
pub fn seam_at(place: Point) -> Seam? {
  if not (0.0 < place.y < 142.0 and -20.0 < place.x < 660.0) { return none }
  Seam.all.min_by(seam => (seam.x - place.x).abs())
}
