// The way that a rivulet takes down the bear. It depends on nothing but its seam and the balm.
import math { tau }
import ./balm { Balm }
import ./descent { Descent, Hollow, Step, is_bare, is_clear }
import ./geometry { Point, distance, heading, zero }
import ./seams { Seam, node_gap }

// Where a pond forms. `brim` and `bottom` are heights on the stage, so the bottom's is the greater.
// The course comes in at the node `inlet`, and gets deepest at the node `sink`.
pub data Basin { corners: Set<Int>, brim: F64, bottom: F64, inlet: Int, sink: Int }

pub type Ending = toe | dead_end | splash

// Rain that splashes off has no nodes. A dead end is the last of the basins.
pub data Course { nodes: List<Point>, basins: List<Basin> = [], ending: Ending }

// The nearest node, if there's one within reach. A course never climbs more than a pond is deep, so
// only the nodes at about the right height need to be tried.
pub fn Course.node_near(self, place: Point, reach: F64) -> Int? {
  band = reach + (if @basins.is_empty() { 0.0 } else { descent.deepest_pond }) + 2.0 * node_gap
  var gap = reach, nearest: Int? = none
  for node in @nodes.partition_point(each => each.y < place.y - band)..@nodes.size {
    Point { x, y } = @nodes[node]
    if y > place.y + band { break }
    if (x - place.x).abs() < gap and distance(place, @nodes[node]) < gap {
      (gap, nearest) = (distance(place, @nodes[node]), node)
    }
  }

  nearest
}

pub fn chart(seam: Seam, balm: Balm) -> Course {
  found = Descent(seam, balm)
  steps = thinned(found.trail())
  if steps.is_empty() { return Course { nodes: [], ending: :splash } }
  Course {
    nodes: eased(steps, balm),
    basins: found.standing_hollows().map(hollow => basin_of(hollow, found, steps)),
    ending: if found.reaches_toe { :toe } else { :dead_end },
  }
}

// Leaves out enough steps that the rest are about as far apart as a parting's nodes.
fn thinned(trail: [Step]) -> List<Step> {
  var kept = List<Step>()
  for i, step in trail {
    is_close = kept.last() is some(last) and distance(last.place, step.place) < 0.7 * node_gap
    if step.is_on_parting or not is_close or i == trail.size - 1 { kept.push(step) }
  }

  kept
}

// Rounds off a detour's corners, and moves it out from the balm and the outline, to make room for
// the water's width and the itch that it carries.
fn eased(steps: [Step], balm: Balm) -> List<Point> {
  var nodes = steps.map(step => step.place)
  for _ in 0..5 {
    for i in 1..nodes.size - 1 {
      // The turn begins two nodes early, or it would be a hook.
      if steps[i..min(i + 3, steps.size)].all(step => step.is_on_parting) { continue }
      (before, after) = (nodes[i - 1], nodes[i + 1])
      away = away_from(nodes[i], near => not is_bare(near, balm))
      var place = nodes[i].mix(before.mix(after, 0.5), 0.5) + away

      // Where the node before had no room to move, this one mustn't make the water climb.
      place.y = max(place.y, min(nodes[i].y, before.y - 1.0))
      if is_bare(place, balm) and is_clear(before, place, balm) and is_clear(place, after, balm) {
        nodes[i] = place
      }
    }
  }

  nodes
}

const compass = List.filled_by(8, i => heading(tau * F64(i) / 8.0))

// Points away from whatever is in the way beside a place, and is longer the more of that there is.
pub fn away_from(place: Point, is_in_the_way: fn(Point) -> Bool) -> Point {
  gap = 8.0
  var away = zero
  for way in compass {
    if is_in_the_way(place + way * gap) { away -= way }
  }

  away
}

fn basin_of(hollow: Hollow, found: Descent, steps: [Step]) -> Basin {
  last = steps.partition_point(step => step.number <= hollow.lip) - 1
  var inlet = last, sink = last
  while inlet > 0 and steps[inlet - 1].place.y >= hollow.brim - descent.cell {
    inlet -= 1
    if steps[inlet].place.y >= steps[sink].place.y { sink = inlet }
  }

  Basin { corners: found.corners_of(hollow), brim: hollow.brim, bottom: hollow.bottom, inlet, sink }
}
