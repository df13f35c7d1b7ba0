// Lays balm, and decides which presses count as smears, and so can be undone.
import ./balm { Balm, dab_radius, dab_reach, sticky_thickness }
import ./field { Field }
import ./geometry { Point }
import ./itch { Spark }
import ./older_balm { OlderBalm, is_left_of }

// A dab on the wall would still leave a trace on balm that's near it. Less than this can't be seen.
const faint_trace = 0.1

// The balm as it was, and as it would be with a press's dabs.
type Draft { over: Balm, dabbed: Balm }
  claim @dabbed.has_all_of(@over) and (@over.is_melting() or not @dabbed.is_melting())

// A press is grazing until its dabs add up to some balm that can be seen. They go on a draft till
// then, so one that gets no further leaves nothing behind.
type Press = unused | grazing(Draft) | smearing

pub type Smears {
  // The balm under the latest smear. It's none if there's nothing to undo.
  pub readonly older: OlderBalm? = none,
  press: Press = :unused,
}
  claim if @press is :smearing { @older is not none }

// How thick the balm is that's older than the latest press. Until that press counts, all of it is.
pub spec fn Smears.older_thickness(self, balm: Balm) -> Field {
  if @has_press_laid() and @older is some(older) { older.thickness } else { balm.thickness }
}

// Once a press has laid some balm, Undo goes back to what's left of the balm from before that
// press. Until then, it keeps the step that it had. `balm` is how that was before the dabs.
pub spec fn Smears.follows(self, was: Smears, balm: Balm) -> Bool {
  if @has_press_laid() {
    is_left_of(@older_thickness(balm), was.older_thickness(balm), balm.thickness)
  } else {
    not was.has_press_laid() and identical(@older, was.older)
  }
}

pub fn Smears.new() -> Smears { Smears {} }

pub fn Smears.begin_press(edit self) { @press = :unused }

// Whether the latest press has laid any balm.
pub fn Smears.has_press_laid(self) -> Bool { @press is :smearing }

// Dabs each of the places for this many seconds.
pub fn Smears.lay(edit self, edit balm: Balm, places: [Point], seconds: F64) {
  claim @follows(old self, old balm)
  claim @has_press_laid() or identical(balm, old balm)
  claim balm.has_all_of(old balm) and ((old balm).is_melting() or not balm.is_melting())

  if @has_press_laid() { return @carry_on(edit balm, places, seconds) }

  dabbed = @draft_with(balm, places, seconds)
  if places.any(place => has_laid(balm.thickness, dabbed.thickness, place)) {
    @begin_smear(edit balm, dabbed)
  } else {
    @press = :grazing(Draft { over: balm, dabbed })
  }
}

// A dab may cover up where older balm has melted, so that comes off the record first.
fn Smears.carry_on(edit self, edit balm: Balm, places: [Point], seconds: F64) {
  if edit @older is some(older) { older.wear_down(balm) }
  for place in places { balm.dab(place, seconds) }
}

// The balm as it would be with the press's dabs so far, and these.
fn Smears.draft_with(self, balm: Balm, places: [Point], seconds: F64) -> Balm {
  // If any balm has melted or been cut since the draft was begun, that would bring it back.
  var dabbed = if @press is :grazing(draft) and draft.over == balm { draft.dabbed } else { balm }
  for place in places { dabbed.dab(place, seconds) }
  dabbed
}

// The draft goes on the fur, and the balm that was there becomes the older balm.
fn Smears.begin_smear(edit self, edit balm: Balm, take dabbed: Balm) {
  self = Smears { older: OlderBalm(balm), press: :smearing }
  balm = dabbed
}

// Whether a dab has added to the sticky balm. The film around that is never drawn.
fn has_laid(before: Field, now: Field, place: Point) -> Bool {
  is_on_fur = now.around(place, dab_radius).any(near => now.values[near.0] > sticky_thickness)
  least = if is_on_fur { 0.0 } else { faint_trace }
  now.around(place, dab_reach)
    .any(near => now.values[near.0] > max(sticky_thickness, before.values[near.0] + least))
}

pub fn Smears.undo(edit self, edit balm: Balm, sparks: [Spark]) {
  if @older is some(older) { older.uncover(edit balm, sparks) }
  self = Smears()
}
