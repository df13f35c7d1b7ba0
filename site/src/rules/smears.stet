// Remembers what lies under the latest smear of balm, so that it can be undone.
import ./balm { Balm, dab_radius, dab_reach, is_left_of, is_thickness, sticky_thickness }
import ./field { Field }
import ./geometry { Point }
import ./itch { Spark }

// A dab on the wall still leaves a trace on balm that's near it. Less than this can't be seen.
const faint_trace = 0.1

// A press is grazing from its first dab until it lays some balm. It keeps how thick that was
// before.
type Press = unused | grazing(Field) | smearing

pub type Smears {
  // How thick the older balm is under the latest smear. It's none if there's nothing to undo.
  // Balm only thins between dabs, so what has melted needn't be taken off until a dab or an undo.
  pub readonly beneath: Field? = none,
  press: Press = :unused,
}
  claim if @beneath is some(beneath) { is_thickness(beneath) }
  claim if @press is :grazing(before) { is_thickness(before) }
  claim if @press is :smearing { @beneath is not none }

// How thick the balm was before the latest press.
pub spec fn Smears.before_press(self, balm: Balm) -> Field {
  match @press {
    :unused => balm.thickness
    :grazing(before) => before
    :smearing => @beneath else balm.thickness
  }
}

// Once a press has laid some balm, Undo goes back to what's left of the balm from before that
// press. Until then, it keeps the step that it had. `balm` is how that was before the dabs.
pub spec fn Smears.follows(self, earlier: Smears, balm: Balm) -> Bool {
  if not is_left_of(@before_press(balm), earlier.before_press(balm), balm.thickness) {
    return false
  }

  if @has_press_laid() { return true }
  was = earlier.beneath else return @beneath is none
  not earlier.has_press_laid() and @beneath is some(kept) and is_left_of(kept, was, balm.thickness)
}

pub fn Smears.new() -> Smears { Smears {} }

pub fn Smears.begin_press(edit self) { @press = :unused }

// Whether the latest press has laid any balm.
pub fn Smears.has_press_laid(self) -> Bool { @press is :smearing }

pub fn Smears.before_dabs(edit self, balm: Balm) {
  if edit @beneath is some(beneath) { balm.wear_down(edit beneath) }
  if edit @press is :grazing(before) { balm.wear_down(edit before) }
  if @press is :unused { @press = :grazing(balm.thickness) }
}

pub fn Smears.after_dab(edit self, balm: Balm, place: Point) {
  if @press is :grazing(before) and has_laid(before, balm.thickness, place) {
    @beneath = before
    @press = :smearing
  }
}

// Whether a dab has added to the sticky balm. The film around that is never drawn.
fn has_laid(before: Field, now: Field, place: Point) -> Bool {
  is_on_fur = now.around(place, dab_radius).any(near => now.values[near.0] > sticky_thickness)
  least = if is_on_fur { 0.0 } else { faint_trace }
  now.around(place, dab_reach)
    .any(near => now.values[near.0] > max(sticky_thickness, before.values[near.0] + least))
}

pub fn Smears.undo(edit self, edit balm: Balm, sparks: [Spark]) {
  if @beneath is some(beneath) { balm.take_back(beneath, sparks) }
  self = Smears()
}
