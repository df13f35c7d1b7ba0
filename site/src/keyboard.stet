// Playing without a pointer. The arrow keys move the hand, and Space presses it.
import ./play
import ./rules/geometry { Point, point, stage_height, stage_width, zero }

// The keyboard acts as one more pointer, with an id that no real one has.
const pointer = -2

const first_place = point(240, 450)
const stroking_speed = 170.0
const scrubbing_speed = 1100.0

var held_arrows = Set<Text>()
var is_hurrying = false

// Space is held on a button. It works the button when it's let go, unless an arrow comes first.
var is_space_waiting = false

table direction(key: Str) -> Point {
  "ArrowLeft"  => point(-1, 0)
  "ArrowRight" => point(1, 0)
  "ArrowUp"    => point(0, -1)
  "ArrowDown"  => point(0, 1)
  else         => zero
}

pub fn key_down(event: KeyEvent) {
  @is_hurrying = event.shift
  if event.alt or event.ctrl or event.meta { return }
  if event.key == " " and not event.repeat {
    @is_space_waiting = true

    // The page itself is the target when nothing has the focus.
    if event.target_is_self { take_focus() }
  } else if direction(event.key) != zero {
    event.prevent_default()
    @held_arrows.add(event.key)
    take_focus()
  }
}

// Otherwise Space would press whichever button was used last.
fn take_focus() {
  Window.focus("stage")
  if @is_space_waiting { press() }
  @is_space_waiting = false
}

pub fn key_down_on_stage(event: KeyEvent) {
  if event.key != " " or event.repeat { return }
  event.stop_propagation()
  press()
}

pub fn key_up(event: KeyEvent) {
  @is_hurrying = event.shift
  @held_arrows.swap_remove(event.key)
  if event.key == " " { release() }
}

fn press() { play.press(pointer, play.hand.place else first_place) }

fn release() {
  @is_space_waiting = false
  play.release(pointer)
}

// A key that's let go after the stage or the window has lost the focus may never be reported.
pub fn let_go() {
  @held_arrows = Set<Text>()
  release()
}

task let_go_on_blur {
  loop {
    await Window.wait_for(["blur"])
    let_go()
  }
}

pub fn steer(seconds: F64) {
  if @held_arrows.is_empty() { return }
  var way = zero
  for key in @held_arrows { way += direction(key) }
  speed = if @is_hurrying { scrubbing_speed } else { stroking_speed }
  place = (play.hand.place else first_place) + way.normalize_or_zero() * (speed * seconds)
  play.move(pointer, place.max(point(20, 40)).min(point(stage_width, stage_height) - 20.0))
}
