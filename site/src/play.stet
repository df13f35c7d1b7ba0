// The page's state, and all that a person can do to it.
import ./paint/face { Face }
import ./rules/geometry { Point }
import ./rules/hand { Hand, Stroke, Tool }
import ./rules/mood
import ./rules/pose { Pose }
import ./rules/seams { Seam, seam_at }
import ./rules/world { World }

pub var world = first_world()
pub var pose = Pose {}
pub var face = Face {}
pub var reaction = mood.greeting
pub var hand = Hand()
pub var has_opened_a_seam = false
pub live tool = @hand.tool
pub live is_raining = @world.rain.is_let_in()
pub live can_undo = @world.can_undo(@hand)
pub live description = mood.describe(@world.itch)

// Each remark stays for at least this many seconds, so that it can be read.
const shortest_remark = 0.9
var reacted_at = 0.0

// The id of the pointer that's pressed. Any other is ignored until that one lets go.
var holder: Int? = none

fn first_world() -> World { World() }

pub fn advance(seconds: F64) {
  stroke = @hand.take_stroke().map(shown => on_the_bear(shown))
  @world.advance(seconds, stroke)
  @pose.follow(@world, seconds, Window.matches_media("(prefers-reduced-motion: reduce)"))
  react(mood.react(@world, stroke))
  @face.follow(@reaction.mood, @hand.place else @world.itch.center(), seconds)
}

fn react(latest: mood.Reaction) {
  if latest == @reaction or @world.seconds < @reacted_at + shortest_remark { return }
  @reaction = latest
  @reacted_at = @world.seconds
}

fn on_the_bear(shown: Stroke) -> Stroke {
  Stroke { ..shown, from: @pose.unbend(shown.from), to: @pose.unbend(shown.to) }
}

pub fn pick_up(choice: Tool) { @hand.pick_up(choice) }

// A press or an undo may come before the frame that would play the last stroke. That stroke has to
// go first, so it gets a brief frame of its own.
fn finish_stroke() {
  if @hand.has_stroke_waiting() { advance(0.001) }
}

pub fn undo() {
  finish_stroke()
  @world.undo(@hand)
}

pub fn work_awning() {
  if @is_raining { @world.rain.shut_out() } else { pull(:left) }
}

// Every seam starts shut, so the first pull opens one.
fn pull(seam: Seam) {
  @world.rain.toggle(seam)
  @has_opened_a_seam = true
}

pub fn press(pointer: Int, place: Point) {
  if is_ignored(pointer) { return }
  @holder = pointer
  if seam_at(place) is some(seam) {
    @hand.move_to(place)
    pull(seam)
  } else {
    finish_stroke()
    @hand.press(place)
    @world.begin_press()
  }
}

pub fn move(pointer: Int, place: Point) {
  if not is_ignored(pointer) { @hand.move_to(place) }
}

pub fn release(pointer: Int) {
  if is_ignored(pointer) { return }
  @holder = none
  @hand.lift()
}

pub fn leave(pointer: Int) {
  if not is_ignored(pointer) { let_go() }
}

fn is_ignored(pointer: Int) -> Bool { @holder is some(holder) and holder != pointer }

fn let_go() {
  @holder = none
  @hand.leave()
}

// A button that's let go in another window may never be reported.
task let_go_on_blur {
  loop {
    await Window.wait_for(["blur"])
    let_go()
  }
}
