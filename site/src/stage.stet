// The canvas, and the loop that keeps it moving.
import browser
import ./camera { Camera }
import ./keyboard
import ./paint/scene { Scene }
import ./play
import ./rules/geometry { Point, point }
import ./sound

fn camera_for(canvas: HTMLCanvasElement) -> Camera {
  Camera(F64(max(1, canvas.client_width)), F64(max(1, canvas.client_height)))
}

// More pixels than this cost time, and neon is too soft to show them.
fn pixel_ratio() -> F64 { min(window.device_pixel_ratio, 2.0) }

fn animate(canvas: HTMLCanvasElement) {
  var scene = Scene(canvas, camera_for(canvas), pixel_ratio())
  var last_frame = await Window.next_frame()
  loop {
    now = await Window.next_frame()

    // A hidden tab gets no frames, so a long gap counts as a short one.
    seconds = (now - last_frame).clamp(1.0, 100.0) / 1000.0
    last_frame = now
    keyboard.steer(seconds)
    play.advance(seconds)
    sound.follow(play.world)

    if scene.camera != camera_for(canvas)
        or scene.pixel_ratio != pixel_ratio()
        or scene.is_wiped() {
      scene = Scene(canvas, camera_for(canvas), pixel_ratio())
    }

    scene.paint(play.world, play.pose, play.face, play.hand)
  }
}

fn place_of(event: PointerEvent) -> Point {
  Camera(event.width, event.height).to_stage(point(event.x, event.y))
}

pub view Stage() {
  <canvas
    id="stage"
    tabindex="0"
    role="img"
    aria-label="A neon bear above a wet street. {play.description}"
    on.mount={await animate(element)}
    on.pointerdown={if event.button == 0 { play.press(event.id, place_of(event)) }}
    on.pointermove={play.move(event.id, place_of(event))}
    on.pointerup={play.release(event.id)}
    on.pointercancel={play.leave(event.id)}
    on.pointerleave={play.leave(event.id)}
    on.contextmenu={event.prevent_default()}
    on.keydown={keyboard.key_down_on_stage(event)}
    on.blur={keyboard.let_go()}
  ></canvas>
}
