// Puts each frame together. Whatever shines is drawn on a layer that's then used again, blurred,
// for its halo. The bear is also sketched on a second layer, for the street to reflect.
import browser
import ../camera { Camera }
import ../rules/geometry { Point, point, stage_height, stage_width }
import ../rules/hand { Hand }
import ../rules/pose { Pose }
import ../rules/world { World }
import ./awning
import ./body
import ./embers
import ./face { Face }
import ./layer { Layer }
import ./neon { Pen }
import ./ponds
import ./pool
import ./puddle
import ./salve
import ./street
import ./tools
import ./water

// The lights have a margin round the stage, so that their halo isn't cut off.
const lights_corner = point(-80, -60)
const lights_size = point(stage_width + 160.0, stage_height + 120.0)

// The street has room to reflect the bear only up to its shoulders.
const mirrored_corner = point(50, 320)
const mirrored_size = point(540, 550)

pub type Scene {
  pub readonly camera: Camera,
  pub readonly pixel_ratio: F64,
  screen: Layer,
  backdrop: Layer,
  lights: Layer,
  // The street reflects this. It has no itch, so only what has landed makes the puddle pink.
  mirrored: Layer,
  // Each of these is half as sharp as the one before.
  blurs: List<Layer>,
}

pub fn Scene.new(canvas: HTMLCanvasElement, camera: Camera, pixel_ratio: F64) -> Scene {
  (from, to) = camera.corners()
  sharpness = camera.scale * pixel_ratio
  backdrop = Layer.offscreen(from, to - from, sharpness)
  street.paint(backdrop.pen, from, to)
  Scene {
    camera,
    pixel_ratio,
    screen: Layer(canvas, from, to - from, sharpness),
    backdrop,
    lights: Layer.offscreen(lights_corner, lights_size, sharpness),
    mirrored: Layer.offscreen(mirrored_corner, mirrored_size, 0.4),
    blurs: [0.4, 0.2, 0.1, 0.05, 0.025].map(
      each => Layer.offscreen(lights_corner, lights_size, each)
    ),
  }
}

pub fn Scene.is_wiped(self) -> Bool {
  ([@screen, @backdrop, @lights, @mirrored].list() + @blurs).any(layer => layer.is_wiped())
}

// These take some finding, and are drawn more than once in a frame.
data Shores { ponds: List<List<Point>>, balm: List<List<Point>> }

// The order is from back to front.
pub fn Scene.paint(self, world: World, pose: Pose, look: Face, hand: Hand) {
  // No frame leaves out any of the itch, whether it's in the bear, in the air or in the puddle.
  claim pool.paint(itch: world.itch, pose: pose) called
  claim puddle.paint_drips(runoff: world.itch.runoff) called
  claim puddle.paint_glints(sparks: world.itch.runoff.puddle) called

  shores = Shores {
    ponds: ponds.all_shores(world.rain.ponds(), world.balm, pose),
    balm: salve.shores_of(world.balm, pose),
  }

  @lights.clear()
  paint_lights(@lights.pen, world, pose, look, shores)
  @mirrored.clear()
  paint_mirrored(@mirrored.pen, world, pose, shores)

  pen = @screen.pen
  @backdrop.draw_on(pen)
  water.paint_downpour(pen, @camera, world.seconds)
  awning.paint(pen, world.rain, hand.seam())
  puddle.paint_water(pen, world.itch.runoff.puddle)
  @paint_halo(pen)
  puddle.paint_reflection(pen, @mirrored, world.seconds)
  @lights.draw_on(pen)
  tools.paint(pen, hand, world.itch.claw, pose)
}

fn paint_lights(pen: Pen, world: World, pose: Pose, look: Face, shores: Shores) {
  // The nose and the eyes are solid, so they'd hide the last of the itch if they went over it.
  claim before face.paint { pool.paint never called }

  World { itch, warmth, balm, rain, seconds, .. } = world
  awning.paint_trim(pen, rain)

  body.paint_coat(pen, pose, warmth.fever())
  embers.paint(pen, pose, warmth.marks, seconds)
  ponds.paint(pen, shores.ponds)
  for rivulet in rain.rivulets { water.paint_rivulet(pen, pose, rivulet, balm, seconds) }
  face.paint(pen, pose, look, seconds)
  salve.paint(pen, pose, balm, shores.balm, () => {
    pool.paint(pen, pose, itch, seconds, () => {
      ponds.paint_edges(pen, shores.ponds)
      for rivulet in rain.rivulets { water.paint_current(pen, pose, rivulet, seconds) }
    })
  })

  body.paint_outline(pen, pose, warmth.fever())

  puddle.paint_glints(pen, itch.runoff.puddle, seconds)
  puddle.paint_splashes(pen, world.landed, world.drip_phase)
  puddle.paint_drips(pen, itch.runoff, world.drip_phase)
}

// Sketching the bear again costs far less than copying the lights before the itch goes on them.
fn paint_mirrored(pen: Pen, world: World, pose: Pose, shores: Shores) {
  World { warmth, rain, seconds, .. } = world
  embers.paint(pen, pose, warmth.marks, seconds)
  ponds.paint(pen, shores.ponds)
  for rivulet in rain.rivulets { water.paint_plainly(pen, pose, rivulet, 9) }
  salve.paint_plainly(pen, shores.balm)
  body.paint_plainly(pen, pose, warmth.fever())
}

// Shrinking a picture by halves and growing it back blurs it, far more cheaply than a shadow or a
// filter would.
fn Scene.paint_halo(self, pen: Pen) {
  for i, blur in @blurs {
    blur.clear()
    (if i == 0 { @lights } else { @blurs[i - 1] }).draw_on(blur.pen)
  }

  for i in reverse 2..@blurs.size { @blurs[i].draw_on(@blurs[i - 1].pen) }

  pen.save()
  pen.global_composite_operation = :lighter
  pen.global_alpha = 0.58
  @blurs[1].draw_on(pen)
  pen.restore()
}
