// Steps for page tests, which name places in the stage's units.
import test_tabs { BrowserTab, TestColor, css, open_blank_tab, wait }
import ./rules/geometry { Point, point }
import ./rules/seams { partings }

// The window is small and slow, so that tests are quick.
pub fn open_street() -> BrowserTab {
  tab = open_blank_tab()
  tab.resize(800, 500)
  tab.set_frame_rate(10)
  tab.visit("/")
  wait(300ms)
  tab
}

// In that window, the stage is half size and 240 pixels in.
fn pixel_at(x: F64, y: F64) -> (F64, F64) { (240.0 + x / 2.0, y / 2.0) }

pub fn point_to(tab: BrowserTab, x: F64, y: F64) {
  (left, top) = pixel_at(x, y)
  tab.point_at(css("canvas"), left, top)
}

// Presses, moves in a straight line for this many tenths of a second, and lets go.
pub fn drag(tab: BrowserTab, from: (F64, F64), to: (F64, F64), tenths: Int = 10) {
  point_to(tab, from.0, from.1)
  tab.pointer_down()
  for step in 1..=tenths {
    share = F64(step) / F64(tenths)
    point_to(tab, from.0 + (to.0 - from.0) * share, from.1 + (to.1 - from.1) * share)
    wait(100ms)
  }

  tab.pointer_up()
}

pub fn tap(tab: BrowserTab, x: F64, y: F64) { drag(tab, (x, y), (x, y), tenths: 1) }

// Presses, jumps from one place to the other in each tenth of a second, and lets go.
pub fn scrub(tab: BrowserTab, from: (F64, F64), to: (F64, F64), tenths: Int) {
  point_to(tab, from.0, from.1)
  tab.pointer_down()
  for step in 0..tenths {
    (x, y) = if step % 2 == 0 { to } else { from }
    point_to(tab, x, y)
    wait(100ms)
  }

  tab.pointer_up()
}

pub fn touch(tab: BrowserTab, x: F64, y: F64, finger: Int = 1) {
  (left, top) = pixel_at(x, y)
  tab.finger_down(css("canvas"), left, top, finger: finger)
}

// The jar pours 150 sparks a second, so it takes very short frames to get only a few. A press of 16
// ms has one whole frame in it, which pours at least one.
pub fn pour_speck(tab: BrowserTab, x: F64, y: F64, pressed_for: Duration = 16ms) {
  tab.click("More itch")
  point_to(tab, x, y)
  tab.set_frame_rate(125)
  wait(100ms)
  tab.pointer_down()
  wait(pressed_for)
  tab.pointer_up()
  wait(16ms)
  tab.set_frame_rate(10)
  point_to(tab, 60, 700)
  wait(100ms)
}

// Whether there's liquid itch at a place, and not just its halo.
pub fn shows_itch(tab: BrowserTab, x: F64, y: F64) -> Bool {
  hue(tab, x, y) == :pink and color(tab, x, y).r > 200
}

// The liquid's own deep pink, which no halo, scratch or neon tube has.
pub fn is_liquid(pixel: TestColor) -> Bool {
  pixel.r > 170 and pixel.r > pixel.g + 60 and pixel.b > pixel.g + 20
}

// Offsets that cover a square, out to `reach` on each side.
pub fn grid(reach: Int, gap: Int) -> List<Point> {
  side = 2 * reach / gap + 1
  List.filled_by(side * side, i => point(F64(i % side * gap - reach), F64(i / side * gap - reach)))
}

pub fn color(tab: BrowserTab, x: F64, y: F64) -> TestColor {
  (left, top) = pixel_at(x, y)
  tab.color_at(css("canvas"), left, top)
}

pub type Hue = dark | pale | pink | orange | green | blue

// What a person would call the color at a place.
pub fn hue(tab: BrowserTab, x: F64, y: F64) -> Hue {
  TestColor { r, g, b, .. } = color(tab, x, y)
  if max(r, max(g, b)) < 110 { return :dark }
  if r > g + 30 and b > g { return :pink }
  if r > g + 30 and g > b { return :orange }
  if g > r + 30 and g > b { return :green }
  if b > r + 30 { :blue } else { :pale }
}

// Whether a rivulet shows on its way down the raised leg.
pub fn runs_down_the_leg(tab: BrowserTab) -> Bool {
  partings[0].count(node => node.y > 690.0 and hue(tab, node.x, node.y) == :blue) > 8
}

// A place is in a liquid if a ray going left from it crosses its shores an odd number of times.
pub fn is_within(place: Point, shores: [List<Point>]) -> Bool {
  var crossings = 0
  for shore in shores {
    for i, from in shore {
      to = shore[(i + 1) % shore.size]
      if (from.y > place.y) == (to.y > place.y) { continue }
      if from.mix(to, (place.y - from.y) / (to.y - from.y)).x < place.x { crossings += 1 }
    }
  }

  crossings % 2 == 1
}
