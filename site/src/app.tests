import test_tabs { BrowserTab, css, role, wait }
import ./helpers {
  color, drag, grid, hue, is_liquid, open_street, point_to, pour_speck, scrub, shows_itch, touch,
}
import ./paint/puddle { glint_place }
import ./rules/geometry { Point }

with test_tabs

test "the bear's outline is lit against a dark street" {
  set_time_limit(3m)
  tab = open_street()
  expect tab.name_of(role(:heading)) == "A Little to the Left"
  expect color(tab, 318, 168).r > 240
  expect hue(tab, 320, 590) == :dark and hue(tab, 60, 700) == :dark
}

test "the picture is fitted again when the window changes" {
  set_time_limit(3m)
  tab = open_street()
  tab.resize(320, 688)
  wait(300ms)
  expect tab.color_at(css("canvas"), 159, 140).r > 240
  expect not tab.overflows_horizontally(css("html"))
}

test "the itch starts as a pink pool in the middle of the back" {
  set_time_limit(3m)
  tab = open_street()
  expect hue(tab, 322, 450) == :pink and hue(tab, 290, 470) == :pink
  expect hue(tab, 210, 450) == :dark and hue(tab, 430, 450) == :dark
}

test "a pressed claw opens a hole in the itch, and a hovering one doesn't" {
  set_time_limit(3m)
  tab = open_street()
  point_to(tab, 298, 436)
  wait(500ms)
  expect shows_itch(tab, 322, 450)
  tab.pointer_down()
  wait(500ms)
  expect not shows_itch(tab, 322, 450)
  tab.pointer_up()
  wait(4s)
  expect shows_itch(tab, 322, 450)
}

test "a claw that's swiped into the pool is drawn at the pointer, wholly inside its hole" {
  set_time_limit(3m)
  tab = open_street()
  point_to(tab, 200, 450)
  tab.pointer_down()
  point_to(tab, 330, 450)
  wait(100ms)

  // Only the pressed claw is pure white.
  var talons = List<Point>(), liquid = List<Point>()
  for offset in grid(60, 4) {
    (x, y) = (330.0 + offset.x, 450.0 + offset.y)
    pixel = color(tab, x, y)
    if pixel.g > 235 and pixel.b > 235 { talons.push(offset) }
    if is_liquid(pixel) { liquid.push(offset) }
  }

  expect talons.any(offset => offset.x < -6.0) and talons.any(offset => offset.x > 6.0)
  expect talons.all(offset => offset.length() < 21.0)
  expect liquid.size > 300 and liquid.all(offset => offset.length() > 23.0)
}

test "a second finger neither moves nor lifts the claw, but an interruption lifts it" {
  set_time_limit(3m)
  tab = open_street()
  touch(tab, 298, 436)
  touch(tab, 322, 600, finger: 2)
  tab.finger_up(finger: 2)
  wait(4s)
  expect not shows_itch(tab, 322, 450)
  tab.cancel_touch()
  wait(4s)
  expect shows_itch(tab, 322, 450)
}

test "a scratch smoulders orange, and then fades" {
  set_time_limit(3m)
  tab = open_street()
  drag(tab, (200.0, 700.0), (200.0, 780.0))
  expect hue(tab, 200, 730) == :orange
  wait(18s)
  expect hue(tab, 200, 730) == :dark
}

test "balm goes on green and stays, until the claw melts it" {
  set_time_limit(3m)
  tab = open_street()
  tab.click("Balm")
  expect tab.texts(css(".tools [aria-pressed=true]")) == ["Balm"]
  drag(tab, (220.0, 600.0), (420.0, 600.0))
  wait(2s)
  expect hue(tab, 380, 600) == :green
  tab.click("Claw")
  drag(tab, (220.0, 600.0), (220.0, 600.0), tenths: 1)
  wait(3s)
  expect hue(tab, 380, 600) == :dark
}

test "pressing the awning parts it there, and Rain shuts every seam" {
  set_time_limit(3m)
  tab = open_street()
  drag(tab, (490.0, 120.0), (490.0, 400.0), tenths: 2)
  wait(3s)
  expect tab.attribute("Rain", "aria-pressed") == "true"
  expect hue(tab, 432, 540) == :blue and hue(tab, 202, 505) == :dark

  // The press belonged to the awning, so dragging on from it didn't scratch.
  expect hue(tab, 499, 380) == :dark

  tab.click("Rain")
  wait(3s)
  expect tab.attribute("Rain", "aria-pressed") == "false" and hue(tab, 432, 540) == :dark
  tab.click("Rain")
  wait(2s)
  expect hue(tab, 202, 505) == :blue
}

// How far down the stage the top of the right shoulder is.
fn shoulder_height(tab: BrowserTab) -> Int {
  for y in 300..440 by 2 {
    if color(tab, 470, F64(y)).g > 180 { return y }
  }

  panic("the shoulder isn't drawn")
}

// Watches the air below the toe, in each frame for a second.
fn drips_itch(tab: BrowserTab) -> Bool {
  for _ in 0..10 {
    wait(100ms)
    if shows_itch(tab, 500, 840) { return true }
  }

  false
}

// Glints are the only things on the puddle that are both pink and nearly white.
fn glints_across_puddle(tab: BrowserTab) -> Int {
  List
    .filled_by(300, i => color(tab, F64(220 + i % 100 * 2), F64(920 + i / 100 * 8)))
    .count(pixel => { pixel.r > 220 and pixel.b > pixel.g > 130 })
}

// Whether the near eye, at this height, shows its white above the pupil.
fn is_eye_open(tab: BrowserTab, y: F64) -> Bool { color(tab, 322, y - 6.0).b > 150 }

test "an itch that's lured into the rain turns the puddle pink, and the shoulders sink" {
  set_time_limit(3m)
  tab = open_street()
  tab.click("Rain")
  wait(5s)
  expect hue(tab, 580, 935) == :dark and shoulder_height(tab) < 330
  expect is_eye_open(tab, 224) and glints_across_puddle(tab) == 0
  drag(tab, (250.0, 450.0), (196.0, 460.0))
  wait(8s)
  expect drips_itch(tab)
  drag(tab, (290.0, 500.0), (200.0, 540.0))
  wait(14s)
  expect hue(tab, 580, 935) == :pink and hue(tab, 322, 450) == :dark
  expect shoulder_height(tab) > 365 and not is_eye_open(tab, 250)
  expect tab.texts(role(:status)) == ["Ahhh. That's the spot."]
  expect tab.name_of(css("canvas")).ends_with("All of the itch has run off into the puddle.")
  expect glints_across_puddle(tab) > 5

  // More itch lands under the pointer though the bear has slumped, and the puddle keeps what it
  // has.
  tab.click("More itch")
  drag(tab, (430.0, 430.0), (430.0, 430.0), tenths: 5)
  point_to(tab, 60, 700)
  wait(100ms)
  expect shows_itch(tab, 426, 442) and hue(tab, 580, 935) == :pink
}

fn shows_speck(tab: BrowserTab, x: F64, y: F64) -> Bool {
  grid(16, 2).count(offset => is_liquid(color(tab, x + offset.x, y + offset.y))) >= 8
}

fn dab_bare_fur(tab: BrowserTab, x: F64, y: F64) {
  tab.click("Balm")
  drag(tab, (x, y), (x, y), tenths: 2)
  point_to(tab, 60, 700)
  wait(100ms)
  expect not shows_speck(tab, x, y)
}

test "the last specks show wherever they're stuck, even on the nose or in an eye" {
  set_time_limit(5m)
  tab = open_street()
  tab.click("Rain")
  wait(5s)
  drag(tab, (250.0, 450.0), (196.0, 460.0))
  wait(9s)
  drag(tab, (290.0, 500.0), (200.0, 540.0))
  wait(14s)
  expect tab.texts(role(:status)) == ["Ahhh. That's the spot."]

  // The very last spark is on the back.
  dab_bare_fur(tab, 322, 480)
  pour_speck(tab, 322, 480, pressed_for: 0ms)
  expect shows_speck(tab, 322, 480)

  // These are the nose and the near eye of a bear that has slumped.
  for (x, y) in [(212.0, 274.0), (316.0, 250.0)] {
    dab_bare_fur(tab, x, y)
    pour_speck(tab, x, y)
    wait(1s)
    expect shows_speck(tab, x, y)
  }
}

// The first glint drifts by a few units a second, so this looks all round where it should be.
fn shows_first_glint(tab: BrowserTab) -> Bool {
  Point { x, y } = glint_place(0, 7)
  grid(14, 1).any(offset => {
    pixel = color(tab, x + offset.x, y + offset.y)
    pixel.r > 120 and pixel.r > pixel.g and pixel.b > pixel.g > 90
  })
}

test "even one speck drips pink and glints in the puddle, and stays once the rain has gone" {
  set_time_limit(3m)
  tab = open_street()
  tab.resize(800, 500, pixel_ratio: 2)
  tab.click("Rain")
  wait(4s)
  expect not shows_first_glint(tab) and not drips_itch(tab)
  pour_speck(tab, 490, 786)
  tab.click("Rain")
  expect drips_itch(tab)
  wait(4s)
  expect shows_first_glint(tab) and hue(tab, 436, 738) != :blue
  tab.resize(390, 800)
  wait(300ms)
  expect tab.name_of(css("canvas")).ends_with("Some glows in the puddle.")
}

test "More itch pours a new pool where it's pressed" {
  set_time_limit(3m)
  tab = open_street()
  tab.click("More itch")
  expect not shows_itch(tab, 220, 740)
  drag(tab, (230.0, 720.0), (230.0, 720.0))
  expect shows_itch(tab, 220, 740)
}

test "the bear gives directions, and then a hint for each next step" {
  set_time_limit(3m)
  tab = open_street()
  expect tab.texts(role(:status)) == ["I have this itch. Would you mind?"]
  drag(tab, (420.0, 420.0), (420.0, 480.0))
  expect tab.texts(role(:status)) == ["A little to the left…"]
  wait(1s)
  expect tab.texts(role(:status)) == ["Still there. Some rain might help."]
  tab.click("Rain")
  wait(1s)
  expect tab.texts(role(:status)) == ["Lead it to the water. Slowly, now."]
}

test "frantic scrubbing sends the itch all over the bear" {
  set_time_limit(3m)
  tab = open_street()

  // A screen can have more frames than the pointer has moves, so in some frames the claw is still.
  tab.set_frame_rate(20)
  scrub(tab, (240.0, 420.0), (400.0, 500.0), tenths: 36)
  wait(2s)
  expect tab.texts(role(:status)) == ["Now it's everywhere!"]
  expect tab.name_of(css("canvas")).ends_with("The itch is all over it.")
}

test "the title, the speech and the buttons stay in the window and clear of each other" {
  set_time_limit(3m)
  (width, height) = each(
    (320, 568),
    (360, 800),
    (390, 800),
    (568, 320),
    (667, 375),
    (844, 390),
    (1000, 800),
    (1280, 800),
  )
  tab = open_street()
  tab.resize(width, height)
  expect_tidy(tab, width, height)

  // This brings the longest remark.
  tab.click("Rain")
  wait(1s)
  expect_tidy(tab, width, height)
  tab.click("Balm")
  expect_tidy(tab, width, height)
}

fn expect_tidy(tab: BrowserTab, width: Int, height: Int) {
  boxes = tab.bounding_boxes(css("h1, .remark, .ring-hint, .advice, button"))
  for i, box in boxes {
    expect box.x >= 0.0 and box.x + box.width <= F64(width)
    expect box.y >= 0.0 and box.y + box.height <= F64(height)
    expect not boxes[..i].any(other => other.overlaps(box))
  }
}

test "sound is off until it's asked for, and the page plays on with it" {
  set_time_limit(3m)
  tab = open_street()
  expect tab.attribute("Sound", "aria-pressed") == "false"
  tab.click("Sound")
  tab.click("Rain")
  drag(tab, (250.0, 450.0), (196.0, 460.0))
  wait(9s)
  expect tab.texts(role(:status)) == ["Ohh, there it goes."]
  expect tab.attribute("Sound", "aria-pressed") == "true"
  tab.click("Sound")
  expect tab.attribute("Sound", "aria-pressed") == "false"
}

test "random use never breaks the page" {
  set_time_limit(3m)
  open_street().run_random_steps(30)
}

test "the help opens at its beginning, however small the window" {
  set_time_limit(3m)
  (width, height) = each((568, 320), (844, 390), (320, 568), (1000, 800))
  tab = open_street()
  tab.resize(width, height)
  tab.click("Help")
  wait(500ms)
  expect tab.bounding_box(css("dialog h2")).y >= tab.bounding_box(role(:dialog)).y
}

test "no button, key or interruption brings a new bear" {
  set_time_limit(3m)
  tab = open_street()
  tab.click("Rain")
  wait(4s)
  tab.click("More itch")
  drag(tab, (490.0, 786.0), (490.0, 786.0), tenths: 2)
  wait(2s)
  for button in [
    "Claw", "Balm", "More itch", "Rain", "Rain", "Sound", "Sound", "Help", "Back to the bear",
  ] {
    tab.click(button)
  }

  for key in ["c", "b", "m", "r", "r", "u", "left", "space", "?", "escape"] { tab.press(key) }
  touch(tab, 320, 120)
  tab.cancel_touch()
  tab.hide()
  wait(1m)
  tab.show()
  wait(200ms)
  expect tab.name_of(css("canvas")).ends_with("Some glows in the puddle.")
}
