// The Undo button and its key.
import test_tabs { BrowserTab, css, role, wait }
import ./camera { Camera }
import ./helpers { drag, grid, hue, open_street, point_to, runs_down_the_leg, tap, touch }
import ./rules/geometry { point, stage_width }

with test_tabs

fn open_with_balm() -> BrowserTab {
  tab = open_street()
  tab.click("Balm")
  tab
}

// How many of the places around this one are green. The hand is moved away first, as it's green
// too.
fn balm_around(tab: BrowserTab, x: F64, y: F64) -> Int {
  point_to(tab, 20, 950)
  wait(100ms)
  grid(60, 6).count(offset => hue(tab, x + offset.x, y + offset.y) == :green)
}

fn shows_dab(tab: BrowserTab, x: F64, y: F64) -> Bool { balm_around(tab, x, y) > 40 }

fn is_bare(tab: BrowserTab, x: F64, y: F64) -> Bool { balm_around(tab, x, y) == 0 }

test "Undo takes back the dab that sent the water to the wrong foot" {
  set_time_limit(3m)
  tab = open_with_balm()
  tap(tab, 270, 615)
  tap(tab, 150, 127)
  wait(5s)
  expect hue(tab, 265, 838) == :blue and shows_dab(tab, 270, 615) and not runs_down_the_leg(tab)
  tab.click("Undo")
  expect tab.is_disabled("Undo") and is_bare(tab, 270, 615)
  wait(10s)
  expect [170.0, 220.0, 270.0].all(x => hue(tab, x, 838) != :blue)
  expect hue(tab, 202, 505) == :blue and runs_down_the_leg(tab)

  // The dimmed button doesn't keep the keys to itself.
  tab.press("c")
  expect tab.texts(css(".tools [aria-pressed=true]")) == ["Claw", "Rain"]
}

test "U goes back one step only, and leaves the tool and the seams alone" {
  set_time_limit(3m)
  tab = open_with_balm()
  tap(tab, 155, 350)
  tap(tab, 465, 490)
  tap(tab, 150, 127)
  tap(tab, 320, 127)
  tab.click("Claw")
  wait(5s)
  expect shows_dab(tab, 465, 490) and hue(tab, 466, 660) != :blue
  tab.press("u")
  expect is_bare(tab, 465, 490)
  expect tab.texts(css(".tools [aria-pressed=true]")) == ["Claw", "Rain"]
  wait(5s)
  expect hue(tab, 466, 660) == :blue and hue(tab, 202, 505) == :dark
  expect grid(24, 3).count(offset => hue(tab, 151.0 + offset.x, 315.0 + offset.y) == :blue) > 15
  tab.press("u")
  expect shows_dab(tab, 155, 350)
}

test "Undo leaves a dab under a dam the size that it was" {
  set_time_limit(3m)
  tab = open_with_balm()
  tap(tab, 200, 690)
  size = balm_around(tab, 200, 690)
  drag(tab, (200.0, 690.0), (520.0, 690.0), tenths: 15)
  expect balm_around(tab, 200, 690) > size + 40
  tab.click("Rain")
  wait(8s)
  expect tab.texts(role(:status)) == ["That's a dead end. I'm all soggy."]
  tab.click("Undo")
  expect is_bare(tab, 400, 690)
  wait(10s)

  // The bear sways a little.
  expect (balm_around(tab, 200, 690) - size).abs() <= 8
  expect hue(tab, 450, 632) != :blue and runs_down_the_leg(tab)
}

test "Undo doesn't bring back a dab that has melted" {
  set_time_limit(3m)
  tab = open_with_balm()
  tap(tab, 230, 800)
  tap(tab, 110, 500)
  tab.click("Claw")
  drag(tab, (230.0, 790.0), (230.0, 810.0))
  wait(5s)
  expect shows_dab(tab, 110, 500)
  tab.click("Undo")
  expect is_bare(tab, 110, 500) and is_bare(tab, 230, 800)
}

test "Undo stays lit after its smear has melted, and dims when it's pressed" {
  set_time_limit(3m)
  tab = open_with_balm()
  tap(tab, 320, 620)
  expect shows_dab(tab, 320, 620)
  tab.click("Claw")
  tap(tab, 320, 620)
  wait(5s)
  expect is_bare(tab, 320, 620) and tab.is_enabled("Undo")
  tab.click("Undo")
  expect tab.is_disabled("Undo")
}

test "Undo leaves just the balm that's holding itch" {
  set_time_limit(3m)
  tab = open_with_balm()
  drag(tab, (322.0, 450.0), (322.0, 700.0))
  wait(2s)
  expect shows_dab(tab, 322, 650)
  tab.click("Undo")
  wait(2s)
  expect tab.is_disabled("Undo") and is_bare(tab, 322, 650) and not is_bare(tab, 322, 500)
  expect tab.texts(role(:status)) == ["Ooh, minty. That's holding it."]
}

test "there's nothing to undo at first or during a smear, and a tap on the wall isn't one" {
  set_time_limit(3m)
  tab = open_street()
  first_screen = tab.screen()
  tab.press("u")
  expect tab.is_disabled("Undo") and tab.screen() == first_screen
  tab.click("Balm")
  point_to(tab, 320, 230)
  tab.pointer_down()
  wait(100ms)
  tab.press("u")
  expect tab.is_disabled("Undo")
  tab.pointer_up()
  expect shows_dab(tab, 320, 230) and not tab.is_disabled("Undo")
  tap(tab, 30, 200)
  tab.press("u")
  expect is_bare(tab, 320, 230) and tab.is_disabled("Undo")
}

test "the right mouse button lays no balm" {
  set_time_limit(3m)
  tab = open_with_balm()
  point_to(tab, 320, 620)
  tab.right_click(css("canvas"))
  expect is_bare(tab, 320, 620) and tab.is_disabled("Undo")
}

test "a smear ends when the window loses the focus, though the button is still down" {
  set_time_limit(3m)
  tab = open_with_balm()
  point_to(tab, 200, 620)
  tab.pointer_down()
  wait(100ms)

  // Hiding the tab takes the focus from its window.
  tab.hide()
  tab.show()
  point_to(tab, 450, 620)
  wait(100ms)
  expect tab.is_enabled("Undo")
  tab.pointer_up()
  expect shows_dab(tab, 200, 620) and is_bare(tab, 320, 620) and is_bare(tab, 440, 620)
}

test "taps beside the hip leave nothing, and Undo takes off the bank before them" {
  set_time_limit(3m)
  tab = open_with_balm()
  drag(tab, (430.0, 320.0), (370.0, 335.0), tenths: 5)
  for _ in 0..6 { tap(tab, 100, 640) }
  expect is_bare(tab, 150, 640) and shows_dab(tab, 400, 340)
  tab.press("u")
  expect is_bare(tab, 400, 340)
}

// A page test draws a frame after each step, so test/quick_taps.py has the tap that none has drawn.
test "U does nothing during a second tap, and afterward takes back just that one" {
  set_time_limit(3m)
  tab = open_with_balm()
  tap(tab, 220, 600)
  point_to(tab, 420, 600)
  tab.pointer_down()
  tab.press("u")
  tab.pointer_up()
  tab.press("u")
  expect shows_dab(tab, 220, 600) and is_bare(tab, 420, 600) and tab.is_disabled("Undo")
}

test "a smear by the keys, or by a finger that's interrupted, can be undone" {
  set_time_limit(3m)
  tab = open_with_balm()
  touch(tab, 420, 600)
  wait(100ms)
  tab.cancel_touch()
  expect shows_dab(tab, 420, 600)
  tab.tap("Undo")
  expect is_bare(tab, 420, 600)

  // The keys carry on from where the pointer is.
  point_to(tab, 240, 680)
  tab.key_down("up")
  tab.key_down("space")
  wait(500ms)
  tab.key_up("up")
  tab.key_up("space")
  expect shows_dab(tab, 240, 640)
  tab.press_in("Undo", "space")
  expect is_bare(tab, 240, 640)
}

test "Undo is big enough for a finger, off the stage, and dimmed until there's a smear" {
  set_time_limit(3m)
  (width, height) = each((1280, 800), (390, 800), (320, 568), (568, 320), (844, 390), (640, 490))
  tab = open_with_balm()
  tab.resize(width, height)
  camera = Camera(F64(width), F64(height))
  box = tab.bounding_box(css(".undo"))
  expect box.width >= 44.0 and box.height >= 44.0
  expect box.x + box.width <= F64(width) and box.y + box.height <= F64(height)
  expect tab.bounding_boxes(css("h1, .remark, .advice, button")).count(other => other.overlaps(box))
    == 1

  // The bear and the puddle are within the stage.
  top_left = camera.to_stage(point(box.x, box.y))
  bottom_right = camera.to_stage(point(box.x + box.width, box.y + box.height))
  expect top_left.y > 1000.0 or top_left.x > stage_width or bottom_right.x < 0.0

  expect tab.is_disabled("Undo")
  back = camera.origin + point(320, 600) * camera.scale
  tab.finger_down(css("canvas"), back.x, back.y)
  tab.finger_up()
  wait(100ms)
  tab.tap("Undo")
  expect tab.is_disabled("Undo")
}

test "the help explains Undo, and lists its key" {
  set_time_limit(3m)
  tab = open_street()
  tab.click("Help")
  expect tab.has_text(role(:dialog), "latest smear")
    and tab.has_text(role(:dialog), "holding itch stays")
  tab.click(css("summary"))
  expect tab.has_text(css("dialog dl"), "Undo")
}
