// What the page shows of the water.
import test_tabs { BrowserTab, css, role, wait }
import ./camera { Camera }
import ./helpers {
  color, drag, grid, hue, is_liquid, open_street, pour_speck, runs_down_the_leg, scrub, tap,
}
import ./rules/geometry { evenly_spaced, point }
import ./rules/seams { partings }

with test_tabs

fn open_every_seam(tab: BrowserTab) {
  for x in [150.0, 320.0, 490.0] { tap(tab, x, 127) }
}

test "blue shows along the itch that's running down the leg" {
  set_time_limit(3m)
  tab = open_street()
  tab.click("Rain")
  wait(3s)
  drag(tab, (280.0, 470.0), (196.0, 470.0))
  wait(6s)
  on_leg = partings[0].filter(node => 690.0 < node.y < 760.0)
  expect on_leg.all(node => hue(tab, node.x + 10.0, node.y) == :pink)
  expect on_leg.count(node => hue(tab, node.x, node.y) == :blue) * 4 >= on_leg.size * 3
}

test "a rivulet doesn't hide a speck that it carries" {
  set_time_limit(3m)
  tab = open_street()
  tab.resize(800, 500, pixel_ratio: 2)
  tab.click("Rain")
  wait(3s)
  pour_speck(tab, 400, 660, pressed_for: 0ms)
  wait(600ms)
  on_leg = evenly_spaced(partings[0].filter(node => node.y > 680.0), 1)
  expect on_leg.count(place => is_liquid(color(tab, place.x, place.y))) >= 4
}

test "a dab sends the water to a blue pond in the wrong foot, where its itch can be seen" {
  set_time_limit(3m)
  tab = open_street()
  tab.click("Balm")
  tap(tab, 270, 615)
  tab.click("Rain")
  wait(5s)
  expect hue(tab, 221, 780) == :blue and hue(tab, 265, 838) == :blue and hue(tab, 436, 738) == :dark
  expect tab.texts(role(:status)) == ["That's a dead end. I'm all soggy."]
  tab.click("More itch")
  drag(tab, (196.0, 430.0), (196.0, 430.0), tenths: 5)
  wait(8s)
  expect grid(60, 10).count(offset => is_liquid(color(tab, 220.0 + offset.x, 835.0 + offset.y)))
    > 10
  tab.click("Rain")
  wait(10s)
  expect [170.0, 220.0, 270.0].all(x => hue(tab, x, 838) != :blue)
}

test "rain splashes off balm, and starts no rivulet" {
  set_time_limit(3m)
  tab = open_street()
  tab.click("Balm")
  tap(tab, 155, 350)
  tab.click("Rain")
  wait(3s)
  expect grid(24, 3).count(offset => hue(tab, 151.0 + offset.x, 315.0 + offset.y) == :blue) > 15
  expect hue(tab, 202, 505) == :dark
}

fn shows_steam(tab: BrowserTab) -> Bool {
  grid(12, 6).count(offset => color(tab, 492.0 + offset.x, 295.0 + offset.y).g > 90) > 15
}

test "a fever shows steam and dry fur, and then the water comes back" {
  set_time_limit(3m)
  tab = open_street()
  open_every_seam(tab)
  wait(4s)
  expect hue(tab, 436, 738) == :blue and not shows_steam(tab)
  scrub(tab, (230.0, 420.0), (410.0, 500.0), tenths: 30)
  expect hue(tab, 436, 738) != :blue and shows_steam(tab)
  expect tab.texts(role(:status)) == ["So hot! The rain's all steam!"]
  wait(12s)
  expect not shows_steam(tab)
  expect runs_down_the_leg(tab)
}

test "the puddle reflects the bear, but has no pink until some itch has landed" {
  set_time_limit(3m)
  tab = open_street()
  pixels = List.filled_by(600, i => color(tab, F64(140 + i % 100 * 4), F64(900 + i / 100 * 15)))
  expect pixels.any(pixel => pixel.r > 80 and pixel.r > pixel.b)
  expect not pixels.any(pixel => pixel.r > pixel.g + 25 and pixel.b > pixel.g + 10)
}

test "the bear's speech covers no rain, ring or face" {
  set_time_limit(5m)
  tab = open_street()
  open_every_seam(tab)
  wait(1s)
  for (width, height) in [(1280, 800), (390, 800), (320, 568), (568, 320)] {
    tab.resize(width, height)
    box = tab.bounding_box(css(".remark"))
    camera = Camera(F64(width), F64(height))
    top_right = camera.to_stage(point(box.x + box.width, box.y))
    expect top_right.x < 123.0 and top_right.y > 141.0

    // Any rain behind it would have to cross its middle, where the wall has hardly any green.
    for _ in 0..6 {
      wait(100ms)
      for i in 0..=72 {
        x = box.x + box.width * F64(i) / 72.0
        expect tab.color_at(css("canvas"), x, box.y + box.height / 2.0).g < 45
      }
    }
  }
}

test "the first screen points out the rings, until a seam has been opened" {
  set_time_limit(3m)
  tab = open_street()
  tap(tab, 320, 600)
  expect tab.is_visible("Press a ring for rain")
  if each(true, false) { tap(tab, 490, 127) } else { tab.click("Rain") }
  expect not tab.is_visible("Press a ring for rain")
  tab.click("Rain")
  expect not tab.is_visible("Press a ring for rain")
}

test "the balm's advice and the help explain the steering" {
  set_time_limit(3m)
  tab = open_street()
  tab.click("Balm")
  expect tab.has_text(css(".advice"), "steer the rain")
  tab.click("Help")
  expect tab.has_text(role(:dialog), "steers the rain") and tab.has_text(role(:dialog), "dead end")
}
