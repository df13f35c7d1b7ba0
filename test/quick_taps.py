#!/usr/bin/env python3
"""Taps all count, and can be undone, on a device that's too slow to draw a frame between them.

A page test draws a frame after each of its steps, so this drives Chromium itself.
"""
import random, sys

sys.dont_write_bytecode = True
import chromium

# This runs before the page does. The page gets frames only from `draw`, and each is 1/60 second.
HOLD_FRAMES = """
  let waiting = [], now = 0
  window.requestAnimationFrame = callback => waiting.push(callback)
  window.draw = async count => {
    while (count--) {
      while (!waiting.length) await new Promise(done => setTimeout(done))
      now += 1000 / 60
      for (const callback of waiting.splice(0)) callback(now)
      await new Promise(done => setTimeout(done))
    }
  }
"""

# The hues between two pixels, by the names that helpers.tests gives them.
HUES_BETWEEN = """([left, top], [right, bottom]) => {
  const pen = document.querySelector('canvas').getContext('2d')
  const { data } = pen.getImageData(left, top, right - left, bottom - top)
  const hues = new Set()
  for (let i = 0; i < data.length; i += 4) {
    const [r, g, b] = data.subarray(i)
    if (Math.max(r, g, b) < 110) continue
    if (r > g + 30) hues.add(b > g ? 'pink' : 'orange')
    else if (g > r + 30 && g > b) hues.add('green')
  }
  return [...hues]
}"""


class Game:
    def __init__(self, tab, address):
        self.tab = tab
        tab("Page.navigate", url=address)
        self.draw(5)

    def draw(self, frames=1):
        chromium.evaluate(self.tab, f"draw({frames})")

    def mouse(self, kind, x, y, **more):
        left, top = chromium.pixel_at(x, y)
        self.tab("Input.dispatchMouseEvent", type=kind, x=left, y=top, **more)

    def tap(self, x, y):
        for kind in ["mousePressed", "mouseReleased"]:
            self.mouse(kind, x, y, button="left", clickCount=1)

    def press(self, key):
        for kind in ["keyDown", "keyUp"]:
            self.tab("Input.dispatchKeyEvent", type=kind, key=key)

    def shows(self, hue, x, y, reach=50):
        # The hand is moved away first, as it has a hue too.
        self.mouse("mouseMoved", 20, 950)
        self.draw(2)
        start, end = chromium.pixel_at(x - reach, y - reach), chromium.pixel_at(x + reach, y + reach)
        return hue in chromium.evaluate(self.tab, f"({HUES_BETWEEN})({start}, {end})")


def two_dabs(game):
    game.press("b")
    game.tap(320, 620)
    game.tap(200, 700)
    if not (game.shows("green", 320, 620) and game.shows("green", 200, 700)):
        yield "one of two quick dabs is missing"
    if game.shows("green", 260, 660, reach=10):
        yield "there's balm between two quick dabs"
    game.press("u")
    if not game.shows("green", 320, 620) or game.shows("green", 200, 700):
        yield "Undo didn't take off just the second of two quick dabs"


def undo_before_a_frame(game):
    game.press("b")
    game.tap(220, 600)
    game.draw()
    game.tap(420, 600)
    game.press("u")
    if game.shows("green", 420, 600):
        yield "U didn't take back a tap that no frame had drawn yet"
    if not game.shows("green", 220, 600):
        yield "U took back the tap before the one that no frame had drawn yet"
    if not chromium.evaluate(game.tab, "document.querySelector('button.undo').disabled"):
        yield "Undo is still lit after taking back a tap that no frame had drawn yet"


# Each tool's key and hue, with places where nothing else has that hue.
TOOLS = [
    ("b", "green", [(210, 390), (440, 390), (230, 560)]),
    ("c", "orange", [(220, 770)]),
    ("m", "pink", [(420, 560), (440, 660), (230, 670), (400, 730)]),
]


def any_taps(game, seed):
    """Taps with each tool in a random order, with a frame now and then, and undoes the last dab."""
    rng = random.Random(seed)
    taps = [(key, hue, place) for key, hue, places in TOOLS for place in places]
    rng.shuffle(taps)
    for key, _, place in taps:
        game.press(key)
        game.tap(*place)
        if rng.random() < 0.25:
            game.draw()
    game.press("u")

    undone = [place for key, _, place in taps if key == "b"][-1]
    for key, hue, place in taps:
        if game.shows(hue, *place, reach=24) != (place != undone):
            yield f"in game {seed}, the tap of {key} at {place} {'stayed' if place == undone else 'was lost'}"


def check(tab, address):
    chromium.use_small_window(tab, HOLD_FRAMES)
    problems = [*two_dabs(Game(tab, address)), *undo_before_a_frame(Game(tab, address))]
    for seed in range(10):
        problems += any_taps(Game(tab, address), seed)
    return "\n".join(problems) or "ok"


chromium.run(check)
