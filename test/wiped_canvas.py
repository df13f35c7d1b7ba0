#!/usr/bin/env python3
"""The picture comes back after the browser wipes a canvas, as it does when its GPU is reset.

A page test can't wipe one, so this drives Chromium itself.
"""
import sys

sys.dont_write_bytecode = True
import chromium

# This runs before the page does, to find every canvas that goes into the picture.
COLLECT_PENS = """
  window.pens = new Set()
  const drawImage = CanvasRenderingContext2D.prototype.drawImage
  CanvasRenderingContext2D.prototype.drawImage = function (source, ...place) {
    pens.add(this).add(source.getContext('2d'))
    drawImage.call(this, source, ...place)
  }
"""

# The picture is judged by its colors at these places on the stage.
PLACES = {"wall": (-300, 700), "outline": (228, 858), "itch": (322, 450), "fur": (320, 600)}

# Takes those places' pixels, and returns what went wrong, or "ok".
CHECK = """(async ({ wall, outline, itch, fur }) => {
  const frames = async count => { while (count--) await new Promise(requestAnimationFrame) }
  while (!window.pens?.size) await frames(1)
  const screen = document.querySelector('canvas').getContext('2d')

  const color = pixel => screen.getImageData(...pixel, 1, 1).data
  await frames(3)
  const looksRight = () =>
    color(wall)[3] == 255 && color(outline)[0] > 200 && color(itch)[0] > 170 && color(fur)[0] < 110
  if (!looksRight()) return 'the first picture is wrong'

  for (const pen of pens) pen.reset()
  await frames(3)
  if (!looksRight()) return 'the picture is wrong after every canvas was wiped'

  // The page gives every pen round ends, and a wipe takes them away.
  const pensInUse = async () => { await frames(2); pens.clear(); await frames(2); return [...pens] }
  let inUse = await pensInUse()
  for (let i = 0; i < inUse.length; i++) {
    inUse[i].reset()
    inUse = await pensInUse()
    if (!looksRight() || inUse.some(pen => pen.lineCap != 'round')) {
      return `the picture is wrong after canvas ${i} alone was wiped`
    }
  }
  return 'ok'
})"""


def check(tab, address):
    chromium.use_small_window(tab, COLLECT_PENS)
    tab("Page.navigate", url=address)
    pixels = {name: chromium.pixel_at(*place) for name, place in PLACES.items()}
    return chromium.evaluate(tab, f"{CHECK}({pixels})")


chromium.run(check)
