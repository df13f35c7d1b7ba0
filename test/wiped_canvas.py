#!/usr/bin/env python3
"""The picture comes back after the browser wipes a canvas, as it does when its GPU is reset.

A page test can't wipe one, so this drives Chromium itself.
"""
import sys

sys.dont_write_bytecode = True
import chromium

# This runs before the page does, to find every canvas that goes into the picture.
COLLECT_PENS = """
  window.pens = new Set()
  const drawImage = CanvasRenderingContext2D.prototype.drawImage
  CanvasRenderingContext2D.prototype.drawImage = function (source, ...place) {
    pens.add(this).add(source.getContext('2d'))
    drawImage.call(this, source, ...place)
  }
"""

# Returns what went wrong, or "ok".
CHECK = """(async () => {
  const frames = async count => { while (count--) await new Promise(requestAnimationFrame) }
  while (!window.pens?.size) await frames(1)
  const screen = document.querySelector('canvas').getContext('2d')

  // As in helpers.tests, the stage is half size and 240 pixels in.
  const color = (x, y) => screen.getImageData(240 + x / 2, y / 2, 1, 1).data
  await frames(3)
  const looksRight = () =>
    color(-300, 700)[3] == 255 && color(228, 858)[0] > 200 && color(322, 450)[0] > 170
      && color(320, 600)[0] < 110
  if (!looksRight()) return 'the first picture is wrong'

  for (const pen of pens) pen.reset()
  await frames(3)
  if (!looksRight()) return 'the picture is wrong after every canvas was wiped'

  // The page gives every pen round ends, and a wipe takes them away.
  const pensInUse = async () => { await frames(2); pens.clear(); await frames(2); return [...pens] }
  let inUse = await pensInUse()
  for (let i = 0; i < inUse.length; i++) {
    inUse[i].reset()
    inUse = await pensInUse()
    if (!looksRight() || inUse.some(pen => pen.lineCap != 'round')) {
      return `the picture is wrong after canvas ${i} alone was wiped`
    }
  }
  return 'ok'
})()"""


def check(tab, address):
    tab("Emulation.setDeviceMetricsOverride", width=800, height=500, deviceScaleFactor=1, mobile=False)
    tab("Page.addScriptToEvaluateOnNewDocument", source=COLLECT_PENS)
    tab("Page.navigate", url=address)
    return chromium.evaluate(tab, CHECK)


chromium.run(check)
