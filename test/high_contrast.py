#!/usr/bin/env python3
"""Every icon and word over the wall can be seen with high-contrast colors, both light and dark.

A page test can't force the colors, so this drives Chromium itself.
"""
import itertools, sys

sys.dont_write_bytecode = True
import chromium

FRAMES = """(async () => {
  while (!document.querySelector('canvas')) await new Promise(requestAnimationFrame)
  for (let i = 0; i < 3; i++) await new Promise(requestAnimationFrame)
  document.getAnimations().forEach(animation => animation.finish())
})()"""

# Names each mark that's faint in a screenshot. Most of a mark's box is what's behind it, and a
# twentieth has to stand out from that by 4.5 to 1, as WCAG asks of text.
FIND_FAINT = """(async png => {
  const picture = await createImageBitmap(new Blob([Uint8Array.from(atob(png), c => c.charCodeAt())]))
  const pen = new OffscreenCanvas(picture.width, picture.height).getContext('2d')
  pen.drawImage(picture, 0, 0)
  const linear = byte => byte <= 10 ? byte / 3294.6 : ((byte / 255 + 0.055) / 1.055) ** 2.4

  const isFaint = mark => {
    const { x, y, width, height } = mark.getBoundingClientRect()
    const { data } = pen.getImageData(...[x, y, width, height].map(size => size * devicePixelRatio))
    const lights = []
    for (let i = 0; i < data.length; i += 4) {
      lights.push(0.05 + 0.2126 * linear(data[i]) + 0.7152 * linear(data[i + 1]) + 0.0722 * linear(data[i + 2]))
    }
    const behind = lights.sort((a, b) => a - b)[lights.length >> 1]
    return lights.filter(light => Math.max(light / behind, behind / light) >= 4.5).length < lights.length / 20
  }

  // Every icon and every piece of text is a mark, unless it's dimmed on purpose.
  const faint = []
  for (const element of document.querySelectorAll('main :not(:disabled, :disabled *)')) {
    const name = element.closest('[aria-label]:not([role=group])')?.ariaLabel ?? element.parentNode.textContent
    if (element.matches('svg') && isFaint(element)) faint.push(`the icon of "${name}"`)
    for (const node of element.childNodes) {
      const words = new Range()
      words.selectNode(node)
      if (node instanceof Text && node.data.trim() && isFaint(words)) faint.push(`"${node.data}"`)
    }
  }
  return faint
})"""

# There's a screenshot after each of these, so that every button is seen both on and off.
PRESSES = [[], ["[aria-label=Sound]", ".tools .tool-balm"], [".tools .tool-jar", ".tools .tool-rain"]]


def check(tab, address):
    problems = []
    for width, theme in itertools.product([1280, 390], ["light", "dark"]):
        tab("Emulation.setDeviceMetricsOverride", width=width, height=800, deviceScaleFactor=2, mobile=False)
        tab("Emulation.setEmulatedMedia", features=[
            {"name": "forced-colors", "value": "active"},
            {"name": "prefers-color-scheme", "value": theme},
        ])
        tab("Page.navigate", url=address)
        for buttons in PRESSES:
            for button in buttons:
                chromium.evaluate(tab, f"document.querySelector('{button}').click()")
            chromium.evaluate(tab, FRAMES)
            png = tab("Page.captureScreenshot")["data"]
            for name in chromium.evaluate(tab, f"{FIND_FAINT}('{png}')"):
                problems.append(f"{width} wide, {theme}, after {buttons}: it's hard to see {name}")
    return "\n".join(problems) or "ok"


chromium.run(check)
