#!/usr/bin/env python3
"""The picture comes back after the browser wipes a canvas, as it does when its GPU is reset.

A page test can't wipe one, so this drives Chromium itself.
"""
import functools, http.server, json, os, shutil, signal, subprocess, sys, tempfile, threading

# This runs before the page does, to find every canvas that goes into the picture.
COLLECT_PENS = """
  window.pens = new Set()
  const drawImage = CanvasRenderingContext2D.prototype.drawImage
  CanvasRenderingContext2D.prototype.drawImage = function (source, ...place) {
    pens.add(this).add(source.getContext('2d'))
    drawImage.call(this, source, ...place)
  }
"""

# Returns what went wrong, or "ok".
CHECK = """(async () => {
  const frames = async count => { while (count--) await new Promise(requestAnimationFrame) }
  while (!window.pens?.size) await frames(1)
  const screen = document.querySelector('canvas').getContext('2d')

  // As in helpers.tests, the stage is half size and 240 pixels in.
  const color = (x, y) => screen.getImageData(240 + x / 2, y / 2, 1, 1).data
  await frames(3)
  const looksRight = () =>
    color(-300, 700)[3] == 255 && color(228, 858)[0] > 200 && color(322, 450)[0] > 170
      && color(320, 600)[0] < 110
  if (!looksRight()) return 'the first picture is wrong'

  for (const pen of pens) pen.reset()
  await frames(3)
  if (!looksRight()) return 'the picture is wrong after every canvas was wiped'

  // The page gives every pen round ends, and a wipe takes them away.
  const pensInUse = async () => { await frames(2); pens.clear(); await frames(2); return [...pens] }
  let inUse = await pensInUse()
  for (let i = 0; i < inUse.length; i++) {
    inUse[i].reset()
    inUse = await pensInUse()
    if (!looksRight() || inUse.some(pen => pen.lineCap != 'round')) {
      return `the picture is wrong after canvas ${i} alone was wiped`
    }
  }
  return 'ok'
})()"""


class QuietHandler(http.server.SimpleHTTPRequestHandler):
    def log_message(self, *_):
        pass


def call(browser, method, session=None, **params):
    request = {"id": 1, "method": method, "params": params}
    if session:
        request["sessionId"] = session
    browser.stdin.write(json.dumps(request).encode() + b"\0")
    browser.stdin.flush()
    while True:
        text = b"".join(iter(lambda: browser.stdout.read(1) or sys.exit("Chromium quit"), b"\0"))
        reply = json.loads(text)
        if "id" in reply:
            return reply["result"]


def check(browser, address):
    target = call(browser, "Target.createTarget", url="about:blank")["targetId"]
    session = call(browser, "Target.attachToTarget", targetId=target, flatten=True)["sessionId"]
    tab = functools.partial(call, browser, session=session)
    tab("Page.enable")
    tab("Emulation.setDeviceMetricsOverride", width=800, height=500, deviceScaleFactor=1, mobile=False)
    tab("Page.addScriptToEvaluateOnNewDocument", source=COLLECT_PENS)
    tab("Page.navigate", url=address)
    answer = tab("Runtime.evaluate", expression=CHECK, awaitPromise=True)["result"]
    return answer.get("value", answer)


def main():
    chromium = os.environ.get("CHROME_PATH") or shutil.which("chromium") or shutil.which("google-chrome")
    if not chromium:
        sys.exit("Put Chromium on the PATH, or set CHROME_PATH.")
    signal.signal(signal.SIGALRM, lambda *_: sys.exit("timed out"))
    signal.alarm(240)
    handler = functools.partial(QuietHandler, directory=os.environ["SITE"])
    server = http.server.ThreadingHTTPServer(("127.0.0.1", 0), handler)
    threading.Thread(target=server.serve_forever, daemon=True).start()

    with tempfile.TemporaryDirectory(ignore_cleanup_errors=True) as profile:
        flags = ["--headless", "--remote-debugging-pipe", "--disable-background-networking"]
        if os.geteuid() == 0:
            flags.append("--no-sandbox")  # Chromium needs this as root.

        # It takes commands on file 3, and answers on file 4.
        command = ["sh", "-c", 'exec "$@" 3<&0 4>&1 >/dev/null 2>&1', "sh", chromium, *flags]
        browser = subprocess.Popen(
            [*command, f"--user-data-dir={profile}"], stdin=subprocess.PIPE, stdout=subprocess.PIPE
        )
        try:
            answer = check(browser, f"http://127.0.0.1:{server.server_port}/")
        finally:
            browser.terminate()
            browser.wait()
    if answer != "ok":
        sys.exit(answer)


main()
