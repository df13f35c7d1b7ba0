"""Serves the built site to a Chromium, for the scripts that need more than a page test can do."""
import functools, http.server, json, os, shutil, signal, subprocess, sys, tempfile, threading


class QuietHandler(http.server.SimpleHTTPRequestHandler):
    def log_message(self, *_):
        pass


def call(browser, method, session=None, **params):
    request = {"id": 1, "method": method, "params": params}
    if session:
        request["sessionId"] = session
    browser.stdin.write(json.dumps(request).encode() + b"\0")
    browser.stdin.flush()
    while True:
        text = b"".join(iter(lambda: browser.stdout.read(1) or sys.exit("Chromium quit"), b"\0"))
        reply = json.loads(text)
        if "id" in reply:
            return reply["result"]


def open_tab(browser):
    target = call(browser, "Target.createTarget", url="about:blank")["targetId"]
    session = call(browser, "Target.attachToTarget", targetId=target, flatten=True)["sessionId"]
    tab = functools.partial(call, browser, session=session)
    tab("Page.enable")
    return tab


def evaluate(tab, code):
    answer = tab("Runtime.evaluate", expression=code, awaitPromise=True, returnByValue=True)["result"]
    return answer.get("value", answer)


def use_small_window(tab, first_script):
    """Gives the tab the window that page tests have, and a script to run before each page does."""
    tab("Emulation.setDeviceMetricsOverride", width=800, height=500, deviceScaleFactor=1, mobile=False)
    tab("Page.addScriptToEvaluateOnNewDocument", source=first_script)


def pixel_at(x, y):
    """Where a place on the stage is in that window. The stage is half size, and 240 pixels in."""
    return [240 + x / 2, y / 2]


def run(check):
    """Calls check(tab, address), which returns what went wrong, or "ok"."""
    chromium = os.environ.get("CHROME_PATH") or shutil.which("chromium") or shutil.which("google-chrome")
    if not chromium:
        sys.exit("Put Chromium on the PATH, or set CHROME_PATH.")
    signal.signal(signal.SIGALRM, lambda *_: sys.exit("timed out"))
    signal.alarm(240)
    handler = functools.partial(QuietHandler, directory=os.environ["SITE"])
    server = http.server.ThreadingHTTPServer(("127.0.0.1", 0), handler)
    threading.Thread(target=server.serve_forever, daemon=True).start()

    with tempfile.TemporaryDirectory(ignore_cleanup_errors=True) as profile:
        flags = ["--headless", "--remote-debugging-pipe", "--disable-background-networking"]
        if os.geteuid() == 0:
            flags.append("--no-sandbox")  # Chromium needs this as root.

        # It takes commands on file 3, and answers on file 4.
        command = ["sh", "-c", 'exec "$@" 3<&0 4>&1 >/dev/null 2>&1', "sh", chromium, *flags]
        browser = subprocess.Popen(
            [*command, f"--user-data-dir={profile}"], stdin=subprocess.PIPE, stdout=subprocess.PIPE
        )
        try:
            answer = check(open_tab(browser), f"http://127.0.0.1:{server.server_port}/")
        finally:
            browser.terminate()
            browser.wait()
    if answer != "ok":
        sys.exit(answer)
