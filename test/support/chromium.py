"""Opens the built site in Chromium, for what a page test can't observe, such as its sound, paint and speed."""
import base64
import contextlib
import functools
import http.server
import json
import os
import subprocess
import tempfile
import threading
import time
import zlib

HALF_VIEW = 880

# The code in the address of "Six for June".
JUNE = (
    "AEDACBD2AMQAOBD2AMQAKAIDZUCEYBYDZUCEYBYAAJZQITAHAJZQITAHAAA4MAZAA4A4MAZABEAAE4YB6Q"
    "DQE4YB6QDQAA6NAH2AOA6NAH2AOAAMKNUXQIDGN5ZCASTVNZSQ"
)


class Tab:
    """Speaks the DevTools protocol. Places are given in the square's own centimeters."""

    def __init__(self, browser):
        self.browser, self.calls, self.session = browser, 0, {}
        target = self.call("Target.createTarget", url="about:blank")
        self.session = self.call("Target.attachToTarget", flatten=True, **target)
        self.call("Page.enable")

    def call(self, method, **params):
        self.calls += 1
        request = {"id": self.calls, "method": method, "params": params, **self.session}
        self.browser.stdin.write(json.dumps(request).encode() + b"\0")
        self.browser.stdin.flush()
        while True:
            reply = json.loads(b"".join(iter(lambda: self.browser.stdout.read(1) or b"\0", b"\0")))
            if reply.get("id") == self.calls:
                assert "result" in reply, reply
                return reply["result"]

    def evaluate(self, script):
        return self.call("Runtime.evaluate", expression=script, returnByValue=True)["result"].get("value")

    def becomes_true(self, script):
        deadline = time.monotonic() + 20
        while not self.evaluate(script):
            if time.monotonic() > deadline:
                return False
            time.sleep(0.05)
        return True

    def pixel_of(self, place):
        board = self.evaluate("document.querySelector('.board').getBoundingClientRect().toJSON()")
        x, y = ((length + HALF_VIEW) * board["width"] / (2 * HALF_VIEW) for length in place)
        return {"x": board["x"] + x, "y": board["y"] + y}

    def color_at(self, place):
        return self.color_at_pixel(**self.pixel_of(place))

    def color_at_pixel(self, x, y):
        clip = {"x": x, "y": y, "width": 1, "height": 1, "scale": 1}
        png = base64.b64decode(self.call("Page.captureScreenshot", clip=clip)["data"])

        # A picture of one pixel holds a filter's number, and then red, green and blue.
        return tuple(scanlines(png)[1:4])

    def drag(self, start, end):
        for event, place in [("mousePressed", start), ("mouseMoved", end), ("mouseReleased", end)]:
            self.call("Input.dispatchMouseEvent", type=event, button="left", clickCount=1, **self.pixel_of(place))

    def click(self, label):
        buttons = "[...document.querySelectorAll('button')]"
        self.evaluate(f"{buttons}.find(button => button.textContent == {label!r}).click()")

    def press(self, key, code):
        for event in ["rawKeyDown", "keyUp"]:
            self.call("Input.dispatchKeyEvent", type=event, key=key, windowsVirtualKeyCode=code)


def scanlines(png):
    compressed, at = b"", 8
    while at < len(png):
        size = int.from_bytes(png[at:at + 4], "big")
        if png[at + 4:at + 8] == b"IDAT":
            compressed += png[at + 8:at + 8 + size]
        at += size + 12
    return zlib.decompress(compressed)


class QuietHandler(http.server.SimpleHTTPRequestHandler):
    def log_message(self, *_):
        pass


@contextlib.contextmanager
def first_visit(preamble=""):
    """A new browser on the first dance. `preamble` is JavaScript to run before the page's own."""
    handler = functools.partial(QuietHandler, directory=os.environ["SITE"])
    server = http.server.ThreadingHTTPServer(("127.0.0.1", 0), handler)
    threading.Thread(target=server.serve_forever, daemon=True).start()
    with tempfile.TemporaryDirectory(ignore_cleanup_errors=True) as profile:
        command = [
            os.environ.get("CHROME_PATH") or "chromium",
            "--headless",
            "--remote-debugging-pipe",
            "--disable-background-networking",
            "--autoplay-policy=document-user-activation-required",
            "--window-size=1280,900",
            f"--user-data-dir={profile}",
        ]
        if os.geteuid() == 0:
            command.append("--no-sandbox")  # Chromium has none for root.

        # Chromium takes requests on descriptor 3, and replies on 4.
        browser = subprocess.Popen(
            ["sh", "-c", 'exec "$@" 3<&0 4>&1 >/dev/null 2>&1', "sh", *command],
            stdin=subprocess.PIPE,
            stdout=subprocess.PIPE,
        )
        try:
            tab = Tab(browser)
            tab.call("Page.addScriptToEvaluateOnNewDocument", source=preamble)
            tab.call("Page.navigate", url=f"http://127.0.0.1:{server.server_port}/")
            assert tab.becomes_true("document.querySelector('.ring') != null"), "the page didn't load"
            yield tab
        finally:
            browser.terminate()
            browser.wait()
            server.shutdown()
