"""Opens the built site in Chromium, for what a page test can't show."""
import functools
import http.server
import json
import os
import shutil
import subprocess
import tempfile
import threading
import time

# Draws are skipped, since the software GPU would give only a few frames a second.
SKIP_DRAWS = "GPURenderPassEncoder.prototype.draw = () => {}"


class QuietHandler(http.server.SimpleHTTPRequestHandler):
    def log_message(self, *_):
        pass


def until(what, condition, seconds=120):
    """Waits for a condition, and gives its value."""
    deadline = time.monotonic() + seconds
    while not (value := condition()):
        assert time.monotonic() < deadline, f"gave up waiting for {what}"
        time.sleep(0.05)
    return value


class Booth:
    """A tab with a clean card. `script` runs before the page's own."""

    def __init__(self, script=SKIP_DRAWS):
        self.script = script

    def __enter__(self):
        handler = functools.partial(QuietHandler, directory=os.environ["SITE"])
        self.server = http.server.ThreadingHTTPServer(("127.0.0.1", 0), handler)
        threading.Thread(target=self.server.serve_forever, daemon=True).start()
        self.folder = tempfile.mkdtemp()
        self.downloads = os.path.join(self.folder, "downloads")
        os.mkdir(self.downloads)

        # Chromium reads commands from descriptor 3, and answers on 4.
        chromium = os.environ.get("CHROME_PATH") or os.environ.get("CHROME") or "chromium"
        self.process = subprocess.Popen(
            ["sh", "-c", 'exec "$@" 3<&0 4>&1 >/dev/null 2>&1', "sh", chromium, "--headless",
             "--no-sandbox", "--remote-debugging-pipe", f"--user-data-dir={self.folder}/profile",
             "--disable-background-networking", "--enable-unsafe-webgpu",
             "--use-webgpu-adapter=swiftshader", "--enable-features=Vulkan",
             "--use-vulkan=swiftshader", "--use-angle=swiftshader"],
            stdin=subprocess.PIPE, stdout=subprocess.PIPE, env={**os.environ, "LC_ALL": "C.UTF-8"},
        )
        self.unread, self.calls, self.session = b"", 0, None
        self.call("Browser.setDownloadBehavior", behavior="allow", downloadPath=self.downloads)
        target = self.call("Target.createTarget", url="about:blank")["targetId"]
        self.session = self.call("Target.attachToTarget", targetId=target, flatten=True)["sessionId"]
        self.call("Page.enable")
        self.call("Page.addScriptToEvaluateOnNewDocument", source=self.script)
        self.call("Emulation.setDeviceMetricsOverride",
                  width=1280, height=720, deviceScaleFactor=1, mobile=False)
        self.set_media({})
        self.call("Page.navigate", url=f"http://127.0.0.1:{self.server.server_port}/")
        until("the page", lambda: self.boxes("canvas"))
        return self

    def __exit__(self, *_):
        self.process.terminate()
        self.process.wait()
        self.server.shutdown()
        shutil.rmtree(self.folder, ignore_errors=True)

    def call(self, method, **params):
        self.calls += 1
        message = {"id": self.calls, "method": method, "params": params}
        if self.session:
            message["sessionId"] = self.session
        self.process.stdin.write(json.dumps(message).encode() + b"\0")
        self.process.stdin.flush()
        while True:
            while b"\0" not in self.unread:
                more = self.process.stdout.read1()
                assert more, "Chromium has quit"
                self.unread += more
            line, self.unread = self.unread.split(b"\0", 1)
            reply = json.loads(line)
            if reply.get("id") == self.calls:
                assert "error" not in reply, reply
                return reply["result"]

    def run(self, code):
        reply = self.call("Runtime.evaluate", expression=code, returnByValue=True, awaitPromise=True)
        assert "exceptionDetails" not in reply, reply
        return reply["result"].get("value")

    def set_media(self, features):
        features = {"prefers-reduced-motion": "reduce", **features}
        self.call("Emulation.setEmulatedMedia",
                  features=[{"name": name, "value": value} for name, value in features.items()])

    def each(self, selector, code):
        return self.run(f"[...document.querySelectorAll({json.dumps(selector)})].map(it => {code})")

    def texts(self, selector):
        return self.each(selector, "it.textContent")

    def boxes(self, selector):
        return self.each(selector, "it.getBoundingClientRect().toJSON()")

    def mouse(self, kind, box):
        self.call("Input.dispatchMouseEvent", type=kind, button="left", clickCount=1,
                  x=box["x"] + box["width"] / 2, y=box["y"] + box["height"] / 2)

    def click(self, label):
        """Clicks the last button that has this label, once it can be clicked."""
        is_ready = (f"(it.ariaLabel ?? it.textContent) == {json.dumps(label)} && !it.disabled"
                    " && it.ariaDisabled != 'true' && it.getBoundingClientRect().toJSON()")
        box = until(label, lambda: list(filter(None, self.each("button", is_ready))))[-1]
        self.mouse("mousePressed", box)
        self.mouse("mouseReleased", box)

    def pour(self, color):
        """Drips a color on the card's middle, until the table counts it."""
        self.click(color)
        [canvas] = self.boxes(".stage canvas")
        self.mouse("mousePressed", canvas)
        until(color, lambda: color in self.texts(".counts tbody .sr-only"))
        self.mouse("mouseReleased", canvas)

    def keep_and_see(self):
        self.click("Keep")
        until("the card to be kept", lambda: "Kept in" in "".join(self.texts(".toast")))
        self.click("Album")
        self.click("See card 1")
        until("the large card", lambda: self.boxes(".overleaf"))
