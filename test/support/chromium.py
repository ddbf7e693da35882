"""Drives the built page in a real Chromium, whose profile is a folder on disk."""
import fcntl, functools, http.server, json, os, pathlib, select, shutil, subprocess, threading, time

PROGRAM = os.environ.get("CHROME_PATH") or os.environ.get("CHROME") or shutil.which("chromium")

HOOKS = """{
  // The page gets frames only when a script steps them, so the world's seconds are exact.
  let waiting = new Map(), count = 0, now = 0
  window.requestAnimationFrame = work => (waiting.set(++count, work), count)
  window.cancelAnimationFrame = id => waiting.delete(id)
  window.stepFrame = () => {
    const due = waiting
    waiting = new Map()
    now += 250
    for (const work of due.values()) work(now)
  }

  // A software GPU is slow, so it draws only when it's asked to.
  for (const name of ["draw", "drawIndexed"]) {
    const draw = GPURenderPassEncoder.prototype[name]
    GPURenderPassEncoder.prototype[name] = function (...args) {
      if (window.isDrawing) draw.apply(this, args)
    }
  }

  // A message may have faded by the time that a script looks.
  const toasts = new Set()
  window.said = () => [...toasts].map(toast => toast.textContent.replace("×", ""))
  new MutationObserver(() => document.querySelectorAll(".toast").forEach(it => toasts.add(it)))
    .observe(document, { childList: true, subtree: true })
}"""


def wait_for_turn():
    """Waits until no other script is running, and keeps the others waiting until this one ends.

    Every script begins with this, since they count real seconds and a software GPU takes every core.
    """
    fcntl.flock(os.open(__file__, os.O_RDONLY), fcntl.LOCK_EX)


def serve():
    """Serves the site until the script ends, and returns its address."""

    class Quiet(http.server.SimpleHTTPRequestHandler):
        def log_message(self, *_):
            pass

    server = http.server.ThreadingHTTPServer(
        ("127.0.0.1", 0), functools.partial(Quiet, directory=os.environ["SITE"])
    )
    threading.Thread(target=server.serve_forever, daemon=True).start()
    return f"http://127.0.0.1:{server.server_port}/"


def stored_files(profile):
    """The leaves' files on disk, the oldest first."""
    return sorted(pathlib.Path(profile).glob("Default/IndexedDB/*.indexeddb.blob/*/*/*"))


def expect_within(seconds, read, wanted):
    deadline = time.monotonic() + seconds
    while (found := read()) != wanted:
        assert time.monotonic() < deadline, f"after {seconds} s: {found!r}, and not {wanted!r}"
        time.sleep(0.03)


class Browser:
    """Chromium runs for as long as this is the subject of a `with`."""

    def __init__(self, profile):
        (its_input, self.commands), (self.replies, its_output) = os.pipe(), os.pipe()
        self.process = subprocess.Popen(
            ["bash", "-c", f'exec "$@" 3<&{its_input} 4>&{its_output}', "-", PROGRAM]
            + ["--headless", "--no-sandbox", "--remote-debugging-pipe", f"--user-data-dir={profile}"]
            + ["--enable-unsafe-webgpu", "--use-webgpu-adapter=swiftshader"]
            + ["--enable-features=Vulkan", "--use-vulkan=swiftshader", "--use-angle=swiftshader"]
            + ["--disable-background-networking", "--disable-component-update"],
            pass_fds=[its_input, its_output],
            stderr=subprocess.DEVNULL,
        )
        os.close(its_input)
        os.close(its_output)
        self.count, self.unread = 0, b""

    def __enter__(self):
        return self

    def __exit__(self, *_):
        try:
            self.call("Browser.close")
            self.process.wait(30)
        finally:
            self.process.kill()
            os.close(self.commands)
            os.close(self.replies)

    def download_to(self, path):
        """Returns a function that gives the contents of each download that has finished."""
        self.call("Browser.setDownloadBehavior", behavior="allowAndName", downloadPath=path)
        folder = pathlib.Path(path)
        return lambda: [file.read_bytes() for file in folder.glob("*") if not file.suffix]

    def call(self, method, session=None, **params):
        self.count += 1
        command = {"id": self.count, "method": method, "params": params}
        if session:
            command["sessionId"] = session
        os.write(self.commands, json.dumps(command).encode() + b"\0")
        while True:
            while b"\0" not in self.unread:
                assert select.select([self.replies], [], [], 120)[0], f"no answer to {method}"
                more = os.read(self.replies, 1 << 16)
                assert more, "Chromium has quit"
                self.unread += more
            text, self.unread = self.unread.split(b"\0", 1)
            reply = json.loads(text)
            if reply.get("id") == self.count:
                assert "error" not in reply, reply
                return reply["result"]


class Tab:
    """A visit in a window of 1280 by 768. Any `script` runs before the page's own."""

    def __init__(self, browser, address, script=""):
        self.browser, self.address = browser, address
        target = browser.call("Target.createTarget", url="about:blank", newWindow=True)
        self.session = browser.call("Target.attachToTarget", flatten=True, **target)["sessionId"]
        self.call("Page.enable")
        self.call("Page.addScriptToEvaluateOnNewDocument", source=HOOKS + script)
        self.call(
            "Emulation.setDeviceMetricsOverride",
            width=1280, height=768, deviceScaleFactor=1, mobile=False,
        )
        self.load()

    def call(self, method, **params):
        return self.browser.call(method, self.session, **params)

    def run(self, code):
        reply = self.call("Runtime.evaluate", expression=code, awaitPromise=True, returnByValue=True)
        assert "exceptionDetails" not in reply, reply
        return reply["result"].get("value")

    def texts(self, selector):
        return self.run(f"[...document.querySelectorAll({selector!r})].map(it => it.textContent)")

    def load(self):
        self.call("Page.navigate", url=self.address)
        expect_within(60, self.bar, "White salt, Year 1 · 08:00")

    def bar(self):
        return ", ".join(self.texts(".date > *"))

    def messages(self):
        """All that the page has said since it loaded, the oldest first."""
        return self.run("said()")

    def place(self):
        """Which leaf is open, such as "2 of 3"."""
        return self.bar().split(", ")[-1]

    def press(self, letter):
        for kind in ["keyDown", "keyUp"]:
            self.call("Input.dispatchKeyEvent", type=kind, key=letter, code="Key" + letter.upper())

    def click(self, selector):
        self.run(f"document.querySelector({selector!r}).click()")

    def run_until(self, clock):
        """Steps the frames until the bar reads this time."""
        expect_within(120, lambda: self.run("stepFrame()") or self.bar()[-5:], clock)
