"""Opens the built site in Chromium, on a clock that only moves when told to, and records it."""
import array
import base64
import contextlib
import http.server
import json
import os
import pathlib
import shutil
import subprocess
import tempfile
import threading
import time

RATE = 24_000
RECORDER = pathlib.Path(__file__).with_name("recorder.js").read_text(encoding="utf-8")


class SiteHandler(http.server.SimpleHTTPRequestHandler):
    def __init__(self, *args):
        super().__init__(*args, directory=os.environ["SITE"])

    def log_message(self, *_):
        pass


class Tab:
    """Speaks the DevTools protocol to a browser's standard input and output."""

    def __init__(self, browser):
        self.browser, self.session, self.last_id, self.events = browser, {}, 0, []
        self.unread = b""
        target = self.call("Target.createTarget", url="about:blank")
        self.session = self.call("Target.attachToTarget", flatten=True, **target)

    def receive(self):
        while b"\0" not in self.unread:
            more = self.browser.stdout.read1(1 << 20)
            assert more, "Chromium has stopped"
            self.unread += more
        text, self.unread = self.unread.split(b"\0", 1)
        message = json.loads(text)
        self.events.append(message.get("method"))
        return message

    def call(self, method, **params):
        self.last_id += 1
        self.events.clear()
        request = {"id": self.last_id, "method": method, "params": params, **self.session}
        self.browser.stdin.write(json.dumps(request).encode() + b"\0")
        self.browser.stdin.flush()
        while (reply := self.receive()).get("id") != self.last_id:
            pass
        assert "error" not in reply, reply
        return reply["result"]

    def wait_for(self, event):
        while event not in self.events:
            self.receive()

    def run(self, code):
        reply = self.call("Runtime.evaluate", expression=code)
        assert "exceptionDetails" not in reply, (code, reply["result"])
        return reply["result"].get("value")

    def wait(self, seconds):
        self.call("Emulation.setVirtualTimePolicy", policy="advance", budget=seconds * 1000)
        self.wait_for("Emulation.virtualTimeBudgetExpired")

    def use(self, label, code):
        self.run(f"""{{
          const control = [...document.querySelectorAll("button, input")]
            .find(it => (it.ariaLabel ?? (it.labels[0] ?? it).textContent) === {json.dumps(label)})
          {code}
        }}""")

    def click(self, label):
        self.use(label, "control.click()")

    def slide(self, label, value):
        event = "new Event('input', { bubbles: true })"
        self.use(label, f"control.value = {value}; control.dispatchEvent({event})")

    def recording(self):
        """Ends the tape, and returns its samples. They start at the click that first made sound."""
        assert self.run("'recorder' in window"), "the page never made an AudioContext"
        self.run("recorder.render()")

        # Rendering takes real time, but the page only hears that it's done while its clock moves.
        while not (samples := self.run("recorder.samples")):
            time.sleep(0.05)
            self.wait(0.01)
        return array.array("f", base64.b64decode(samples))


def start_chromium(profile):
    found = [os.environ.get("CHROME"), os.environ.get("CHROME_PATH")]
    found += map(shutil.which, ["chromium", "chromium-browser", "google-chrome"])
    assert any(found), "this needs Chromium, on PATH or in CHROME_PATH"

    # It only opens our own page, and its sandbox wouldn't start in a container.
    flags = ["--headless", "--no-sandbox", "--disable-gpu", "--disable-dev-shm-usage"]
    flags += ["--disable-background-networking", "--remote-debugging-pipe"]
    on_pipes = ["sh", "-c", 'exec "$@" 3<&0 4>&1 </dev/null >/dev/null 2>&1', "sh"]
    command = [*on_pipes, next(filter(None, found)), *flags, f"--user-data-dir={profile}"]
    return subprocess.Popen(command, stdin=subprocess.PIPE, stdout=subprocess.PIPE)


def link_to(manuscript, order):
    """The fragment of a link that holds this book, open at this order of its pages."""
    parcel = json.dumps({"manuscript": manuscript, "order": order})
    return "book=" + base64.urlsafe_b64encode(parcel.encode()).decode().rstrip("=")


@contextlib.contextmanager
def open_tab(fragment, seconds):
    """A new browser that shows the page, with a tape of this length."""
    with (
        http.server.ThreadingHTTPServer(("127.0.0.1", 0), SiteHandler) as server,
        tempfile.TemporaryDirectory(ignore_cleanup_errors=True) as profile,
        start_chromium(profile) as browser,  # It quits when its pipes close.
    ):
        threading.Thread(target=server.serve_forever, args=[0.05], daemon=True).start()
        try:
            tab = Tab(browser)
            tape = f"const tape = {json.dumps({'seconds': seconds, 'rate': RATE})}\n"
            tab.call("Page.enable")
            tab.call("Page.addScriptToEvaluateOnNewDocument", source=tape + RECORDER)
            tab.call("Page.navigate", url=f"http://127.0.0.1:{server.server_port}/#{fragment}")
            tab.wait_for("Page.loadEventFired")

            # Chromium freezes now and then if its clock is taken over before the page is drawn.
            drawn = "new Promise(done => requestAnimationFrame(() => requestAnimationFrame(done)))"
            tab.call("Runtime.evaluate", expression=drawn, awaitPromise=True)
            tab.wait(1)
            yield tab
        finally:
            server.shutdown()
