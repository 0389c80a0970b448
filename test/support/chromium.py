"""Drives the built site in Chromium, for what a page test can't set up or see."""
import base64
import contextlib
import functools
import http.server
import json
import os
import select
import shutil
import subprocess
import sys
import tempfile
import threading
import time

# In seconds. A Chromium that's silent for this long is stuck.
PATIENCE = 60


class Files(http.server.SimpleHTTPRequestHandler):
    def log_message(self, *_):
        pass


@contextlib.contextmanager
def open_tab(handler=Files):
    program = os.environ.get("CHROME") or os.environ.get("CHROME_PATH") or shutil.which("chromium")
    if not program:
        with open(os.environ["SKIP_FILE"], "w") as reason:
            reason.write("Chromium isn't installed")
        sys.exit(0)

    files = functools.partial(handler, directory=os.environ["SITE"])
    server = http.server.ThreadingHTTPServer(("127.0.0.1", 0), files)
    threading.Thread(target=server.serve_forever, daemon=True).start()
    with tempfile.TemporaryDirectory(ignore_cleanup_errors=True) as profile:
        # Chromium takes commands on descriptor 3 and answers on 4. It ends when they're closed.
        flags = ["--headless", "--no-sandbox", "--remote-debugging-pipe", f"--user-data-dir={profile}"]
        command = ["sh", "-c", 'exec "$@" 3<&0 4>&1 </dev/null >/dev/null 2>&1', "sh", program, *flags]
        with subprocess.Popen(command, stdin=subprocess.PIPE, stdout=subprocess.PIPE) as browser:
            try:
                yield Tab(browser, f"http://127.0.0.1:{server.server_port}")
            finally:
                end(browser)


def end(browser):
    try:
        browser.communicate(timeout=PATIENCE)
    finally:
        browser.kill()


class Tab:
    def __init__(self, browser, origin):
        self.browser, self.origin = browser, origin
        self.session, self.sent, self.unread, self.loaded = {}, 0, b"", set()
        target = self.send("Target.createTarget", url="about:blank")
        self.session = self.send("Target.attachToTarget", **target, flatten=True)
        self.send("Page.enable")
        self.send("Page.setLifecycleEventsEnabled", enabled=True)

    def send(self, method, **params):
        self.sent += 1
        message = {"id": self.sent, "method": method, "params": params, **self.session}
        self.browser.stdin.write(json.dumps(message).encode() + b"\0")
        self.browser.stdin.flush()
        while (reply := self.receive()).get("id") != self.sent:
            pass
        assert "error" not in reply, reply
        return reply["result"]

    def receive(self):
        while b"\0" not in self.unread:
            assert select.select([self.browser.stdout], [], [], PATIENCE)[0], "Chromium doesn't answer"
            more = os.read(self.browser.stdout.fileno(), 65536)
            assert more, "Chromium has ended"
            self.unread += more
        text, self.unread = self.unread.split(b"\0", 1)
        message = json.loads(text)
        if message.get("method") == "Page.lifecycleEvent" and message["params"]["name"] == "load":
            self.loaded.add(message["params"]["loaderId"])
        return message

    def navigate(self, url):
        """Chromium answers before the old page has gone, and can lose a navigation that's sent then."""
        loader = self.send("Page.navigate", url=url)["loaderId"]
        while loader not in self.loaded:
            self.receive()

    def run(self, script):
        reply = self.send("Runtime.evaluate", expression=script, awaitPromise=True, returnByValue=True)
        assert "exceptionDetails" not in reply, reply
        return reply["result"].get("value")

    def settle(self):
        self.run("new Promise(done => requestAnimationFrame(() => requestAnimationFrame(done)))")

    def load(self, width, height, batch=None):
        """Opens the page with nothing saved, and from a link to this batch if there is one."""
        self.navigate("about:blank")
        self.send("Storage.clearDataForOrigin", origin=self.origin, storageTypes="local_storage")
        self.send("Emulation.setDeviceMetricsOverride", width=width, height=height, deviceScaleFactor=1, mobile=False)
        link = "#batch=" + base64.urlsafe_b64encode(json.dumps(batch).encode()).decode() if batch else ""
        self.navigate(f"{self.origin}/{link}")
        self.wait_until(lambda: self.texts("#best-daily"), "the page didn't load")

    def wait_until(self, is_done, complaint):
        for _ in range(600):
            if is_done():
                return self.settle()
            time.sleep(0.05)
        raise AssertionError(complaint)

    def each(self, selector, expression):
        return self.run(f"[...document.querySelectorAll({json.dumps(selector)})].map(it => {expression})")

    def texts(self, selector):
        return self.each(selector, "it.textContent")

    def boxes(self, selector):
        return self.each(selector, "it.getBoundingClientRect().toJSON()")

    def middle(self, label):
        """The middle of the button that has this label."""
        labels = self.each("button", "it.checkVisibility() && (it.ariaLabel ?? it.textContent.trim())")
        box = self.boxes("button")[labels.index(label)]
        return box["x"] + box["width"] / 2, box["y"] + box["height"] / 2

    def mouse(self, kind, x, y, **more):
        self.send("Input.dispatchMouseEvent", type=kind, x=x, y=y, **more)

    def click(self, x, y, hold=0.0, button="left"):
        self.mouse("mouseMoved", x, y)
        self.mouse("mousePressed", x, y, button=button, clickCount=1)
        time.sleep(hold)
        self.mouse("mouseReleased", x, y, button=button, clickCount=1)
        self.settle()
