"""Opens the built page in Chromium, for what Stet's test tabs can't do.

That's another keyboard layout, the browser's own Undo and Redo, and forced colors.
"""
import contextlib
import functools
import http.server
import json
import os
import shutil
import subprocess
import tempfile
import threading
import time

CTRL, META, SHIFT = 2, 4, 8


class Tab:
    def __init__(self, requests, replies, address):
        self.requests, self.replies, self.address = requests, replies, address
        self.last_id, self.unread, self.session = 0, b"", {}
        target = self.call("Target.createTarget", url="about:blank")
        self.session = self.call("Target.attachToTarget", **target, flatten=True)
        self.call("Emulation.setFocusEmulationEnabled", enabled=True)
        self.resize(1400, 900)

    def call(self, method, **params):
        """Sends a command of the DevTools protocol, and returns its result."""
        self.last_id += 1
        request = {"id": self.last_id, "method": method, "params": params, **self.session}
        self.requests.write(json.dumps(request).encode() + b"\0")
        self.requests.flush()
        while True:
            while b"\0" not in self.unread:
                more = self.replies.read1()
                assert more, "Chromium has stopped"
                self.unread += more
            text, self.unread = self.unread.split(b"\0", 1)
            reply = json.loads(text)
            if reply.get("id") == self.last_id:
                assert "error" not in reply, reply
                return reply["result"]

    def run(self, script):
        reply = self.call("Runtime.evaluate", expression=script, awaitPromise=True, returnByValue=True)
        assert "exceptionDetails" not in reply, (script, reply)
        return reply["result"].get("value")

    def settle(self):
        self.run("new Promise(done => requestAnimationFrame(() => requestAnimationFrame(done)))")

    def resize(self, width, height):
        self.call(
            "Emulation.setDeviceMetricsOverride",
            width=width, height=height, deviceScaleFactor=1, mobile=False,
        )

    def reload(self):
        self.call("Page.navigate", url="about:blank")
        self.call("Page.navigate", url=self.address)
        deadline = time.monotonic() + 60
        while not self.run("!!document.querySelector('.counts')"):
            assert time.monotonic() < deadline, "the page didn't load"
            time.sleep(0.05)
        self.settle()

    def open_example(self):
        self.call("Page.navigate", url="about:blank")
        self.call("Storage.clearDataForOrigin", origin=self.address, storageTypes="all")
        self.reload()

    def find(self, name):
        """A script for the control that has this label."""
        return f"""[...document.querySelectorAll('input, select, textarea, button')].find(control =>
            (control.ariaLabel ?? (control.labels[0] ?? control).textContent).startsWith({json.dumps(name)}))"""

    def value(self, name):
        return self.run(f"{self.find(name)}.value")

    def focus(self, name):
        self.run(f"{self.find(name)}.focus()")
        self.settle()

    def click(self, name):
        self.run(f"{self.find(name)}.scrollIntoView({{block: 'center', inline: 'center'}})")
        box = self.run(f"{self.find(name)}.getBoundingClientRect().toJSON()")
        x, y = box["x"] + box["width"] / 2, box["y"] + box["height"] / 2
        for kind in ["mousePressed", "mouseReleased"]:
            self.call("Input.dispatchMouseEvent", type=kind, x=x, y=y, button="left", clickCount=1)
        self.settle()

    def press(self, key, code="", key_code=0, modifiers=0, commands=(), text=""):
        event = dict(key=key, code=code, windowsVirtualKeyCode=key_code, modifiers=modifiers)
        self.call("Input.dispatchKeyEvent", type="keyDown", **event, commands=commands, text=text)
        self.call("Input.dispatchKeyEvent", type="keyUp", **event)
        self.settle()

    def type(self, text):
        """Types at the caret. A line break is Enter."""
        for char in text:
            if char == "\n":
                self.press("Enter", "Enter", 13, text="\r")
            else:
                self.press(char, text=char)


class QuietFiles(http.server.SimpleHTTPRequestHandler):
    def log_message(self, *_):
        pass


@contextlib.contextmanager
def open_tab():
    files = functools.partial(QuietFiles, directory=os.environ["SITE"])
    server = http.server.ThreadingHTTPServer(("127.0.0.1", 0), files)
    threading.Thread(target=server.serve_forever, daemon=True).start()
    program = os.environ.get("CHROME_PATH") or shutil.which("chromium") or "google-chrome"
    with tempfile.TemporaryDirectory(ignore_cleanup_errors=True) as profile:
        flags = ["--headless", "--remote-debugging-pipe", f"--user-data-dir={profile}"]

        # This is Stet's own setting, for a machine where Chromium can't have its sandbox.
        if os.environ.get("STET_NO_BROWSER_SANDBOX") == "1":
            flags.append("--no-sandbox")

        # Chromium reads its commands from file 3, and answers on file 4.
        browser = subprocess.Popen(
            ["sh", "-c", 'exec "$@" 3<&0 4>&1 </dev/null >/dev/null 2>&1', "sh", program, *flags],
            stdin=subprocess.PIPE, stdout=subprocess.PIPE,
        )
        try:
            yield Tab(browser.stdin, browser.stdout, f"http://127.0.0.1:{server.server_port}")
        finally:
            browser.terminate()
            browser.wait()
