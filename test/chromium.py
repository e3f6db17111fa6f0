"""Opens the built site in Chromium, for what a page test can't do: change the browser's text
size, reset its graphics, and use a pen or the middle button. It talks the DevTools protocol, over
a pipe."""

import contextlib
import fcntl
import functools
import http.server
import json
import os
import shutil
import subprocess
import tempfile
import threading
import time


class Tab:
    def __init__(self, requests, replies, address):
        self.requests, self.replies, self.address = requests, replies, address
        self.unread, self.calls = b"", 0
        target = self.call_browser("Target.createTarget", url="about:blank")
        self.session = self.call_browser("Target.attachToTarget", **target, flatten=True)

    def call_browser(self, method, session={}, **params):
        self.calls += 1
        request = {"id": self.calls, "method": method, "params": params, **session}
        self.requests.write(json.dumps(request).encode() + b"\0")
        while True:
            while b"\0" not in self.unread:
                more = self.replies.read(1 << 16)
                assert more, "Chromium has gone"
                self.unread += more
            message, self.unread = self.unread.split(b"\0", 1)
            reply = json.loads(message)
            if reply.get("id") == self.calls:
                assert "error" not in reply, reply
                return reply["result"]

    def call(self, method, **params):
        return self.call_browser(method, self.session, **params)

    def run(self, function, *arguments):
        """Calls a JavaScript function in the page, and returns its result."""
        js = f"({function})(...{json.dumps(arguments)})"
        reply = self.call("Runtime.evaluate", expression=js, returnByValue=True, awaitPromise=True)
        assert "exceptionDetails" not in reply, reply
        return reply["result"].get("value")

    def visit(self):
        self.call("Page.navigate", url=self.address)
        wait_for("the welcome", lambda: self.text("header p").startswith("Here's your stick"))

    def resize(self, width, height):
        size = {"width": width, "height": height, "deviceScaleFactor": 1, "mobile": False}
        self.call("Emulation.setDeviceMetricsOverride", **size)

    def text(self, selector):
        return self.run("it => document.querySelector(it)?.textContent ?? ''", selector)

    def figure(self, name):
        return int(self.text(f".{name} dd").replace(",", ""))

    def box(self, selector):
        measure = "it => document.querySelector(it).getBoundingClientRect().toJSON()"
        return self.run(measure, selector)

    def mouse(self, action, x, y, button="left", pointer="mouse"):
        event = {"type": action, "x": x, "y": y, "button": button, "pointerType": pointer}
        self.call("Input.dispatchMouseEvent", **event, clickCount=1)

    def click_at(self, x, y, **how):
        self.mouse("mousePressed", x, y, **how)
        self.mouse("mouseReleased", x, y, **how)

    def click(self, label):
        """Clicks whatever is at the middle of the control that has this label."""
        box = self.box(f'[aria-label="{label}"]')
        self.click_at(box["x"] + box["width"] / 2, box["y"] + box["height"] / 2)

    def press(self, key):
        for action in ["keyDown", "keyUp"]:
            self.call("Input.dispatchKeyEvent", type=action, key=key)


def wait_for(what, condition, seconds=120):
    deadline = time.monotonic() + seconds
    while not condition():
        assert time.monotonic() < deadline, f"gave up waiting for {what}"
        time.sleep(0.05)


class QuietHandler(http.server.SimpleHTTPRequestHandler):
    def log_message(self, *_):
        pass


def find_chromium():
    names = [os.environ.get("CHROME_PATH"), "chromium", "chromium-browser", "google-chrome"]
    found = [shutil.which(name) for name in names if name and shutil.which(name)]
    assert found, "this needs Chromium"
    return found[0]


@contextlib.contextmanager
def open_tab(*flags):
    handler = functools.partial(QuietHandler, directory=os.environ["SITE"])
    server = http.server.ThreadingHTTPServer(("127.0.0.1", 0), handler)
    threading.Thread(target=server.serve_forever, daemon=True).start()

    # Chromium reads its requests from file 3, and writes its replies to file 4.
    (its_input, requests), (replies, its_output) = os.pipe(), os.pipe()
    ends = [fcntl.fcntl(end, fcntl.F_DUPFD, 5) for end in (its_input, its_output)]

    # As root, it won't start with its sandbox. It opens nothing but this site.
    if os.geteuid() == 0:
        flags += ("--no-sandbox",)

    with tempfile.TemporaryDirectory(ignore_cleanup_errors=True) as profile:
        flags += ("--headless", "--remote-debugging-pipe", f"--user-data-dir={profile}")
        browser = subprocess.Popen(
            [find_chromium(), *flags],
            preexec_fn=lambda: (os.dup2(ends[0], 3), os.dup2(ends[1], 4)),
            close_fds=False,
            stderr=subprocess.DEVNULL,
        )
        for end in [its_input, its_output, *ends]:
            os.close(end)

        # It quits when the pipe is closed.
        try:
            with open(requests, "wb", 0) as sending, open(replies, "rb", 0) as receiving:
                yield Tab(sending, receiving, f"http://127.0.0.1:{server.server_port}/")
        finally:
            browser.wait()
