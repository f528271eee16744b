"""Serves the built page and drives Chromium, for the scripts in this folder."""
import contextlib
import functools
import http.server
import json
import os
import shutil
import signal
import subprocess
import tempfile
import threading
import time


def wait_for(what, find):
    deadline = time.monotonic() + 30
    while not (found := find()):
        assert time.monotonic() < deadline, f"gave up waiting for {what}"
        time.sleep(0.02)
    return found


class Chromium:
    """One tab, driven by the DevTools protocol over a pipe."""

    def __init__(self, folder):
        program = (
            os.environ.get("CHROME") or os.environ.get("CHROME_PATH")
            or shutil.which("chromium") or shutil.which("google-chrome")
        )
        assert program, "Chromium isn't on the PATH, and CHROME_PATH isn't set"

        # It reads from descriptor 3 and writes to 4. It loads only our own page, and can't start
        # its sandbox in a container.
        self.process = subprocess.Popen(
            ["sh", "-c", 'exec "$@" 3<&0 4>&1 </dev/null >/dev/null 2>&1', "sh", program,
             "--headless", "--no-sandbox", "--disable-background-networking",
             "--force-prefers-reduced-motion", "--window-size=1280,800",
             "--remote-debugging-pipe", f"--user-data-dir={folder}"],
            stdin=subprocess.PIPE, stdout=subprocess.PIPE,
        )
        self.unread, self.last_id, self.tab = b"", 0, {}
        target = self.ask("Target.createTarget", url="about:blank")
        self.tab = self.ask("Target.attachToTarget", **target, flatten=True)

    def ask(self, method, **params):
        self.last_id += 1
        request = {"id": self.last_id, "method": method, "params": params, **self.tab}
        self.process.stdin.write(json.dumps(request).encode() + b"\0")
        self.process.stdin.flush()
        while True:
            while b"\0" not in self.unread:
                more = self.process.stdout.read1()
                assert more, "Chromium has gone"
                self.unread += more
            message, self.unread = self.unread.split(b"\0", 1)
            reply = json.loads(message)
            if reply.get("id") == self.last_id:
                assert "result" in reply, reply
                return reply["result"]

    def call(self, function, *arguments):
        code = f"({function})(...{json.dumps(arguments)})"
        reply = self.ask("Runtime.evaluate", expression=code, returnByValue=True)
        assert "exceptionDetails" not in reply, reply
        return reply["result"].get("value")

    def wait_until_drawn(self, selector):
        is_drawn = "it => document.readyState == 'complete' && !!document.querySelector(it)"
        wait_for(selector, lambda: self.call(is_drawn, selector))

    def click(self, selector):
        self.wait_until_drawn(selector)
        self.call("it => document.querySelector(it).click()", selector)

    def focus(self, label):
        field = f"[aria-label='{label}']"
        self.wait_until_drawn(field)
        self.call("it => document.querySelector(it).focus()", field)

    def type(self, label, text):
        self.focus(label)
        self.ask("Input.insertText", text=text)

    def value(self, label):
        return self.call("it => document.querySelector(it).value", f"[aria-label='{label}']")

    def close(self):
        self.process.stdin.close()
        try:
            self.process.wait(10)
        except subprocess.TimeoutExpired:
            self.process.kill()


class QuietHandler(http.server.SimpleHTTPRequestHandler):
    def log_message(self, *_):
        pass


@contextlib.contextmanager
def browser_and_address():
    """Gives a browser that has stored nothing, and the address of the built page."""
    signal.alarm(300)
    handler = functools.partial(QuietHandler, directory=os.environ["SITE"])
    server = http.server.ThreadingHTTPServer(("127.0.0.1", 0), handler)
    threading.Thread(target=server.serve_forever, daemon=True).start()
    with tempfile.TemporaryDirectory(ignore_cleanup_errors=True) as profile:
        browser = Chromium(profile)
        try:
            yield browser, f"http://127.0.0.1:{server.server_port}/"
        finally:
            browser.close()
