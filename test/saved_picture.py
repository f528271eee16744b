#!/usr/bin/env python3
"""Saves pictures from the built page, opens each file in Chromium, and measures its names (rule 8).

A page test can read a download, but can't open one, so this drives Chromium itself.
"""
import functools
import http.server
import json
import os
import pathlib
import shutil
import signal
import subprocess
import tempfile
import threading
import time

HOUSES = ["Thistledown Manor", "Widow’s End", "Nine, Pepper Street", "The Professor’s Folly"]

# The blank one leaves a room its own title. The last two fit only until the font is changed.
NAMES = [
    "", "Den", "W" * 40, "THE DOWAGER’S WINTER GARDEN", "‱" * 40, "👻" * 20, "Щи" * 20,
    "غرفة " * 8, "il" * 20, "<Cat> & “Fiddle”", "Mamma’s mahogany room",
    "Dowager Maud’s warm snug, 1",
]

# The file's own fonts, and a wider one such as another machine might put in their place.
FONTS = ["", "'DejaVu Serif', Verdana, sans-serif"]

# A room's edge is the middle of its wall.
HALF_WALL = 4

# The boxes of the matching elements as they're drawn, in the picture's own units.
MEASURE = """(picture, selector) => {
  const svg = document.querySelector(picture), back = svg.getScreenCTM().inverse();
  return [...svg.querySelectorAll(selector)].map(element => {
    const box = element.getBoundingClientRect();
    const from = new DOMPoint(box.left, box.top).matrixTransform(back);
    const to = new DOMPoint(box.right, box.bottom).matrixTransform(back);
    return {text: element.textContent, left: from.x, right: to.x, top: from.y, bottom: to.y};
  });
}"""

TYPE_NAMES = """names => {
  const fields = document.querySelectorAll("input.title, input[aria-label^='Rename']");
  fields.forEach((field, i) => {
    field.value = names[i % names.length];
    field.dispatchEvent(new Event("input", {bubbles: true}));
  });
}"""


def wait_for(what, find):
    deadline = time.monotonic() + 30
    while not (found := find()):
        assert time.monotonic() < deadline, f"gave up waiting for {what}"
        time.sleep(0.02)
    return found


class Chromium:
    """One tab, driven by the DevTools protocol over a pipe."""

    def __init__(self, folder):
        program = (
            os.environ.get("CHROME") or os.environ.get("CHROME_PATH")
            or shutil.which("chromium") or shutil.which("google-chrome")
        )
        assert program, "Chromium isn't on the PATH, and CHROME_PATH isn't set"

        # It reads from descriptor 3 and writes to 4. It loads only our own page, and can't start
        # its sandbox in a container.
        self.process = subprocess.Popen(
            ["sh", "-c", 'exec "$@" 3<&0 4>&1 </dev/null >/dev/null 2>&1', "sh", program,
             "--headless", "--no-sandbox", "--disable-background-networking",
             "--force-prefers-reduced-motion", "--window-size=1280,800",
             "--remote-debugging-pipe", f"--user-data-dir={folder}"],
            stdin=subprocess.PIPE, stdout=subprocess.PIPE,
        )
        self.unread, self.last_id, self.tab = b"", 0, {}
        target = self.ask("Target.createTarget", url="about:blank")
        self.tab = self.ask("Target.attachToTarget", **target, flatten=True)

    def ask(self, method, **params):
        self.last_id += 1
        request = {"id": self.last_id, "method": method, "params": params, **self.tab}
        self.process.stdin.write(json.dumps(request).encode() + b"\0")
        self.process.stdin.flush()
        while True:
            while b"\0" not in self.unread:
                more = self.process.stdout.read1()
                assert more, "Chromium has gone"
                self.unread += more
            message, self.unread = self.unread.split(b"\0", 1)
            reply = json.loads(message)
            if reply.get("id") == self.last_id:
                assert "result" in reply, reply
                return reply["result"]

    def call(self, function, *arguments):
        code = f"({function})(...{json.dumps(arguments)})"
        reply = self.ask("Runtime.evaluate", expression=code, returnByValue=True)
        assert "exceptionDetails" not in reply, reply
        return reply["result"].get("value")

    def wait_until_drawn(self, selector):
        is_drawn = "it => document.readyState == 'complete' && !!document.querySelector(it)"
        wait_for(selector, lambda: self.call(is_drawn, selector))

    def click(self, selector):
        self.wait_until_drawn(selector)
        self.call("it => document.querySelector(it).click()", selector)

    def close(self):
        self.process.stdin.close()
        try:
            self.process.wait(10)
        except subprocess.TimeoutExpired:
            self.process.kill()


def save_picture(browser, address, house, names, folder):
    """Returns the file, and the rooms and the names that the page showed as it was saved."""
    browser.ask("Page.navigate", url=address)
    browser.click("[role=tab]:last-of-type")
    browser.click(f"[aria-label='Open {house}']")
    browser.click("[role=tab]:first-of-type")
    browser.wait_until_drawn("[aria-label='Rename Kitchen']")
    browser.call(TYPE_NAMES, names)
    browser.ask("Page.setDownloadBehavior", behavior="allow", downloadPath=str(folder))
    browser.click("[aria-label='Save the picture']")
    [file] = wait_for("the download", lambda: list(folder.glob("*.svg")))
    rooms = browser.call(MEASURE, ".picture", ".room")
    return file, rooms, [name["text"] for name in browser.call(MEASURE, ".picture", "text")]


def check_picture(browser, file, rooms, shown, title):
    browser.ask("Page.navigate", url=file.as_uri())
    browser.wait_until_drawn("svg#poster:root")
    left, top, width, height = map(float, browser.call(
        "() => document.documentElement.getAttribute('viewBox')"
    ).split())
    for font in FONTS:
        browser.call(
            "font => document.querySelectorAll('text').forEach(it => it.style.fontFamily = font)",
            font,
        )
        *names, caption = browser.call(MEASURE, "svg", "text")
        assert [name["text"] for name in names] == shown and len(names) == len(rooms), names
        for name, room in zip(names, rooms):
            inner_left, inner_right = room["left"] + HALF_WALL, room["right"] - HALF_WALL
            assert (
                inner_left <= name["left"] < name["right"] <= inner_right
                and room["top"] < (name["top"] + name["bottom"]) / 2 < room["bottom"]
            ), f"{name} leaves {room}, in the font {font!r}"

        assert caption["text"] == (title.strip() or "A house with no name"), caption
        assert (
            left <= caption["left"] < caption["right"] <= left + width
            and top < caption["top"] and caption["bottom"] <= top + height
        ), f"{caption} leaves the sheet, in the font {font!r}"


class QuietHandler(http.server.SimpleHTTPRequestHandler):
    def log_message(self, *_):
        pass


def main():
    signal.alarm(300)
    handler = functools.partial(QuietHandler, directory=os.environ["SITE"])
    server = http.server.ThreadingHTTPServer(("127.0.0.1", 0), handler)
    threading.Thread(target=server.serve_forever, daemon=True).start()
    address = f"http://127.0.0.1:{server.server_port}/"
    with tempfile.TemporaryDirectory(ignore_cleanup_errors=True) as scratch:
        browser = Chromium(pathlib.Path(scratch, "profile"))
        try:
            # Each name is the house's once, and goes to rooms of several widths.
            for i, title in enumerate(NAMES):
                folder = pathlib.Path(scratch, str(i))
                folder.mkdir()
                names = NAMES[i:] + NAMES[:i]
                saved = save_picture(browser, address, HOUSES[i % len(HOUSES)], names, folder)
                check_picture(browser, *saved, title)
        finally:
            browser.close()

    print(f"Measured {len(NAMES)} saved pictures.")


main()
