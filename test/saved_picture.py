#!/usr/bin/env python3
"""Saves pictures from the built page, opens each file in Chromium, and measures its names (rule 26).

A page test can read a download, but can't open one, so this drives Chromium itself.
"""
import pathlib
import tempfile

from chromium import browser_and_address, wait_for

HOUSES = ["Thistledown Manor", "Widow’s End", "Nine, Pepper Street", "The Professor’s Folly"]

# The blank one leaves a room its own title. The last two fit only until the font is changed.
NAMES = [
    "", "Den", "W" * 40, "THE DOWAGER’S WINTER GARDEN", "‱" * 40, "👻" * 20, "Щи" * 20,
    "غرفة " * 8, "il" * 20, "<Cat> & “Fiddle”", "Mamma’s mahogany room",
    "Dowager Maud’s warm snug, 1",
]

# The file's own fonts, and a wider one such as another machine might put in their place.
FONTS = ["", "'DejaVu Serif', Verdana, sans-serif"]

# A room's edge is the middle of its wall.
HALF_WALL = 4

# The boxes of the matching elements as they're drawn, in the picture's own units.
MEASURE = """(picture, selector) => {
  const svg = document.querySelector(picture), back = svg.getScreenCTM().inverse();
  return [...svg.querySelectorAll(selector)].map(element => {
    const box = element.getBoundingClientRect();
    const from = new DOMPoint(box.left, box.top).matrixTransform(back);
    const to = new DOMPoint(box.right, box.bottom).matrixTransform(back);
    return {text: element.textContent, left: from.x, right: to.x, top: from.y, bottom: to.y};
  });
}"""

TYPE_NAMES = """names => {
  const fields = document.querySelectorAll("input.title, input[aria-label^='Rename']");
  fields.forEach((field, i) => {
    field.value = names[i % names.length];
    field.dispatchEvent(new Event("input", {bubbles: true}));
  });
}"""


def save_picture(browser, address, house, names, folder):
    """Returns the file, and the rooms and the names that the page showed as it was saved."""
    browser.ask("Page.navigate", url=address)
    browser.click("[role=tab]:last-of-type")
    browser.click(f"[aria-label='Open {house}']")
    browser.click("[role=tab]:first-of-type")
    browser.wait_until_drawn("[aria-label='Rename Kitchen']")
    browser.call(TYPE_NAMES, names)
    browser.ask("Page.setDownloadBehavior", behavior="allow", downloadPath=str(folder))
    browser.click("[aria-label='Save the picture']")
    [file] = wait_for("the download", lambda: list(folder.glob("*.svg")))
    rooms = browser.call(MEASURE, ".picture", ".room")
    return file, rooms, [name["text"] for name in browser.call(MEASURE, ".picture", "text")]


def check_picture(browser, file, rooms, shown, title):
    browser.ask("Page.navigate", url=file.as_uri())
    browser.wait_until_drawn("svg#poster:root")
    left, top, width, height = map(float, browser.call(
        "() => document.documentElement.getAttribute('viewBox')"
    ).split())
    for font in FONTS:
        browser.call(
            "font => document.querySelectorAll('text').forEach(it => it.style.fontFamily = font)",
            font,
        )
        *names, caption = browser.call(MEASURE, "svg", "text")
        assert [name["text"] for name in names] == shown and len(names) == len(rooms), names
        for name, room in zip(names, rooms):
            inner_left, inner_right = room["left"] + HALF_WALL, room["right"] - HALF_WALL
            assert (
                inner_left <= name["left"] < name["right"] <= inner_right
                and room["top"] < (name["top"] + name["bottom"]) / 2 < room["bottom"]
            ), f"{name} leaves {room}, in the font {font!r}"

        assert caption["text"] == (title.strip() or "A house with no name"), caption
        assert (
            left <= caption["left"] < caption["right"] <= left + width
            and top < caption["top"] and caption["bottom"] <= top + height
        ), f"{caption} leaves the sheet, in the font {font!r}"


def main():
    with browser_and_address() as (browser, address), tempfile.TemporaryDirectory() as scratch:
        # Each name is the house's once, and goes to rooms of several widths.
        for i, title in enumerate(NAMES):
            folder = pathlib.Path(scratch, str(i))
            folder.mkdir()
            names = NAMES[i:] + NAMES[:i]
            saved = save_picture(browser, address, HOUSES[i % len(HOUSES)], names, folder)
            check_picture(browser, *saved, title)

    print(f"Measured {len(NAMES)} saved pictures.")


main()
