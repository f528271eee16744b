#!/usr/bin/env python3
"""Runs the Undo and Redo of the browser's own menus, which a page test can't reach (rule 16)."""
from chromium import browser_and_address

FIELDS = ["Name of the house", "Rename Parlor", "Rename Library", "Add a room"]


def run_command(browser, command):
    browser.ask("Input.dispatchKeyEvent", type="rawKeyDown", commands=[command])


def main():
    with browser_and_address() as (browser, address):
        for typed_in in FIELDS:
            browser.ask("Page.navigate", url=address)
            browser.focus(typed_in)
            before = browser.value(typed_in)
            browser.type(typed_in, "den")
            after = browser.value(typed_in)
            for command, was, becomes in [("undo", after, before), ("redo", before, after)]:
                for elsewhere in [it for it in FIELDS + ["Wealth"] if it != typed_in]:
                    browser.focus(elsewhere)
                    run_command(browser, command)
                    assert browser.value(typed_in) == was, f"{command} in {elsewhere}: {typed_in}"

                browser.focus(typed_in)
                run_command(browser, command)
                assert browser.value(typed_in) == becomes, f"{command} in {typed_in}"

    print("The browser's Undo and Redo keep to the field that has the focus.")


main()
