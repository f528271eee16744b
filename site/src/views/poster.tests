// The saved picture. Whether its names fit is in lettering.tests.
import test_tabs { css, open_tab }

with test_tabs

test "the saved picture is the one on the page, with its names escaped" {
  tab = open_tab("/")
  tab.type("Name of the house", "Cat & Fiddle")
  tab.type("Rename Parlor", "<Snug>")
  tab.click("Midnight")
  tab.click("Save the picture")
  [file] = tab.downloads() else panic("expected one file")
  svg = file.text()
  expect file.name == "Cat & Fiddle.svg" and svg.contains(`xmlns="http://www.w3.org/2000/svg"`)
  expect svg.contains("Cat &amp; Fiddle") and svg.contains("&lt;Snug&gt;")
  expect svg.split_text("<path").list().size - 1 == tab.count(css(".picture path"))
}

// A word processor copies a line break as U+000B, which a text field lets through.
test "a name that was pasted with a line break in it is saved with a space" {
  tab = open_tab("/")
  tab.paste("Rename Library", "Red\u{b}Room")
  tab.click("Save the picture")
  expect tab.downloads()[0].text().contains(">Red Room<")
}

// This is the rule for Char in the XML standard.
fn is_allowed_in_xml(c: Char) -> Bool {
  c is '\t' | '\n' | '\r' | ' '..='\u{d7ff}' | '\u{e000}'..='\u{fffd}' | '\u{10000}'..='\u{10ffff}'
}

test "whatever is pasted into the names, the saved picture is still XML" {
  var forbidden = ""
  for code in 0..=0x10ffff {
    if Char.of(u32(code)) is some(c) and not is_allowed_in_xml(c) { forbidden.push_char(c) }
  }

  // A room's name is shortened, so each character has to come near the start of one.
  tab = open_tab("/")
  for i, title in ["Library", "Parlor", "Kitchen", "Dining room"] {
    tab.paste("Rename {title}", "a{forbidden[i * 7..]}z")
  }

  tab.paste("Name of the house", "a{forbidden}z")
  tab.click("Save the picture")
  for c in tab.downloads()[0].text().chars { expect is_allowed_in_xml(c) }
}
