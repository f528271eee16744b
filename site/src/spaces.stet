// Two ways to close up a run of spaces, and trim the ends. They differ over spaces such as the
// no-break one, or the wide one that a Japanese keyboard types, so neither can stand for the other.
import unicode

// For what a name will look like. The browser closes up only ASCII spaces, and draws the others.
pub fn as_drawn(text: Str) -> Text { text.words().list().join(" ") }

// For a search, where one kind of space means the same as another.
pub fn as_meant(text: Str) -> Text { unicode.words(text).join(" ") }

expect as_drawn(" red \t room\u{a0}\u{3000}2 ") == "red room\u{a0}\u{3000}2"
expect as_meant(" red \t room\u{a0}\u{3000}2 ") == "red room 2"
