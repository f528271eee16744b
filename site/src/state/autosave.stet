// The open house's save in the browser, which every tab shares.
import json
import storage
import ../examples { Example }
import ../saved { Saved }
import ../tale { Tale }

const key = "tale"

// Before it writes over a save that `Saved.read` refuses, the slot copies that to "tale.unread".
// Its own notice would come for only the first of several saves that fail.
live slot =
  storage.slot(key, Saved.of(Example.manor.tale()), from_text: Saved.read, shows_notice: false)

// The save's text when this tab last read or wrote it. The slot can't be asked what other tabs have
// saved, since it stops following them once a save of its own has failed.
var last_seen = stored_text()

// How many times this tab has tried to save.
pub var writes = 0

pub live has_failed = @slot.has_failed
pub live is_damaged = @slot.is_unreadable

fn stored_text() -> Text? { Storage.get(:local, key) }

fn tale_in(text: Str?) -> Tale? { json.try_decode<Saved>(try text)?.restore() }

// Gives none if there's no save, or it's damaged.
pub fn read() -> Tale? { tale_in(stored_text()) }

// Returns false if the browser won't store it.
pub fn write(open: Tale) -> Bool {
  @slot.set(Saved.of(open))
  @writes += 1
  mark_seen()
  not @slot.has_failed
}

// Whether something has changed the save since this tab last saw it.
pub fn has_news() -> Bool { stored_text() != @last_seen }

pub fn mark_seen() { @last_seen = stored_text() }

// Whether this very house was in the save when this tab last saw it.
pub fn held(house: Tale) -> Bool { tale_in(@last_seen) == house }

// A write that fails does no harm if that very house is stored already.
pub fn is_unsaved(open: Tale) -> Bool { @has_failed and not held(open) }

// Saves the house if it's unsaved, but never in place of one that another tab has saved.
pub fn retry(open: Tale) {
  if is_unsaved(open) and not has_news() { _ = write(open) }
}
