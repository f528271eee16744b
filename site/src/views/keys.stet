// The keyboard's shortcuts.
import browser
import widgets/shortcuts { Command, Listener, keys_of }
import ../state/selection
import ../state/state

type Shortcut = rebuild | lock | close | undo | redo

const undo_keys = "mod+z"
const redo_keys = "mod+shift+z"

const commands: List<Command<Shortcut>> = [
  Command { id: Shortcut.rebuild, label: "Rebuild", keys: "r" },
  Command { id: Shortcut.lock, label: "Lock or unlock the chosen room", keys: "l" },
  Command { id: Shortcut.close, label: "Close the chosen room", keys: "escape" },
  Command { id: Shortcut.undo, label: "Undo", keys: undo_keys },
  Command { id: Shortcut.redo, label: "Redo", keys: redo_keys },
]

var listener = Listener()

pub fn is_undo(key: KeyEvent) -> Bool { keys_of(key) == undo_keys }

pub fn press(key: KeyEvent) {
  // In a field, the listener would leave Undo and Redo to the browser, which knows only of typing.
  in_text_field = key.in_text_field and not is_undo(key) and keys_of(key) != redo_keys
  shortcut = @listener.press(KeyEvent { ..key, in_text_field }, commands) else return
  if key.repeat and shortcut is not (:undo | :redo) { return }

  match shortcut {
    :rebuild => state.rebuild()
    :lock => selection.toggle_lock()
    :close => selection.choose(none)
    :undo => state.step_back()
    :redo => state.step_forward()
  }
}

// The Undo in the browser's menus goes to the field that was last typed in, wherever the focus is.
pub fn keep_to_focused_field(handle: EventHandle) {
  typing = browser.event_of(handle)?.as<InputEvent>() else return
  field = typing.target?.as<Element>() else return
  if typing.input_type is "historyUndo" | "historyRedo" and not field.matches(":focus") {
    typing.prevent_default()
  }
}
