// The keyboard's shortcuts.
import widgets/shortcuts { Command, Listener }
import ../state

type Shortcut = rebuild | lock | close | undo | redo

const commands: List<Command<Shortcut>> = [
  Command { id: Shortcut.rebuild, label: "Rebuild", keys: "r" },
  Command { id: Shortcut.lock, label: "Lock or unlock the chosen room", keys: "l" },
  Command { id: Shortcut.close, label: "Close the chosen room", keys: "escape" },
  Command { id: Shortcut.undo, label: "Undo", keys: "mod+z" },
  Command { id: Shortcut.redo, label: "Redo", keys: "mod+shift+z" },
]

var listener = Listener()

pub fn press(key: KeyEvent) {
  shortcut = @listener.press(key, commands) else return
  if key.repeat and shortcut is not (:undo | :redo) { return }

  match shortcut {
    :rebuild => state.rebuild()
    :lock => state.toggle_chosen_lock()
    :close => state.choose(none)
    :undo => state.step_back()
    :redo => state.step_forward()
  }
}
