// The keys that work anywhere on the page.
import widgets/shortcuts { Command }
import ./gesture
import ./saved
import ./waves

type Action = undo | redo | let_go

const commands = [
  Command { id: Action.undo, label: "Undo", keys: "mod+z" },
  Command { id: Action.redo, label: "Redo", keys: "mod+shift+z" },
  Command { id: Action.let_go, label: "Let go of the wave", keys: "escape" },
]

var listener = shortcuts.Listener()

pub fn press(event: KeyEvent) {
  match @listener.press(event, commands) else return {
    :undo => saved.undo_change()
    :redo => saved.redo_change()
    :let_go => if gesture.is_active { gesture.cancel() } else { waves.select(none) }
  }
}
