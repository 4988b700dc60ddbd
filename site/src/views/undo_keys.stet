// The keys that undo and redo.
import browser
import widgets/shortcuts
import ../undoing

type Command = undo | redo

const commands = [
  shortcuts.Command { id: Command.undo, label: "Undo", keys: "mod+z" },
  shortcuts.Command { id: Command.redo, label: "Redo", keys: "mod+shift+z" },
]

var listener = shortcuts.Listener()

pub fn press(event: KeyEvent) {
  command = @listener.press(event, commands) else return
  if is_busy() { return }
  match command {
    :undo => undoing.undo()
    :redo => undoing.redo()
  }
}

// In a dialog or a product's form, the keys are meant for what's being done there. The form says so
// by this attribute.
fn is_busy() -> Bool {
  document.query_selector("dialog[open], [data-blocks-undo-keys]") is not none
}
