// The toast that announces a change, an undo or a redo, with a button to reverse it.
import widgets/toasts

// A phone has no other Redo, so that one stays longer.
pub table Button | label: Str | duration: Duration {
  undo           | "Undo"     | 6s
  redo           | "Redo"     | 15s
}

// A press waits here until undoing.stet takes it.
pub var pressed: Button? = none

pub fn take_press() -> Button? { @pressed.take() }

// Only the latest change has a toast, so its button can't undo or redo a different one.
pub action show(button: Button, message: Text) {
  restart if running

  if await toasts.show_with_button(message, button.label, duration: button.duration) {
    @pressed = button
  }
}

pub fn withdraw() { show.stop() }
