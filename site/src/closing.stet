// Closing or reloading the page while that could lose a change.
import browser
import ./crash_copy
import ./store

var is_dropping = false

// The router's own question would stop a move between screens too, and that loses nothing.
task ask_before_closing {
  run while store.has_save_failed or crash_copy.is_copying

  window.on_beforeunload(event => if not @is_dropping { event.prevent_default() })
  await until false
}

// The person has already been asked, so the browser doesn't ask again.
pub fn drop_unsaved_changes() {
  @is_dropping = true
  Nav.reload()
}
