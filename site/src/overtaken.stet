// A tab whose save has failed keeps its changes. If another tab saves meanwhile, this one has been
// overtaken. Only a reload ends that, since the catalog's slot won't take the other's catalog or
// save over it.
import ./storage_keys
import ./undo_offer

pub var is_overtaken = false

// What the browser held when this tab last failed to save.
var text_at_failure: Text? = none

pub fn note_failed_save() { @text_at_failure = Storage.get(:local, storage_keys.catalog) }

// Only call it while this tab's last save has failed.
pub fn check() {
  if Storage.get(:local, storage_keys.catalog) != @text_at_failure {
    @is_overtaken = true
    undo_offer.withdraw()
  }
}
