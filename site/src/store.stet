// The catalog, which is saved in the browser. A screen edits it by `change` or `replace`, which
// remember the step for undo. Two other things write it, and add no step: `put_back`, for undo and
// redo, and `open`, for what a crash took.
import storage
import widgets/toasts
import ./crash_copy
import ./history
import ./overtaken
import ./rules/backup
import ./rules/catalog { Catalog, Gone, NoIdsLeft, OutOfDate }
import ./sample { sample_catalog }
import ./storage_keys
import ./undo_offer

live saved = storage.slot(
  storage_keys.catalog,
  sample_catalog(),
  from_text: backup.read,
  shows_notice: false,
  on.outside_change: forget_history(),
)

live other_tabs = storage.watch(storage_keys.catalog, on.outside_change: look_for_other_saves())

pub live catalog = @saved.value
pub live is_unreadable = @saved.is_unreadable
pub live is_untouched = @saved.found is none
pub live has_save_failed = @saved.has_failed

// Until this is true, `catalog` may lack what a crash took, so no screen is drawn.
pub var is_open = false

task open {
  if await crash_copy.recover() is some(recovered) {
    @saved.set(recovered)
    after_saving()
  }

  @is_open = true
}

// Makes one change to the catalog, and announces it with `message`. Undo and redo call it by its
// `name`, such as "the delisting of Atlas". Returns false if it was refused, which the person has
// then been told. A dialog hides the screen, so it passes the catalog that was `seen` when it
// opened.
pub fn change(
  message: Str,
  name: Str,
  make_change: pure fn(edit Catalog) fails Gone | NoIdsLeft | OutOfDate,
  seen: Catalog? = none,
) -> ignorable Bool {
  before = copy (seen else @catalog)
  if not save(before, make_change) { return false }
  if before != @catalog {
    history.record(name, before)
    undo_offer.show(:undo, message)
  }

  true
}

pub fn replace(message: Str, name: Str, next: Catalog, take seen: Catalog) {
  change(message, name, catalog => catalog = next, seen: seen)
}

// For undo and redo, which keep the history themselves. Returns false if it was refused.
pub fn put_back(seen: Catalog, version: Catalog) -> Bool {
  is_saved = save(seen, catalog => catalog = version)
  if not is_saved { forget_history() }
  is_saved
}

// A tab that was frozen misses what the others saved. So call this before making a file from
// `catalog`, or working out a change that doesn't depend on what the screen has shown.
pub fn catch_up() {
  @saved.read_again()
  look_for_other_saves()
}

data Unseen {}

// A change was chosen by looking at `seen`. If anything else has been saved since, it might undo a
// decision that the person knows nothing of, so it's refused.
fn save(
  seen: Catalog,
  make_change: pure fn(edit Catalog) fails Gone | NoIdsLeft | OutOfDate,
) -> Bool {
  look_for_other_saves()
  if overtaken.is_overtaken {
    toasts.show(
      "Another tab has saved, so nothing was changed. This tab can't save until its unsaved changes are dropped.",
      kind: :error,
    )
    return false
  }

  @saved.change(catalog => {
    is_seen = catalog == seen
    make_change(edit catalog)
    if not is_seen { fail Unseen {} }
  }) catch refusal {
    reason = match refusal {
      Gone(_) => "That's no longer in the catalog, so nothing was changed."
      NoIdsLeft(full) => full.advice()
      Unseen(_) | OutOfDate(_) => "The catalog was changed in another tab, so this wasn't saved. Look again, and repeat it if it's still right."
    }

    toasts.show(reason, kind: :error)
    return false
  }

  after_saving()
  true
}

fn after_saving() {
  if @saved.has_failed { overtaken.note_failed_save() } else { crash_copy.keep() }
}

fn look_for_other_saves() {
  if @saved.has_failed { overtaken.check() }
}

// An undo would otherwise erase what another tab has just saved.
fn forget_history() {
  undo_offer.withdraw()
  history.clear()
}
