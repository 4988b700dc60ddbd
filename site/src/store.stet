// The catalog, which is saved in the browser. Every change goes through `change`, so that each one
// can be undone.
import browser
import storage
import extra/undo
import widgets/toasts
import ./crash_copy
import ./rules/backup
import ./rules/catalog { Catalog, Gone, NoIdsLeft, OutOfDate }
import ./sample { sample_catalog }

pub const storage_key = "catalog"

live saved = storage.slot(
  storage_key,
  sample_catalog(),
  from_text: backup.read,
  shows_notice: false,
  on.outside_change: forget_history(),
)

// Each step is a whole copy of the catalog, so not many are kept.
var history = undo.History<Catalog>.new(max_steps: 50)

pub live catalog = @saved.value
pub live is_unreadable = @saved.is_unreadable
pub live is_untouched = @saved.found is none
pub live has_save_failed = @saved.has_failed
pub live can_undo = @history.can_undo()
pub live can_redo = @history.can_redo()

// Until this is true, `catalog` may lack what a crash took, so no screen is drawn.
pub var is_open = false

task open {
  if await crash_copy.recover() is some(recovered) {
    @saved.set(recovered)
    after_saving()
  }

  @is_open = true
}

fn after_saving() {
  if not @saved.has_failed { crash_copy.keep() }
}

// The router's own question would stop a move between screens too, and that loses nothing.
task ask_before_closing {
  run while @saved.has_failed or crash_copy.is_copying

  window.on_beforeunload(event => event.prevent_default())
  await until false
}

// Makes one change to the catalog, and announces it with `message`. Returns false if it was
// refused, which the person has then been told. A dialog hides the screen, so it passes the catalog
// that was `seen` when it opened.
pub fn change(
  message: Str,
  make_change: pure fn(edit Catalog) fails Gone | NoIdsLeft | OutOfDate,
  seen: Catalog? = none,
) -> ignorable Bool {
  before = copy (seen else @catalog)
  if not save(before, make_change) { return false }
  if before != @catalog {
    @history.record(before)
    offer_undo(message)
  }

  true
}

data Unseen {}

// A change was chosen by looking at `seen`. If anything else has been saved since, it might undo a
// decision that the person knows nothing of, so it's refused.
fn save(
  seen: Catalog,
  make_change: pure fn(edit Catalog) fails Gone | NoIdsLeft | OutOfDate,
) -> Bool {
  @saved.change(catalog => {
    is_seen = catalog == seen
    make_change(edit catalog)
    if not is_seen { fail Unseen {} }
  }) catch refusal {
    reason = match refusal {
      Gone(_) => "That's no longer in the catalog, so nothing was changed."
      NoIdsLeft(full) => full.advice()
      Unseen(_) | OutOfDate(_) => "The catalog was changed in another tab, so this wasn't saved. Look again, and repeat it if it's still right."
    }

    toasts.show(reason, kind: :error)
    return false
  }

  after_saving()
  true
}

// A tab that was frozen misses what the others saved. So call this before making a file from
// `catalog`, or working out a change that doesn't depend on what the screen has shown.
pub fn catch_up() { @saved.read_again() }

pub fn replace(message: Str, next: Catalog, seen: Catalog? = none) {
  change(message, catalog => catalog = next, seen: seen)
}

// Only the latest change has a toast, so its button can't undo a different one.
action offer_undo(message: Text) {
  restart if running

  if await toasts.show_with_button(message, "Undo", duration: 6s) { step_back() }
}

pub fn withdraw_offer() { offer_undo.stop() }

pub fn undo_change() {
  offer_undo.stop()
  step_back()
}

pub fn redo_change() {
  offer_undo.stop()
  var next = copy @catalog
  if @history.redo(edit next) { put_back(next) }
}

fn step_back() {
  var previous = copy @catalog
  if @history.undo(edit previous) { put_back(previous) }
}

fn put_back(version: Catalog) {
  if not save(copy @catalog, catalog => catalog = version) { forget_history() }
}

// An undo would otherwise erase what another tab has just saved.
fn forget_history() {
  offer_undo.stop()
  @history.clear()
}
