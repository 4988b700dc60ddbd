// The catalog, which is saved in the browser. Every change goes through `change`, so that each one
// can be undone.
import storage
import extra/undo
import widgets/toasts
import ./rules/catalog { Catalog, Gone }
import ./sample { sample_catalog }

live saved = storage.slot(
  "catalog",
  sample_catalog(),
  shows_notice: false,
  on.outside_change: forget_history(),
)

// Each step is a whole copy of the catalog, so not many are kept.
var history = undo.History<Catalog>.new(max_steps: 50)

pub live catalog = @saved.value
pub live is_unreadable = @saved.is_unreadable
pub live is_untouched = @saved.found is none
pub live has_save_failed = @saved.has_failed
pub live can_undo = @history.can_undo()
pub live can_redo = @history.can_redo()

// Makes one change to the newest saved catalog, and announces it with `message`. Returns false if
// it was about something that has been removed.
pub fn change(message: Str, make_change: pure fn(edit Catalog) fails Gone) -> ignorable Bool {
  before = @saved.change(catalog => {
    earlier = copy catalog
    make_change(edit catalog)
    earlier
  }) catch _ {
    toasts.show("That's no longer in the catalog, so nothing was changed.", kind: :error)
    return false
  }

  if before != @catalog {
    @history.record(before)
    offer_undo(message)
  }

  true
}

// A tab that was frozen misses what the others saved. So call this before working out a change from
// `catalog`, which could otherwise put back a mark or lose a forbidden swap.
pub fn catch_up() { @saved.read_again() }

pub fn replace(message: Str, next: Catalog) { change(message, catalog => catalog = next) }

// Only the latest change has a toast, so its button can't undo a different one.
action offer_undo(message: Text) {
  restart if running

  if await toasts.show_with_button(message, "Undo", duration: 6s) { step_back() }
}

pub fn undo_change() {
  offer_undo.stop()
  step_back()
}

pub fn redo_change() {
  offer_undo.stop()
  @saved.read_again()
  var next = copy @catalog
  if @history.redo(edit next) { @saved.set(next) }
}

fn step_back() {
  @saved.read_again()
  var previous = copy @catalog
  if @history.undo(edit previous) { @saved.set(previous) }
}

// An undo would otherwise erase what another tab has just saved.
fn forget_history() {
  offer_undo.stop()
  @history.clear()
}
