// The catalog, which is saved in the browser. Every change goes through `change`, so that each one
// can be undone.
import browser
import storage
import extra/undo
import widgets/dialog
import widgets/toasts
import ./crash_copy
import ./rules/backup
import ./rules/catalog { Catalog, Gone, NoIdsLeft, OutOfDate }
import ./sample { sample_catalog }
import ./storage_keys

live saved = storage.slot(
  storage_keys.catalog,
  sample_catalog(),
  from_text: backup.read,
  shows_notice: false,
  on.outside_change: forget_history(),
)

// A catalog, and the name of the change that made it.
data Version { catalog: Catalog, made_by: Text }

// Each step is a whole copy of the catalog, so not many are kept.
var history = undo.History<Version>.new(max_steps: 50)
var last_change = ""

pub live catalog = @saved.value
pub live is_unreadable = @saved.is_unreadable
pub live is_untouched = @saved.found is none
pub live has_save_failed = @saved.has_failed
pub live can_undo = @history.can_undo()
pub live can_redo = @history.can_redo()

// Until this is true, `catalog` may lack what a crash took, so no screen is drawn.
pub var is_open = false

task open {
  if await crash_copy.recover() is some(recovered) {
    @saved.set(recovered)
    after_saving()
  }

  @is_open = true
}

// Whether another tab has saved since this one failed to. Only a reload ends that, since the slot
// won't take the other's catalog or save over it.
pub var is_overtaken = false

// What the browser held when this tab last failed to save.
var text_at_failure: Text? = none
var is_dropping = false

live other_tabs = storage.watch(storage_keys.catalog, on.outside_change: look_for_other_saves())

fn after_saving() {
  if @saved.has_failed {
    @text_at_failure = Storage.get(:local, storage_keys.catalog)
  } else {
    crash_copy.keep()
  }
}

fn look_for_other_saves() {
  if @saved.has_failed and Storage.get(:local, storage_keys.catalog) != @text_at_failure {
    @is_overtaken = true
    withdraw_offer()
  }
}

pub fn drop_unsaved_changes() {
  @is_dropping = true
  Nav.reload()
}

// The router's own question would stop a move between screens too, and that loses nothing.
task ask_before_closing {
  run while @saved.has_failed or crash_copy.is_copying

  window.on_beforeunload(event => if not @is_dropping { event.prevent_default() })
  await until false
}

// Makes one change to the catalog, and announces it with `message`. Undo and redo call it by its
// `name`, such as "the delisting of Atlas". Returns false if it was refused, which the person has
// then been told. A dialog hides the screen, so it passes the catalog that was `seen` when it
// opened.
pub fn change(
  message: Str,
  name: Str,
  make_change: pure fn(edit Catalog) fails Gone | NoIdsLeft | OutOfDate,
  seen: Catalog? = none,
) -> ignorable Bool {
  before = copy (seen else @catalog)
  if not save(before, make_change) { return false }
  if before != @catalog {
    @history.record(Version { catalog: before, made_by: @last_change })
    @last_change = name
    offer(:undo, message)
  }

  true
}

data Unseen {}

// A change was chosen by looking at `seen`. If anything else has been saved since, it might undo a
// decision that the person knows nothing of, so it's refused.
fn save(
  seen: Catalog,
  make_change: pure fn(edit Catalog) fails Gone | NoIdsLeft | OutOfDate,
) -> Bool {
  look_for_other_saves()
  if @is_overtaken {
    toasts.show(
      "Another tab has saved, so nothing was changed. This tab can't save until its unsaved changes are dropped.",
      kind: :error,
    )
    return false
  }

  @saved.change(catalog => {
    is_seen = catalog == seen
    make_change(edit catalog)
    if not is_seen { fail Unseen {} }
  }) catch refusal {
    reason = match refusal {
      Gone(_) => "That's no longer in the catalog, so nothing was changed."
      NoIdsLeft(full) => full.advice()
      Unseen(_) | OutOfDate(_) => "The catalog was changed in another tab, so this wasn't saved. Look again, and repeat it if it's still right."
    }

    toasts.show(reason, kind: :error)
    return false
  }

  after_saving()
  true
}

// A tab that was frozen misses what the others saved. So call this before making a file from
// `catalog`, or working out a change that doesn't depend on what the screen has shown.
pub fn catch_up() {
  @saved.read_again()
  look_for_other_saves()
}

pub fn replace(message: Str, name: Str, next: Catalog, take seen: Catalog) {
  change(message, name, catalog => catalog = next, seen: seen)
}

// A phone has no other Redo, so that one stays longer.
table Offer | label: Str | duration: Duration {
  undo      | "Undo"     | 6s
  redo      | "Redo"     | 15s
}

// Only the latest change has a toast, so its button can't undo or redo a different one.
action offer(step: Offer, message: Text) {
  restart if running

  if await toasts.show_with_button(message, step.label, duration: step.duration) {
    if step == :undo { @is_undo_pressed = true } else { redo_change() }
  }
}

// A toast outlasts its screen, and `dialog.confirm` withdraws a question that began on a screen
// that has been left. A task belongs to no screen.
var is_undo_pressed = false

task undo_for_toast {
  run while @is_undo_pressed

  @is_undo_pressed = false
  undo_change()
}

pub fn withdraw_offer() { offer.stop() }

fn current() -> Version { Version { catalog: @catalog, made_by: @last_change } }

pub action undo_change() {
  skip if running

  withdraw_offer()
  seen = current()

  // The history only moves once the answer is known.
  var version = copy seen
  if not @history.undo(edit version) { return }
  previous = copy version
  @history.redo(edit version)

  depots = seen.catalog.depots_unsent_in(previous.catalog)
  if depots.is_empty() or await may_unsend(depots, seen.made_by) {
    take_back(seen.catalog, previous.catalog)
  }
}

fn may_unsend(depots: [Text], name: Str) -> Bool {
  await dialog.confirm(
    "Unsend the batch at {depots.join(" and ")}?",
    detail: "That takes back {name}, and puts the stock back as it was. If the batch has left, it could be packed twice.",
    accept: "Unsend batch",
    decline: "Keep it sent",
    is_destructive: true,
  )
}

fn take_back(seen: Catalog, previous: Catalog) {
  var version = current()
  if not put_back(seen, previous) { return }
  offer(:redo, "Took back {@last_change}.")
  @history.undo(edit version)
  @last_change = version.made_by
}

pub fn redo_change() {
  withdraw_offer()
  var next = current()
  if @history.redo(edit next) and put_back(copy @catalog, next.catalog) {
    @last_change = next.made_by
    offer(:undo, "Repeated {@last_change}.")
  }
}

fn put_back(seen: Catalog, version: Catalog) -> Bool {
  is_saved = save(seen, catalog => catalog = version)
  if not is_saved { forget_history() }
  is_saved
}

// An undo would otherwise erase what another tab has just saved.
fn forget_history() {
  withdraw_offer()
  @history.clear()
}
