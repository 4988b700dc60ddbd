// Undo and redo, whether they're started from the top bar, the keys or a toast.
import widgets/dialog
import ./history
import ./rules/catalog { Catalog }
import ./store
import ./undo_offer

pub action undo() {
  skip if running

  undo_offer.withdraw()
  step = history.step_to_undo() else return
  seen = copy store.catalog
  depots = seen.depots_unsent_in(step.catalog)
  if depots.is_empty() or await may_unsend(depots, step.name) {
    take_back(step.name, seen, step.catalog)
  }
}

fn may_unsend(depots: [Text], name: Str) -> Bool {
  await dialog.confirm(
    "Unsend the batch at {depots.join(" and ")}?",
    detail: "That takes back {name}, and puts the stock back as it was. If the batch has left, it could be packed twice.",
    accept: "Unsend batch",
    decline: "Keep it sent",
    is_destructive: true,
  )
}

// A claim in app.stet says when this may be called.
fn take_back(name: Str, take seen: Catalog, previous: Catalog) {
  if not store.put_back(seen, previous) { return }
  history.step_back(seen)
  undo_offer.show(:redo, "Took back {name}.")
}

pub fn redo() {
  undo_offer.withdraw()
  step = history.step_forward(store.catalog) else return
  if store.put_back(copy store.catalog, step.catalog) {
    undo_offer.show(:undo, "Repeated {step.name}.")
  }
}

// A toast outlasts its screen, and `dialog.confirm` withdraws a question that began on a screen
// that has been left. A task belongs to no screen.
task follow_toast {
  run while undo_offer.pressed is not none

  if undo_offer.take_press() is some(:undo) { undo() } else { redo() }
}
