// The changes that can be undone and redone. They are only kept here, and undoing.stet uses them.
import extra/undo
import ./rules/catalog { Catalog }

// A change's name, and the catalog that undoing it brings back. Once it has been undone, that's the
// catalog that redoing it brings back.
pub data Step { name: Text, catalog: Catalog }

// An undo has to see its step before it takes it, and a History can't show one. So the value that
// this one goes back and forth over is the latest step, and not the catalog.
var latest: Step? = none

// Each step is a whole copy of the catalog, so not many are kept.
var steps = undo.History<Step?>.new(max_steps: 50)

pub live can_undo = @steps.can_undo()
pub live can_redo = @steps.can_redo()

pub fn record(name: Str, take before: Catalog) {
  @steps.record(@latest.take())
  @latest = Step { name, catalog: before }
}

pub fn step_to_undo() -> Step? {
  if @steps.can_undo() { @latest } else { none }
}

// Call it once that step has been undone, with the catalog that the undo replaced.
pub fn step_back(take replaced: Catalog) {
  if edit @latest is some(step) { step.catalog = replaced }
  @steps.undo(edit @latest)
}

// Gives the step to redo, in exchange for the catalog that the redo will replace.
pub fn step_forward(take replaced: Catalog) -> Step? {
  if not @steps.redo(edit @latest) { return none }
  some(step) = edit @latest else panic("only a step is ever undone")
  Step { name: step.name, catalog: replace(edit step.catalog, replaced) }
}

pub fn clear() {
  @latest = none
  @steps.clear()
}
