// Taking in a spreadsheet or a backup that was chosen in Settings, and asking first where it's due.
import browser
import widgets/toasts
import ../rules/backup
import ../rules/catalog { Catalog, Depot }
import ../rules/overwrites { Overwrites }
import ../rules/spreadsheet { Tally }
import ../store
import ../undo_offer
import ./import_question { ImportQuestion }
import ./question { Question, hold_until_yes }

// A browser has room for about this much. A backup has no limit, since it may be the only copy of a
// catalog that outgrew the browser.
const max_spreadsheet_bytes = 5_000_000

// The catalog that a spreadsheet would make of the one that was `seen`.
pub type SpreadsheetImport { merged: Catalog, summary: Text, changes: Overwrites, seen: Catalog }

// A whole catalog that would take the place of the one that was `seen`.
pub type Replacement { catalog: Catalog, name: Text, seen: Catalog }

pub helper catalog_uploads() {
  pub var problem: Text? = none
  pub live importing = hold_until_yes<SpreadsheetImport>(on.yes: save_import(value))
  pub live replacing = hold_until_yes<Replacement>(on.yes: save_replacement(value))

  pub action import_spreadsheet(files: List<File>) {
    queue if running

    @problem = none
    file = files.first() else return
    is_small = Files.size(file) <= max_spreadsheet_bytes
    text = (if is_small { await Files.read_text(file) } else { none }) else {
      @problem = "That couldn't be read. It has to be UTF-8 text, of up to 5 MB."
      return
    }

    store.catch_up()
    var merged = copy store.catalog
    tally = spreadsheet.read_into(edit merged, text) catch refusal {
      @problem = "Nothing was imported. {refusal.message}"
      return
    }

    if merged == store.catalog { return toasts.show("That file has nothing new.") }
    pending = SpreadsheetImport {
      merged,
      summary: summary(tally, merged.depots[store.catalog.depots.size..]),
      changes: overwrites.between(store.catalog, merged),
      seen: store.catalog,
    }

    if pending.changes.is_empty() { return save_import(pending) }

    // A long question reaches the corner where the last change's toast would cover its answers.
    undo_offer.withdraw()
    @importing.ask(pending)
  }

  pub action restore_backup(files: List<File>) {
    queue if running

    @problem = none
    file = files.first() else return
    text = await Files.read_text(file)
    restored = (if text is some(it) { backup.read(it) } else { none }) else {
      @problem = "That isn't a backup of a catalog, or it has been damaged."
      return
    }

    propose(restored, "the backup")
  }

  // Starting over asks the same question as a backup does.
  pub fn propose(catalog: Catalog, name: Str) {
    @replacing.ask(Replacement { catalog, name, seen: store.catalog })
  }
}

// New depots are named, since one may only be a misspelled heading.
fn summary(tally: Tally, new_depots: [Depot]) -> Text {
  products = "Added {tally.added.with_noun("product", "products")}, and updated {tally.updated}."
  if new_depots.is_empty() { return products }
  names = new_depots.map(depot => depot.name).join(", ")
  "{products} Also added {new_depots.size.with_noun("depot", "depots")}: {names}."
}

fn save_import(take file: SpreadsheetImport) {
  SpreadsheetImport { merged, summary: message, seen, .. } = take file
  store.replace(message, "the import of a spreadsheet", merged, seen)
}

fn save_replacement(take replacement: Replacement) {
  Replacement { catalog: next, name, seen } = take replacement
  store.replace(
    "Replaced the catalog with {name}.",
    "the replacing of the catalog with {name}",
    next,
    seen,
  )
}

pub view UploadQuestions(incoming: catalog_uploads) {
  if incoming.importing.held is some(file) {
    <ImportQuestion
      catalog={file.seen}
      changes={file.changes}
      on.answer={incoming.importing.answer(value)}
    />
  }
  if incoming.replacing.held is some(replacement) {
    <Question
      title="Replace the whole catalog with {replacement.name}?"
      accept="Replace catalog"
      decline="Cancel"
      on.answer={incoming.replacing.answer(value)}
    >
      "Undo can bring this one back, but not after a reload."
    </Question>
  }
}
