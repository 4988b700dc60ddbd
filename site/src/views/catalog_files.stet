// Moving the catalog in and out of the browser, and starting over.
import browser
import icons { Icon }
import json
import uploads
import widgets/toasts
import ../rules/backup
import ../rules/catalog { Catalog, Depot }
import ../rules/overwrites { Overwrites }
import ../rules/spreadsheet { Tally }
import ../sample { sample_catalog }
import ../store
import ../undo_offer
import ../unread
import ./import_question { ImportQuestion }
import ./question { Question }

// A browser has room for about this much. A backup has no limit, since it may be the only copy of a
// catalog that outgrew the browser.
const max_spreadsheet_bytes = 5_000_000

// A catalog that will take the place of this one, if the person agrees.
data Proposal { catalog: Catalog, name: Text, seen: Catalog }

// The catalog that a spreadsheet would make of the one that was `seen`.
data Import { merged: Catalog, summary: Text, changes: Overwrites, seen: Catalog }

fn save(take file: Import) {
  Import { merged, summary: message, seen, .. } = take file
  store.replace(message, "the import of a spreadsheet", merged, seen)
}

fn download_spreadsheet() {
  store.catch_up()
  Files.download(File([spreadsheet.write(store.catalog)], "products.csv"))
}

pub fn download_backup() {
  store.catch_up()
  Files.download(File([json.encode(store.catalog)], "catalog.json"))
}

// New depots are named, since one may only be a misspelled heading.
fn summary(tally: Tally, new_depots: [Depot]) -> Text {
  products = "Added {tally.added.with_noun("product", "products")}, and updated {tally.updated}."
  if new_depots.is_empty() { return products }
  names = new_depots.map(depot => depot.name).join(", ")
  "{products} Also added {new_depots.size.with_noun("depot", "depots")}: {names}."
}

pub view CatalogFiles() {
  var proposal: Proposal? = none
  var asking: Import? = none
  var problem: Text? = none

  action import_products(files: List<File>) {
    queue if running

    @problem = none
    file = files.first() else return
    is_small = Files.size(file) <= max_spreadsheet_bytes
    text = (if is_small { await Files.read_text(file) } else { none }) else {
      @problem = "That couldn't be read. It has to be UTF-8 text, of up to 5 MB."
      return
    }

    store.catch_up()
    var merged = copy store.catalog
    tally = spreadsheet.read_into(edit merged, text) catch refusal {
      @problem = "Nothing was imported. {refusal.message}"
      return
    }

    if merged == store.catalog { return toasts.show("That file has nothing new.") }
    pending = Import {
      merged,
      summary: summary(tally, merged.depots[store.catalog.depots.size..]),
      changes: overwrites.between(store.catalog, merged),
      seen: store.catalog,
    }

    if pending.changes.is_empty() { return save(pending) }

    // A long question reaches the corner where the last change's toast would cover its answers.
    undo_offer.withdraw()
    @asking = pending
  }

  fn answer_to_import(is_sure: Bool) {
    file = @asking.take() else return
    if is_sure { save(file) }
  }

  action restore(files: List<File>) {
    queue if running

    @problem = none
    file = files.first() else return
    text = await Files.read_text(file)
    restored = (if text is some(it) { backup.read(it) } else { none }) else {
      @problem = "That isn't a backup of a catalog, or it has been damaged."
      return
    }

    propose(restored, "the backup")
  }

  fn propose(catalog: Catalog, name: Str) {
    @proposal = Proposal { catalog, name, seen: store.catalog }
  }

  fn answer(is_sure: Bool) {
    proposed = @proposal.take() else return
    if is_sure {
      store.replace(
        "Replaced the catalog with {proposed.name}.",
        "the replacing of the catalog with {proposed.name}",
        proposed.catalog,
        proposed.seen,
      )
    }
  }

  if not unread.texts.is_empty() { <UnreadCatalogs/> }
  <section class="card stack">
    <h2>"Spreadsheets and backups"</h2>
    <p>
      "The catalog is kept in this browser alone. A spreadsheet has the products and their stock: download one to see its columns. A row updates the product with its brand, name and size, or else adds one."
    </p>
    <div class="row">
      <button on.click={download_spreadsheet()}>
        <Icon name={icons.download}/>"Download spreadsheet"
      </button>
      <uploads.FileButton accept=".csv,text/csv" multiple={false} on.files={import_products(value)}>
        <Icon name={icons.upload}/>"Import spreadsheet"
      </uploads.FileButton>
    </div>
    <p>
      "A backup has everything, with the swaps, the delisted brands, the batches of orders and the settings."
    </p>
    <div class="row">
      <button on.click={download_backup()}>
        <Icon name={icons.download}/>"Download backup"
      </button>
      <uploads.FileButton
        accept=".json,application/json"
        multiple={false}
        on.files={restore(value)}
      >
        <Icon name={icons.upload}/>"Restore backup"
      </uploads.FileButton>
    </div>
    if @problem is some(message) { <p class="alert danger" role="alert">{message}</p> }
  </section>
  <section class="card stack">
    <h2>"Start over"</h2>
    <div class="row">
      <button on.click={propose(Catalog("Main depot"), "an empty one")}>
        "Start an empty catalog"
      </button>
      <button on.click={propose(sample_catalog(), "the sample")}>"Load the sample"</button>
    </div>
  </section>
  if @asking is some(file) {
    <ImportQuestion catalog={file.seen} changes={file.changes} on.answer={answer_to_import(value)}/>
  }
  if @proposal is some(proposed) {
    <Question
      title="Replace the whole catalog with {proposed.name}?"
      accept="Replace catalog"
      decline="Cancel"
      on.answer={answer(value)}
    >
      "Undo can bring this one back, but not after a reload."
    </Question>
  }
}

view UnreadCatalogs() {
  <section class="card stack unread">
    <h2>"A catalog that couldn't be read"</h2>
    <p>
      "It has been kept exactly as it was saved. Once it's mended, it can be restored as a backup."
    </p>
    <div class="row">
      for at, text in unread.texts key at {
        number = if at == 0 { "" } else { " {at + 1}" }
        <button on.click={Files.download(File([text], "unreadable catalog{number}.json"))}>
          <Icon name={icons.download}/>"Download unreadable catalog{number}"
        </button>
      }
    </div>
  </section>
}
