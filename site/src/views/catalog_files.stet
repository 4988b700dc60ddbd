// Moving the catalog in and out of the browser, and starting over.
import browser
import icons { Icon }
import json
import uploads
import ../rules/catalog { Catalog }
import ../rules/spreadsheet
import ../sample { sample_catalog }
import ../store
import ../unread
import ./catalog_uploads { UploadQuestions, catalog_uploads }

fn download_spreadsheet() {
  store.catch_up()
  Files.download(File([spreadsheet.write(store.catalog)], "products.csv"))
}

pub fn download_backup() {
  store.catch_up()
  Files.download(File([json.encode(store.catalog)], "catalog.json"))
}

pub view CatalogFiles() {
  live incoming = catalog_uploads()

  if not unread.texts.is_empty() { <UnreadCatalogs/> }
  <section class="card stack">
    <h2>"Spreadsheets and backups"</h2>
    <p>
      "The catalog is kept in this browser alone. A spreadsheet has the products and their stock: download one to see its columns. A row updates the product with its brand, name and size, or else adds one."
    </p>
    <div class="row">
      <button on.click={download_spreadsheet()}>
        <Icon name={icons.download}/>"Download spreadsheet"
      </button>
      <uploads.FileButton
        accept=".csv,text/csv"
        multiple={false}
        on.files={@incoming.import_spreadsheet(value)}
      >
        <Icon name={icons.upload}/>"Import spreadsheet"
      </uploads.FileButton>
    </div>
    <p>
      "A backup has everything, with the swaps, the delisted brands, the batches of orders and the settings."
    </p>
    <div class="row">
      <button on.click={download_backup()}>
        <Icon name={icons.download}/>"Download backup"
      </button>
      <uploads.FileButton
        accept=".json,application/json"
        multiple={false}
        on.files={@incoming.restore_backup(value)}
      >
        <Icon name={icons.upload}/>"Restore backup"
      </uploads.FileButton>
    </div>
    if @incoming.problem is some(message) { <p class="alert danger" role="alert">{message}</p> }
  </section>
  <section class="card stack">
    <h2>"Start over"</h2>
    <div class="row">
      <button on.click={@incoming.propose(Catalog("Main depot"), "an empty one")}>
        "Start an empty catalog"
      </button>
      <button on.click={@incoming.propose(sample_catalog(), "the sample")}>
        "Load the sample"
      </button>
    </div>
  </section>
  <UploadQuestions incoming={@incoming}/>
}

view UnreadCatalogs() {
  <section class="card stack unread">
    <h2>"A catalog that couldn't be read"</h2>
    <p>
      "It has been kept exactly as it was saved. Once it's mended, it can be restored as a backup."
    </p>
    <div class="row">
      for at, text in unread.texts key at {
        number = if at == 0 { "" } else { " {at + 1}" }
        <button on.click={Files.download(File([text], "unreadable catalog{number}.json"))}>
          <Icon name={icons.download}/>"Download unreadable catalog{number}"
        </button>
      }
    </div>
  </section>
}
