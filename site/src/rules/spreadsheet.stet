// Products and their stock as a CSV file, with a row for each product.
import csv
import ./catalog { Catalog, DepotId }
import ./columns { BadCell, Column, product_columns }
import ./directory { Directory }
import ./entry { Entry, key_of }
import ./matching { Stock, max_stock, read_stock }
import ./product { Product, ProductId }
import ./sheet { Refusal, Sheet }

pub data Tally { added: Int = 0, updated: Int = 0 }

pub fn write(catalog: Catalog) -> Text {
  columns = product_columns().filter(column => is_used(catalog, column))
  stock_columns = catalog.depots.map(depot => Column.stock(depot.name))

  var out = csv.Writer.for_people(',')
  out.write_row((columns + stock_columns).map(column => column.heading()))
  for id, product in catalog.products {
    entry = Entry.of(product)
    stock = catalog.depots.map(depot => "{depot.stock_of(id)}")
    out.write_row(columns.map(column => column.cell(entry)) + stock)
  }

  // Without this mark, Excel gets the accents wrong.
  "\u{feff}{out.take_text()}"
}

fn is_used(catalog: Catalog, column: Column) -> Bool {
  :local_name(language) = column else return true
  catalog.products.any((_, product) => product.local_names.has(language))
}

// Adds the file's products to the catalog. A row with the brand, name and size of a product that's
// already there updates it, in just the columns that the file has. One bad row refuses the file.
pub fn read_into(edit catalog: Catalog, text: Str) -> Tally {
  claim if fails { identical(catalog, old catalog) }

  sheet = Sheet.read(text)
  var merge = Merge { catalog, directory: Directory(catalog) }
  for row in sheet.rows {
    merge.add_row(sheet.columns, row.cells) catch BadCell(bad) {
      fail Refusal { message: "Line {row.line}: {bad.advice}" }
    }
  }

  catalog = merge.catalog
  merge.tally
}

type Merge {
  catalog: Catalog,
  directory: Directory,
  tally: Tally = Tally {},
  seen: Set<ProductId> = Set(),
}

fn Merge.add_row(edit self, columns: [Column], cells: [Text]) {
  given = filled(Entry {}, columns, cells)
  id = if @directory.find(given) is some(known) {
    @update(known, filled(Entry.of(@catalog.products[known]), columns, cells))
  } else {
    @add(given)
  }

  if not @seen.add(id) {
    fail BadCell { advice: "This product is in the file twice." }
  }

  for at, column in columns {
    if column is :stock(depot) and not cells[at].is_blank() {
      (depot_id, packs) = (@depot_called(depot), checked_stock(cells[at]))
      @catalog.set_stock(depot_id, id, packs) catch _ { panic("both exist") }
    }
  }
}

fn Merge.add(edit self, entry: Entry) -> ProductId {
  product = @directory.respelled(checked(entry))
  id = @catalog.add_product(product)
  @directory.add(Product { ..product, id })
  @tally.added += 1
  id
}

fn Merge.update(edit self, id: ProductId, entry: Entry) -> ProductId {
  product = @directory.respelled(Product { ..checked(entry), id })
  @catalog.replace_product(product) catch _ { panic("the directory is of this catalog") }
  @directory.add(product)
  @tally.updated += 1
  id
}

fn Merge.depot_called(edit self, name: Str) -> DepotId {
  @catalog.depots.first_where(depot => key_of(depot.name) == key_of(name))?.id
    else @catalog.add_depot(name)
}

fn filled(take entry: Entry, columns: [Column], cells: [Text]) -> Entry {
  for at, column in columns { column.fill(edit entry, cells[at]) }
  entry
}

fn checked(entry: Entry) -> Product {
  entry.to_product() else fail BadCell { advice: entry.problems()[0].advice }
}

fn checked_stock(cell: Str) -> Stock {
  read_stock(cell)
    else fail BadCell { advice: "Stock has to be a whole number of packs, up to {max_stock}." }
}
