// Products and their stock as a CSV file, with a row for each product.
import csv
import ./catalog { Catalog, DepotId, NoIdsLeft }
import ./columns { Column, product_columns }
import ./csv_file { BadCell, Refusal, for_excel }
import ./diet { Diet, Mark }
import ./directory { Directory, Identity, identity, twin_advice }
import ./entry { Entry }
import ./matching { Stock, max_stock, read_stock }
import ./measure { PackSize }
import ./naming { key_of }
import ./product { Product, ProductId }
import ./sheet { Sheet, has_identity, means_one_at_most }

pub data Tally { added: Int = 0, updated: Int = 0 }

pub fn write(catalog: Catalog) -> Text {
  columns = product_columns().filter(column => is_used(catalog, column))
  stock_columns = catalog.depots.map(depot => Column.stock(depot.name))

  var out = csv.Writer.for_people(',')
  out.write_row((columns + stock_columns).map(column => column.heading()))
  for id, product in catalog.products {
    entry = Entry.of(product)
    stock = catalog.depots.map(depot => "{depot.stock_of(id)}")
    out.write_row(columns.map(column => column.cell(entry)) + stock)
  }

  for_excel(out.take_text())
}

fn is_used(catalog: Catalog, column: Column) -> Bool {
  :local_name(language) = column else return true
  catalog.products.any((_, product) => product.local_names.has(language))
}

spec fn cell_under(column: Column, columns: [Column], cells: [Text]) -> Str {
  at = columns.find_last_where(it => it == column) else return ""
  cells.get(at) else ""
}

spec fn identity_in(columns: [Column], cells: [Text]) -> Identity? {
  (brand, name) = (cell_under(:brand, columns, cells), cell_under(:title, columns, cells))
  identity(brand, name, PackSize.read(cell_under(:size, columns, cells)))
}

// Whether a row has this product's name, brand and size.
spec fn names(columns: [Column], cells: [Text], product: Product) -> Bool {
  identity_in(columns, cells) is some(named)
    and identity(product.brand, product.name, product.size) == named
}

spec fn names_one_at_most(columns: [Column], cells: [Text], catalog: Catalog) -> Bool {
  every id, product in catalog.products {
    every other_id, other in catalog.products {
      if names(columns, cells, product) and names(columns, cells, other) { id == other_id }
    }
  }
}

// The swaps, the delisted brands, the batches and the settings, which a spreadsheet has no way to
// say.
spec fn keeps_decisions(before: Catalog, after: Catalog) -> Bool {
  identical(after.swaps, before.swaps)
    and identical(after.delisted_brands, before.delisted_brands)
    and identical(after.batches, before.batches)
    and after.settings == before.settings
}

spec fn loses_nothing(before: Catalog, after: Catalog) -> Bool {
  (every id, _ in before.products { after.products.has(id) })
    and after.depots.size >= before.depots.size
    and every at, depot in before.depots {
      after.depots[at].id == depot.id and after.depots[at].name == depot.name
    }
}

spec fn keeps_product(before: Catalog, after: Catalog, id: ProductId) -> Bool {
  identical(after.products.get(id), before.products.get(id)) and every at, depot in before.depots {
    after.depots.get(at)?.stock.get(id) == depot.stock.get(id)
  }
}

// A mark that has no column stays as it was, and is unknown for a product that's new.
spec fn keeps_marks_with_no_column(before: Catalog, after: Catalog, columns: [Column]) -> Bool {
  every id, product in after.products {
    every mark: Mark {
      columns.has(:mark(mark))
        or product.diet.marks.get(mark) == before.products.get(id)?.diet.marks.get(mark)
    }
  }
}

// Whether a row says in so many words that stand-ins needn't carry this mark.
spec fn withdraws(mark: Mark, columns: [Column], cells: [Text]) -> Bool {
  any at, column in columns {
    column == :mark(mark) and cells[at].trim().lower_ascii() is "optional" | "no" | "unknown"
  }
}

spec fn keeps_required(before: Diet, after: Diet, columns: [Column], cells: [Text]) -> Bool {
  every mark: Mark {
    if before.requires(mark) { after.requires(mark) or withdraws(mark, columns, cells) }
  }
}

// Adds the file's products to the catalog. A row with the brand, name and size of a product that's
// already there updates it, in just the columns that the file has. One bad row refuses the file.
pub fn read_into(edit catalog: Catalog, text: Str) -> Tally {
  spec depots = (old catalog).depots

  claim if fails { identical(catalog, old catalog) }
  claim keeps_decisions(old catalog, catalog) and loses_nothing(old catalog, catalog)
  claim if Sheet.read(text, depots) returns sheet {
    keeps_marks_with_no_column(old catalog, catalog, sheet.columns)
  }

  // A product that no row names is left as it was, and so is its stock.
  claim if Sheet.read(text, depots) returns sheet {
    every id, product in (old catalog).products {
      keeps_product(old catalog, catalog, id)
        or any row in sheet.rows { names(sheet.columns, row.cells, product) }
    }
  }

  // It never guesses between twins: no row could mean two products, and no heading two depots.
  claim if succeeds {
    Sheet.read(text, depots) returns sheet
      and (every row in sheet.rows { names_one_at_most(sheet.columns, row.cells, old catalog) })
      and every column in sheet.columns { means_one_at_most(column, depots) }
  }

  // A required mark stays required, unless the product's row withdraws it.
  claim if Sheet.read(text, depots) returns sheet {
    every id, product in (old catalog).products {
      every mark: Mark {
        if product.diet.requires(mark) and not catalog.products[id].diet.requires(mark) {
          any row in sheet.rows {
            names(sheet.columns, row.cells, product) and withdraws(mark, sheet.columns, row.cells)
          }
        }
      }
    }
  }

  sheet = Sheet.read(text, catalog.depots)
  prove has_identity(sheet.columns)
  prove every row in sheet.rows { row.cells.size == sheet.columns.size }

  var merge = Merge { catalog, directory: Directory(catalog) }
  spec twins = merge.directory.twins
  for at, row in sheet.rows {
    invariant every named in twins { merge.directory.twins.has(named) }
    invariant every it in sheet.rows[..at] {
      if identity_in(sheet.columns, it.cells) is some(named) { not twins.has(named) }
    }

    invariant merge.directory.is_true_of(merge.catalog, merge.seen)
    invariant keeps_decisions(catalog, merge.catalog) and loses_nothing(catalog, merge.catalog)
    invariant keeps_marks_with_no_column(catalog, merge.catalog, sheet.columns)
    invariant every id, product in catalog.products {
      if merge.seen.has(id) {
        any it in sheet.rows { names(sheet.columns, it.cells, product) }
      } else {
        keeps_product(catalog, merge.catalog, id)
      }
    }

    invariant every id, product in catalog.products {
      every mark: Mark {
        if product.diet.requires(mark) and not merge.catalog.products[id].diet.requires(mark) {
          any it in sheet.rows {
            names(sheet.columns, it.cells, product) and withdraws(mark, sheet.columns, it.cells)
          }
        }
      }
    }

    merge.add_row(sheet.columns, row.cells) catch problem {
      advice = match problem {
        BadCell(bad) => bad.advice
        NoIdsLeft(full) => full.advice()
      }

      fail Refusal { message: "Line {row.line}: {advice}" }
    }
  }

  catalog = merge.catalog
  merge.tally
}

type Merge {
  catalog: Catalog,
  directory: Directory,
  tally: Tally = Tally {},
  seen: Set<ProductId> = Set(),
}

fn Merge.add_row(edit self, columns: [Column], cells: [Text]) {
  proved require has_identity(columns) and cells.size == columns.size
  proved require @directory.is_true_of(@catalog, @seen)
  claim if succeeds { @directory.is_true_of(@catalog, @seen) }
  claim if succeeds {
    keeps_decisions(old @catalog, @catalog) and loses_nothing(old @catalog, @catalog)
  }

  claim if succeeds {
    every named in (old @directory).twins {
      @directory.twins.has(named) and identity_in(columns, cells) != named
    }
  }

  claim if succeeds { keeps_marks_with_no_column(old @catalog, @catalog, columns) }
  claim if succeeds {
    every id in old @seen { @seen.has(id) }
  }

  claim if succeeds {
    every id, product in (old @catalog).products {
      if @seen.has(id) and not (old @seen).has(id) {
        names(columns, cells, product)
          and keeps_required(product.diet, @catalog.products[id].diet, columns, cells)
      } else {
        keeps_product(old @catalog, @catalog, id)
      }
    }
  }

  given = filled(Entry {}, columns, cells)
  id = if @directory.find(given) is some(known) {
    if @directory.has_twins(given) {
      fail BadCell { advice: twin_advice(@catalog.products[known]) }
    }

    prove @seen.has(known) or names(columns, cells, @catalog.products[known])
    @update(known, filled(Entry.of(@catalog.products[known]), columns, cells))
  } else {
    @add(given)
  }

  if not @seen.add(id) {
    fail BadCell { advice: "This product is in the file twice." }
  }

  prove @directory.is_true_of(@catalog, @seen)
  @take_stock(id, columns, cells)
}

fn Merge.take_stock(edit self, id: ProductId, columns: [Column], cells: [Text]) {
  claim identical(self, Merge { ..old self, catalog: @catalog })
  claim identical(@catalog.products, old @catalog.products)
  claim keeps_decisions(old @catalog, @catalog) and loses_nothing(old @catalog, @catalog)
  claim every other: ProductId { other == id or keeps_product(old @catalog, @catalog, other) }

  for at, column in columns {
    if column is :stock(depot) and not cells[at].is_blank() {
      (depot_id, packs) = (@depot_called(depot), checked_stock(cells[at]))
      @catalog.set_stock(depot_id, id, packs) catch _ { panic("both exist") }
    }
  }
}

// The entry has been saved under `id`, with its marks, and no other product has been touched.
spec fn saved(before: Merge, after: Merge, id: ProductId, entry: Entry) -> Bool {
  (was, now) = (before.catalog, after.catalog)
  identical(now.products.get(id)?.diet, some(entry.diet))
    and (every other: ProductId {
      other == id or identical(now.products.get(other), was.products.get(other))
    })
    and identical(now.depots, was.depots)
    and keeps_decisions(was, now)
    and identical(after.seen, before.seen)
    and after.directory.only_refiles(id, before.directory)
}

fn Merge.add(edit self, entry: Entry) -> ProductId {
  claim if succeeds {
    not (old @catalog).products.has(result) and saved(old self, self, result, entry)
  }

  product = @directory.respelled(checked(entry))
  id = @catalog.add_product(product)
  @directory.add(Product { ..product, id })
  @tally.added += 1
  id
}

fn Merge.update(edit self, id: ProductId, entry: Entry) -> ProductId {
  claim if succeeds { result == id and saved(old self, self, id, entry) }

  product = @directory.respelled(Product { ..checked(entry), id })
  @catalog.replace_product(product) catch _ { panic("the directory is of this catalog") }
  @directory.add(product)
  @tally.updated += 1
  id
}

fn Merge.depot_called(edit self, name: Str) -> DepotId {
  @catalog.depots.first_where(depot => key_of(depot.name) == key_of(name))?.id
    else @catalog.add_depot(name)
}

fn filled(take entry: Entry, columns: [Column], cells: [Text]) -> Entry {
  proved require has_identity(columns) and cells.size == columns.size
  claim if succeeds {
    result.name == cell_under(:title, columns, cells)
      and result.brand == cell_under(:brand, columns, cells)
      and result.size == cell_under(:size, columns, cells)
  }

  claim if succeeds {
    every mark: Mark {
      columns.has(:mark(mark)) or result.diet.marks.get(mark) == (old entry).diet.marks.get(mark)
    }
  }

  claim if succeeds {
    keeps_required((old entry).diet, result.diet, columns, cells)
  }

  for at, column in columns {
    spec done = columns[..at]

    invariant keeps_required((old entry).diet, entry.diet, columns, cells)
    invariant if done.has(:title) { entry.name == cell_under(:title, done, cells) }
    invariant if done.has(:brand) { entry.brand == cell_under(:brand, done, cells) }
    invariant if done.has(:size) { entry.size == cell_under(:size, done, cells) }

    column.fill(edit entry, cells[at])
  }

  entry
}

fn checked(entry: Entry) -> Product {
  entry.to_product() else fail BadCell { advice: entry.problems()[0].advice }
}

fn checked_stock(cell: Str) -> Stock {
  read_stock(cell)
    else fail BadCell { advice: "Stock has to be a whole number of packs, up to {max_stock}." }
}
