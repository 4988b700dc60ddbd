// Reading a CSV file of orders. joining.stet then joins its rows into a batch's lines.
import csv
import ./batch { Addition, Line }
import ./catalog { Catalog }
import ./csv_file { BadCell, Refusal, Row, malformed, next_cells, remaining_rows, separator_of }
import ./diet { Mark }
import ./directory { Directory, twin_advice }
import ./entry { Entry, Field }
import ./joining { Request, first_shared_order, merged, with_first_spellings }
import ./matching { OrderPacks, max_order_packs }
import ./naming { key_of, tidy }
import ./product { ProductId }
import ./visible { as_seen, looks_blank }

table Heading | label: Str    | is_required: Bool {
  order       | "Order"       | true
  brand       | "Brand"       | true
  title       | "Name"        | true
  size        | "Size"        | true
  packs       | "Packs"       | true
  needs       | "Needs"       | false
  substitutes | "Substitutes" | false
}

// One bad row refuses the file.
pub fn read(catalog: Catalog, text: Str) -> List<Line> {
  merged([], read_requests(catalog, [], text))
}

// Joins a file to a batch's `earlier` lines. It also gives the file's first order that's among
// them.
pub fn read_addition(catalog: Catalog, earlier: [Line], text: Str) -> (Addition, Text?) {
  claim if succeeds {
    result.0.earlier == earlier
      and result.0.lines == merged(earlier, read_requests(catalog, earlier, text))
  }

  requests = read_requests(catalog, earlier, text)
  addition = Addition(earlier, merged(earlier, requests))
  (addition, first_shared_order(earlier, requests.map(it => it.line)))
}

// An order is spelled as it is in the `earlier` lines, or else as in its first row.
fn read_requests(catalog: Catalog, earlier: [Line], text: Str) -> List<Request> {
  (headings, rows) = split(text) catch csv.ParseError(error) { fail unsplittable(error) }
  if rows.is_empty() {
    fail Refusal { message: "The file has no rows below its headings." }
  }

  directory = Directory(catalog)
  var lines = List<Line>()
  for row in rows {
    line = read_row(catalog, directory, headings, row.cells) catch bad {
      fail Refusal { message: "Line {row.line}: {bad.advice}" }
    }

    lines.push(line)
  }

  var requests = List<Request>()
  for at, line in take with_first_spellings(earlier, lines) {
    requests.push(Request { at: rows[at].line, line })
  }

  requests
}

fn split(text: Str) -> (List<Heading>, List<Row>) {
  // It goes by just these, so that a file without Order or Packs is still split, and told so.
  naming: List<Heading> = [:brand, :title, :size]
  var reader = csv.reader(text, separator_of(text, naming.map(it => Text(it.label))))
  headings = read_headings(next_cells(edit reader))
  rows = remaining_rows(edit reader, headings.size)
  (headings, rows)
}

// A list of needs that has lost its quotes is the likeliest way to get too many cells.
fn unsplittable(error: csv.ParseError) -> Refusal {
  if error.kind != :wrong_cell_count { return malformed(error) }
  Refusal {
    message: "Line {error.line}: It doesn't have one cell for each heading. A cell with a list in it may need quotes.",
  }
}

// A heading that isn't known is refused, since it may be a misspelled Needs.
fn read_headings(cells: [Text]) -> List<Heading> {
  var headings = List<Heading>()
  for cell in cells {
    heading = Heading.all.first_where(it => key_of(it.label) == key_of(cell)) else fail Refusal {
      message: "The heading “{cell}” isn't one of {Heading.all.map(it => it.label).join(", ")}.",
    }

    if headings.has(heading) {
      fail Refusal { message: "There are two “{heading.label}” columns." }
    }

    headings.push(heading)
  }

  if Heading.all.first_where(it => it.is_required and not headings.has(it)) is some(missing) {
    fail Refusal { message: "The file needs a column called {missing.label}." }
  }

  headings
}

fn Heading.cell(self, headings: [Heading], cells: [Text]) -> Str {
  cells[headings.find(self) else return ""]
}

fn read_row(catalog: Catalog, directory: Directory, headings: [Heading], cells: [Text]) -> Line {
  order = Heading.order.cell(headings, cells)
  if looks_blank(order) { fail BadCell { advice: "Say which order this row is in." } }

  named = Entry {
    brand: Heading.brand.cell(headings, cells),
    name: Heading.title.cell(headings, cells),
    size: Heading.size.cell(headings, cells),
  }

  Line {
    order: tidy(order),
    product: find_product(catalog, directory, named),
    packs: read_packs(Heading.packs.cell(headings, cells))
      else fail BadCell { advice: "Packs has to be a whole number from 1 to {max_order_packs}." },
    needs: read_needs(Heading.needs.cell(headings, cells)),
    takes_stand_ins: read_substitutes(Heading.substitutes.cell(headings, cells)),
  }
}

fn find_product(catalog: Catalog, directory: Directory, named: Entry) -> ProductId {
  if named.problems().first_where(it => it is :title | :brand | :size) is some(field) {
    fail BadCell { advice: field.advice }
  }

  id = directory.find(named) else fail BadCell {
    advice: "The catalog has no “{tidy(named.brand)} {tidy(named.name)}, {tidy(named.size)}”.",
  }

  if directory.has_twins(named) { fail BadCell { advice: twin_advice(catalog.products[id]) } }
  id
}

fn read_packs(cell: Str) -> OrderPacks? { OrderPacks.of(try as_seen(cell).to_int()) }

fn read_needs(cell: Str) -> List<Mark> {
  var needs = List<Mark>()
  for word in cell.replace(";", ",").split(',') {
    if looks_blank(word) { continue }
    mark = Mark.all.first_where(it => key_of(it.label) == key_of(word)) else fail BadCell {
      advice: "The need “{tidy(word)}” isn't one of {Mark.all.map(it => it.label).join(", ")}.",
    }

    needs.push(mark)
  }

  needs
}

fn read_substitutes(cell: Str) -> Bool {
  match as_seen(cell).lower_ascii() {
    "yes" | "" => true
    "no" => false
    else => fail BadCell { advice: "Substitutes has to be yes, no or blank." }
  }
}
