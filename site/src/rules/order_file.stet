// Reading a batch's lines from a CSV file of orders.
import csv
import ./batch { Line }
import ./catalog { Catalog }
import ./columns { BadCell, twin_row }
import ./diet { Mark }
import ./directory { Directory }
import ./entry { Entry, Field, key_of, tidy }
import ./matching { OrderPacks, max_order_packs }
import ./product { ProductId }
import ./sheet { Refusal, Row, malformed, next_cells, remaining_rows, separator_of }
import ./visible { as_seen, looks_blank }

table Heading | label: Str    | is_required: Bool {
  order       | "Order"       | true
  brand       | "Brand"       | true
  title       | "Name"        | true
  size        | "Size"        | true
  packs       | "Packs"       | true
  needs       | "Needs"       | false
  substitutes | "Substitutes" | false
}

// What a single row asks for, and the line of the file that it's on.
data Request { at: Int, line: Line }

// One bad row refuses the file.
pub fn read(catalog: Catalog, text: Str) -> List<Line> {
  (headings, rows) = split(text) catch csv.ParseError(error) { fail unsplittable(error) }
  if rows.is_empty() {
    fail Refusal { message: "The file has no rows below its headings." }
  }

  directory = Directory(catalog)
  var spellings = Map<Text, Text>(), requests = List<Request>()
  for row in rows {
    var line = read_row(catalog, directory, headings, row.cells) catch bad {
      fail Refusal { message: "Line {row.line}: {bad.advice}" }
    }

    line.order = spellings.get_or_insert(key_of(line.order), line.order)
    requests.push(Request { at: row.line, line })
  }

  merged(requests)
}

fn split(text: Str) -> (List<Heading>, List<Row>) {
  var reader = csv.reader(text, separator_of(text))
  headings = read_headings(next_cells(edit reader))
  rows = remaining_rows(edit reader, headings.size)
  (headings, rows)
}

// A list of needs that has lost its quotes is the likeliest way to get too many cells.
fn unsplittable(error: csv.ParseError) -> Refusal {
  if error.kind != :wrong_cell_count { return malformed(error) }
  Refusal {
    message: "Line {error.line}: It doesn't have one cell for each heading. A cell with a list in it may need quotes.",
  }
}

// A heading that isn't known is refused, since it may be a misspelled Needs.
fn read_headings(cells: [Text]) -> List<Heading> {
  var headings = List<Heading>()
  for cell in cells {
    heading = Heading.all.first_where(it => key_of(it.label) == key_of(cell)) else fail Refusal {
      message: "The heading “{cell}” isn't one of {Heading.all.map(it => it.label).join(", ")}.",
    }

    if headings.has(heading) {
      fail Refusal { message: "There are two “{heading.label}” columns." }
    }

    headings.push(heading)
  }

  if Heading.all.first_where(it => it.is_required and not headings.has(it)) is some(missing) {
    fail Refusal { message: "The file needs a column called {missing.label}." }
  }

  headings
}

fn Heading.cell(self, headings: [Heading], cells: [Text]) -> Str {
  cells[headings.find(self) else return ""]
}

fn read_row(catalog: Catalog, directory: Directory, headings: [Heading], cells: [Text]) -> Line {
  order = Heading.order.cell(headings, cells)
  if looks_blank(order) { fail BadCell { advice: "Say which order this row is in." } }

  named = Entry {
    brand: Heading.brand.cell(headings, cells),
    name: Heading.title.cell(headings, cells),
    size: Heading.size.cell(headings, cells),
  }

  Line {
    order: tidy(order),
    product: find_product(catalog, directory, named),
    packs: read_packs(Heading.packs.cell(headings, cells))
      else fail BadCell { advice: "Packs has to be a whole number from 1 to {max_order_packs}." },
    needs: read_needs(Heading.needs.cell(headings, cells)),
    takes_stand_ins: read_substitutes(Heading.substitutes.cell(headings, cells)),
  }
}

fn find_product(catalog: Catalog, directory: Directory, named: Entry) -> ProductId {
  if named.problems().first_where(it => it is :title | :brand | :size) is some(field) {
    fail BadCell { advice: field.advice }
  }

  id = directory.find(named) else fail BadCell {
    advice: "The catalog has no “{tidy(named.brand)} {tidy(named.name)}, {tidy(named.size)}”.",
  }

  if directory.has_twins(named) { fail twin_row(catalog.products[id]) }
  id
}

fn read_packs(cell: Str) -> OrderPacks? { OrderPacks.of(try as_seen(cell).to_int()) }

fn read_needs(cell: Str) -> List<Mark> {
  var needs = List<Mark>()
  for word in cell.replace(";", ",").split(',') {
    if looks_blank(word) { continue }
    mark = Mark.all.first_where(it => key_of(it.label) == key_of(word)) else fail BadCell {
      advice: "The need “{tidy(word)}” isn't one of {Mark.all.map(it => it.label).join(", ")}.",
    }

    needs.push(mark)
  }

  needs
}

fn read_substitutes(cell: Str) -> Bool {
  match as_seen(cell).lower_ascii() {
    "yes" | "" => true
    "no" => false
    else => fail BadCell { advice: "Substitutes has to be yes, no or blank." }
  }
}

// Rows with the same order and product become one line, at the first one's place. A need or a "no"
// on any row holds for its whole order.
fn merged(requests: [Request]) -> List<Line> {
  claim if succeeds {
    every request in requests {
      every line in result {
        if line.order == request.line.order {
          (every mark in request.line.needs { line.needs.has(mark) })
            and (request.line.takes_stand_ins or not line.takes_stand_ins)
        }
      }
    }
  }

  var needs = Set<(Text, Mark)>(), declined = Set<Text>()
  var totals = Map<(Text, ProductId), OrderPacks>()
  for at, request in requests {
    invariant every it in requests[..at] {
      (every mark in it.line.needs { needs.has((it.line.order, mark)) })
        and (it.line.takes_stand_ins or declined.has(it.line.order))
    }

    row = request.line
    for mark in row.needs { needs.add((row.order, mark)) }
    if not row.takes_stand_ins { declined.add(row.order) }

    total = (totals.get((row.order, row.product)) else 0) + row.packs
    totals[(row.order, row.product)] = OrderPacks.of(total) else fail Refusal {
      message: "Line {request.at}: That makes {total} packs of one product in order “{row.order}”, and the most is {max_order_packs}.",
    }
  }

  totals.map(((order, product), packs) => Line {
    order,
    product,
    packs,
    needs: Mark.all.filter(mark => needs.has((order, mark))),
    takes_stand_ins: not declined.has(order),
  })
}

// The first order of `lines` that's also in `earlier`.
pub fn first_shared_order(earlier: [Line], lines: [Line]) -> Text? {
  orders = Set.of(earlier.map(line => key_of(line.order)))
  lines.first_where(line => orders.has(key_of(line.order)))?.order
}
