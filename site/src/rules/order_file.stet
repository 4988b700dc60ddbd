// Reading a batch's lines from a CSV file of orders.
import csv
import ./batch { Addition, Line, asks_no_less, keeps_lines }
import ./catalog { Catalog }
import ./csv_file { BadCell, Refusal, Row, malformed, next_cells, remaining_rows, separator_of }
import ./diet { Mark }
import ./directory { Directory, twin_advice }
import ./entry { Entry, Field, key_of, tidy }
import ./matching { OrderPacks, max_order_packs }
import ./product { ProductId }
import ./visible { as_seen, looks_blank }

table Heading | label: Str    | is_required: Bool {
  order       | "Order"       | true
  brand       | "Brand"       | true
  title       | "Name"        | true
  size        | "Size"        | true
  packs       | "Packs"       | true
  needs       | "Needs"       | false
  substitutes | "Substitutes" | false
}

// What a single row asks for, and the line of the file that it's on.
data Request { at: Int, line: Line }

// One bad row refuses the file.
pub fn read(catalog: Catalog, text: Str) -> List<Line> {
  merged([], read_requests(catalog, [], text))
}

// Joins a file to a batch's `earlier` lines. It also gives the file's first order that's among
// them.
pub fn read_addition(catalog: Catalog, earlier: [Line], text: Str) -> (Addition, Text?) {
  claim if succeeds {
    result.0.earlier == earlier
      and result.0.lines == merged(earlier, read_requests(catalog, earlier, text))
  }

  requests = read_requests(catalog, earlier, text)
  addition = Addition(earlier, merged(earlier, requests))
  (addition, first_shared_order(earlier, requests.map(it => it.line)))
}

// An order is spelled as it is in the `earlier` lines, or else as in its first row.
fn read_requests(catalog: Catalog, earlier: [Line], text: Str) -> List<Request> {
  (headings, rows) = split(text) catch csv.ParseError(error) { fail unsplittable(error) }
  if rows.is_empty() {
    fail Refusal { message: "The file has no rows below its headings." }
  }

  directory = Directory(catalog)
  var spellings = Map<Text, Text>(), requests = List<Request>()
  for line in earlier { _ = spellings.get_or_insert(key_of(line.order), line.order) }
  for row in rows {
    var line = read_row(catalog, directory, headings, row.cells) catch bad {
      fail Refusal { message: "Line {row.line}: {bad.advice}" }
    }

    line.order = spellings.get_or_insert(key_of(line.order), line.order)
    requests.push(Request { at: row.line, line })
  }

  requests
}

fn split(text: Str) -> (List<Heading>, List<Row>) {
  // It goes by just these, so that a file without Order or Packs is still split, and told so.
  naming: List<Heading> = [:brand, :title, :size]
  var reader = csv.reader(text, separator_of(text, naming.map(it => Text(it.label))))
  headings = read_headings(next_cells(edit reader))
  rows = remaining_rows(edit reader, headings.size)
  (headings, rows)
}

// A list of needs that has lost its quotes is the likeliest way to get too many cells.
fn unsplittable(error: csv.ParseError) -> Refusal {
  if error.kind != :wrong_cell_count { return malformed(error) }
  Refusal {
    message: "Line {error.line}: It doesn't have one cell for each heading. A cell with a list in it may need quotes.",
  }
}

// A heading that isn't known is refused, since it may be a misspelled Needs.
fn read_headings(cells: [Text]) -> List<Heading> {
  var headings = List<Heading>()
  for cell in cells {
    heading = Heading.all.first_where(it => key_of(it.label) == key_of(cell)) else fail Refusal {
      message: "The heading “{cell}” isn't one of {Heading.all.map(it => it.label).join(", ")}.",
    }

    if headings.has(heading) {
      fail Refusal { message: "There are two “{heading.label}” columns." }
    }

    headings.push(heading)
  }

  if Heading.all.first_where(it => it.is_required and not headings.has(it)) is some(missing) {
    fail Refusal { message: "The file needs a column called {missing.label}." }
  }

  headings
}

fn Heading.cell(self, headings: [Heading], cells: [Text]) -> Str {
  cells[headings.find(self) else return ""]
}

fn read_row(catalog: Catalog, directory: Directory, headings: [Heading], cells: [Text]) -> Line {
  order = Heading.order.cell(headings, cells)
  if looks_blank(order) { fail BadCell { advice: "Say which order this row is in." } }

  named = Entry {
    brand: Heading.brand.cell(headings, cells),
    name: Heading.title.cell(headings, cells),
    size: Heading.size.cell(headings, cells),
  }

  Line {
    order: tidy(order),
    product: find_product(catalog, directory, named),
    packs: read_packs(Heading.packs.cell(headings, cells))
      else fail BadCell { advice: "Packs has to be a whole number from 1 to {max_order_packs}." },
    needs: read_needs(Heading.needs.cell(headings, cells)),
    takes_stand_ins: read_substitutes(Heading.substitutes.cell(headings, cells)),
  }
}

fn find_product(catalog: Catalog, directory: Directory, named: Entry) -> ProductId {
  if named.problems().first_where(it => it is :title | :brand | :size) is some(field) {
    fail BadCell { advice: field.advice }
  }

  id = directory.find(named) else fail BadCell {
    advice: "The catalog has no “{tidy(named.brand)} {tidy(named.name)}, {tidy(named.size)}”.",
  }

  if directory.has_twins(named) { fail BadCell { advice: twin_advice(catalog.products[id]) } }
  id
}

fn read_packs(cell: Str) -> OrderPacks? { OrderPacks.of(try as_seen(cell).to_int()) }

fn read_needs(cell: Str) -> List<Mark> {
  var needs = List<Mark>()
  for word in cell.replace(";", ",").split(',') {
    if looks_blank(word) { continue }
    mark = Mark.all.first_where(it => key_of(it.label) == key_of(word)) else fail BadCell {
      advice: "The need “{tidy(word)}” isn't one of {Mark.all.map(it => it.label).join(", ")}.",
    }

    needs.push(mark)
  }

  needs
}

fn read_substitutes(cell: Str) -> Bool {
  match as_seen(cell).lower_ascii() {
    "yes" | "" => true
    "no" => false
    else => fail BadCell { advice: "Substitutes has to be yes, no or blank." }
  }
}

// The `earlier` lines, with a file's rows joined to them.
fn merged(earlier: [Line], requests: [Request]) -> List<Line> {
  spec rows = requests.map(it => it.line)

  // No line or pack is lost, and each row counts once.
  claim if succeeds {
    keeps_lines(earlier, result) and adds_up(earlier, requests, result)
  }

  claim if succeeds { has_no_repeats_from(earlier.size, result) }
  claim if fails { has_too_many(earlier, requests) }

  // A need or a "no" holds for its whole order, whichever file it came in, and for no other.
  claim if succeeds {
    every line in result { has_wishes_of_its_order(earlier + rows, line) }
  }

  with_wishes(with_packs(earlier, requests), earlier + requests.map(it => it.line))
}

spec fn packs_of(line: Line, order: Text, product: ProductId) -> Int {
  if line.order == order and line.product == product { line.packs } else { 0 }
}

spec fn ordered(earlier: [Line], requests: [Request], order: Text, product: ProductId) -> Int {
  earlier.sum(it => packs_of(it, order, product))
    + requests.sum(it => packs_of(it.line, order, product))
}

spec fn adds_up(earlier: [Line], requests: [Request], lines: [Line]) -> Bool {
  every order: Text {
    every product: ProductId {
      lines.sum(it => packs_of(it, order, product)) == ordered(earlier, requests, order, product)
    }
  }
}

spec fn has_too_many(earlier: [Line], requests: [Request]) -> Bool {
  any it in requests {
    ordered(earlier, requests, it.line.order, it.line.product) > max_order_packs
  }
}

// No line from `start` on has the order and the product of one before it.
spec fn has_no_repeats_from(start: Int, lines: [Line]) -> Bool {
  every at in start..lines.size {
    every before in 0..at {
      lines[before].order != lines[at].order or lines[before].product != lines[at].product
    }
  }
}

spec fn has_wishes_of_its_order(rows: [Line], line: Line) -> Bool {
  line.takes_stand_ins == (every row in rows { row.order != line.order or row.takes_stand_ins })
    and every mark: Mark {
      line.needs.has(mark) == any row in rows { row.order == line.order and row.needs.has(mark) }
    }
}

// A row's packs go on the line with its order and product. If there's none, it's a new last line.
fn with_packs(earlier: [Line], requests: [Request]) -> List<Line> {
  claim if succeeds {
    keeps_lines(earlier, result) and adds_up(earlier, requests, result)
  }

  claim if succeeds { has_no_repeats_from(earlier.size, result) }
  claim if fails { has_too_many(earlier, requests) }

  var lines: List<Line> = earlier, places = Map<(Text, ProductId), Size>()
  for at, line in earlier {
    invariant are_places_of(earlier[..at], places)

    _ = places.get_or_insert((line.order, line.product), at)
  }

  for done, request in requests {
    invariant are_places_of(lines, places) and has_no_repeats_from(earlier.size, lines)
    invariant keeps_lines(earlier, lines) and adds_up(earlier, requests[..done], lines)

    row = request.line
    at = places.get((row.order, row.product)) else {
      places[(row.order, row.product)] = lines.size
      lines.push(row)
      continue
    }

    total = lines[at].packs + row.packs
    lines[at].packs = OrderPacks.of(total) else fail Refusal {
      message: "Line {request.at}: That makes {total} packs of one product in order “{row.order}”, and the most is {max_order_packs}.",
    }
  }

  lines
}

spec fn are_places_of(lines: [Line], places: Map<(Text, ProductId), Size>) -> Bool {
  (every line in lines { places.has((line.order, line.product)) }) and every named, at in places {
    at < lines.size and named == (lines[at].order, lines[at].product)
  }
}

// Gives each line every need and any "no" that its order has in `rows`.
fn with_wishes(lines: [Line], rows: [Line]) -> List<Line> {
  claim result.size == lines.size and every at, it in result {
    it.order == lines[at].order and it.product == lines[at].product and it.packs == lines[at].packs
  }

  claim every line in result { has_wishes_of_its_order(rows, line) }

  var needs = Set<(Text, Mark)>(), declined = Set<Text>()
  for at, row in rows {
    invariant every order: Text {
      declined.has(order) == (any it in rows[..at] { it.order == order and not it.takes_stand_ins })
        and every mark: Mark {
          needs.has((order, mark))
            == any it in rows[..at] { it.order == order and it.needs.has(mark) }
        }
    }

    spec before = needs
    for done, mark in row.needs {
      invariant every order: Text {
        every it: Mark {
          needs.has((order, it))
            == (before.has((order, it)) or (order == row.order and row.needs[..done].has(it)))
        }
      }

      needs.add((row.order, mark))
    }

    if not row.takes_stand_ins { declined.add(row.order) }
  }

  lines.map(line => Line {
    ..line,
    needs: Mark.all.filter(mark => needs.has((line.order, mark))),
    takes_stand_ins: not declined.has(line.order),
  })
}

// An earlier version may have saved one order under two spellings. Its lines all take the first,
// with the needs and any "no" of both.
pub fn with_one_spelling(saved: [Line]) -> List<Line> {
  claim asks_no_less(saved, result)

  var spellings = Map<Text, Text>()
  for line in saved { _ = spellings.get_or_insert(key_of(line.order), line.order) }
  lines = saved.map(line => Line { ..line, order: spellings[key_of(line.order)] })
  if lines == saved { lines } else { with_wishes(lines, lines) }
}

// The first order of `lines` that's also in `earlier`.
pub fn first_shared_order(earlier: [Line], lines: [Line]) -> Text? {
  orders = Set.of(earlier.map(line => key_of(line.order)))
  lines.first_where(line => orders.has(key_of(line.order)))?.order
}
