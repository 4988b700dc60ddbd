// Joining rows into a batch's lines: one spelling for each order, one line for each of its
// products, and its wishes on every line. An order's wishes are its needs, and any "no" to
// stand-ins.
import ./batch { Line, asks_no_less, keeps_lines }
import ./csv_file { Refusal }
import ./diet { Mark }
import ./matching { OrderPacks, max_order_packs }
import ./naming { key_of }
import ./product { ProductId }

// What a single row asks for, and the line of the file that it's on.
pub data Request { at: Int, line: Line }

// Spells each line's order as it is in the `earlier` lines, or else as in its own first line.
pub fn with_first_spellings(earlier: [Line], lines: [Line]) -> List<Line> {
  claim result.size == lines.size
    and every at, it in result { it == Line { ..lines[at], order: it.order } }

  var spellings = Map<Text, Text>(), respelled = List<Line>()
  for line in earlier { _ = spellings.get_or_insert(key_of(line.order), line.order) }
  for line in lines {
    respelled.push(Line { ..line, order: spellings.get_or_insert(key_of(line.order), line.order) })
  }

  respelled
}

// The `earlier` lines, with a file's rows joined to them.
pub fn merged(earlier: [Line], requests: [Request]) -> List<Line> {
  spec rows = requests.map(it => it.line)

  // No line or pack is lost, and each row counts once.
  claim if succeeds {
    keeps_lines(earlier, result) and adds_up(earlier, requests, result)
  }

  claim if succeeds { has_no_repeats_from(earlier.size, result) }
  claim if fails { has_too_many(earlier, requests) }

  // A need or a "no" holds for its whole order, whichever file it came in, and for no other.
  claim if succeeds {
    every line in result { has_wishes_of_its_order(earlier + rows, line) }
  }

  with_wishes(with_packs(earlier, requests), earlier + requests.map(it => it.line))
}

spec fn packs_of(line: Line, order: Text, product: ProductId) -> Int {
  if line.order == order and line.product == product { line.packs } else { 0 }
}

spec fn ordered(earlier: [Line], requests: [Request], order: Text, product: ProductId) -> Int {
  earlier.sum(it => packs_of(it, order, product))
    + requests.sum(it => packs_of(it.line, order, product))
}

spec fn adds_up(earlier: [Line], requests: [Request], lines: [Line]) -> Bool {
  every order: Text {
    every product: ProductId {
      lines.sum(it => packs_of(it, order, product)) == ordered(earlier, requests, order, product)
    }
  }
}

spec fn has_too_many(earlier: [Line], requests: [Request]) -> Bool {
  any it in requests {
    ordered(earlier, requests, it.line.order, it.line.product) > max_order_packs
  }
}

// No line from `start` on has the order and the product of one before it.
spec fn has_no_repeats_from(start: Int, lines: [Line]) -> Bool {
  every at in start..lines.size {
    every before in 0..at {
      lines[before].order != lines[at].order or lines[before].product != lines[at].product
    }
  }
}

spec fn has_wishes_of_its_order(rows: [Line], line: Line) -> Bool {
  line.takes_stand_ins == (every row in rows { row.order != line.order or row.takes_stand_ins })
    and every mark: Mark {
      line.needs.has(mark) == any row in rows { row.order == line.order and row.needs.has(mark) }
    }
}

// A row's packs go on the line with its order and product. If there's none, it's a new last line.
fn with_packs(earlier: [Line], requests: [Request]) -> List<Line> {
  claim if succeeds {
    keeps_lines(earlier, result) and adds_up(earlier, requests, result)
  }

  claim if succeeds { has_no_repeats_from(earlier.size, result) }
  claim if fails { has_too_many(earlier, requests) }

  var lines: List<Line> = earlier, places = Map<(Text, ProductId), Size>()
  for at, line in earlier {
    invariant are_places_of(earlier[..at], places)

    _ = places.get_or_insert((line.order, line.product), at)
  }

  for done, request in requests {
    invariant are_places_of(lines, places) and has_no_repeats_from(earlier.size, lines)
    invariant keeps_lines(earlier, lines) and adds_up(earlier, requests[..done], lines)

    row = request.line
    at = places.get((row.order, row.product)) else {
      places[(row.order, row.product)] = lines.size
      lines.push(row)
      continue
    }

    total = lines[at].packs + row.packs
    lines[at].packs = OrderPacks.of(total) else fail Refusal {
      message: "Line {request.at}: That makes {total} packs of one product in order “{row.order}”, and the most is {max_order_packs}.",
    }
  }

  lines
}

spec fn are_places_of(lines: [Line], places: Map<(Text, ProductId), Size>) -> Bool {
  (every line in lines { places.has((line.order, line.product)) }) and every named, at in places {
    at < lines.size and named == (lines[at].order, lines[at].product)
  }
}

// Gives each line every need and any "no" that its order has in `rows`.
fn with_wishes(lines: [Line], rows: [Line]) -> List<Line> {
  claim result.size == lines.size and every at, it in result {
    it.order == lines[at].order and it.product == lines[at].product and it.packs == lines[at].packs
  }

  claim every line in result { has_wishes_of_its_order(rows, line) }

  var needs = Set<(Text, Mark)>(), declined = Set<Text>()
  for at, row in rows {
    invariant every order: Text {
      declined.has(order) == (any it in rows[..at] { it.order == order and not it.takes_stand_ins })
        and every mark: Mark {
          needs.has((order, mark))
            == any it in rows[..at] { it.order == order and it.needs.has(mark) }
        }
    }

    spec before = needs
    for done, mark in row.needs {
      invariant every order: Text {
        every it: Mark {
          needs.has((order, it))
            == (before.has((order, it)) or (order == row.order and row.needs[..done].has(it)))
        }
      }

      needs.add((row.order, mark))
    }

    if not row.takes_stand_ins { declined.add(row.order) }
  }

  lines.map(line => Line {
    ..line,
    needs: Mark.all.filter(mark => needs.has((line.order, mark))),
    takes_stand_ins: not declined.has(line.order),
  })
}

// An earlier version may have saved one order under two spellings. Its lines all take the first,
// with the needs and any "no" of both.
pub fn with_one_spelling(saved: [Line]) -> List<Line> {
  claim asks_no_less(saved, result)

  lines = with_first_spellings([], saved)
  if lines == saved { lines } else { with_wishes(lines, lines) }
}

// The first order of `lines` that's also in `earlier`.
pub fn first_shared_order(earlier: [Line], lines: [Line]) -> Text? {
  orders = Set.of(earlier.map(line => key_of(line.order)))
  lines.first_where(line => orders.has(key_of(line.order)))?.order
}
