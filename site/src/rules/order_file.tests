import ./fixtures { flour, stocked }
import ./product { Product }

const top = "Order,Brand,Name,Size,Packs,Needs,Substitutes\n"

fn flours() -> Catalog { stocked([flour(2), flour(3, grams: 500), flour(4)]) }

fn refusal_of(text: Str, catalog: Catalog = flours()) -> Text {
  _ = read(catalog, text) catch refusal { return refusal.message }
  "accepted"
}

test "names and sizes are read as in the catalog's spreadsheet, whatever the separator" {
  separator = each(",", ";", "\t")
  text = "\u{feff}PACKS, size ,Name,brand,Order\r\n\r\n 2 ,0.5 KG,FLOUR  3,mill\u{200b}, A 1 \r\n,,,,\r\n"
  expect read(flours(), text.replace(",", separator))
    == [Line { order: "A 1", product: ProductId(3), packs: 2 }]
}

test "needs are between commas or semicolons, and Substitutes is yes, no or blank" {
  (cell, takes_stand_ins) = each(("", true), ("Yes", true), (" NO ", false))
  lines = read(flours(), "{top}A,Mill,Flour 2,1 kg,1,\"organic,vegan; Nut–free;;VEGAN\",{cell}")
  expect lines.map(it => it.needs) == [[:vegan, :nut_free, :organic]]
  expect lines[0].takes_stand_ins == takes_stand_ins
}

test "a bad row refuses the file, saying where and why" {
  size_advice = "Give a size such as 500 g, 1.5 kg, 75 cl, 1 L or 6 pcs."
  packs_advice = "Packs has to be a whole number from 1 to 99."
  for (row, advice) in [
    (" \u{200b},Mill,Flour 2,1 kg,1,,", "Say which order this row is in."),
    ("B,,Flour 2,1 kg,1,,", "Say which brand it is."),
    ("B,Mill,,1 kg,1,,", "Give the product a name."),
    ("B,Mill,Flour 2,large,1,,", size_advice),
    ("B,Mill,Flour 2,1 L,1,,", "The catalog has no “Mill Flour 2, 1 L”."),
    ("B,Mill,Flour 2,1 kg,,,", packs_advice),
    ("A,Mill,Flour 2,1 kg,0,,", packs_advice),
    ("A,Mill,Flour 2,1 kg,-1,,", packs_advice),
    ("B,Mill,Flour 2,1 kg,1.5,,", packs_advice),
    ("B,Mill,Flour 2,1 kg,100,,", packs_advice),
    (
      "a,Mill,Flour 2,1 kg,40,,",
      "That makes 100 packs of one product in order “A”, and the most is 99.",
    ),
    (
      "B,Mill,Flour 2,1 kg,1,vegan; sesame-free,",
      "The need “sesame-free” isn't one of Vegan, Vegetarian, Gluten-free, Dairy-free, Nut-free, Halal, Kosher, Organic.",
    ),
    ("B,Mill,Flour 2,1 kg,1,,maybe", "Substitutes has to be yes, no or blank."),
    (
      "B,Mill,Flour 2,1 kg,1,vegan,halal,",
      "It doesn't have one cell for each heading. A cell with a list in it may need quotes.",
    ),
  ] {
    expect refusal_of("{top}A,Mill,Flour 2,1 kg,60,,\n{row}\n") == "Line 3: {advice}"
  }

  expect refusal_of("{top}A,Mill,Flour 2,1 kg,60,,\nA,Mill,Flour 2,1 kg,39,,") == "accepted"
}

test "so does a missing, unknown or repeated column, or having no rows" {
  for (text, message) in [
    ("", "The file needs a column called Order."),
    ("Order,Brand,Name,Size\nA,Mill,Flour 2,1 kg", "The file needs a column called Packs."),
    (
      "Order,Brand,Name,Size,Packs,Need",
      "The heading “Need” isn't one of Order, Brand, Name, Size, Packs, Needs, Substitutes.",
    ),
    ("Order,Brand,Name,Size,Packs,Needs,needs", "There are two “Needs” columns."),
    ("{top},,,,,,\n", "The file has no rows below its headings."),
    ("{top}\"A,Mill", "That isn't a well-formed CSV file. Look at line 2."),
  ] {
    expect refusal_of(text) == message
  }
}

test "the headings decide the separator, even if a column is missing and a cell is full of commas" {
  text = "Order|Brand|Name|Size|a,b;c,d;e,f;g,h;i,j;k\nA|Mill|Flour 2|1 kg|a,b;c,d;e,f;g,h;i,j;k"
  expect refusal_of(text).starts_with("The heading “a,b;c,d;e,f;g,h;i,j;k” isn't one of")
}

test "a row that could mean either of two twins is refused, and the others' rows aren't" {
  catalog = stocked([flour(2), Product { ..flour(3), name: "Flour 2" }, flour(4)])
  expect refusal_of("{top}A,Mill,Flour 2,1 kg,1,,", catalog: catalog)
    == "Line 2: More than one product is called “Mill Flour 2, 1 kg”, so this row could mean either. Rename or delete one of them."
  expect refusal_of("{top}A,Mill,Flour 4,1 kg,1,,", catalog: catalog) == "accepted"
}

type Shopper = ann | bob | cat
type Few = Int where 1 <= it <= 40

data Typed { shopper: Shopper, is_other: Bool, packs: Few, need: Mark?, says_no: Bool }

fn Typed.product(self) -> ProductId {
  ProductId(if @is_other { 4 } else { 2 })
}

fn file_of(rows: [Typed]) -> Text {
  var text = Text(top)
  for row in rows {
    text.add(
      "{row.shopper.name},Mill,Flour {Int(row.product())},1 kg,{row.packs},{row.need?.label else ""},{if row.says_no { "no" } else { "" }}\n"
    )
  }

  text
}

// The slow model. It gives none for rows that have to be refused.
fn lines_of(rows: [Typed]) -> List<Line>? {
  if rows.is_empty() { return none }
  var lines = List<Line>()
  for at, row in rows {
    if rows[..at].any(it => it.shopper == row.shopper and it.is_other == row.is_other) { continue }

    order = rows.filter(it => it.shopper == row.shopper)
    packs = order.filter(it => it.is_other == row.is_other).sum(it => it.packs)
    lines.push(Line {
      order: row.shopper.name,
      product: row.product(),
      packs: try OrderPacks.of(packs),
      needs: Mark.all.filter(mark => order.any(it => it.need == mark)),
      takes_stand_ins: not order.any(it => it.says_no),
    })
  }

  lines
}

test "rows are joined as the slow model joins them" (rows: List<Typed>) {
  if lines_of(rows) is some(expected) {
    expect read(flours(), file_of(rows)) == expected
  } else {
    expect read(flours(), file_of(rows)) fails Refusal { .. }
  }
}

type Morning = List<Typed> where 1 <= it.size <= 4

test "adding a file is like pasting its rows below the first's" (
  first: Morning,
  late: List<Typed>,
) {
  earlier = lines_of(first) else return
  text = file_of(late)
  expected = if late.is_empty() { none } else { lines_of(first + late) }
  lines = expected else {
    expect read_addition(flours(), earlier, text) fails Refusal { .. }
    return
  }

  (addition, shared) = read_addition(flours(), earlier, text)
  expect addition.lines == lines
  expect shared == late.first_where(row => first.any(it => it.shopper == row.shopper))?.shopper.name
  expect addition.new_lines() == lines[earlier.size..]
  expect addition.grown_count() == earlier.count(
    it => late.any(row => row.shopper.name == it.order and row.product() == it.product)
  )
}

test "late rows take the batch's spelling, and the one that passes 99 packs is refused" {
  earlier = read(flours(), "{top}A-1,Mill,Flour 2,1 kg,60,,")
  rows = "{top}a–1,Mill,Flour 2,1 kg,30,,\nB,Mill,Flour 2,1 kg,99,,\n"
  (addition, shared) = read_addition(flours(), earlier, "{rows}a-1,Mill,Flour 2,1 kg,9,,")
  expect addition.lines.map(it => "{it.order} {it.packs}") == ["A-1 99", "B 99"] and shared == "A-1"
  expect read_addition(flours(), earlier, "{rows}a-1,Mill,Flour 2,1 kg,10,,") fails Refusal {
    message: "Line 4: That makes 100 packs of one product in order “A-1”, and the most is 99.",
  }
}

test "two lines for one order and product, as in a hand-edited backup, are both kept" {
  twice = List.filled(2, Line { order: "A", product: ProductId(2), packs: 60 })
  (addition, _) = read_addition(flours(), twice, "{top}A,Mill,Flour 2,1 kg,1,,")
  expect addition.lines.map(it => it.packs) == [61, 60]
}
