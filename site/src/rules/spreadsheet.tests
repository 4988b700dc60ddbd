import json
import ./diet { Diet, Mark, Status }
import ./fixtures { flour, marked, stocked }
import ./naming { tidy }
import ./product { Language, Packaging, WeeklyOrders }
import ./shops { Item, Shop, id_at }

fn refusal_of(text: Str, take catalog: Catalog = Catalog("North")) -> Text {
  _ = read_into(edit catalog, text) catch refusal { return refusal.message }
  "It was read."
}

test "what's written reads back the same, with commas, quotes, accents and formulas" {
  var odd = marked(Product { ..flour(3), name: `=1+1, "fine"`, packaging: :jar }, :halal, :absent)
  odd.local_names[:fr] = "Farine pâtissière"
  catalog =
    stocked([marked(flour(2), :vegan, :required), odd, marked(flour(4), :kosher, :optional)])

  var read_back = Catalog("North")
  expect read_into(edit read_back, write(catalog)) == Tally { added: 3 }
  expect read_back == catalog
  expect not write(catalog).contains(`"=1`)
}

test "a row updates just its own columns of a product that's already there" {
  var catalog = stocked([marked(flour(2), :nut_free, :required)])
  text = "name;BRAND;Size;Price;Stock at north;Stock at South\nFlour 2;mill;1000 g;2,35;;4\n;;;;;\n"
  expect read_into(edit catalog, text) == Tally { updated: 1 }
  expect catalog.products.values() == [marked(flour(2, price: 235), :nut_free, :required)]
  expect catalog.depots.map(it => (it.name, Int(it.stock_of(ProductId(2)))))
    == [("North", 10), ("South", 4)]
}

test "a plain yes is a required mark, and a blank is unknown" {
  var catalog = Catalog("North")
  _ = read_into(edit catalog, "Name,Brand,Kind,Size,Price,Vegan,Halal\nA,B,C,1 kg,1,Yes,\n")
  diet = catalog.products[ProductId(2)].diet
  expect diet.status(:vegan) == :required and diet.status(:halal) == :unknown
}

test "each mark is read from its own column, and replaces what was known" {
  mark = Mark.all[each(0..Mark.all.size)]
  (cell, status) = each(
    (" REQUIRED ", Status.required),
    ("optional", :optional),
    ("No", :absent),
    ("unknown", :unknown),
    ("", :unknown),
  )
  earlier: Status = if status == :required or cell.is_empty() { :absent } else { :required }
  var catalog = stocked([marked(flour(2), mark, earlier)])
  _ = read_into(edit catalog, "Name,Brand,Size,{mark.label}\nFlour 2,Mill,1 kg,{cell}\n")
  expect Mark.all.map(it => catalog.products[ProductId(2)].diet.status(it))
    == Mark.all.map(it => if it == mark { status } else { Status.unknown })
}

test "an update keeps the local names, and the packaging if its cell is blank" {
  var product = Product { ..flour(2), packaging: :jar }
  product.local_names[:fr] = "Farine"
  var catalog = stocked([product])
  _ = read_into(edit catalog, "Name,Brand,Size,Packaging,Dutch name\nFlour 2,Mill,1 kg,,Bloem\n")
  product.local_names[:nl] = "Bloem"
  expect catalog.products.values() == [product]
}

test "a file is refused with a sentence that says where it's wrong" {
  top = "Name,Brand,Kind,Size,Price,Vegan,Stock at North\nA,B,C,1 kg,1,no,0\n"
  expect refusal_of(top) == "It was read."
  expect refusal_of("") == "The file needs columns called Name, Brand and Size."
  expect refusal_of("Name,Glutenfree\n") == "“Glutenfree” isn't a column that the catalog knows."
  expect refusal_of("Name,Vegan,vegan\n") == "There are two “Vegan” columns."
  expect refusal_of("{top}a,b,C,1000 g,1,no,0\n") == "Line 3: This product is in the file twice."
  expect refusal_of("{top}D,B,,1 kg,1,no,0\n") == "Line 3: Say what kind of product it is."
  expect refusal_of("{top}D,B,C,1 kg,1,maybe,0\n")
    == "Line 3: Vegan has to be required, optional, no or blank."
  expect refusal_of("{top}D,B,C,1 kg,1,no,2.5\n")
    == "Line 3: Stock has to be a whole number of packs, up to 999999."
  expect refusal_of("Name,Brand,Size,Packaging\nA,B,1 kg,sack\n")
    == "Line 2: Packaging has to be one of bag, box, carton, bottle, jar, can, tub."
  expect refusal_of("{top}D,B\n") == "That isn't a well-formed CSV file. Look at line 3."
}

test "no text makes the reader panic" (text: Text) {
  _ = refusal_of(text)
  _ = refusal_of("Name,Brand,Size,{text}\n{text},{text},1 kg,{text}")
}

test "a space that can't be seen doesn't get a product past its brand's delisting" {
  var catalog = stocked([flour(2, brand: "Old Mill")])
  catalog.delist("Old Mill")
  brand = each("Old\u{a0}Mill", "Old\u{202f} mill", "Old Mill\u{200b}", "Old Mi\u{ad}ll")
  text = "Name,Brand,Kind,Size,Price\nNew,{brand},\u{200e}flour,1 kg,1\nFlour\u{a0}2,{brand},Flour,1 kg,1\n"
  expect read_into(edit catalog, text) == Tally { added: 1, updated: 1 }
  expect catalog.products.values().map(it => "{it.brand}, {it.kind}")
    == ["Old Mill, Flour", "Old Mill, Flour"]
}

test "a space that can't be seen doesn't make a second depot" {
  var catalog = Catalog("Saint Gilles")
  top = "Name,Brand,Kind,Size,Price,Stock at Saint\u{a0}Gilles\u{200b}"
  _ = read_into(edit catalog, "{top}\nA,B,C,1 kg,1,4\n")
  expect catalog.depots.map(it => Int(it.stock_of(ProductId(2)))) == [4]
  expect refusal_of("{top},Stock at Saint Gilles\n")
    == "There are two “Stock at Saint Gilles” columns."
  expect refusal_of("Stock at \u{200b}\n").ends_with("isn't a column that the catalog knows.")
}

test "a catalog's own spreadsheet updates every product, and changes nothing" (shop: Shop) {
  var catalog = shop.catalog()
  expect read_into(edit catalog, write(catalog)) == Tally { updated: shop.items.size }
  expect catalog == shop.catalog()
}

table Extra | heading: Str {
  kind      | "Kind"
  price     | "Price"
  demand    | "Weekly orders"
  vegan     | "Vegan"
  north     | "Stock at North"
  south     | "Stock at South"
}

table word_for(status: Status) -> Str {
  :required => "Yes"
  :optional => "optional"
  :absent   => "NO"
  :unknown  => "unknown"
}

// Copies one field from `given`, and returns the cell that asks for the same.
fn take_over(edit item: Item, given: Item, extra: Extra) -> Text {
  match extra {
    :kind => {
      item.kind = given.kind
      given.kind.name
    }
    :price => {
      item.price = given.price
      given.price.label
    }
    :demand => {
      item.demand = given.demand
      "{given.demand.orders}"
    }
    :vegan => {
      item.vegan = given.vegan
      word_for(given.vegan)
    }
    :north => {
      item.north = given.north
      "{given.north}"
    }
    :south => {
      item.south = given.south
      "{given.south}"
    }
  }
}

test "a file changes the cells that it has, and nothing else" (
  shop: Shop,
  chosen: List<Extra>,
  changes: List<Item?>,
) {
  extras = Set.of(chosen).keys()
  var text = (["Size", "Name", "Brand"] + extras.map(it => "{it.heading}")).join(",")
  var items: List<Item> = shop.items
  for position, change in changes[..min(changes.size, items.size)] {
    given = change else continue
    edit item = items[position]
    text.add("\n{item.format.label},Item {position},{item.brand.name.upper_ascii()}")
    for extra in extras { text.add(",{take_over(edit item, given, extra)}") }
  }

  var catalog = shop.catalog()
  expect read_into(edit catalog, text) == Tally { updated: text.lines().size - 1 }
  expect catalog == Shop { ..shop, items }.catalog()
}

test "a new row adds a product with no swaps, and only the marks and stock that it gives" (
  shop: Shop,
  item: Item,
) {
  position = shop.items.size
  row = [
    "Item {position}", item.brand.name, item.kind.name, item.format.label, item.price.label,
    "{item.demand.orders}", word_for(item.vegan), "{item.south}",
  ]
  text = "Name,Brand,Kind,Size,Price,Weekly orders,Vegan,Stock at South\n{row.join(",")}"

  var catalog = shop.catalog()
  expect read_into(edit catalog, text) == Tally { added: 1 }
  expect catalog.products.get(id_at(position)) == item.product(position)
  expect catalog.depots.map(it => Int(it.stock_of(id_at(position)))) == [0, item.south]
  expect catalog.swaps == shop.catalog().swaps
}

test "blank cells don't make a popular product unpopular, or erase its local name" {
  var product = Product { ..flour(2), weekly_orders: 400 }
  product.local_names[:fr] = "Farine"
  var catalog = stocked([product])
  _ = read_into(edit catalog, "Name,Brand,Size,Weekly orders,French name\nFlour 2,Mill,1 kg,,\n")
  expect catalog.products.values() == [product]
}

test "a blank cell erases nothing but a mark that no stand-in had to carry" (
  diet: Diet,
  packaging: Packaging,
  weekly_orders: WeeklyOrders,
  position: u8,
) {
  local_names = Map.of(Language.all, it => (it, Text("Farine")))
  var product = Product { ..flour(2), diet, packaging, weekly_orders, local_names }
  var catalog = stocked([product])
  columns = product_columns().filter(it => it is not :title | :brand | :size) + [:stock("North")]
  column = columns[position % columns.size]

  text = "Name,Brand,Size,{column.heading()}\nFlour 2,Mill,1 kg, \n"
  is_refused = {
    _ = read_into(edit catalog, text)
    false
  } catch _ {
    true
  }

  if column is :mark(mark) {
    expect is_refused == diet.requires(mark)
    if not is_refused { product.diet.set(mark, :unknown) }
  } else {
    expect is_refused == (column is :kind | :price)
  }

  expect catalog == stocked([product])
}

test "a depot's name that could start a formula reads back as the same depot" {
  var catalog = stocked([flour(2)])
  catalog.rename_depot(catalog.depots[0].id, each("Louise, -1", "x,-"))
  before = copy catalog
  _ = read_into(edit catalog, write(before))
  expect catalog.depots == before.depots
}

test "whatever is typed as a name, the catalog's own spreadsheet changes nothing" (
  typed: List<u8>,
  text: Text,
) {
  awkward = `,;|"'=+-@ a1`
  name = tidy("a{typed.map(it => "{Char(awkward[it % awkward.size])}").join("")}{text}")
  var product = Product { ..flour(2, brand: name), name, kind: name }
  product.local_names[:fr] = name
  var catalog = stocked([product])
  catalog.rename_depot(catalog.depots[0].id, name)
  before = copy catalog
  expect read_into(edit catalog, write(before)) == Tally { updated: 1 }
  expect catalog == before
}

test "names that are full of another separator don't decide how a file is split" {
  name = "a{each(";", "|").repeat(40)}"
  var catalog = stocked([flour(2, brand: name)])
  catalog.rename_depot(catalog.depots[0].id, "{name},")
  before = copy catalog
  expect read_into(edit catalog, write(before)) == Tally { updated: 1 }
}

test "a row that could mean either of two products is refused, and any other row is read" {
  catalog = stocked([flour(2), flour(3), Product { ..flour(4), name: "Flour 2" }])
  top = "Name,Brand,Size,Price\nFlour 3,Mill,1 kg,5\n"
  expect refusal_of(top, catalog: catalog) == "It was read."
  expect refusal_of("{top}flour 2,Mill,1000 g,5\n", catalog: catalog)
    == "Line 3: More than one product is called “Mill Flour 2, 1 kg”, so this row could mean either. Rename or delete one of them."
}

test "a heading that could mean either of two depots is refused, and any other heading is read" {
  var catalog = stocked([flour(2)])
  _ = catalog.add_depot(each("North", "NORTH"))
  _ = catalog.add_depot("South")
  refusal = "More than one depot is called “North”, so its column could mean either. Rename or delete one of them."
  expect refusal_of(write(catalog), catalog: catalog) == refusal
  expect refusal_of("Name,Brand,Size,Stock at north\nFlour 2,Mill,1 kg,5\n", catalog: catalog)
    == refusal
  expect refusal_of("Name,Brand,Size,Stock at South\nFlour 2,Mill,1 kg,5\n", catalog: catalog)
    == "It was read."
}

// The characters in one group are the same in a name, and no others are.
const glyph_groups: [[Str]] = [
  ["'", "‘", "’"],
  ["\"", "“", "”"],
  ["-", "–", "—"],
  ["`"],
  ["„"],
  ["_"],
  ["."],
  ["e"],
  ["è"],
  ["i", "I", "ı", "İ", "i\u{307}", "I\u{307}"],
  ["í", "Í", "ı\u{301}"],
  ["î", "Î"],
]

test "brands, kinds, products and depots are the same just when their characters are alike" {
  (group, other_group) = (each(0..glyph_groups.size), each(0..glyph_groups.size))
  for first in glyph_groups[group] {
    for second in glyph_groups[other_group] {
      (known, typed) = ("Jo{first}s{first}", "Jo{second}s{second}")
      var catalog = stocked([Product { ..flour(2, brand: known), name: known, kind: known }])
      catalog.rename_depot(catalog.depots[0].id, known)
      var file = stocked([
        Product { ..flour(2, brand: known), name: typed, kind: known },
        Product { ..flour(3, brand: typed), kind: typed },
      ])
      file.rename_depot(file.depots[0].id, typed)
      _ = read_into(edit catalog, write(file))

      spellings = if group == other_group { 1 } else { 2 }
      expect catalog.brands().size == spellings and catalog.depots.size == spellings
      expect Set.of(catalog.products.values().map(it => it.kind)).size == spellings
      expect catalog.products.size == spellings + 1
    }
  }
}

test "a file is read if there are ids enough for all that it adds, and else changes nothing" {
  (ids_left, products, depots) = (each(0..=4), each(1..=2), each(0..=2))
  backup =
    json.encode(Catalog("North")).replace(`"next_id":2`, "\"next_id\":{Int.max_value() - ids_left}")
  catalog = json.try_decode<Catalog>(backup) else panic("it keeps a catalog's rules")

  var text = "Name,Brand,Kind,Size,Price{[",Stock at A", ",Stock at B"][..depots].join("")}"
  for n in 0..products { text.add("\nRice {n},Aa,Rice,1 kg,2{",1".repeat(depots)}") }

  var merged = copy catalog
  _ = read_into(edit merged, text) catch refusal {
    expect products + depots > ids_left and merged == catalog
    expect refusal.message.contains("This catalog has run out of ids")
    return
  }

  expect products + depots <= ids_left
  expect merged.products.size == products and merged.depots.size == 1 + depots
}
