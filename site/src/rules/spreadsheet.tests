import ./fixtures { flour, marked, stocked }

fn refusal_of(text: Str) -> Text {
  var catalog = Catalog("North")
  _ = read_into(edit catalog, text) catch refusal { return refusal.message }
  "It was read."
}

test "what's written reads back the same, with commas, quotes, accents and formulas" {
  var odd = marked(Product { ..flour(3), name: `=1+1, "fine"`, packaging: :jar }, :halal, :absent)
  odd.local_names[:fr] = "Farine pâtissière"
  catalog =
    stocked([marked(flour(2), :vegan, :required), odd, marked(flour(4), :kosher, :optional)])

  var read_back = Catalog("North")
  expect read_into(edit read_back, write(catalog)) == Tally { added: 3 }
  expect read_back == catalog
  expect not write(catalog).contains(`"=1`)
}

test "a row updates just its own columns of a product that's already there" {
  var catalog = stocked([marked(flour(2), :nut_free, :required)])
  text = "name;BRAND;Size;Price;Stock at north;Stock at South\nFlour 2;mill;1000 g;2,35;;4\n;;;;;\n"
  expect read_into(edit catalog, text) == Tally { updated: 1 }
  expect catalog.products.values() == [marked(flour(2, price: 235), :nut_free, :required)]
  expect catalog.depots.map(it => (it.name, Int(it.stock_of(ProductId(2)))))
    == [("North", 10), ("South", 4)]
}

test "a plain yes is a required mark, and a blank is unknown" {
  var catalog = Catalog("North")
  _ = read_into(edit catalog, "Name,Brand,Kind,Size,Price,Vegan,Halal\nA,B,C,1 kg,1,Yes,\n")
  diet = catalog.products[ProductId(2)].diet
  expect diet.status(:vegan) == :required and diet.status(:halal) == :unknown
}

test "a file is refused with a sentence that says where it's wrong" {
  top = "Name,Brand,Kind,Size,Price,Vegan,Stock at North\nA,B,C,1 kg,1,no,0\n"
  expect refusal_of(top) == "It was read."
  expect refusal_of("") == "The file needs columns called Name, Brand and Size."
  expect refusal_of("Name,Glutenfree\n") == "“Glutenfree” isn't a column that the catalog knows."
  expect refusal_of("Name,Vegan,vegan\n") == "There are two “Vegan” columns."
  expect refusal_of("{top}a,b,C,1000 g,1,no,0\n") == "Line 3: This product is in the file twice."
  expect refusal_of("{top}D,B,,1 kg,1,no,0\n") == "Line 3: Say what kind of product it is."
  expect refusal_of("{top}D,B,C,1 kg,1,maybe,0\n")
    == "Line 3: Vegan has to be required, optional, no or blank."
  expect refusal_of("{top}D,B,C,1 kg,1,no,2.5\n")
    == "Line 3: Stock has to be a whole number of packs, up to 999999."
  expect refusal_of("{top}D,B\n") == "That isn't a well-formed CSV file. Look at line 3."
}

test "no text makes the reader panic" (text: Text) {
  _ = refusal_of(text)
  _ = refusal_of("Name,Brand,Size,{text}\n{text},{text},1 kg,{text}")
}

test "a space that can't be seen doesn't get a product past its brand's delisting" {
  var catalog = stocked([flour(2, brand: "Old Mill")])
  catalog.delist("Old Mill")
  brand = each("Old\u{a0}Mill", "Old\u{202f} mill", "Old Mill\u{200b}", "Old Mi\u{ad}ll")
  text = "Name,Brand,Kind,Size,Price\nNew,{brand},\u{200e}flour,1 kg,1\nFlour\u{a0}2,{brand},Flour,1 kg,1\n"
  expect read_into(edit catalog, text) == Tally { added: 1, updated: 1 }
  expect catalog.products.values().map(it => "{it.brand}, {it.kind}")
    == ["Old Mill, Flour", "Old Mill, Flour"]
}

test "a space that can't be seen doesn't make a second depot" {
  var catalog = Catalog("Saint Gilles")
  top = "Name,Brand,Kind,Size,Price,Stock at Saint\u{a0}Gilles\u{200b}"
  _ = read_into(edit catalog, "{top}\nA,B,C,1 kg,1,4\n")
  expect catalog.depots.map(it => Int(it.stock_of(ProductId(2)))) == [4]
  expect refusal_of("{top},Stock at Saint Gilles\n")
    == "There are two “Stock at Saint Gilles” columns."
}
