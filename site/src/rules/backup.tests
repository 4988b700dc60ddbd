import ./shops { Shop }

table Spelling | before: Str | after: Str {
  plain        | ""          | ""
  zero_width   | "\u{200b}"  | ""
  no_break     | ""          | "\u{a0}"
}

fn Spelling.of(self, name: Str) -> Text { "{@before}{name}{@after}" }

test "however its names are spelled, a catalog is read with one spelling of each" (
  shop: Shop,
  spellings: List<Spelling>,
) {
  sound = shop.catalog()
  var mixed = copy sound
  for at, product in sound.products.values() {
    spelling = spellings.get(at) else break
    var misspelled = copy product
    (misspelled.brand, misspelled.kind) = (spelling.of(product.brand), spelling.of(product.kind))
    mixed.replace_product(misspelled)
    if at % 2 == 1 and not sound.is_listed(product) { mixed.delist(misspelled.brand) }
  }

  catalog = read(json.encode(mixed)) else panic("it keeps a catalog's rules")
  expect catalog.brands().size == sound.brands().size
  expect Set.of(catalog.products.values().map(it => it.kind)).size
    == Set.of(shop.items.map(it => it.kind)).size
  for id, product in catalog.products {
    expect catalog.is_listed(product) == sound.is_listed(sound.products[id])
  }

  expect read(json.encode(catalog)) == catalog and read(json.encode(sound)) == sound
}

table Punctuation | marks: Str {
  straight        | "'\"-"
  opening         | "‘“–"
  closing         | "’”—"
}

test "however it's punctuated, an older catalog loses nothing and relists nothing" (
  shop: Shop,
  styles: List<Punctuation>,
  delisted_as: Punctuation,
) {
  sound = shop.catalog()
  var older = Shop { ..shop, delisted: none }.catalog()
  for at, product in sound.products.values() {
    marks = (styles.get(at) else :straight).marks
    older.replace_product(Product { ..product, name: marks, brand: "{product.brand}{marks}" })
  }

  if shop.delisted is some(brand) { older.delist("{brand.name}{delisted_as.marks}") }

  catalog = read(json.encode(older)) else panic("it keeps a catalog's rules")
  expect catalog.brands().size == sound.brands().size
  expect catalog.depots == sound.depots and catalog.swaps == sound.swaps
  for id, product in older.products {
    expect Product { ..catalog.products[id], brand: product.brand } == product
    expect catalog.is_listed(catalog.products[id]) == sound.is_listed(sound.products[id])
  }
}
