import ./batch { Line }
import ./catalog { DepotId }
import ./diet { Mark }
import ./fixtures { flour, stocked }
import ./product { ProductId }
import ./shops { Shop }

table Spelling | before: Str | after: Str {
  plain        | ""          | ""
  zero_width   | "\u{200b}"  | ""
  no_break     | ""          | "\u{a0}"
}

fn Spelling.of(self, name: Str) -> Text { "{@before}{name}{@after}" }

test "however its names are spelled, a catalog is read with one spelling of each" (
  shop: Shop,
  spellings: List<Spelling>,
) {
  sound = shop.catalog()
  var mixed = copy sound
  for at, product in sound.products.values() {
    spelling = spellings.get(at) else break
    var misspelled = copy product
    (misspelled.brand, misspelled.kind) = (spelling.of(product.brand), spelling.of(product.kind))
    mixed.replace_product(misspelled)
    if at % 2 == 1 and not sound.is_listed(product) { mixed.delist(misspelled.brand) }
  }

  catalog = read(json.encode(mixed)) else panic("it keeps a catalog's rules")
  expect catalog.brands().size == sound.brands().size
  expect Set.of(catalog.products.values().map(it => it.kind)).size
    == Set.of(shop.items.map(it => it.kind)).size
  for id, product in catalog.products {
    expect catalog.is_listed(product) == sound.is_listed(sound.products[id])
  }

  expect read(json.encode(catalog)) == catalog and read(json.encode(sound)) == sound
}

table Punctuation | marks: Str {
  straight        | "'\"-"
  opening         | "‘“–"
  closing         | "’”—"
}

test "however it's punctuated, an older catalog loses nothing and relists nothing" (
  shop: Shop,
  styles: List<Punctuation>,
  delisted_as: Punctuation,
) {
  sound = shop.catalog()
  var older = Shop { ..shop, delisted: none }.catalog()
  for at, product in sound.products.values() {
    marks = (styles.get(at) else :straight).marks
    older.replace_product(Product { ..product, name: marks, brand: "{product.brand}{marks}" })
  }

  if shop.delisted is some(brand) { older.delist("{brand.name}{delisted_as.marks}") }

  catalog = read(json.encode(older)) else panic("it keeps a catalog's rules")
  expect catalog.brands().size == sound.brands().size
  expect catalog.depots == sound.depots and catalog.swaps == sound.swaps
  for id, product in older.products {
    expect Product { ..catalog.products[id], brand: product.brand } == product
    expect catalog.is_listed(catalog.products[id]) == sound.is_listed(sound.products[id])
  }
}

test "two saved spellings of a Turkish brand open as one delisted brand, with twins" {
  var older =
    stocked(["Pınar", "PINAR"].map(it => Product { ..flour(0, brand: it), name: "Ayran" }))
  older.delist(each("Pınar", "PINAR"))
  catalog = read(json.encode(older)) else panic("it keeps a catalog's rules")
  expect catalog.brands().size == 1 and catalog.depots == older.depots
  expect catalog.products.count((_, it) => not catalog.is_listed(it)) == 2
  expect Directory(catalog).twins.size == 1
}

table Shopper | spelling: Str | person: Int {
  dotless     | "Aydın"       | 1
  capitals    | "AYDIN"       | 1
  dotted      | "İPEK"        | 2
  small       | "ipek"        | 2
  accented    | "Aydín"       | 3
}

// A line that an older page saved, when each spelling was another order.
data Saved { shopper: Shopper, is_second_flour: Bool, need: Mark?, says_no: Bool }

test "orders that were saved under two spellings open as one, with every line, need and no" (
  saved: List<Saved>,
) {
  var older = stocked([flour(2), flour(3)])
  lines = saved.map(it => {
    own = saved.filter(other => other.shopper == it.shopper)
    Line {
      order: it.shopper.spelling,
      product: ProductId(if it.is_second_flour { 3 } else { 2 }),
      packs: 60,
      needs: Mark.all.filter(mark => own.any(other => other.need == mark)),
      takes_stand_ins: not own.any(other => other.says_no),
    }
  })

  older.import_batch(DepotId(1), lines)
  older.remove_product(ProductId(3))
  catalog = read(json.encode(older)) else panic("it keeps a catalog's rules")
  some(:unsent(batch)) = catalog.batches.get(DepotId(1)) else panic("it's still unsent")
  expect batch.lines.size == lines.size and read(json.encode(catalog)) == catalog
  for at, it in saved {
    same = saved.filter(other => other.shopper.person == it.shopper.person)
    expect batch.lines[at] == Line {
      ..lines[at],
      order: same[0].shopper.spelling,
      needs: Mark.all.filter(mark => same.any(other => other.need == mark)),
      takes_stand_ins: not same.any(other => other.says_no),
    }
  }
}
