import ./fixtures { flour, stocked }

test "a brand or a kind is spelled as the catalog already has it" {
  var catalog = stocked([flour(2, brand: "Épi d'Or")])
  catalog.delist("Acme")
  respelled = Directory(catalog).respelled(Product { ..flour(3, brand: "éPI D'OR"), kind: "FLOUR" })
  expect respelled.brand == "Épi d'Or" and respelled.kind == "Flour"
  expect Directory(catalog).respelled(flour(3, brand: "acme")).brand == "Acme"
}

test "a brand's only product can correct the brand's spelling" {
  directory = Directory(stocked([flour(2, brand: "mill")]), except: ProductId(2))
  expect directory.respelled(flour(2, brand: "Mill")).brand == "Mill"
}

test "a product is found by its brand, name and size together" {
  directory = Directory(stocked([flour(2)]))
  entry = Entry { brand: "MILL", name: "flour  2", size: "1000 g" }
  expect directory.find(entry) == ProductId(2)
  expect directory.find(Entry { ..entry, size: "1 L" }) is none
  expect directory.find(Entry { ..entry, brand: "Acme" }) is none
}

test "a product that was saved with a no-break space is still found" {
  directory = Directory(stocked([flour(2, brand: "Old\u{a0}Mill")]))
  expect directory.find(Entry { brand: "Old Mill", name: "Flour 2", size: "1 kg" }) == ProductId(2)
}
