import ./fixtures { flour, stocked }

test "a brand or a kind is spelled as the catalog already has it" {
  var catalog = stocked([flour(2, brand: "Épi d'Or")])
  catalog.delist("Acme")
  respelled = Directory(catalog).respelled(Product { ..flour(3, brand: "éPI D'OR"), kind: "FLOUR" })
  expect respelled.brand == "Épi d'Or" and respelled.kind == "Flour"
  expect Directory(catalog).respelled(flour(3, brand: "acme")).brand == "Acme"
}

test "a brand's only product can correct the brand's spelling" {
  directory = Directory(stocked([flour(2, brand: "mill")]), except: ProductId(2))
  expect directory.respelled(flour(2, brand: "Mill")).brand == "Mill"
}

test "a product is found by its brand, name and size together" {
  directory = Directory(stocked([flour(2)]))
  expect directory.find("MILL", "flour 2", flour(2).size) == ProductId(2)
  expect directory.find("Mill", "Flour 2", flour(2, grams: 500).size) is none
  expect directory.find("Acme", "Flour 2", flour(2).size) is none
}
