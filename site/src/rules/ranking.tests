import ./fixtures { flour, rule, stocked }

fn order_of(catalog: Catalog, id: Int) -> Order {
  Order { product: catalog.products[ProductId(id)] }
}

fn suggested_ids(catalog: Catalog, id: Int) -> List<Int> {
  suggestions(catalog, catalog.depots[0], order_of(catalog, id)).map(it => Int(it.product.id))
}

test "approved swaps lead, then the closest, then the fewest packs, then the cheapest" {
  var catalog = stocked([
    flour(2),
    flour(3, grams: 1200, price: 100),
    flour(4, price: 220),
    flour(5, grams: 500, price: 80),
    flour(6, price: 190),
    flour(7, price: 180),
    flour(8, grams: 5000, price: 800),
  ])
  expect suggested_ids(catalog, 2) == [7, 6, 5, 4, 3]
  rule(edit catalog, 2, 8, :approved)
  rule(edit catalog, 2, 6, :forbidden)
  expect suggested_ids(catalog, 2) == [8, 7, 5, 4, 3]
}

test "two approved swaps don't make a third, and the rejection names the link between them" {
  var catalog = stocked([
    flour(2),
    Product { ..flour(3), kind: "Spelt" },
    Product { ..flour(4), kind: "Rye" },
    Product { ..flour(5), kind: "Oats" },
  ])
  rule(edit catalog, 2, 3, :approved)
  rule(edit catalog, 3, 4, :approved)
  rule(edit catalog, 3, 2, :approved)
  rule(edit catalog, 4, 5, :approved)
  expect suggested_ids(catalog, 2) == [3]
  expect suggested_ids(catalog, 3) == [2, 4]
  expect rejections(catalog, catalog.depots[0], order_of(catalog, 2)) == [
    Rejection {
      product: catalog.products[ProductId(4)],
      objections: [:other_kind],
      via: catalog.products[ProductId(3)],
    },
  ]
}

test "the nearest misses are listed first" {
  catalog = stocked([flour(2), flour(3, grams: 5000, price: 800), flour(4, price: 900), flour(5)])
  rejected = rejections(catalog, catalog.depots[0], order_of(catalog, 2))
  expect rejected.map(it => Int(it.product.id)) == [4, 3]
}

test "a product that's alone in its kind has nothing to suggest or reject" {
  catalog = stocked([flour(2), Product { ..flour(3), kind: "Rye" }])
  expect suggested_ids(catalog, 2).is_empty()
  expect rejections(catalog, catalog.depots[0], order_of(catalog, 2)).is_empty()
}

test "a miss that could be mended comes before one that can't, however many objections it has" {
  var catalog = stocked([flour(2), flour(3), flour(4, grams: 5000, price: 800)])
  rule(edit catalog, 2, 3, :forbidden)
  rejected = rejections(catalog, catalog.depots[0], order_of(catalog, 2))
  expect rejected.map(it => Int(it.product.id)) == [4, 3]
}
