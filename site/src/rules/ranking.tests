import ./fixtures { flour, rule, stocked }
import ./rounds { Few }
import ./shops { Shop }

fn order_of(catalog: Catalog, id: Int) -> Order {
  Order { product: catalog.products[ProductId(id)] }
}

fn suggested_ids(catalog: Catalog, id: Int) -> List<Int> {
  suggestions(catalog, catalog.depots[0], order_of(catalog, id)).map(it => Int(it.product.id))
}

test "approved swaps lead, then the closest, then the fewest packs, then the cheapest" {
  var catalog = stocked([
    flour(2),
    flour(3, grams: 1200, price: 100),
    flour(4, price: 220),
    flour(5, grams: 500, price: 80),
    flour(6, price: 190),
    flour(7, price: 180),
    flour(8, grams: 3000, price: 600),
  ])
  expect suggested_ids(catalog, 2) == [7, 6, 5, 4, 3]
  rule(edit catalog, 2, 8, :approved)
  rule(edit catalog, 2, 6, :forbidden)
  expect suggested_ids(catalog, 2) == [8, 7, 5, 4, 3]
}

test "two approved swaps don't make a third, and the rejection names the link between them" {
  var catalog = stocked([
    flour(2),
    Product { ..flour(3), kind: "Spelt" },
    Product { ..flour(4), kind: "Rye" },
    Product { ..flour(5), kind: "Oats" },
  ])
  rule(edit catalog, 2, 3, :approved)
  rule(edit catalog, 3, 4, :approved)
  rule(edit catalog, 3, 2, :approved)
  rule(edit catalog, 4, 5, :approved)
  expect suggested_ids(catalog, 2) == [3]
  expect suggested_ids(catalog, 3) == [2, 4]
  expect rejections(catalog, catalog.depots[0], order_of(catalog, 2)) == [
    Rejection {
      product: catalog.products[ProductId(4)],
      objections: [:other_kind],
      via: catalog.products[ProductId(3)],
    },
  ]
}

test "the nearest misses are listed first" {
  catalog = stocked([flour(2), flour(3, grams: 3000, price: 600), flour(4, price: 600), flour(5)])
  rejected = rejections(catalog, catalog.depots[0], order_of(catalog, 2))
  expect rejected.map(it => Int(it.product.id)) == [4, 3]
}

test "a product that's alone in its kind has nothing to suggest or reject" {
  catalog = stocked([flour(2), Product { ..flour(3), kind: "Rye" }])
  expect suggested_ids(catalog, 2).is_empty()
  expect rejections(catalog, catalog.depots[0], order_of(catalog, 2)).is_empty()
}

test "a miss that could be mended comes before one that can't, however many objections it has" {
  var catalog = stocked([flour(2), flour(3), flour(4, grams: 3000, price: 600)])
  rule(edit catalog, 2, 3, :forbidden)
  rejected = rejections(catalog, catalog.depots[0], order_of(catalog, 2))
  expect rejected.map(it => Int(it.product.id)) == [4, 3]
}

test "a miss beyond the ceiling can't be mended, whether or not it's approved" {
  var catalog = stocked([flour(2), flour(3, price: 601), flour(4, grams: 3000, price: 600)])
  if each(false, true) { rule(edit catalog, 2, 3, :approved) }
  rejected = rejections(catalog, catalog.depots[0], order_of(catalog, 2))
  expect rejected.map(it => Int(it.product.id)) == [4, 3]
}

test "the ceiling grows with the order" {
  var catalog = stocked([
    flour(2, grams: 100, price: 50),
    flour(3, grams: 301, price: 100),
    flour(4, grams: 300, price: 100),
  ])
  for id in [3, 4] { rule(edit catalog, 2, id, :approved) }
  (depot, one) = (catalog.depots[0], order_of(catalog, 2))
  expect suggestions(catalog, depot, one).map(it => (Int(it.product.id), it.packs)) == [(4, 1)]
  expect rejections(catalog, depot, one).map(it => it.objections) == [[:over_amount_ceiling(1)]]
  expect suggestions(catalog, depot, Order { ..one, packs: 2 })
      .map(it => (Int(it.product.id), it.packs))
    == [(4, 1), (3, 1)]
}

test "the nearest miss is the first that the pane turns down" (shop: Shop, packs: Few) {
  catalog = shop.catalog()
  for _, product in catalog.products {
    (depot, order) = (catalog.depots[0], Order { product, packs })
    expect nearest_rejection(catalog, depot, order) == rejections(catalog, depot, order).first()
  }
}
