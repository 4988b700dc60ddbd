import ./fixtures { flour, rule, stocked }
import ./product { Cents }

fn loss_ids(catalog: Catalog, brand: Str) -> List<(Int, List<Int>)> {
  losses(catalog, brand).map(loss => (Int(loss.product.id), loss.depots.map(it => Int(it))))
}

test "a product loses its fallback only where the brand is its last one" {
  var catalog = stocked([flour(2), flour(3, brand: "Acme"), flour(4)])
  south = catalog.add_depot("South")
  for id in [2, 3] { catalog.set_stock(south, ProductId(id), 1) }
  expect loss_ids(catalog, "Acme") == [(2, [Int(south)])]
}

test "a gap that's already there isn't blamed on the brand, unless it's the brand's own product" {
  catalog = stocked([
    Product { ..flour(2), kind: "Rye" },
    Product { ..flour(3, brand: "Acme"), kind: "Spelt" },
  ])
  expect loss_ids(catalog, "Acme") == [(3, [1])]
}

test "a brand's products can't cover for each other" {
  catalog =
    stocked([flour(2, brand: "Acme"), Product { ..flour(3, brand: "Acme"), weekly_orders: 9 }])
  expect loss_ids(catalog, "Acme") == [(3, [1]), (2, [1])]
}

test "only the approved swaps that send the brand's products break" {
  var catalog = stocked([flour(2), flour(3, brand: "Acme"), flour(4)])
  rule(edit catalog, 2, 3, :approved)
  rule(edit catalog, 3, 2, :approved)
  rule(edit catalog, 4, 3, :forbidden)
  expect broken_swaps(catalog, "Acme") == [Pair { original: ProductId(2), stand_in: ProductId(3) }]
}

test "a product is popular from the very number that the settings give" {
  catalog = stocked([
    Product { ..flour(2, brand: "Acme"), weekly_orders: 99 },
    Product { ..flour(3, brand: "Acme"), weekly_orders: 100 },
  ])
  shown = preview(catalog, "Acme")
  expect shown.popular.map(loss => Int(loss.product.id)) == [3]
  expect shown.less_popular.map(loss => Int(loss.product.id)) == [2]
}

test "a loss is for good even if it would take more packs than a depot can hold" {
  var catalog = stocked([
    flour(2, grams: 1_000_000, price: 1_000_000),
    flour(3, grams: 1, price: 1, brand: "Acme"),
  ])
  catalog.settings.limits.less = 0
  expect losses(catalog, "Acme").map(it => (Int(it.product.id), it.is_for_good))
    == [(2, true), (3, false)]
}

test "a sold-out stand-in that's beyond the ceiling is no loss, even if it's approved" {
  (price, lost) = each((600, 1), (601, 0))
  var catalog = stocked([flour(2), flour(3, price: Cents(price), brand: "Acme")])
  catalog.set_stock(DepotId(1), ProductId(3), 0)
  rule(edit catalog, 2, 3, :approved)
  expect losses(catalog, "Acme").size == lost
}
