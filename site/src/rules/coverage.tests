import ./catalog { DepotId }
import ./fixtures { flour, marked, stocked }
import ./product { ProductId }

fn ids(products: [Product]) -> List<Int> { products.map(it => Int(it.id)) }

test "a gap depends on the depot's stock, and may go only one way" {
  var catalog = stocked([marked(flour(2), :nut_free, :required), flour(3)])
  _ = catalog.add_depot("South")
  expect ids(gaps(catalog, catalog.depots[0])) == [2]
  expect ids(gaps(catalog, catalog.depots[1])) == [2, 3]
}

test "a delisted product is neither a gap nor sold out, and is nobody's fallback" {
  var catalog = stocked([flour(2), flour(3, brand: "Gone"), flour(4, brand: "Gone")])
  catalog.set_stock(DepotId(1), ProductId(2), 0)
  catalog.set_stock(DepotId(1), ProductId(4), 0)
  expect ids(sold_out(catalog, catalog.depots[0])) == [2, 4]
  catalog.delist("Gone")
  expect ids(gaps(catalog, catalog.depots[0])) == [2]
  expect ids(sold_out(catalog, catalog.depots[0])) == [2]
}
