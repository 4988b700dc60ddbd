import json
import ./fixtures { flour }
import ./shops { Shop }

fn two_flours() -> (Catalog, Pair) {
  var catalog = Catalog("North")
  pair = Pair { original: catalog.add_product(flour(0)), stand_in: catalog.add_product(flour(0)) }
  catalog.save_swap(pair, Swap { ruling: :approved, note: "Same mill" })
  catalog.set_stock(DepotId(1), pair.stand_in, 7)
  (catalog, pair)
}

test "a swap goes one way, and a later ruling replaces it" {
  (start, pair) = two_flours()
  var catalog = start
  expect catalog.ruling(pair.original, pair.stand_in) == Ruling.approved
  expect catalog.ruling(pair.stand_in, pair.original) is none
  catalog.save_swap(pair, Swap { ruling: :forbidden })
  expect catalog.ruling(pair.original, pair.stand_in) == Ruling.forbidden
  catalog.remove_swap(pair)
  expect catalog.swaps.is_empty()
}

test "a removed product takes its swaps and its stock with it, and can't be changed" {
  (start, pair) = two_flours()
  var catalog = start
  catalog.remove_product(pair.stand_in)
  expect catalog.swaps.is_empty() and catalog.depots[0].stock.is_empty()
  expect catalog.save_swap(pair, Swap { ruling: :approved }) fails Gone {}
  expect catalog.set_stock(DepotId(1), pair.stand_in, 1) fails Gone {}
  expect catalog.replace_product(flour(Int(pair.stand_in))) fails Gone {}
  expect catalog.add_product(flour(0)) != pair.stand_in
}

test "the last depot can't be removed" {
  var catalog = Catalog("North")
  south = catalog.add_depot("South")
  catalog.remove_depot(DepotId(1))
  catalog.remove_depot(south)
  expect catalog.depots.map(depot => depot.name) == ["South"]
  expect catalog.rename_depot(DepotId(1), "East") fails Gone {}
}

test "a saved catalog reads back, unless it breaks the catalog's rules" {
  (catalog, _) = two_flours()
  text = json.encode(catalog)
  expect json.try_decode<Catalog>(text) == catalog
  for (sound, damaged) in [
    (`"stand_in":3`, `"stand_in":9`),
    (`"stand_in":3`, `"stand_in":2`),
    (`"next_id":4`, `"next_id":3`),
    (`"amount":1000`, `"amount":0`),
    (`[3,7]`, `[3,-7]`),
  ] {
    expect json.try_decode<Catalog>(text.replace(sound, damaged)) is none
  }
}

test "a backup has everything" (shop: Shop, settings: Settings, product: Product, note: Text) {
  var catalog = shop.catalog()
  catalog.settings = settings
  pair = Pair { original: catalog.products.keys()[0], stand_in: catalog.add_product(product) }
  catalog.save_swap(pair, Swap { ruling: :forbidden, note })
  expect json.try_decode<Catalog>(json.encode(catalog)) == catalog
}

test "a removed depot takes its own batch, and the last one keeps it" {
  (start, pair) = two_flours()
  var catalog = start
  (north, south) = (DepotId(1), catalog.add_depot("South"))
  lines: List<Line> = [Line { order: "A", product: pair.original, packs: 1 }]
  for depot in [north, south] { catalog.import_batch(depot, lines) }
  catalog.remove_depot(north)
  catalog.remove_depot(south)
  expect catalog.batches.keys() == [south]
  expect catalog.import_batch(north, lines) fails Gone {}
}

test "a catalog that was saved before there were batches still opens" {
  older = `{"products":[],"depots":[{"id":1,"name":"North","stock":[]}],"swaps":[],"delisted_brands":[],"settings":{"limits":{"less":10,"more":50,"dearer":25},"popular_from":100},"next_id":2}`
  expect json.try_decode<Catalog>(older) == Catalog("North")
}
