import ../sample { sample_catalog }
import ./fixtures { flour, marked, stocked }
import ./matching { Limits }
import ./rounds { DrawnLine, fill_by_hand, lines_of }
import ./shops { Shop }

fn line(id: Int, packs: OrderPacks) -> Line { Line { order: "A", product: ProductId(id), packs } }

// Each line's own packs, its stand-in's id and packs, and the packs that it's short.
fn sent(catalog: Catalog, lines: [Line]) -> List<(Int, (Int, Int)?, Int)> {
  fill(catalog, catalog.depots[0], lines).map(
    it => (
      Int(it.own),
      it.stand_in.map(other => (Int(other.product), Int(other.packs))),
      it.short(),
    )
  )
}

test "a later line's own product comes before an earlier line's stand-in" {
  catalog = stocked([flour(2), flour(3, grams: 500, price: 100)])
  expect sent(catalog, [line(2, 14), line(2, 1), line(3, 5)])
    == [(10, some((3, 4)), 2), (0, none, 1), (5, none, 0)]
}

test "a line has one stand-in at most, and one that covers more beats a closer one" {
  catalog = stocked([flour(2), flour(3), flour(4, grams: 1200)])
  expect sent(catalog, [line(2, 40)]) == [(10, some((4, 10)), 17)]
}

test "needs don't hold back a line's own product, but do its stand-in" {
  catalog = stocked([flour(2), flour(3), marked(flour(4, price: 240), :halal, :optional)])
  expect sent(catalog, [Line { ..line(2, 11), needs: [:halal] }]) == [(10, some((4, 1)), 0)]
  expect sent(catalog, [Line { ..line(2, 11), takes_stand_ins: false }]) == [(10, none, 1)]
}

test "a delisted product gets a stand-in, and a deleted one gets nothing" {
  var catalog = stocked([flour(2, brand: "Gone"), flour(3)])
  catalog.delist("Gone")
  expect sent(catalog, [line(2, 1)]) == [(0, some((3, 1)), 0)]
  catalog.remove_product(ProductId(2))
  expect sent(catalog, [line(2, 1)]) == [(0, none, 1)]
}

test "a batch is filled as it would be by hand" (
  shop: Shop,
  drawn: List<DrawnLine>,
  limits: Limits?,
) {
  var catalog = shop.catalog()
  catalog.settings.limits = limits else Limits {}
  lines = lines_of(shop, drawn)
  expect fill(catalog, catalog.depots[0], lines) == fill_by_hand(catalog, lines)
}

test "large orders from the sample are filled as they would be by hand" (
  drawn: List<(u8, OrderPacks)>,
  limits: Limits?,
) {
  var catalog = sample_catalog()
  catalog.settings.limits = limits else Limits {}
  ids = catalog.products.keys()
  lines = drawn.map(((at, packs)) => line(Int(ids[Int(at) % ids.size]), packs))
  expect fill(catalog, catalog.depots[0], lines) == fill_by_hand(catalog, lines)
}
