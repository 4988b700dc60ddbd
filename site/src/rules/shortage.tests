import ./batch { Line }
import ./diet { Status }
import ./filling { fill }
import ./fixtures { flour, marked, stocked }
import ./matching { OrderPacks }
import ./product { ProductId }
import ./rounds { DrawnLine, fill_by_hand, lines_of }
import ./shops { Shop }

fn line(id: Int, packs: OrderPacks, needs: List<Mark> = []) -> Line {
  Line { order: "A", product: ProductId(id), packs, needs }
}

fn why(catalog: Catalog, lines: [Line]) -> List<List<Shortage>> {
  depot = catalog.depots[0]
  fill(catalog, depot, lines).map(it => shortages(catalog, depot, it))
}

test "other lines are blamed for the product's own stock and for its stand-ins' separately" {
  catalog = stocked([flour(2), flour(3)])
  expect why(catalog, [line(2, 22)]) == [[:too_few(10), :no_stand_in]]
  expect why(catalog, [line(2, 12), line(3, 9)]) == [[:too_few(10), :stand_ins_taken], []]
  expect why(catalog, [line(2, 1), line(2, 21)]) == [[], [:taken, :no_stand_in]]
  expect why(catalog, [line(2, 20), line(2, 1)]) == [[], [:taken, :stand_ins_taken]]
}

test "only the needs that stop a stand-in are named, even if others have taken it" {
  (status, is_certain) = each((Status.absent, true), (Status.unknown, false))
  var other = marked(flour(3), :vegan, :optional)
  other.diet.set(:halal, status)
  expect why(stocked([flour(2), other]), [line(3, 10), line(2, 11, needs: [:vegan, :halal])])
    == [[], [:too_few(10), :unmet([:halal], is_certain)]]
}

test "a no, a delisting and a deletion are each given as the reason" {
  var catalog = stocked([flour(2)])
  expect why(catalog, [Line { ..line(2, 11), takes_stand_ins: false }])
    == [[:too_few(10), :declined]]
  catalog.delist("Mill")
  expect why(catalog, [line(2, 1, needs: [:halal])]) == [[:delisted("Mill"), :no_stand_in]]
  catalog.remove_product(ProductId(2))
  expect why(catalog, [line(2, 1)]) == [[:deleted]]
}

test "a short line is told when it would have done better alone" (
  shop: Shop,
  drawn: List<DrawnLine>,
) {
  catalog = shop.catalog()
  for it in fill_by_hand(catalog, lines_of(shop, drawn)) {
    reasons = shortages(catalog, catalog.depots[0], it)
    expect reasons.is_empty() == (it.short() == 0)
    if it.short() == 0 { continue }

    alone = fill_by_hand(catalog, [it.line])[0]
    expect reasons.has(:taken) == (alone.own > it.own)
    if alone.own > it.own { continue }
    expect reasons.has(:stand_ins_taken) == (alone.short() < it.short())
    if alone.short() < it.short() { continue }
    without_needs = fill_by_hand(catalog, [Line { ..it.line, needs: [] }])[0]
    expect reasons.any(reason => reason is :unmet(_, _)) == (without_needs.short() < it.short())
  }
}
