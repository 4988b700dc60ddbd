// What would happen if a brand were delisted. The preview delists it in a copy of the catalog and
// looks at the result, so it can't disagree with the real thing.
import ./catalog { Catalog, Depot, DepotId, Pair }
import ./coverage { has_fallback }
import ./matching { Order }
import ./product { Product }
import ./ranking { can_stand_in, suggest }

// A product that would be left with no fallback at these depots.
pub data Loss { product: Product, depots: List<DepotId> }

// A listed product depends on a brand at a depot if no other brand can stand in for it there, and
// either the brand does, or the product is the brand's own and would leave the shelves.
spec fn depends_on(catalog: Catalog, depot: Depot, product: Product, brand: Str) -> Bool {
  has_no_other = every _, other in catalog.products {
    if can_stand_in(catalog, depot, Order { product }, other) { other.brand == brand }
  }

  catalog.is_listed(product)
    and has_no_other
    and (product.brand == brand or has_fallback(catalog, depot, product))
}

spec fn is_exact(catalog: Catalog, brand: Str, loss: Loss) -> Bool {
  every depot in catalog.depots {
    loss.depots.has(depot.id) == depends_on(catalog, depot, loss.product, brand)
  }
}

// The products that would be left without a fallback, with the most ordered first.
pub fn losses(catalog: Catalog, brand: Str) -> List<Loss> {
  claim every loss in result { catalog.products.get(loss.product.id) == loss.product }
  claim every loss in result {
    not loss.depots.is_empty() and is_exact(catalog, brand, loss)
  }

  claim every _, product in catalog.products {
    if catalog.depots.any(depot => depends_on(catalog, depot, product, brand)) {
      result.any(loss => loss.product == product)
    }
  }

  var after = catalog
  after.delist(brand)

  var found = List<Loss>()
  for _, product in catalog.products {
    invariant every loss in found { catalog.products.get(loss.product.id) == loss.product }

    if loss_of(catalog, after, product, brand) is some(loss) { found.push(loss) }
  }

  found.sort_by(loss => -loss.product.weekly_orders)
  found
}

fn loss_of(before: Catalog, after: Catalog, product: Product, brand: Str) -> Loss? {
  proved require is_delisting(before, after, brand)
  claim match result {
    some(loss) =>
      loss.product == product and not loss.depots.is_empty() and is_exact(before, brand, loss)
    none => every depot in before.depots { not depends_on(before, depot, product, brand) }
  }

  var depots = List<DepotId>()
  for depot in before.depots {
    if is_stranded(before, after, depot, product, brand) { depots.push(depot.id) }
  }

  if depots.is_empty() { none } else { Loss { product, depots } }
}

spec fn is_delisting(before: Catalog, after: Catalog, brand: Str) -> Bool {
  identical(after.products, before.products)
    and identical(after.swaps, before.swaps)
    and after.settings == before.settings
    and every other: Text {
      after.delisted_brands.has(other) == (other == brand or before.delisted_brands.has(other))
    }
}

fn is_stranded(
  before: Catalog,
  after: Catalog,
  depot: Depot,
  product: Product,
  brand: Str,
) -> Bool {
  proved require is_delisting(before, after, brand)
  claim result == depends_on(before, depot, product, brand)

  before.is_listed(product)
    and not has_fallback(after, depot, product)
    and (product.brand == brand or has_fallback(before, depot, product))
}

// The approved swaps that would stop working, which are those that send one of the brand's
// products. A swap away from the brand goes on working, and a forbidden one stays forbidden.
pub fn broken_swaps(catalog: Catalog, brand: Str) -> List<Pair> {
  claim every pair: Pair {
    result.has(pair)
      == (catalog.swaps.get(pair)?.ruling == some(:approved)
        and catalog.products.get(pair.stand_in)?.brand == brand)
  }

  var broken = List<Pair>()
  for pair, swap in catalog.swaps {
    if swap.ruling == :approved and catalog.products[pair.stand_in].brand == brand {
      broken.push(pair)
    }
  }

  broken
}

// Delisting a brand withdraws its own products as stand-ins, and changes no other suggestion. So no
// swap breaks but those that `broken_swaps` lists.
pub proof fn nothing_else_breaks(
  before: Catalog,
  after: Catalog,
  brand: Str,
  depot: Depot,
  order: Order,
  product: Product,
) {
  require is_delisting(before, after, brand)
  claim if product.brand == brand {
    suggest(after, depot, order, product) is none
  } else {
    suggest(after, depot, order, product) == suggest(before, depot, order, product)
  }
}
