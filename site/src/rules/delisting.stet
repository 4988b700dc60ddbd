// What would happen if a brand were delisted. The preview delists it in a copy of the catalog and
// looks at the result, so it can't disagree with the real thing.
import ./catalog { Catalog, Depot, DepotId, Pair }
import ./coverage { has_fallback, has_fallback_if_stocked }
import ./matching { Order }
import ./product { Product, ProductId }
import ./ranking { can_stand_in, can_stand_in_if_stocked, suggest }

// A product that would be left with no fallback at these depots. If it's for good, no delivery
// could give it one again.
pub data Loss { product: Product, depots: List<DepotId>, is_for_good: Bool }

// A listed product depends on a brand at a depot if no other brand can stand in for it there, and
// either the brand does, or the product is the brand's own and would leave the shelves.
spec fn depends_on(catalog: Catalog, depot: Depot, product: Product, brand: Str) -> Bool {
  has_no_other = every _, other in catalog.products {
    if can_stand_in(catalog, depot, Order { product }, other) { other.brand == brand }
  }

  catalog.is_listed(product)
    and has_no_other
    and (product.brand == brand or has_fallback(catalog, depot, product))
}

// Another brand's listed product depends on a brand for good if, with unlimited stock, that brand
// could stand in for it and no other could.
spec fn depends_for_good(catalog: Catalog, product: Product, brand: Str) -> Bool {
  has_no_other = every _, other in catalog.products {
    if can_stand_in_if_stocked(catalog, Order { product }, other) { other.brand == brand }
  }

  catalog.is_listed(product)
    and product.brand != brand
    and has_no_other
    and has_fallback_if_stocked(catalog, product)
}

spec fn is_exact(catalog: Catalog, brand: Str, loss: Loss) -> Bool {
  loss.is_for_good == depends_for_good(catalog, loss.product, brand)
    and every depot in catalog.depots {
      loss.depots.has(depot.id)
        == (loss.is_for_good or depends_on(catalog, depot, loss.product, brand))
    }
}

pub data Preview { popular: List<Loss>, less_popular: List<Loss>, broken: List<Pair> }

pub fn preview(catalog: Catalog, brand: Str) -> Preview {
  spec bar = catalog.settings.popular_from

  claim result.popular == losses(catalog, brand).filter(it => it.product.weekly_orders >= bar)
  claim result.less_popular == losses(catalog, brand).filter(it => it.product.weekly_orders < bar)
  claim result.broken == broken_swaps(catalog, brand)

  lost = losses(catalog, brand)
  Preview {
    popular: lost.filter(loss => catalog.is_popular(loss.product)),
    less_popular: lost.filter(loss => not catalog.is_popular(loss.product)),
    broken: broken_swaps(catalog, brand),
  }
}

// The products that would be left without a fallback, with the most ordered first.
pub fn losses(catalog: Catalog, brand: Str) -> List<Loss> {
  claim every loss in result {
    identical(catalog.products.get(loss.product.id), some(loss.product))
  }

  claim every loss in result {
    not loss.depots.is_empty() and is_exact(catalog, brand, loss)
  }

  claim every _, product in catalog.products {
    is_lost_today = catalog.depots.any(depot => depends_on(catalog, depot, product, brand))
    if is_lost_today or depends_for_good(catalog, product, brand) {
      result.any(loss => loss.product == product)
    }
  }

  claim result.all_distinct(loss => loss.product.id)
  claim every at in 1..result.size {
    result[at - 1].product.weekly_orders >= result[at].product.weekly_orders
  }

  var after = catalog
  after.delist(brand)

  var found = List<Loss>()
  for _, product in catalog.products {
    invariant every loss in found {
      identical(catalog.products.get(loss.product.id), some(loss.product))
    }

    invariant every loss in found { not _rest.has(loss.product.id) }
    invariant found.all_distinct(loss => loss.product.id)

    if loss_of(catalog, after, product, brand) is some(loss) { found.push(loss) }
  }

  found.sort_by(loss => -loss.product.weekly_orders)
  found
}

fn loss_of(before: Catalog, after: Catalog, product: Product, brand: Str) -> Loss? {
  proved require is_delisting(before, after, brand)
  claim match result {
    some(loss) => identical(loss.product, product)
      and not loss.depots.is_empty()
      and is_exact(before, brand, loss)
    none => not depends_for_good(before, product, brand)
      and every depot in before.depots { not depends_on(before, depot, product, brand) }
  }

  is_for_good = is_stranded_for_good(before, after, product, brand)
  var depots = List<DepotId>()
  for depot in before.depots {
    if is_for_good or is_stranded(before, after, depot, product, brand) { depots.push(depot.id) }
  }

  if depots.is_empty() { none } else { Loss { product, depots, is_for_good } }
}

spec fn is_delisting(before: Catalog, after: Catalog, brand: Str) -> Bool {
  identical(after.products, before.products)
    and identical(after.swaps, before.swaps)
    and after.settings == before.settings
    and every other: Text {
      after.delisted_brands.has(other) == (other == brand or before.delisted_brands.has(other))
    }
}

fn is_stranded(
  before: Catalog,
  after: Catalog,
  depot: Depot,
  product: Product,
  brand: Str,
) -> Bool {
  proved require is_delisting(before, after, brand)
  claim result == depends_on(before, depot, product, brand)

  before.is_listed(product)
    and not has_fallback(after, depot, product)
    and (product.brand == brand or has_fallback(before, depot, product))
}

fn is_stranded_for_good(before: Catalog, after: Catalog, product: Product, brand: Str) -> Bool {
  proved require is_delisting(before, after, brand)
  claim result == depends_for_good(before, product, brand)

  before.is_listed(product)
    and product.brand != brand
    and not has_fallback_if_stocked(after, product)
    and has_fallback_if_stocked(before, product)
}

// The approved swaps that would stop working, which are those that send one of the brand's
// products. A swap away from the brand goes on working, and a forbidden one stays forbidden.
pub fn broken_swaps(catalog: Catalog, brand: Str) -> List<Pair> {
  claim every pair: Pair {
    result.has(pair)
      == (catalog.swaps.get(pair)?.ruling == some(:approved)
        and catalog.products.get(pair.stand_in)?.brand == brand)
  }

  claim result.all_distinct(pair => pair)

  var broken = List<Pair>()
  for pair, swap in catalog.swaps {
    if swap.ruling == :approved and catalog.products[pair.stand_in].brand == brand {
      broken.push(pair)
    }
  }

  broken
}

// Delisting a brand withdraws its own products as stand-ins, and changes no other suggestion. So no
// swap breaks but those that `broken_swaps` lists.
pub proof fn nothing_else_breaks(
  before: Catalog,
  after: Catalog,
  brand: Str,
  depot: Depot,
  order: Order,
  product: Product,
) {
  require is_delisting(before, after, brand)
  claim if product.brand == brand {
    suggest(after, depot, order, product) is none
  } else {
    suggest(after, depot, order, product) == suggest(before, depot, order, product)
  }
}

// The harm is a gap that nobody was warned of. If a listed product has a fallback at a depot before
// the delisting and none after it, the preview names that product and that depot.
pub proof fn no_loss_is_a_surprise(
  before: Catalog,
  after: Catalog,
  brand: Str,
  at: Size,
  id: ProductId,
) {
  require at < before.depots.size and before.products.has(id)
  require is_delisting(before, after, brand)

  spec depot = before.depots[at]
  spec product = before.products[id]

  require not before.delisted_brands.has(product.brand)
  require has_fallback(before, depot, product) and not has_fallback(after, depot, product)

  claim losses(before, brand).any(loss => loss.product.id == id and loss.depots.has(depot.id))

  prove depends_on(before, depot, product, brand)
}

// Nor does a stand-in's being sold out hide the loss. If a listed product would have one with
// unlimited stock before the delisting and none after it, the preview names it at every depot.
pub proof fn no_loss_hides_behind_stock(
  before: Catalog,
  after: Catalog,
  brand: Str,
  id: ProductId,
) {
  require before.products.has(id) and is_delisting(before, after, brand)

  spec order = Order { product: before.products[id] }

  require not before.delisted_brands.has(order.product.brand)
  require any _, other in before.products { can_stand_in_if_stocked(before, order, other) }
  require every _, other in after.products { not can_stand_in_if_stocked(after, order, other) }

  claim any loss in losses(before, brand) {
    loss.product.id == id and every depot in before.depots { loss.depots.has(depot.id) }
  }

  // The brand's own products are named because no depot's stock could replace them.
  prove if order.product.brand == brand {
    every depot in before.depots { depends_on(before, depot, order.product, brand) }
  } else {
    depends_for_good(before, order.product, brand)
  }
}
