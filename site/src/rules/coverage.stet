// Finds the products that have no stand-in. That's always judged for an order of one pack, with
// just the marks that the product itself requires.
import ./catalog { Catalog, Depot }
import ./matching { Order }
import ./product { Product }
import ./ranking {
  can_stand_in, can_stand_in_if_stocked, is_suggested_if_stocked, suggest, suggestions,
}

pub fn has_fallback(catalog: Catalog, depot: Depot, product: Product) -> Bool {
  claim result
    == any _, other in catalog.products { can_stand_in(catalog, depot, Order { product }, other) }

  order = Order { product }
  catalog.products.any((_, other) => suggest(catalog, depot, order, other) is not none)
}

pub fn has_fallback_if_stocked(catalog: Catalog, product: Product) -> Bool {
  claim result == any _, other in catalog.products {
    can_stand_in_if_stocked(catalog, Order { product }, other)
  }

  order = Order { product }
  catalog.products.any((_, other) => is_suggested_if_stocked(catalog, order, other))
}

// So Gaps and Today's figures never disagree with a product's pane or its card.
pub proof fn a_fallback_is_a_suggestion(catalog: Catalog, depot: Depot, product: Product) {
  claim has_fallback(catalog, depot, product)
    == not suggestions(catalog, depot, Order { product }).is_empty()
}

// The listed products that have no fallback at a depot, with the most ordered first.
pub fn gaps(catalog: Catalog, depot: Depot) -> List<Product> {
  claim is_permutation(
    result,
    catalog.products.values().filter(
      it => not catalog.delisted_brands.has(it.brand) and not has_fallback(catalog, depot, it)
    ),
  )
  claim every at in 1..result.size { result[at - 1].weekly_orders >= result[at].weekly_orders }

  var found = List<Product>()
  for _, product in catalog.products {
    if catalog.is_listed(product) and not has_fallback(catalog, depot, product) {
      found.push(product)
    }
  }

  found.sort_by(product => -product.weekly_orders)
  found
}

// The listed products that a depot has run out of, with the most ordered first.
pub fn sold_out(catalog: Catalog, depot: Depot) -> List<Product> {
  claim is_permutation(
    result,
    catalog.products.values().filter(
      it => not catalog.delisted_brands.has(it.brand) and depot.stock.get(it.id) is none | some(0)
    ),
  )
  claim every at in 1..result.size { result[at - 1].weekly_orders >= result[at].weekly_orders }

  catalog.products.values()
    .filter(product => catalog.is_listed(product) and depot.stock_of(product.id) == 0)
    .sorted_by(product => -product.weekly_orders)
}
