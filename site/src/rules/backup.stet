// Reading a whole catalog, from a backup or from what the browser has saved.
import json
import ./catalog { Catalog, keeps_sent_batches }
import ./directory { Directory }
import ./joining
import ./naming { key_of }
import ./product { Product }

// Returns none if the text isn't a catalog, or breaks one of a catalog's rules.
pub fn read(text: Str) -> Catalog? {
  claim if result is some(catalog) { no_look_alike_is_listed(catalog) }

  with_orders_joined(respelled(try json.try_decode<Catalog>(text)))
}

// A product is delisted if its brand reads the same as one that is.
spec fn no_look_alike_is_listed(catalog: Catalog) -> Bool {
  every _, product in catalog.products {
    every brand in catalog.delisted_brands {
      if key_of(brand) == key_of(product.brand) { catalog.delisted_brands.has(product.brand) }
    }
  }
}

// Everything is as it was saved, but for brands and kinds.
spec fn is_only_respelled(saved: Catalog, catalog: Catalog) -> Bool {
  identical(catalog.depots, saved.depots)
    and identical(catalog.swaps, saved.swaps)
    and identical(catalog.batches, saved.batches)
    and catalog.settings == saved.settings
    and (every id, _ in saved.products { catalog.products.has(id) })
    and every id, product in catalog.products {
      saved.products.get(id) is some(it)
        and identical(product, Product { ..it, brand: product.brand, kind: product.kind })
    }
}

// An earlier version, or someone's hand, may have saved two spellings of a brand or a kind.
fn respelled(saved: Catalog) -> Catalog {
  claim no_look_alike_is_listed(result) and is_only_respelled(saved, result)
  claim every id, product in saved.products {
    if not saved.is_listed(product) { not result.is_listed(result.products[id]) }
  }

  directory = Directory(saved)
  var catalog = saved
  for _, product in saved.products {
    invariant is_only_respelled(saved, catalog)
    invariant identical(catalog.delisted_brands, saved.delisted_brands)
    invariant every id, it in catalog.products {
      was = saved.products[id].brand
      _rest.has(id) or (directory.brand(was) returns _ and it.brand == directory.brand(was))
    }

    catalog.replace_product(directory.respelled(product)) catch _ { panic("it's in the catalog") }
  }

  // Relisting a brand wouldn't last, if it were still delisted in another spelling.
  spec products = catalog.products
  for brand in saved.delisted_brands {
    invariant is_only_respelled(saved, catalog) and identical(catalog.products, products)
    invariant every it in catalog.delisted_brands { saved.delisted_brands.has(it) }
    invariant every it in saved.delisted_brands {
      if _rest.has(it) or directory.brand(it) == it { catalog.delisted_brands.has(it) }
    }

    invariant every it in saved.delisted_brands { _rest.has(it) or directory.brand(it) returns _ }

    if directory.brand(brand) != brand { catalog.relist(brand) }
  }

  prove every brand in saved.delisted_brands {
    spelling = directory.brand(brand)
    directory.brand(spelling) == spelling and catalog.delisted_brands.has(spelling)
  }

  prove every id, product in catalog.products {
    product.brand == directory.brand(saved.products[id].brand)
      and key_of(product.brand) == key_of(saved.products[id].brand)
  }

  catalog
}

// Otherwise a late row would join one spelling of its order, and escape the other's "no". A sent
// batch stays as it was sent.
fn with_orders_joined(take catalog: Catalog) -> Catalog {
  claim is_same_but_for_unsent_batches(old catalog, result)

  for depot in catalog.batches.keys() {
    invariant is_same_but_for_unsent_batches(old catalog, catalog)

    some(:unsent(batch)) = catalog.batches.get(depot) else continue
    catalog.respell_orders(depot, joining.with_one_spelling(batch.lines))
  }

  catalog
}

spec fn is_same_but_for_unsent_batches(saved: Catalog, catalog: Catalog) -> Bool {
  identical(catalog.products, saved.products)
    and identical(catalog.depots, saved.depots)
    and identical(catalog.swaps, saved.swaps)
    and identical(catalog.delisted_brands, saved.delisted_brands)
    and catalog.settings == saved.settings
    and keeps_sent_batches(saved, catalog)
}
