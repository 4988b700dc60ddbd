// Reading a whole catalog, from a backup or from what the browser has saved.
import json
import ./catalog { Catalog }
import ./entry { key_of }

// Returns none if the text isn't a catalog, or breaks one of a catalog's rules.
pub fn read(text: Str) -> Catalog? {
  claim if result is some(catalog) { no_look_alike_is_listed(catalog) }

  json.try_decode<Catalog>(text)
}

// A product is delisted if its brand reads the same as one that is.
spec fn no_look_alike_is_listed(catalog: Catalog) -> Bool {
  every _, product in catalog.products {
    every brand in catalog.delisted_brands {
      if key_of(brand) == key_of(product.brand) { catalog.delisted_brands.has(product.brand) }
    }
  }
}
