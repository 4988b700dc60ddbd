// The names that a catalog already uses. The rules compare brands and kinds by their spelling, so a
// product is respelled on its way in. Otherwise "polder" would escape the delisting of "Polder".
import ./catalog { Catalog }
import ./entry { Entry }
import ./measure { PackSize }
import ./naming { key_of }
import ./product { Product, ProductId }

pub data Identity { brand: Text, name: Text, size: PackSize }

pub type Directory {
  brands: Map<Text, Text> = Map(),
  kinds: Map<Text, Text> = Map(),
  products: Map<Identity, ProductId> = Map(),
  // An older or hand-edited catalog can have several products with one brand, name and size.
  pub readonly twins: Set<Identity> = Set(),
}
  claim every filed, brand in @brands { key_of(brand) == filed }
  claim every filed in @twins { @products.has(filed) }

// `except` is a product that's being edited, which shouldn't be held to its own old spelling.
pub fn Directory.new(catalog: Catalog, except: ProductId? = none) -> Directory {
  claim result.is_true_of(catalog, changed: Set())
  claim every brand in catalog.delisted_brands {
    result.brands.get(key_of(brand)) is some(spelling) and catalog.delisted_brands.has(spelling)
  }

  claim if except is none { result.knows_twins_in(catalog) }

  var directory = Directory {}
  for brand in catalog.delisted_brands { directory.brands[key_of(brand)] = brand }
  for id, product in catalog.products {
    invariant every done, it in catalog.products {
      if not _rest.has(done)
          and except != done
          and identity(it.brand, it.name, it.size) is some(filed) {
        directory.products.get(filed) == done or directory.twins.has(filed)
      }
    }

    if except != id { directory.add(product) }
  }

  directory
}

// Each product is filed under its own brand, name and size, unless it's one of those `changed`.
pub spec fn Directory.is_true_of(self, catalog: Catalog, changed: Set<ProductId>) -> Bool {
  every filed, id in @products {
    changed.has(id)
      or (catalog.products.get(id) is some(it) and identity(it.brand, it.name, it.size) == filed)
  }
}

pub spec fn Directory.knows_twins_in(self, catalog: Catalog) -> Bool {
  every id, one in catalog.products {
    every other_id, other in catalog.products {
      if id != other_id and identity(one.brand, one.name, one.size) is some(filed) {
        if identity(other.brand, other.name, other.size) == filed { @twins.has(filed) }
      }
    }
  }
}

// Whatever has been filed since `before` is for the product with this id, and no twin is forgotten.
pub spec fn Directory.only_refiles(self, id: ProductId, before: Directory) -> Bool {
  (every filed, other in @products { other == id or before.products.get(filed) == other })
    and every filed in before.twins { @twins.has(filed) }
}

pub fn Directory.add(edit self, product: Product) {
  _ = @brands.get_or_insert(key_of(product.brand), product.brand)
  _ = @kinds.get_or_insert(key_of(product.kind), product.kind)
  filed = identity(product.brand, product.name, product.size) else panic("a product has a size")
  if @products.get(filed) is some(other) and other != product.id { @twins.add(filed) }
  @products[filed] = product.id
}

pub fn Directory.brand(self, typed: Str) -> Text {
  claim key_of(result) == key_of(typed)

  @brands.get(key_of(typed)) else typed
}

pub fn Directory.respelled(self, product: Product) -> Product {
  Product {
    ..product,
    brand: @brand(product.brand),
    kind: @kinds.get(key_of(product.kind)) else product.kind,
  }
}

// Staff tell products apart by their brand, name and size, so no two should share all three.
pub fn Directory.find(self, entry: Entry) -> ProductId? {
  @products.get(try identity(entry.brand, entry.name, PackSize.read(entry.size)))
}

pub fn Directory.has_twins(self, entry: Entry) -> Bool {
  identity(entry.brand, entry.name, PackSize.read(entry.size)) is some(named) and @twins.has(named)
}

// What a file is told if its row names a product that has twins.
pub fn twin_advice(twin: Product) -> Text {
  "More than one product is called “{twin.full_name_in(none)}”, so this row could mean either. Rename or delete one of them."
}

// Returns none if there's no size, as when the one that was typed couldn't be read.
pub fn identity(brand: Str, name: Str, size: PackSize?) -> Identity? {
  Identity { brand: key_of(brand), name: key_of(name), size: try size }
}
