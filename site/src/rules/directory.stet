// The names that a catalog already uses. The rules compare brands and kinds by their spelling, so a
// product is respelled on its way in. Otherwise "polder" would escape the delisting of "Polder".
import ./catalog { Catalog }
import ./entry { Entry, key_of }
import ./measure { PackSize }
import ./product { Product, ProductId }

pub type Directory {
  brands: Map<Text, Text> = Map(),
  kinds: Map<Text, Text> = Map(),
  products: Map<(Text, Text, PackSize), ProductId> = Map(),
}

// `except` is a product that's being edited, which shouldn't be held to its own old spelling.
pub fn Directory.new(catalog: Catalog, except: ProductId? = none) -> Directory {
  var directory = Directory {}
  for brand in catalog.delisted_brands { directory.brands[key_of(brand)] = brand }
  for id, product in catalog.products {
    if except != id { directory.add(product) }
  }

  directory
}

pub fn Directory.add(edit self, product: Product) {
  _ = @brands.get_or_insert(key_of(product.brand), product.brand)
  _ = @kinds.get_or_insert(key_of(product.kind), product.kind)
  @products[identity(product.brand, product.name, product.size)] = product.id
}

pub fn Directory.respelled(self, product: Product) -> Product {
  Product {
    ..product,
    brand: @brands.get(key_of(product.brand)) else product.brand,
    kind: @kinds.get(key_of(product.kind)) else product.kind,
  }
}

// Staff tell products apart by their brand, name and size, so no two should share all three.
pub fn Directory.find(self, entry: Entry) -> ProductId? {
  @products.get(identity(entry.brand, entry.name, try PackSize.read(entry.size)))
}

fn identity(brand: Str, name: Str, size: PackSize) -> (Text, Text, PackSize) {
  (key_of(brand), key_of(name), size)
}
