// Products and catalogs for the rules' tests.
import ./catalog { Catalog, DepotId, Pair, Swap }
import ./diet { Diet, Mark, Status }
import ./matching { Ruling }
import ./measure { Amount, PackSize }
import ./product { Cents, Product, ProductId }

pub fn flour(id: Int, grams: Amount = 1000, price: Cents = 200, brand: Str = "Mill") -> Product {
  Product {
    id: ProductId(id),
    name: "Flour {id}",
    brand,
    kind: "Flour",
    size: PackSize { amount: grams, measure: :weight },
    price,
  }
}

pub fn marked(product: Product, mark: Mark, status: Status) -> Product {
  Product { ..product, diet: Diet { marks: Map.of([mark], it => (it, status)) } }
}

// A catalog of these products, with ten packs of each in its one depot. Their ids count from 2.
pub fn stocked(products: [Product]) -> Catalog {
  var catalog = Catalog("North")
  for product in products {
    catalog.set_stock(DepotId(1), catalog.add_product(product), 10)
  }

  catalog
}

pub fn rule(edit catalog: Catalog, original: Int, stand_in: Int, ruling: Ruling) {
  pair = Pair { original: ProductId(original), stand_in: ProductId(stand_in) }
  catalog.save_swap(pair, Swap { ruling })
}
