// Products for the rules' tests.
import ./diet { Diet, Mark, Status }
import ./measure { Amount, PackSize }
import ./product { Cents, Product, ProductId }

pub fn flour(id: Int, grams: Amount = 1000, price: Cents = 200, brand: Str = "Mill") -> Product {
  Product {
    id: ProductId(id),
    name: "Flour {id}",
    brand,
    kind: "Flour",
    size: PackSize { amount: grams, measure: :weight },
    price,
  }
}

pub fn marked(product: Product, mark: Mark, status: Status) -> Product {
  Product { ..product, diet: Diet { marks: Map.of([mark], it => (it, status)) } }
}
