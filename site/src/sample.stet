// The catalog that a first visit starts with, which is a made-up grocer's in Brussels. Its products
// are in sample.csv, and go through the same reader as anyone's spreadsheet.
import ./rules/catalog { Catalog, Pair, Swap }
import ./rules/matching { Ruling }
import ./rules/product { ProductId }
import ./rules/spreadsheet

const products_csv: Str = embed "sample.csv"

// A product is named here by its brand and then its name.
const swaps: [(Str, Str, Ruling, Str)] = [
  ("Zonnehof Stoneground flour", "Zonnehof White spelt flour", :approved, "It bakes much alike."),
  ("Zonnehof White spelt flour", "Zonnehof Wholegrain rye flour", :approved, "Fine for bread."),
  ("Haver & Co Barista oat drink", "Haver & Co Almond drink", :approved, "It foams just as well."),
  ("Haver & Co Barista oat drink", "Freewell Soya drink", :approved, "Next best in coffee."),
  ("Haver & Co Almond drink", "Freewell Soya drink", :approved, ""),
  ("Atlas Halal chicken stock", "Zonnehof Vegetable stock", :approved, "Also certified halal."),
  ("Zonnehof Free-range eggs", "Basko Barn eggs", :forbidden, "Shoppers send these back."),
  ("Casa Lina Extra virgin olive oil", "Basko Olive oil", :forbidden, "It's a refined blend."),
  ("Casa Lina Chopped tomatoes", "Atlas Peeled tomatoes", :approved, "A bigger tin, but it keeps."),
  ("Basko Chopped tomatoes", "Atlas Peeled tomatoes", :approved, "A bigger tin, but it keeps."),
  ("Basko Barn eggs", "Zonnehof Free-range eggs", :approved, "Nobody minds an upgrade."),
  ("Basko Everyday flour", "Moulin Clair Plain flour", :approved, ""),
  ("Basko Chicken stock", "Atlas Halal chicken stock", :approved, ""),
  ("Basko Olive oil", "Atlas Extra virgin olive oil", :approved, ""),
  ("Casa Lina Egg spaghetti", "Casa Lina Spaghetti", :approved, ""),
]

pub fn sample_catalog() -> Catalog {
  var catalog = Catalog("Ixelles")
  _ = spreadsheet.read_into(edit catalog, products_csv) catch refusal { panic("{refusal.message}") }
  for (original, stand_in, ruling, note) in swaps {
    for from in ids_of(catalog, original) {
      for to in ids_of(catalog, stand_in) {
        pair = Pair { original: from, stand_in: to }
        catalog.save_swap(pair, Swap { ruling, note }) catch _ { panic("both were just found") }
      }
    }
  }

  catalog
}

// A name stands for every size of its product.
fn ids_of(catalog: Catalog, name: Str) -> List<ProductId> {
  catalog.products.values().filter(it => "{it.brand} {it.name}" == name).map(it => it.id)
}

test "the sample has all of its products, depots and swaps" {
  catalog = sample_catalog()
  expect catalog.products.size == 42
  expect catalog.depots.map(depot => depot.name) == ["Ixelles", "Saint-Gilles", "Schaerbeek"]
  expect catalog.swaps.size == 18
}
