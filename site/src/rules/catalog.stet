// Everything that the staff maintain: products, depots, saved swaps and delisted brands.
import json { Json }
import ./matching { Candidate, Limits, Ruling, Stock }
import ./product { Product, ProductId, WeeklyOrders }

pub type DepotId = distinct Int

// A product that isn't in `stock` has none.
pub data Depot { key id: DepotId, name: Text, stock: Map<ProductId, Stock> = Map() }

pub fn Depot.stock_of(self, id: ProductId) -> Stock { @stock.get(id) else 0 }

// A swap goes one way: `stand_in` is sent to someone who ordered `original`.
pub data Pair { original: ProductId, stand_in: ProductId }

pub fn Pair.text(self) -> Text { "{Int(@original)}-{Int(@stand_in)}" }

pub data Swap { ruling: Ruling, note: Text = "" }

// A product is popular if it has at least `popular_from` orders a week.
pub data Settings { limits: Limits = Limits {}, popular_from: WeeklyOrders = 100 }

// A change names something that has been removed, as it may have been in another tab.
pub data Gone {}

pub type Catalog {
  pub readonly products: Map<ProductId, Product>,
  pub readonly depots: List<Depot>,
  pub readonly swaps: Map<Pair, Swap>,
  pub readonly delisted_brands: Set<Text>,
  pub settings: Settings,
  next_id: Int,
}
  // An id is never given out twice, so a new product can't inherit an old one's swaps or stock.
  claim every id, product in @products { product.id == id and Int(id) < @next_id }
  claim every depot in @depots {
    Int(depot.id) < @next_id and every id, _ in depot.stock { @products.has(id) }
  }
  // allow(slow-guard): A business has tens of depots, and not thousands.
  claim every later in 0..@depots.size {
    every earlier in 0..later { @depots[earlier].id != @depots[later].id }
  }
  claim @depots.size >= 1
  // A swap always joins two different products that are in the catalog.
  claim every pair, _ in @swaps {
    pair.original != pair.stand_in and @products.has(pair.original) and @products.has(pair.stand_in)
  }

pub Catalog is Json

pub fn Catalog.new(first_depot: Str) -> Catalog {
  Catalog {
    products: Map(),
    depots: [Depot { id: DepotId(1), name: first_depot }],
    swaps: Map(),
    delisted_brands: Set(),
    settings: Settings {},
    next_id: 2,
  }
}

pub fn Catalog.is_listed(self, product: Product) -> Bool { not @delisted_brands.has(product.brand) }

// A delisted brand is included even if it has no products left, so that it can be relisted.
pub fn Catalog.brands(self) -> List<Text> {
  var brands = copy @delisted_brands
  for _, product in @products { brands.add(product.brand) }
  brands.keys()
}

pub fn Catalog.is_popular(self, product: Product) -> Bool {
  product.weekly_orders >= @settings.popular_from
}

// Only the swap that was saved for just this pair counts, so approvals can't form a chain.
pub fn Catalog.ruling(self, original: ProductId, stand_in: ProductId) -> Ruling? {
  @swaps.get(Pair { original, stand_in })?.ruling
}

// Gathers what the catalog and a depot know about sending `product` in place of `original`.
pub fn Catalog.candidate(self, depot: Depot, original: ProductId, product: Product) -> Candidate {
  Candidate {
    product,
    stock: depot.stock_of(product.id),
    is_listed: @is_listed(product),
    ruling: @ruling(original, product.id),
  }
}

// Adds a product under a new id, whatever id it came with.
pub fn Catalog.add_product(edit self, product: Product) -> ProductId {
  claim not (old @products).has(result)
  claim @products.get(result) == Product { ..product, id: result }

  id = ProductId(@next_id)
  @next_id += 1
  @products[id] = Product { ..product, id }
  id
}

pub fn Catalog.replace_product(edit self, product: Product) {
  if not @products.has(product.id) { fail Gone {} }
  @products[product.id] = product
}

// The product's stock and its swaps go with it.
pub fn Catalog.remove_product(edit self, id: ProductId) {
  claim not @products.has(id)

  @swaps.retain((pair, _) => pair.original != id and pair.stand_in != id)
  for edit depot in @depots { depot.stock.retain((stocked, _) => stocked != id) }
  @products.retain((other, _) => other != id)
}

// Saves a ruling in place of any earlier one for the pair.
pub fn Catalog.save_swap(edit self, pair: Pair, swap: Swap) {
  require pair.original != pair.stand_in
  claim if succeeds { @swaps.get(pair) == swap }
  claim every other: Pair {
    other == pair or @swaps.get(other) == (old @swaps).get(other)
  }

  claim identical(self, Catalog { ..old self, swaps: @swaps })

  if not @products.has(pair.original) or not @products.has(pair.stand_in) { fail Gone {} }
  @swaps[pair] = swap
}

pub fn Catalog.remove_swap(edit self, pair: Pair) { @swaps.retain((other, _) => other != pair) }

pub fn Catalog.add_depot(edit self, name: Str) -> DepotId {
  id = DepotId(@next_id)
  @next_id += 1
  @depots.push(Depot { id, name })
  id
}

pub fn Catalog.rename_depot(edit self, id: DepotId, name: Str) {
  at = @position_of(id)
  @depots[at].name = name
}

// The last depot stays, since every answer is for some depot.
pub fn Catalog.remove_depot(edit self, id: DepotId) {
  at = @position_of(id)
  if @depots.size > 1 { _ = @depots.remove(at) }
}

pub fn Catalog.set_stock(edit self, depot: DepotId, product: ProductId, packs: Stock) {
  if not @products.has(product) { fail Gone {} }
  at = @position_of(depot)
  @depots[at].stock[product] = packs
}

fn Catalog.position_of(self, id: DepotId) -> Size {
  @depots.find_where(depot => depot.id == id) else fail Gone {}
}

// A delisted brand's products stay in the catalog, so that old orders can still be given stand-ins.
pub fn Catalog.delist(edit self, brand: Str) { @delisted_brands.add(brand) }

pub fn Catalog.relist(edit self, brand: Str) { @delisted_brands.swap_remove(brand) }
