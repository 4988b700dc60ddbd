// Everything that the staff maintain: products, depots, saved swaps, delisted brands and batches.
import json { Json }
import ./batch { Addition, Batch, Line, Plan, Unsent, asks_no_less, keeps_lines }
import ./matching { Candidate, Limits, Ruling, Stock }
import ./product { Product, ProductId, WeeklyOrders }

pub type DepotId = distinct Int

// A product that isn't in `stock` has none.
pub data Depot { key id: DepotId, name: Text, stock: Map<ProductId, Stock> = Map() }

pub fn Depot.stock_of(self, id: ProductId) -> Stock { @stock.get(id) else 0 }

// A swap goes one way: `stand_in` is sent to someone who ordered `original`.
pub data Pair { original: ProductId, stand_in: ProductId }

pub fn Pair.text(self) -> Text { "{Int(@original)}-{Int(@stand_in)}" }

pub data Swap { ruling: Ruling, note: Text = "" }

// A product is popular if it has at least `popular_from` orders a week.
pub data Settings { limits: Limits = Limits {}, popular_from: WeeklyOrders = 100 }

// A change names something that has been removed, as it may have been in another tab.
pub data Gone {}

// A plan or an addition isn't for the depot's unsent batch, or its stock, as they are now.
pub data OutOfDate {}

// The id counter is at its maximum, as a hand-edited backup's can be. Such a catalog still opens.
pub data NoIdsLeft {}

pub fn NoIdsLeft.advice(self) -> Text {
  "This catalog has run out of ids, so no product or depot can be added to it."
}

pub type Catalog {
  pub readonly products: Map<ProductId, Product>,
  pub readonly depots: List<Depot>,
  pub readonly swaps: Map<Pair, Swap>,
  pub readonly delisted_brands: Set<Text>,
  pub readonly batches: Map<DepotId, Batch> = Map(),
  pub settings: Settings,
  next_id: Int,
}
  // An id is never given out twice, so a new product can't inherit an old one's swaps or stock.
  claim every id, product in @products { product.id == id and Int(id) < @next_id }
  claim every depot in @depots {
    Int(depot.id) < @next_id and every id, _ in depot.stock { @products.has(id) }
  }
  // allow(slow-guard): A business has tens of depots, and not thousands.
  claim every later in 0..@depots.size {
    every earlier in 0..later { @depots[earlier].id != @depots[later].id }
  }
  claim @depots.size >= 1
  // A swap always joins two different products that are in the catalog.
  claim every pair, _ in @swaps {
    pair.original != pair.stand_in and @products.has(pair.original) and @products.has(pair.stand_in)
  }
  // A batch is a depot's, and an unsent line can't come to mean a product that's added later.
  // allow(slow-guard): There are as few batches as depots.
  claim every id, _ in @batches { @depots.any(depot => depot.id == id) }
  claim every _, batch in @batches {
    if batch is :unsent(it) {
      every line in it.lines {
        @products.has(line.product)
          or (it.deleted.has(line.product) and Int(line.product) < @next_id)
      }
    }
  }
  // The rest hold for a method that's added later too. A forbidden swap, a required mark or a
  // delisting that one of them lost would let a bad stand-in through.
  claim every method except [save_swap, remove_swap] {
    every pair: Pair {
      if @products.has(pair.original) and @products.has(pair.stand_in) {
        @swaps.get(pair) == (old @swaps).get(pair)
      }
    }
  }
  claim every method except [replace_product, remove_product] {
    every id, product in old @products { @products.get(id) == product }
  }
  claim every method except [delist, relist] { @delisted_brands == old @delisted_brands }
  claim every method except [
    import_batch,
    add_to_batch,
    respell_orders,
    discard_batch,
    send_batch,
    remove_product,
    remove_depot,
  ] { identical(@batches, old @batches) }
  claim every method { @next_id >= old @next_id }

pub Catalog is Json

pub fn Catalog.new(first_depot: Str) -> Catalog {
  Catalog {
    products: Map(),
    depots: [Depot { id: DepotId(1), name: first_depot }],
    swaps: Map(),
    delisted_brands: Set(),
    settings: Settings {},
    next_id: 2,
  }
}

pub fn Catalog.is_listed(self, product: Product) -> Bool { not @delisted_brands.has(product.brand) }

// A delisted brand is included even if it has no products left, so that it can be relisted.
pub fn Catalog.brands(self) -> List<Text> {
  claim result.all_distinct(brand => brand)
  claim every brand: Text {
    result.has(brand)
      == (@delisted_brands.has(brand) or any _, product in @products { product.brand == brand })
  }

  var brands = copy @delisted_brands
  for _, product in @products {
    invariant every brand in @delisted_brands { brands.has(brand) }
    invariant every id, it in @products { _rest.has(id) or brands.has(it.brand) }
    invariant every brand in brands {
      @delisted_brands.has(brand) or any _, it in @products { it.brand == brand }
    }

    brands.add(product.brand)
  }

  brands.keys()
}

pub fn Catalog.is_popular(self, product: Product) -> Bool {
  product.weekly_orders >= @settings.popular_from
}

// Only the swap that was saved for just this pair counts, so approvals can't form a chain.
pub fn Catalog.ruling(self, original: ProductId, stand_in: ProductId) -> Ruling? {
  @swaps.get(Pair { original, stand_in })?.ruling
}

// Gathers what the catalog and a depot know about sending `product` in place of `original`.
pub fn Catalog.candidate(self, depot: Depot, original: ProductId, product: Product) -> Candidate {
  Candidate {
    product,
    stock: depot.stock_of(product.id),
    is_listed: @is_listed(product),
    ruling: @ruling(original, product.id),
  }
}

// Adds a product under a new id, whatever id it came with.
pub fn Catalog.add_product(edit self, product: Product) -> ProductId {
  claim never panics
  claim succeeds == (old @next_id < Int.max_value())
  claim if fails { identical(self, old self) }
  claim if succeeds {
    not (old @products).has(result) and Int(result) == old @next_id
  }

  claim if succeeds {
    identical(@products.get(result), some(Product { ..product, id: result }))
  }

  claim if succeeds {
    every other: ProductId {
      other == result or identical(@products.get(other), (old @products).get(other))
    }
  }

  claim identical(self, Catalog { ..old self, products: @products, next_id: @next_id })

  id = ProductId(@next_id)
  @next_id = @next_id.checked_add(1) else fail NoIdsLeft {}
  @products[id] = Product { ..product, id }
  id
}

pub fn Catalog.replace_product(edit self, product: Product) {
  claim succeeds == (old @products).has(product.id)
  claim if fails {
    identical(self, old self)
  } else {
    identical(@products.get(product.id), some(product))
  }

  claim every other: ProductId {
    other == product.id or identical(@products.get(other), (old @products).get(other))
  }

  claim identical(self, Catalog { ..old self, products: @products })

  if not @products.has(product.id) { fail Gone {} }
  @products[product.id] = product
}

// The product's stock and its swaps go with it. An unsent batch that ordered it keeps its record.
pub fn Catalog.remove_product(edit self, id: ProductId) {
  claim not @products.has(id)
  claim every other: ProductId {
    other == id or identical(@products.get(other), (old @products).get(other))
  }

  claim @settings == old @settings and @depots.size == old @depots.size
  claim every at, depot in @depots { differs_only_in_stock_of(id, (old @depots)[at], depot) }
  claim every depot: DepotId {
    match ((old @batches).get(depot), @batches.get(depot)) {
      (some(:unsent(before)), some(:unsent(after))) => after.lines == before.lines
      (before, after) => identical(after, before)
    }
  }

  @swaps.retain((pair, _) => pair.original != id and pair.stand_in != id)
  for edit depot in @depots { depot.stock.retain((stocked, _) => stocked != id) }
  prove every depot in @depots {
    every stocked, _ in depot.stock { stocked != id and @products.has(stocked) }
  }

  if @products.get(id) is some(product) { remember(edit @batches, product) }
  @products.retain((other, _) => other != id)
}

fn remember(edit batches: Map<DepotId, Batch>, product: Product) {
  claim batches.keys() == (old batches).keys()
  claim every id, batch in batches { batch.has_remembered((old batches)[id], product) }

  for _, edit batch in batches { batch.remember(product) }
}

// Saves a ruling in place of any earlier one for the pair.
pub fn Catalog.save_swap(edit self, pair: Pair, swap: Swap) {
  require pair.original != pair.stand_in
  claim succeeds == (@products.has(pair.original) and @products.has(pair.stand_in))
  claim if fails { identical(self, old self) } else { @swaps.get(pair) == swap }
  claim every other: Pair {
    other == pair or @swaps.get(other) == (old @swaps).get(other)
  }

  claim identical(self, Catalog { ..old self, swaps: @swaps })

  if not @products.has(pair.original) or not @products.has(pair.stand_in) { fail Gone {} }
  @swaps[pair] = swap
}

pub fn Catalog.remove_swap(edit self, pair: Pair) {
  claim not @swaps.has(pair)
  claim every other: Pair {
    other == pair or @swaps.get(other) == (old @swaps).get(other)
  }

  claim identical(self, Catalog { ..old self, swaps: @swaps })

  @swaps.retain((other, _) => other != pair)
}

pub fn Catalog.add_depot(edit self, name: Str) -> DepotId {
  claim never panics
  claim succeeds == (old @next_id < Int.max_value())
  claim if fails { identical(self, old self) }
  claim if succeeds { Int(result) == old @next_id }
  claim if succeeds {
    identical(@depots, old @depots + [Depot { id: result, name }])
  }

  claim identical(self, Catalog { ..old self, depots: @depots, next_id: @next_id })

  id = DepotId(@next_id)
  @next_id = @next_id.checked_add(1) else fail NoIdsLeft {}
  @depots.push(Depot { id, name })
  id
}

pub fn Catalog.rename_depot(edit self, id: DepotId, name: Str) {
  claim succeeds == (old self).has_depot(id)
  claim @depots == (old @depots).map(it => if it.id == id { Depot { ..it, name } } else { it })
  claim identical(self, Catalog { ..old self, depots: @depots })

  at = @position_of(id)
  @depots[at].name = name
}

// Its batch goes with it. The last depot stays, since every answer is for some depot.
pub fn Catalog.remove_depot(edit self, id: DepotId) {
  claim succeeds == (old self).has_depot(id)
  claim @depots == (old @depots).filter(it => it.id != id or old @depots.size == 1)
  claim identical(self, Catalog { ..old self, depots: @depots, batches: @batches })
  claim every other: DepotId {
    identical(@batches.get(other), if @has_depot(other) { (old @batches).get(other) } else { none })
  }

  at = @position_of(id)
  if @depots.size == 1 { return }
  _ = @depots.remove(at)
  @batches.retain((other, _) => other != id)
}

pub fn Catalog.set_stock(edit self, depot: DepotId, product: ProductId, packs: Stock) {
  claim succeeds == (@products.has(product) and (old self).has_depot(depot))
  claim if fails { identical(self, old self) }
  claim identical(self, Catalog { ..old self, depots: @depots })
  claim @depots.size == old @depots.size
  claim every at, after in @depots {
    before = (old @depots)[at]
    if succeeds and before.id == depot {
      after.stock.get(product) == packs and differs_only_in_stock_of(product, before, after)
    } else {
      identical(after, before)
    }
  }

  if not @products.has(product) { fail Gone {} }
  at = @position_of(depot)
  @depots[at].stock[product] = packs
}

spec fn Catalog.has_depot(self, id: DepotId) -> Bool {
  any depot in @depots { depot.id == id }
}

spec fn differs_only_in_stock_of(id: ProductId, before: Depot, after: Depot) -> Bool {
  after.id == before.id and after.name == before.name and every other: ProductId {
    other == id or after.stock.get(other) == before.stock.get(other)
  }
}

fn Catalog.position_of(self, id: DepotId) -> Size {
  @depots.find_where(depot => depot.id == id) else fail Gone {}
}

// A delisted brand's products stay in the catalog, so that old orders can still be given stand-ins.
pub fn Catalog.delist(edit self, brand: Str) {
  claim every other: Text {
    @delisted_brands.has(other) == (other == brand or (old @delisted_brands).has(other))
  }

  claim identical(self, Catalog { ..old self, delisted_brands: @delisted_brands })

  @delisted_brands.add(brand)
}

pub fn Catalog.relist(edit self, brand: Str) {
  claim every other: Text {
    @delisted_brands.has(other) == (other != brand and (old @delisted_brands).has(other))
  }

  claim identical(self, Catalog { ..old self, delisted_brands: @delisted_brands })

  @delisted_brands.swap_remove(brand)
}

// Gives a depot an unsent batch, in place of any that it has.
pub fn Catalog.import_batch(edit self, depot: DepotId, lines: List<Line>) {
  claim succeeds == (@has_depot(depot) and every line in lines { @products.has(line.product) })
  claim if fails {
    identical(self, old self)
  } else {
    @batches.get(depot) == Batch.unsent(Unsent { lines })
  }

  claim identical(self, Catalog { ..old self, batches: @batches })
    and keeps_other_batches(old self, self, depot)

  _ = @position_of(depot)
  if not lines.all(line => @products.has(line.product)) { fail Gone {} }
  @batches[depot] = :unsent(Unsent { lines })
}

// Adds late orders to a depot's unsent batch, which keeps its records of deleted products.
pub fn Catalog.add_to_batch(edit self, depot: DepotId, addition: Addition) {
  claim if fails { identical(self, old self) }
  claim identical(self, Catalog { ..old self, batches: @batches })
    and keeps_other_batches(old self, self, depot)

  // Nothing is added to a sent batch, or to one that has changed since the file was read.
  claim succeeds == (old self).can_take(depot, addition)
  claim if succeeds {
    (old @batches).get(depot) is some(:unsent(before))
      and @batches.get(depot) is some(:unsent(after))
      and after == Unsent { ..before, lines: addition.lines }
      and keeps_lines(before.lines, after.lines)
  }

  some(:unsent(batch)) = edit @batches.get(depot) else fail OutOfDate {}
  if batch.lines != addition.earlier { fail OutOfDate {} }
  if not addition.new_lines().all(line => @products.has(line.product)) { fail Gone {} }
  batch.lines = addition.lines
}

// The addition is for the depot's unsent lines, and its new ones are for products that exist.
spec fn Catalog.can_take(self, depot: DepotId, addition: Addition) -> Bool {
  @batches.get(depot) is some(:unsent(batch))
    and batch.lines == addition.earlier
    and every line in addition.lines[batch.lines.size..] { @products.has(line.product) }
}

// Gives an unsent batch the same lines, with orders that have the same name made into one.
pub fn Catalog.respell_orders(edit self, depot: DepotId, lines: List<Line>) {
  proved require @batches.get(depot) is some(:unsent(it)) and asks_no_less(it.lines, lines)
  claim identical(self, Catalog { ..old self, batches: @batches })
    and keeps_other_batches(old self, self, depot)
  claim (old @batches).get(depot) is some(:unsent(before))
    and @batches.get(depot) == Batch.unsent(Unsent { ..before, lines })

  if edit @batches.get(depot) is some(:unsent(batch)) { batch.lines = lines }
}

pub fn Catalog.discard_batch(edit self, depot: DepotId) {
  claim not @batches.has(depot)
  claim identical(self, Catalog { ..old self, batches: @batches })
    and keeps_other_batches(old self, self, depot)

  @batches.retain((other, _) => other != depot)
}

// Takes the pick list off the depot's stock, and keeps the plan in place of the unsent batch.
pub fn Catalog.send_batch(edit self, depot: DepotId, plan: Plan) {
  claim if fails { identical(self, old self) }
  claim identical(self, Catalog { ..old self, depots: @depots, batches: @batches })
    and keeps_other_batches(old self, self, depot)

  // Only an unsent batch can be sent, and it's then unsent no more.
  claim succeeds == (old self).is_ready_for(depot, plan)
  claim if succeeds { identical(@batches.get(depot), some(Batch.sent(plan))) }

  claim @depots.size == old @depots.size
  claim every at, after in @depots {
    before = (old @depots)[at]
    if succeeds and before.id == depot {
      after.id == before.id and after.name == before.name and every id: ProductId {
        after.stock_of(id) == before.stock_of(id) - (plan.picks.get(id)?.packs else 0)
      }
    } else {
      identical(after, before)
    }
  }

  at = @position_of(depot)
  some(:unsent(batch)) = @batches.get(depot) else fail OutOfDate {}
  is_current = plan.lines() == batch.lines
    and plan.picks.all((id, pick) => @depots[at].stock.get(id) == pick.packs + pick.left)
  if not is_current { fail OutOfDate {} }

  var stock = copy @depots[at].stock
  for id, pick in plan.picks {
    invariant every other: ProductId {
      stock.get(other)
        == if plan.picks.has(other) and not _rest.has(other) {
          some(plan.picks[other].left)
        } else {
          @depots[at].stock.get(other)
        }
    }

    stock[id] = pick.left
  }

  @depots[at].stock = stock
  @batches[depot] = :sent(plan)
}

// The names of the depots whose sent batches `other` doesn't have as sent.
pub fn Catalog.depots_unsent_in(self, other: Catalog) -> List<Text> {
  claim result.is_empty() == keeps_sent_batches(self, other)

  @depots
    .filter(
      it => @batches.get(it.id) is some(:sent(_))
        and other.batches.get(it.id) != @batches.get(it.id)
    )
    .map(it => it.name)
}

pub spec fn keeps_sent_batches(before: Catalog, after: Catalog) -> Bool {
  every depot, batch in before.batches { batch is :unsent(_) or after.batches.get(depot) == batch }
}

// The plan is for the depot's unsent lines, and for the stock that it has now.
spec fn Catalog.is_ready_for(self, depot: DepotId, plan: Plan) -> Bool {
  @batches.get(depot) is some(:unsent(batch))
    and plan.lines() == batch.lines
    and any it in @depots {
      it.id == depot and every id, pick in plan.picks { it.stock.get(id) == pick.packs + pick.left }
    }
}

spec fn keeps_other_batches(before: Catalog, after: Catalog, depot: DepotId) -> Bool {
  every other: DepotId {
    other == depot or identical(after.batches.get(other), before.batches.get(other))
  }
}
