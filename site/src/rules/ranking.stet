// The stand-ins for an order at a depot, best first, and the products that were turned down.
import ./catalog { Catalog, Depot, Pair, Swap }
import ./diet { Mark }
import ./matching {
  Limits, Objection, Order, OrderPacks, Ruling, Stock, judge, may_send, may_send_if_stocked,
  most_covered, would_do_if_stocked,
}
import ./product { Product, ProductId }

pub data Suggestion { product: Product, packs: Int, is_approved: Bool }

pub fn Suggestion.amount(self) -> Int { @packs * @product.size.amount }
pub fn Suggestion.cost(self) -> Int { @packs * @product.price }

// How far a suggestion is from the order, in thousandths: the difference in amount, plus any rise
// in price. Being cheaper doesn't make up for being the wrong size.
pub fn Suggestion.distance(self, order: Order) -> Int {
  spec amount_wanted = order.packs * order.product.size.amount
  spec cost_wanted = order.packs * order.product.price

  claim result
    == (@packs * @product.size.amount - amount_wanted).abs() * 1000 / amount_wanted
      + max(0, @packs * @product.price - cost_wanted) * 1000 / cost_wanted

  size_gap = (@amount() - order.amount()).abs() * 1000 / order.amount()
  price_rise = max(0, @cost() - order.cost()) * 1000 / order.cost()
  size_gap + price_rise
}

// Whether the rules allow sending some number of packs of `product` for the order.
pub spec fn can_stand_in(catalog: Catalog, depot: Depot, order: Order, product: Product) -> Bool {
  candidate = catalog.candidate(depot, order.product.id, product)
  product.id != order.product.id
    and any packs: Int { may_send(order, candidate, catalog.settings.limits, packs) }
}

// The same if stock were unlimited, which makes every depot alike.
pub spec fn can_stand_in_if_stocked(catalog: Catalog, order: Order, product: Product) -> Bool {
  candidate = catalog.candidate(catalog.depots[0], order.product.id, product)
  product.id != order.product.id and may_send_if_stocked(order, candidate, catalog.settings.limits)
}

spec fn has_every_mark(order: Order, offered: Product) -> Bool {
  every mark: Mark {
    if order.product.diet.marks.get(mark) is some(:required) or order.needs.has(mark) {
      offered.diet.marks.get(mark) is some(:required | :optional)
    }
  }
}

// What must never reach a shopper, said of the catalog's own records and not of the rules' helpers.
pub spec fn is_harmless(catalog: Catalog, depot: Depot, order: Order, sent: Suggestion) -> Bool {
  (wanted, offered) = (order.product, sent.product)
  ruling = catalog.swaps.get(Pair { original: wanted.id, stand_in: offered.id })?.ruling

  has_every_mark(order, offered)
    and catalog.products.get(offered.id) == offered
    and offered.id != wanted.id
    and offered.size.measure == wanted.size.measure
    and 1 <= sent.packs <= (depot.stock.get(offered.id) else 0)
    and 2 * sent.packs * offered.size.amount >= order.packs * wanted.size.amount
    and sent.packs * offered.size.amount <= 3 * order.packs * wanted.size.amount
    and sent.packs * offered.price <= 3 * order.packs * wanted.price
    and not catalog.delisted_brands.has(offered.brand)
    and ruling is not some(:forbidden)
    and sent.is_approved == (ruling is some(:approved))
    and (sent.is_approved or offered.kind == wanted.kind)
}

// The limits on amount and price, also said of the records alone.
pub spec fn is_within_limits(limits: Limits, order: Order, sent: Suggestion) -> Bool {
  amount_wanted = order.packs * order.product.size.amount
  amount_sent = sent.packs * sent.product.size.amount
  (cost_wanted, cost_sent) = (order.packs * order.product.price, sent.packs * sent.product.price)
  is_close = amount_sent * 100 <= amount_wanted * (100 + limits.more)
    and cost_sent * 100 <= cost_wanted * (100 + limits.dearer)

  amount_sent * 100 >= amount_wanted * (100 - limits.less) and (sent.is_approved or is_close)
}

// Approved swaps come first, then the closest, then the fewest packs, and then the cheapest.
spec fn may_precede(order: Order, better: Suggestion, worse: Suggestion) -> Bool {
  if better.is_approved != worse.is_approved { return better.is_approved }
  (near, far) = (better.distance(order), worse.distance(order))
  if near != far { return near < far }
  if better.packs != worse.packs { return better.packs < worse.packs }
  better.packs * better.product.price <= worse.packs * worse.product.price
}

pub fn suggestions(catalog: Catalog, depot: Depot, order: Order) -> List<Suggestion> {
  claim every sent in result { is_harmless(catalog, depot, order, sent) }
  claim every sent in result { is_within_limits(catalog.settings.limits, order, sent) }
  claim every sent in result {
    candidate = catalog.candidate(depot, order.product.id, sent.product)
    judge(order, candidate, catalog.settings.limits) == :accepted(sent.packs)
  }

  claim every sent in result {
    identical(catalog.products.get(sent.product.id), some(sent.product))
      and can_stand_in(catalog, depot, order, sent.product)
  }

  // Nothing that the rules allow is left out.
  claim every _, product in catalog.products {
    if can_stand_in(catalog, depot, order, product) { result.any(sent => sent.product == product) }
  }

  claim result.all_distinct(sent => sent.product.id)
  claim every at in 1..result.size { may_precede(order, result[at - 1], result[at]) }

  var found = List<Suggestion>()
  for _, product in catalog.products {
    invariant every sent in found { not _rest.has(sent.product.id) }
    invariant found.all_distinct(sent => sent.product.id)

    if suggest(catalog, depot, order, product) is some(suggestion) { found.push(suggestion) }
  }

  found.sort_by(it => (not it.is_approved, it.distance(order), it.packs, it.cost()))
  found
}

pub fn suggest(catalog: Catalog, depot: Depot, order: Order, product: Product) -> Suggestion? {
  claim (result is not none) == can_stand_in(catalog, depot, order, product)
  claim if result is some(sent) { identical(sent.product, product) }

  if not is_considered(catalog, order.product, product) { return none }
  candidate = catalog.candidate(depot, order.product.id, product)
  :accepted(packs) = judge(order, candidate, catalog.settings.limits) else return none
  Suggestion { product, packs, is_approved: candidate.is_approved() }
}

pub fn is_suggested_if_stocked(catalog: Catalog, order: Order, product: Product) -> Bool {
  claim result == can_stand_in_if_stocked(catalog, order, product)

  if not is_considered(catalog, order.product, product) { return false }
  candidate = catalog.candidate(catalog.depots[0], order.product.id, product)
  would_do_if_stocked(order, candidate, catalog.settings.limits)
}

// The most of an order's packs that `product` is suggested for, if that's `least` or more.
pub fn most_suggested_for(
  catalog: Catalog,
  depot: Depot,
  order: Order,
  product: Product,
  least: Int,
) -> OrderPacks? {
  require least >= 1
  claim if result is some(covers) {
    least <= covers <= order.packs
      and can_stand_in(catalog, depot, Order { ..order, packs: covers }, product)
  }

  claim every more: OrderPacks {
    if least <= more <= order.packs and more > (result else 0) {
      not can_stand_in(catalog, depot, Order { ..order, packs: more }, product)
    }
  }

  if not is_considered(catalog, order.product, product) { return none }
  candidate = catalog.candidate(depot, order.product.id, product)
  most_covered(order, candidate, catalog.settings.limits, least)
}

fn is_considered(catalog: Catalog, original: Product, product: Product) -> Bool {
  product.id != original.id
    and (product.kind == original.kind or catalog.ruling(original.id, product.id) is not none)
}

// The other harm is a shopper who goes without. Whatever the limits are, a product of the same kind
// with the right marks is suggested if packs in stock make up the exact amount for no more money.
pub proof fn an_exact_match_is_suggested(
  catalog: Catalog,
  depot: Depot,
  order: Order,
  offered: Product,
  packs: Stock,
) {
  spec wanted = order.product

  require offered.id != wanted.id and offered.kind == wanted.kind
  require offered.size.measure == wanted.size.measure
  require not catalog.delisted_brands.has(offered.brand)
  require not catalog.swaps.has(Pair { original: wanted.id, stand_in: offered.id })
  require has_every_mark(order, offered)
  require packs <= (depot.stock.get(offered.id) else 0)
  require packs * offered.size.amount == order.packs * wanted.size.amount
  require packs * offered.price <= order.packs * wanted.price

  claim suggest(catalog, depot, order, offered)?.packs == packs

  spec candidate = catalog.candidate(depot, wanted.id, offered)
  prove may_send(order, candidate, catalog.settings.limits, packs)

  // The count that's sent is the closest of those allowed, and no other is as close as this one.
  if judge(order, candidate, catalog.settings.limits) is :accepted(sent) { prove sent == packs }
}

// Two approved swaps never imply a third. More than that, no ruling on any other pair of products
// has a say in whether this one is suggested, in how many packs, or whether it counts as approved.
pub proof fn other_swaps_have_no_say(
  before: Catalog,
  after: Catalog,
  depot: Depot,
  order: Order,
  product: Product,
) {
  spec pair = Pair { original: order.product.id, stand_in: product.id }

  require after.swaps.get(pair) == before.swaps.get(pair)
  require after.settings == before.settings and after.delisted_brands == before.delisted_brands

  claim suggest(after, depot, order, product) == suggest(before, depot, order, product)
}

// `via` is a product that would join this one to the order, if approvals could form a chain.
pub data Rejection { product: Product, objections: List<Objection>, via: Product? }

spec fn saved_ruling(catalog: Catalog, original: ProductId, stand_in: ProductId) -> Ruling? {
  catalog.swaps.get(Pair { original, stand_in })?.ruling
}

// Two approvals lead from `original` to `end`, and nobody has ruled on those two themselves.
spec fn is_chain(catalog: Catalog, original: ProductId, middle: ProductId, end: ProductId) -> Bool {
  saved_ruling(catalog, original, middle) is some(:approved)
    and saved_ruling(catalog, middle, end) is some(:approved)
    and saved_ruling(catalog, original, end) is none
    and end != original
}

// Whether the pane for `wanted` owes the staff a word about `offered`.
spec fn is_expected(catalog: Catalog, wanted: Product, offered: Product) -> Bool {
  offered.id != wanted.id
    and (offered.kind == wanted.kind
      or saved_ruling(catalog, wanted.id, offered.id) is not none
      or any middle: ProductId { is_chain(catalog, wanted.id, middle, offered.id) })
}

// A miss that could be mended comes first, and then the one with fewer objections.
spec fn is_as_near(nearer: Rejection, further: Rejection) -> Bool {
  is_lasting = nearer.objections.any(it => it.is_lasting())
  if is_lasting != further.objections.any(it => it.is_lasting()) { return not is_lasting }
  nearer.objections.size <= further.objections.size
}

// The products that someone might have expected, with the nearest misses first. Those are the ones
// of the same kind, the ones with a saved swap, and the ones that are two approvals away.
pub fn rejections(catalog: Catalog, depot: Depot, order: Order) -> List<Rejection> {
  claim every rejected in result { not can_stand_in(catalog, depot, order, rejected.product) }
  claim every rejected in result { not rejected.objections.is_empty() }
  claim every rejected in result {
    candidate = catalog.candidate(depot, order.product.id, rejected.product)
    judge(order, candidate, catalog.settings.limits) == :rejected(rejected.objections)
  }

  // It has just the expected products that can't stand in, and each of them once.
  claim every rejected in result { is_expected(catalog, order.product, rejected.product) }
  claim every rejected in result {
    identical(catalog.products.get(rejected.product.id), some(rejected.product))
  }

  claim every _, product in catalog.products {
    if is_expected(catalog, order.product, product) {
      can_stand_in(catalog, depot, order, product) or result.any(it => it.product == product)
    }
  }

  claim result.all_distinct(rejected => rejected.product.id)
  claim every at in 1..result.size { is_as_near(result[at - 1], result[at]) }

  // A link between two approvals is named if there is one, and only then.
  claim every rejected in result {
    (original, end) = (order.product.id, rejected.product.id)
    match rejected.via {
      some(middle) => is_chain(catalog, original, middle.id, end)
      none => every middle: ProductId { not is_chain(catalog, original, middle, end) }
    }
  }

  chains = two_approvals_away(catalog, order.product.id)
  var found = List<Rejection>()
  for id, product in catalog.products {
    invariant every rejected in found { not _rest.has(rejected.product.id) }
    invariant found.all_distinct(rejected => rejected.product.id)
    invariant every rejected in found { is_expected(catalog, order.product, rejected.product) }

    prove is_expected(catalog, order.product, product)
      == (is_considered(catalog, order.product, product) or chains.has(id))

    if not is_considered(catalog, order.product, product) and not chains.has(id) { continue }
    candidate = catalog.candidate(depot, order.product.id, product)
    if judge(order, candidate, catalog.settings.limits) is :rejected(objections) {
      found.push(Rejection { product, objections, via: chains.get(id) })
    }
  }

  found.sort_by(it => remoteness(it.objections))
  found
}

// The first of `rejections`. A batch wants one for each short line, so this stops at a miss that
// none could be nearer than.
pub fn nearest_rejection(catalog: Catalog, depot: Depot, order: Order) -> Rejection? {
  claim if result is some(it) {
    candidate = catalog.candidate(depot, order.product.id, it.product)
    identical(catalog.products.get(it.product.id), some(it.product))
      and judge(order, candidate, catalog.settings.limits) == :rejected(it.objections)
  }

  chains = two_approvals_away(catalog, order.product.id)
  var nearest: Rejection? = none
  for id, product in catalog.products {
    if not is_considered(catalog, order.product, product) and not chains.has(id) { continue }
    candidate = catalog.candidate(depot, order.product.id, product)
    :rejected(objections) = judge(order, candidate, catalog.settings.limits) else continue
    far = remoteness(objections)
    if nearest is some(it) and remoteness(it.objections) <= far { continue }
    nearest = Rejection { product, objections, via: chains.get(id) }
    if far == (false, 1) { break }
  }

  nearest
}

fn remoteness(objections: [Objection]) -> (Bool, Int) {
  (objections.any(objection => objection.is_lasting()), objections.size)
}

// A product of the same kind never just goes missing from a pane, and never shows in both lists.
pub proof fn each_of_its_kind_is_answered(
  catalog: Catalog,
  depot: Depot,
  order: Order,
  id: ProductId,
) {
  require catalog.products.get(id)?.kind == order.product.kind and id != order.product.id

  claim suggestions(catalog, depot, order).any(it => it.product.id == id)
    != rejections(catalog, depot, order).any(it => it.product.id == id)
}

// Maps the far end of each chain to the product in its middle. It's only used to explain.
fn two_approvals_away(catalog: Catalog, original: ProductId) -> Map<ProductId, Product> {
  claim every end, middle in result { is_chain(catalog, original, middle.id, end) }
  claim every pair: Pair {
    if is_chain(catalog, original, pair.original, pair.stand_in) { result.has(pair.stand_in) }
  }

  var chains = Map<ProductId, Product>()
  for pair, swap in catalog.swaps {
    (middle, end) = (pair.original, pair.stand_in)
    are_approved = swap.ruling == :approved and catalog.ruling(original, middle) is some(:approved)
    if are_approved and end != original and catalog.ruling(original, end) is none {
      chains[end] = catalog.products[middle]
    }
  }

  chains
}
