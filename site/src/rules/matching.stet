// Whether one product may stand in for another, in how many packs, and if not, why not.
import ./diet { Mark }
import ./packs { closest_to, fewest_reaching, most_within }
import ./product { Product }
import ./visible { as_seen }

pub const max_order_packs = 99
pub const max_stock = 999_999

// No suggestion comes to more than this many times the order, in amount or in price.
pub const ceiling = 3

pub type OrderPacks = Int where 1 <= it <= max_order_packs
pub type Stock = Int where 0 <= it <= max_stock
pub type ShortPercent = Int where 0 <= it <= 50
pub type RisePercent = Int where 0 <= it <= 200

pub fn read_stock(text: Str) -> Stock? { Stock.of(try as_seen(text).to_int()) }

// How far a stand-in may be from what was ordered, in percent.
pub data Limits { less: ShortPercent = 10, more: RisePercent = 50, dearer: RisePercent = 25 }

// What a shopper asked for. `needs` are marks of their own, on top of those the product requires.
pub data Order { product: Product, packs: OrderPacks = 1, needs: List<Mark> = [] }

pub fn Order.amount(self) -> Int { @packs * @product.size.amount }
pub fn Order.cost(self) -> Int { @packs * @product.price }
pub fn Order.requires(self, mark: Mark) -> Bool { @product.diet.requires(mark) or @needs.has(mark) }

// What the staff have decided about sending one product for another.
pub type Ruling = approved | forbidden

// A product that's being tried for an order, with what the catalog and the depot say about it.
pub data Candidate { product: read Product, stock: Stock, is_listed: Bool, ruling: Ruling? }

pub fn Candidate.is_approved(self) -> Bool { @ruling is some(:approved) }

// The last five hold the fewest packs that would make up the order. Beyond the ceiling, the lower
// limit that an approval would lift isn't worth a second objection.
pub type Objection =
  | forbidden
  | delisted
  | other_kind
  | lacks(Mark)
  | unknown(Mark)
  | other_measure
  | too_few(packs: Int)
  | too_much(packs: Int)
  | too_dear(packs: Int)
  | over_amount_ceiling(packs: Int)
  | over_price_ceiling(packs: Int)

// Whether a delivery, an approval or a look at the label could never answer this objection.
pub fn Objection.is_lasting(self) -> Bool {
  self is :forbidden | :delisted | :lacks(_) | :other_measure
    or self is :over_amount_ceiling(_) | :over_price_ceiling(_)
}

pub type Verdict = accepted(packs: Int) | rejected(List<Objection>)

// The rule for what the product is. An approval lets it be of another kind, and nothing else.
pub spec fn is_suitable(order: Order, candidate: Candidate) -> Bool {
  candidate.is_listed
    and candidate.ruling is not some(:forbidden)
    and (candidate.product.kind == order.product.kind or candidate.ruling is some(:approved))
    and candidate.product.size.measure == order.product.size.measure
    and every mark: Mark {
      if order.requires(mark) { candidate.product.diet.carries(mark) }
    }
}

// The rule for how many packs. An approval lets them be larger or dearer, up to the ceiling, but
// never too little.
pub spec fn is_fair(order: Order, candidate: Candidate, limits: Limits, packs: Int) -> Bool {
  amount = packs * candidate.product.size.amount
  cost = packs * candidate.product.price
  is_close = amount * 100 <= order.amount() * (100 + limits.more)
    and cost * 100 <= order.cost() * (100 + limits.dearer)

  packs >= 1
    and amount * 100 >= order.amount() * (100 - limits.less)
    and amount <= order.amount() * ceiling
    and cost <= order.cost() * ceiling
    and (is_close or candidate.ruling is some(:approved))
}

pub spec fn may_send(order: Order, candidate: Candidate, limits: Limits, packs: Int) -> Bool {
  is_suitable(order, candidate)
    and is_fair(order, candidate, limits, packs)
    and packs <= candidate.stock
}

// Whether some number of packs could be sent, if stock were unlimited.
pub spec fn may_send_if_stocked(order: Order, candidate: Candidate, limits: Limits) -> Bool {
  is_suitable(order, candidate) and any packs: Int { is_fair(order, candidate, limits, packs) }
}

// What has to be so for an objection about the product itself to be honest.
spec fn is_true_of_product(objection: Objection, order: Order, candidate: Candidate) -> Bool {
  (wanted, offered) = (order.product, candidate.product)
  match objection {
    :forbidden => candidate.ruling is some(:forbidden)
    :delisted => not candidate.is_listed
    :other_kind => offered.kind != wanted.kind and candidate.ruling is not some(:approved)
    :lacks(mark) => order.requires(mark) and offered.diet.status(mark) == :absent
    :unknown(mark) => order.requires(mark) and offered.diet.status(mark) == :unknown
    :other_measure => offered.size.measure != wanted.size.measure
    else => false
  }
}

// Whether an objection applies. One about the packs has to name the fewest that would be enough.
pub spec fn is_founded(
  objection: Objection,
  order: Order,
  candidate: Candidate,
  limits: Limits,
) -> Bool {
  (each, price) = (candidate.product.size.amount, candidate.product.price)
  is_limited = candidate.ruling is not some(:approved)
  match objection {
    :too_few(packs) => is_just_enough(order, candidate, limits, packs) and packs > candidate.stock
    :too_much(packs) => is_just_enough(order, candidate, limits, packs)
      and is_limited
      and packs * each * 100 > order.amount() * (100 + limits.more)
      and packs * each <= order.amount() * ceiling
    :too_dear(packs) => is_just_enough(order, candidate, limits, packs)
      and is_limited
      and packs * price * 100 > order.cost() * (100 + limits.dearer)
      and packs * price <= order.cost() * ceiling
    :over_amount_ceiling(packs) =>
      is_just_enough(order, candidate, limits, packs) and packs * each > order.amount() * ceiling
    :over_price_ceiling(packs) =>
      is_just_enough(order, candidate, limits, packs) and packs * price > order.cost() * ceiling
    else => is_true_of_product(objection, order, candidate)
  }
}

spec fn is_just_enough(order: Order, candidate: Candidate, limits: Limits, packs: Int) -> Bool {
  (size, least) = (candidate.product.size, order.amount() * (100 - limits.less))
  size.measure == order.product.size.measure
    and (packs - 1) * size.amount * 100 < least <= packs * size.amount * 100
}

pub fn judge(order: Order, candidate: Candidate, limits: Limits) -> Verdict {
  spec each = candidate.product.size.amount

  // Of all the numbers of packs that may be sent, it's the one closest to the order.
  claim if result is :accepted(packs) {
    may_send(order, candidate, limits, packs) and every other: Int {
      if may_send(order, candidate, limits, other) {
        (packs * each - order.amount()).abs() <= (other * each - order.amount()).abs()
      }
    }
  }

  // If two are as close, it's the larger.
  claim if result is :accepted(packs) {
    every other: Int {
      is_as_close = (other * each - order.amount()).abs() == (packs * each - order.amount()).abs()
      if may_send(order, candidate, limits, other) and is_as_close { other <= packs }
    }
  }

  // A product is only rejected if no number of packs would do, and there's always a reason.
  claim if result is :rejected(objections) {
    not objections.is_empty() and every packs: Int { not may_send(order, candidate, limits, packs) }
  }

  // Every reason that's given is true.
  claim if result is :rejected(objections) {
    every objection in objections { is_founded(objection, order, candidate, limits) }
  }

  // None is left out, so staff who answer them all aren't met with another.
  claim if result is :rejected(objections) {
    every objection: Objection {
      if is_founded(objection, order, candidate, limits) { objections.has(objection) }
    }
  }

  var objections = product_objections(order, candidate)

  // Grams can't be compared with millilitres, so there's nothing to say about the packs.
  if candidate.product.size.measure != order.product.size.measure { return :rejected(objections) }

  room = room_for(order, candidate, limits)
  if room.fewest > candidate.stock { objections.push(:too_few(room.fewest)) }
  if room.fewest > room.ceiling_by_size {
    objections.push(:over_amount_ceiling(room.fewest))
  } else if room.fewest > room.most_by_size {
    objections.push(:too_much(room.fewest))
  }

  if room.fewest > room.ceiling_by_price {
    objections.push(:over_price_ceiling(room.fewest))
  } else if room.fewest > room.most_by_price {
    objections.push(:too_dear(room.fewest))
  }

  if not objections.is_empty() { return :rejected(objections) }

  most = min(candidate.stock, min(room.most_by_size, room.most_by_price))
  :accepted(closest_to(order.amount(), candidate.product.size.amount, room.fewest, most))
}

// The largest stock that a depot can hold isn't always enough, so this doesn't ask `judge`.
pub fn would_do_if_stocked(order: Order, candidate: Candidate, limits: Limits) -> Bool {
  claim result == may_send_if_stocked(order, candidate, limits)

  if not product_objections(order, candidate).is_empty() { return false }
  room = room_for(order, candidate, limits)
  prove is_fair(order, candidate, limits, room.fewest)
    == (room.fewest <= min(room.most_by_size, room.most_by_price))
  room.fewest <= min(room.most_by_size, room.most_by_price)
}

// The most of an order's packs that a candidate may be sent for, if that's `least` or more. A batch
// asks this of every line, so it skips the counts that the stock or the price rules out.
pub fn most_covered(order: Order, candidate: Candidate, limits: Limits, least: Int) -> OrderPacks? {
  require least >= 1
  claim if result is some(covers) {
    least <= covers <= order.packs and any packs: Int {
      may_send(Order { ..order, packs: covers }, candidate, limits, packs)
    }
  }

  claim every more: OrderPacks {
    if least <= more <= order.packs and more > (result else 0) {
      every packs: Int {
        not may_send(Order { ..order, packs: more }, candidate, limits, packs)
      }
    }
  }

  most = min(order.packs, most_in_reach(order.product, candidate, limits))

  // None of the counts that are skipped could have been covered.
  prove every more: OrderPacks {
    every packs: Int {
      if may_send(Order { ..order, packs: more }, candidate, limits, packs) {
        more <= most_in_reach(order.product, candidate, limits)
      }
    }
  }

  if most < least or not product_objections(order, candidate).is_empty() { return none }

  var part = order
  for covers in reverse least..(most + 1) {
    part.packs = covers
    if judge(part, candidate, limits) is :accepted(_) { return covers }
  }

  none
}

// The most packs of `wanted` that the candidate's whole stock could make up. It's 0 if the
// candidate is too dear by the gram for any number of packs to do.
fn most_in_reach(wanted: Product, candidate: Candidate, limits: Limits) -> Int {
  offered = candidate.product
  least_amount = wanted.size.amount * (100 - limits.less)
  most_cost = wanted.price
    * if candidate.is_approved() { ceiling * 100 } else { 100 + limits.dearer }
  if offered.price * least_amount > most_cost * offered.size.amount { return 0 }
  most_within(candidate.stock * offered.size.amount * 100, least_amount)
}

fn product_objections(order: Order, candidate: Candidate) -> List<Objection> {
  claim result.is_empty() == is_suitable(order, candidate)
  claim every objection in result { is_true_of_product(objection, order, candidate) }
  claim every objection: Objection {
    if is_true_of_product(objection, order, candidate) { result.has(objection) }
  }

  (wanted, offered) = (order.product, candidate.product)
  var objections = List<Objection>()
  if candidate.ruling is some(:forbidden) { objections.push(:forbidden) }
  if not candidate.is_listed { objections.push(:delisted) }
  if offered.kind != wanted.kind and not candidate.is_approved() { objections.push(:other_kind) }
  if offered.size.measure != wanted.size.measure { objections.push(:other_measure) }

  missing = Mark.all.filter(mark => order.requires(mark) and not offered.diet.carries(mark))
  about_marks = missing.map(mark => objection_to(mark, offered))
  prove every mark: Mark {
    if order.requires(mark) and not offered.diet.carries(mark) {
      missing.has(mark) and about_marks.has(objection_to(mark, offered))
    }
  }

  objections + about_marks
}

fn objection_to(mark: Mark, offered: Product) -> Objection {
  if offered.diet.status(mark) == :unknown { :unknown(mark) } else { :lacks(mark) }
}

// The bounds that the limits put on the number of packs, whatever is in stock. No setting goes past
// the ceiling, and an approval goes right up to it.
data Room {
  fewest: Int,
  most_by_size: Int,
  most_by_price: Int,
  ceiling_by_size: Int,
  ceiling_by_price: Int,
}

fn room_for(order: Order, candidate: Candidate, limits: Limits) -> Room {
  (each, price) = (candidate.product.size.amount, candidate.product.price)
  ceiling_by_size = most_within(order.amount() * ceiling, each)
  ceiling_by_price = most_within(order.cost() * ceiling, price)
  (most_by_size, most_by_price) = if candidate.is_approved() {
    (ceiling_by_size, ceiling_by_price)
  } else {
    (
      most_within(order.amount() * (100 + limits.more), each * 100),
      most_within(order.cost() * (100 + limits.dearer), price * 100),
    )
  }

  fewest = fewest_reaching(order.amount() * (100 - limits.less), each * 100)
  Room { fewest, most_by_size, most_by_price, ceiling_by_size, ceiling_by_price }
}
