// The sentences that explain what the rules have worked out.
import ./rules/batch { Answer, NearMiss, Plan }
import ./rules/catalog { Catalog, Depot, Pair }
import ./rules/matching { Candidate, Limits, Objection, Order, ceiling, judge }
import ./rules/measure { amount_text }
import ./rules/money { price_text }
import ./rules/product { Language, Product, ProductId }
import ./rules/ranking { Suggestion, can_stand_in, nearest_rejection, rejections, suggestions }
import ./rules/shortage { Shortage }

pub fn amount_difference(order: Order, sent: Suggestion) -> Text {
  gap = sent.amount() - order.amount()
  if gap == 0 { return "Same amount" }
  "{amount_text(gap.abs(), order.product.size.measure)} {if gap > 0 { "more" } else { "less" }}"
}

pub fn price_difference(order: Order, sent: Suggestion) -> Text {
  gap = sent.cost() - order.cost()
  if gap == 0 { return "Same price" }
  "{price_text(gap.abs())} {if gap > 0 { "dearer" } else { "cheaper" }}"
}

pub fn stock_text(packs: Int) -> Text {
  if packs == 0 { "Sold out" } else { "{packs.with_commas()} in stock" }
}

// Says why `product` was turned down. `stock` is how many packs of it the depot has.
pub fn explain(
  objection: Objection,
  order: Order,
  product: Product,
  stock: Int,
  limits: Limits,
) -> Text {
  measure = product.size.measure
  match objection {
    :forbidden => "This swap is forbidden."
    :delisted => "{product.brand} is delisted."
    :other_kind => "It's another kind of product: {product.kind}."
    :lacks(mark) => "It isn't {mark.label.lower_ascii()}."
    :unknown(mark) => "It isn't known to be {mark.label.lower_ascii()}."
    :other_measure => "It's sold by {measure.name} and the order is by {order.product.size.measure.name}. The two are never converted."
    :too_few(_) if stock == 0 => "It's sold out here."
    :too_few(packs) => "It takes {packs_text(packs)}, and the depot has {stock.with_commas()}."
    :too_much(packs) => {
      amount = packs * product.size.amount
      rise = rise_text(order.amount(), amount, limits.more)
      "{packs_text(packs)} would be {amount_text(amount, measure)}, {rise}"
    }
    :too_dear(packs) => {
      cost = packs * product.price
      "{packs_text(packs)} would cost {price_text(cost)}, {rise_text(order.cost(), cost, limits.dearer)}"
    }
    :over_amount_ceiling(packs) => {
      amount = amount_text(packs * product.size.amount, measure)
      most = amount_text(order.amount() * ceiling, measure)
      ceiling_text("amount", "{packs_text(packs)} would be {amount}", most)
    }
    :over_price_ceiling(packs) => {
      (cost, most) = (price_text(packs * product.price), price_text(order.cost() * ceiling))
      ceiling_text("price", "{packs_text(packs)} would cost {cost}", most)
    }
  }
}

fn explain_all(
  objections: [Objection],
  order: Order,
  product: Product,
  stock: Int,
  limits: Limits,
) -> Text {
  objections.map(it => explain(it, order, product, stock, limits)).join(" ")
}

pub fn packs_text(packs: Int) -> Text { packs.with_noun("pack", "packs") }

// The rise is rounded up, so that one that's just over the limit never reads as equal to it.
fn rise_text(from: Int, to: Int, limit: Int) -> Text {
  percent = ((to - from) * 100).ceil_div(from)
  "which is {percent.with_commas()}% more. The limit is {limit}%."
}

fn ceiling_text(quantity: Str, excess: Str, most: Str) -> Text {
  "The ceiling on {quantity} blocks it: {excess}, and even an approved swap stops at {most}, {ceiling} times the order."
}

// What an approval of this swap comes to at a depot, for an order of one pack.
pub data Outcome { works: Bool, text: Text }

pub fn outcome_of_approving(
  catalog: Catalog,
  depot: Depot,
  original: Product,
  stand_in: Product,
) -> Outcome {
  (order, limits) = (Order { product: original }, catalog.settings.limits)
  candidate = Candidate { ..catalog.candidate(depot, original.id, stand_in), ruling: :approved }
  match judge(order, candidate, limits) {
    :accepted(packs) => Outcome { works: true, text: "Sends {packs_text(packs)}." }
    :rejected(objections) => Outcome {
      works: false,
      text: explain_all(objections, order, stand_in, candidate.stock, limits),
    }
  }
}

// What's said of an approval is what the product's pane says once it has been saved. The swap's
// dialog asks before it's saved, and the list of swaps asks afterward, with one catalog as both.
pub proof fn the_pane_bears_out_the_outcome(
  before: Catalog,
  after: Catalog,
  depot: Depot,
  original: Product,
  id: ProductId,
) {
  require after.products.has(id) and id != original.id
  require after.swaps.get(Pair { original: original.id, stand_in: id })?.ruling == some(:approved)
  require after.settings == before.settings and after.delisted_brands == before.delisted_brands

  spec order = Order { product: original }
  spec stand_in = after.products[id]
  spec outcome = outcome_of_approving(before, depot, original, stand_in)

  claim outcome.works == suggestions(after, depot, order).any(sent => sent.product.id == id)
  claim every sent in suggestions(after, depot, order) {
    if sent.product.id == id { outcome.text == "Sends {packs_text(sent.packs)}." }
  }

  claim every rejected in rejections(after, depot, order) {
    (stock, limits) = (depot.stock_of(id), after.settings.limits)
    if rejected.product.id == id {
      outcome.text == explain_all(rejected.objections, order, stand_in, stock, limits)
    }
  }

  spec saved = after.candidate(depot, original.id, stand_in)
  spec verdict = judge(order, saved, after.settings.limits)
  prove identical(saved, Candidate {
    ..before.candidate(depot, original.id, stand_in),
    ruling: :approved,
  })

  prove outcome.works == (verdict is :accepted(_))
  prove outcome.works == can_stand_in(after, depot, order, stand_in)
  if verdict is :rejected(objections) {
    prove outcome.text
      == explain_all(objections, order, stand_in, saved.stock, after.settings.limits)
  }
}

pub fn nearest_miss(catalog: Catalog, depot: Depot, order: Order) -> NearMiss? {
  nearest = try nearest_rejection(catalog, depot, order)
  (other, stock) = (nearest.product, depot.stock_of(nearest.product.id))
  reasons = nearest.objections.map(it => explain(it, order, other, stock, catalog.settings.limits))
  NearMiss { product: other.id, reasons }
}

// Says why a line is short. If it `has_stand_in`, that covers only some of the missing packs.
pub fn explain_shortage(shortage: Shortage, has_stand_in: Bool) -> Text {
  match shortage {
    :deleted => "It's no longer in the catalog."
    :delisted(brand) => "{brand} is delisted."
    :too_few(0) => "It's sold out here."
    :too_few(stock) => "The depot has only {packs_text(stock)}."
    :taken => "Other lines took the stock."
    :declined => "The shopper said no to stand-ins."
    :stand_ins_taken => "Other lines took the stock that could have stood in."
    :unmet(needs, is_certain) => {
      subject = if has_stand_in { "No stand-in that would cover more" } else { "No stand-in" }
      marks = needs.map(mark => mark.label.lower_ascii()).join(" and ")
      "{subject} {if is_certain { "is" } else { "is known to be" }} {marks}."
    }
    :no_stand_in if has_stand_in => "A line gets one stand-in at most, and none covers more."
    :no_stand_in => "Nothing here can stand in."
  }
}

expect explain_shortage(:unmet([:vegan, :nut_free], false), true)
  == "No stand-in that would cover more is known to be vegan and nut-free."

// A short line's reasons, and then its nearest miss with what stopped that.
pub fn why_short(plan: Plan, answer: Answer, language: Language?) -> List<Text> {
  miss = answer.miss else return answer.reasons
  name = plan.products[miss.product].full_name_in(language)
  answer.reasons + ["The nearest miss is {name}."] + miss.reasons
}
