// The sentences that explain what the rules have worked out.
import ./rules/matching { Order }
import ./rules/measure { amount_text }
import ./rules/money { price_text }
import ./rules/ranking { Suggestion }

pub fn amount_difference(order: Order, sent: Suggestion) -> Text {
  gap = sent.amount() - order.amount()
  if gap == 0 { return "Same amount" }
  "{amount_text(gap.abs(), order.product.size.measure)} {if gap > 0 { "more" } else { "less" }}"
}

pub fn price_difference(order: Order, sent: Suggestion) -> Text {
  gap = sent.cost() - order.cost()
  if gap == 0 { return "Same price" }
  "{price_text(gap.abs())} {if gap > 0 { "dearer" } else { "cheaper" }}"
}
