import ./fixtures { flour, marked }
import ./measure { PackSize }

// Tries a product in place of one kilo of flour at €2.00.
fn verdict_on(
  product: Product,
  order: Order = Order { product: flour(1) },
  stock: Stock = 50,
  ruling: Ruling? = none,
) -> Verdict {
  judge(order, Candidate { product, stock, is_listed: true, ruling }, Limits {})
}

test "two half-kilo bags stand in for a kilo, if both are in stock" {
  half = flour(2, grams: 500, price: 110)
  expect verdict_on(half, stock: 2) == :accepted(2)
  expect verdict_on(half, stock: 1) == :rejected([:too_few(2)])
  expect verdict_on(half, order: Order { product: flour(1), packs: 3 }) == :accepted(6)
}

test "each limit takes in its own edge, and no more" {
  expect verdict_on(flour(2, grams: 900)) == :accepted(1)
  expect verdict_on(flour(2, grams: 899)) == :rejected([:too_much(2), :too_dear(2)])
  expect verdict_on(flour(2, grams: 1500)) == :accepted(1)
  expect verdict_on(flour(2, grams: 1501)) == :rejected([:too_much(1)])
  expect verdict_on(flour(2, price: 250)) == :accepted(1)
  expect verdict_on(flour(2, price: 251)) == :rejected([:too_dear(1)])
}

test "the exact amount is sent where it can be, and a little less where it can't" {
  expect verdict_on(flour(2, grams: 100, price: 20)) == :accepted(10)
  expect verdict_on(flour(2, grams: 100, price: 20), stock: 9) == :accepted(9)
  expect verdict_on(flour(2, grams: 100, price: 26)) == :accepted(9)
}

test "of two numbers of packs that are as close, the larger is sent if the limits allow it" {
  expect verdict_on(flour(2, grams: 80, price: 10)) == :accepted(13)
  expect verdict_on(flour(2, grams: 80, price: 10), stock: 12) == :accepted(12)
  expect verdict_on(flour(2, grams: 80, price: 20)) == :accepted(12)
}

test "an unknown mark is no better than a missing one, even for an approved swap" {
  order = Order { product: marked(flour(1), :nut_free, :required) }
  for ruling in [none, some(Ruling.approved)] {
    absent = marked(flour(2), :nut_free, :absent)
    expect verdict_on(flour(2), order: order, ruling: ruling) == :rejected([:unknown(:nut_free)])
    expect verdict_on(absent, order: order, ruling: ruling) == :rejected([:lacks(:nut_free)])
    expect verdict_on(marked(flour(2), :nut_free, :optional), order: order, ruling: ruling)
      == :accepted(1)
  }
}

test "an optional mark only counts when the shopper needs it" {
  product = marked(flour(1), :organic, :optional)
  expect verdict_on(flour(2), order: Order { product }) == :accepted(1)
  needy = Order { product, needs: [:organic] }
  expect verdict_on(flour(2), order: needy) == :rejected([:unknown(:organic)])
}

test "a litre never stands in for a kilo, even for an approved swap" {
  litre = Product { ..flour(2), size: PackSize { amount: 1000, measure: :volume } }
  expect verdict_on(litre) == :rejected([:other_measure])
  expect verdict_on(litre, stock: 0, ruling: :approved) == :rejected([:other_measure])
}

test "an approval lifts the limits on kind, extra size and price, but not on stock" {
  sack = Product { ..flour(2, grams: 3000, price: 600), kind: "Spelt" }
  expect verdict_on(sack) == :rejected([:other_kind, :too_much(1), :too_dear(1)])
  expect verdict_on(sack, ruling: :approved) == :accepted(1)
  expect verdict_on(sack, stock: 0, ruling: :approved) == :rejected([:too_few(1)])
}

test "the ceiling stops a swap just past three times the order, approved or not" {
  for ruling in [none, some(Ruling.approved)] {
    expect verdict_on(flour(2, grams: 3001), ruling: ruling) == :rejected([:over_amount_ceiling(1)])
    expect verdict_on(flour(2, price: 601), ruling: ruling) == :rejected([:over_price_ceiling(1)])
    expect verdict_on(flour(2, grams: 5000, price: 900), stock: 0, ruling: ruling)
      == :rejected([:too_few(1), :over_amount_ceiling(1), :over_price_ceiling(1)])
  }
}

test "the ceiling is on all the packs together, and fewer are sent if that keeps under it" {
  expect verdict_on(flour(2, grams: 100, price: 60), ruling: :approved) == :accepted(10)
  expect verdict_on(flour(2, grams: 100, price: 61), ruling: :approved) == :accepted(9)
  expect verdict_on(flour(2, grams: 100, price: 67), ruling: :approved)
    == :rejected([:over_price_ceiling(9)])
}

test "a perfect match is rejected if it's forbidden or delisted" {
  expect verdict_on(flour(2), ruling: :forbidden) == :rejected([:forbidden])
  twin = flour(2)
  delisted = Candidate { product: twin, stock: 5, is_listed: false, ruling: :approved }
  expect judge(Order { product: flour(1) }, delisted, Limits {}) == :rejected([:delisted])
}

test "the largest order of the smallest packs is counted exactly" {
  order = Order { product: flour(1, grams: 1_000_000, price: 1_000_000), packs: 99 }
  speck = flour(2, grams: 1, price: 1_000_000)
  expect verdict_on(speck, order: order, stock: max_stock)
    == :rejected([:too_few(89_100_000), :over_price_ceiling(89_100_000)])
}

test Objection.is_lasting {
  :forbidden              => true
  :delisted               => true
  :lacks(:vegan)          => true
  :other_measure          => true
  :over_amount_ceiling(2) => true
  :over_price_ceiling(2)  => true
  :other_kind             => false
  :unknown(:vegan)        => false
  :too_few(2)             => false
  :too_much(2)            => false
  :too_dear(2)            => false
}
