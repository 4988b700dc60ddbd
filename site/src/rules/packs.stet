// Arithmetic on whole packs. `each` is what one pack holds or costs.

// The fewest packs that come to at least `least`.
pub fn fewest_reaching(least: Int, each: Int) -> Int {
  require least >= 1 and each >= 1
  claim result >= 1
  claim every packs: Int { (packs * each >= least) == (packs >= result) }

  least.ceil_div(each)
}

// The most packs that come to no more than `most`.
pub fn most_within(most: Int, each: Int) -> Int {
  require most >= 0 and each >= 1
  claim every packs: Int { (packs * each <= most) == (packs <= result) }

  most / each
}

// The number of packs, from `fewest` to `most`, that comes closest to `wanted`. In a tie it's the
// larger, since a shopper would sooner have too much than too little.
pub fn closest_to(wanted: Int, each: Int, fewest: Int, most: Int) -> Int {
  require wanted >= 1 and each >= 1 and fewest <= most
  claim fewest <= result <= most
  claim every packs in fewest..=most {
    (result * each - wanted).abs() <= (packs * each - wanted).abs()
  }

  claim every packs in fewest..=most {
    if (packs * each - wanted).abs() == (result * each - wanted).abs() { packs <= result }
  }

  ((2 * wanted + each) / (2 * each)).clamp(fewest, most)
}

expect fewest_reaching(1000, 500) == 2 and fewest_reaching(1001, 500) == 3
expect most_within(1000, 500) == 2 and most_within(999, 500) == 1
expect closest_to(1000, 300, 1, 9) == 3
expect closest_to(1000, 400, 1, 9) == 3
expect closest_to(1000, 100, 1, 9) == 9
