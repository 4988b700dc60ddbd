// Prices, which are counted in euro cents.
import ./visible { as_seen }

type Euros = Decimal(2)

// Writes a price as a field holds it, as in "1.90".
pub fn plain_price(cents: Int) -> Text { Euros.units(cents).text() }

pub fn price_text(cents: Int) -> Text { "€{plain_price(cents)}" }

// Reads a price such as "1.90", "1,9" or "€2".
pub fn read_price(text: Str) -> Int? {
  // The sign only counts at an end. Dropping it from "1€50" would make that a hundred times dearer.
  digits = as_seen(text).trim_prefix("€").trim_suffix("€").trim().replace(",", ".")

  // With three digits after it, the mark may have been meant to set off the thousands.
  if digits.cut('.') is (_, some(decimals)) and decimals.size > 2 { return none }
  Euros.read(digits)?.units
}

expect price_text(5) == "€0.05" and price_text(1200) == "€12.00"
expect read_price("€ 1,9") == 190 and read_price("2") == 200
expect read_price("1.000") is none and read_price("1,000.50") is none and read_price("") is none
expect read_price("1,50 €") == 150 and read_price("1€50") is none

test "a price that's shown in a form reads back the same" (cents: u32) {
  expect read_price(plain_price(cents)) == Int(cents)
}
