test "an amount is written as a label would have it" {
  expect amount_text(500, :weight) == "500 g"
  expect amount_text(1000, :weight) == "1 kg"
  expect amount_text(1005, :weight) == "1.005 kg"
  expect amount_text(10_000, :volume) == "10 L"
  expect amount_text(1500, :volume) == "1.5 L"
  expect amount_text(999, :volume) == "999 ml"
  expect amount_text(1, :count) == "1 pc"
  expect amount_text(1200, :count) == "1200 pcs"
}

test "a size has to be a whole number of the smallest unit" {
  expect PackSize.of(0.75, :litres) == PackSize { amount: 750, measure: :volume }
  expect PackSize.of(0.5, :grams) is none
  expect PackSize.of(2.5, :pieces) is none
  expect PackSize.of(0.0, :kilograms) is none
  expect PackSize.of(-1.0, :kilograms) is none
  expect PackSize.of(1000.001, :kilograms) is none
}

test "a size is read as people write it, and refused where it could mean two things" {
  expect PackSize.read(" 1,5 l ") == PackSize { amount: 1500, measure: :volume }
  expect PackSize.read("75cl") == PackSize { amount: 750, measure: :volume }
  expect PackSize.read("0.5KG") == PackSize { amount: 500, measure: :weight }
  for text in ["", "500", "g", "1.000 g", "1,000 ml", "1 000 g", "-5 g", "2 x 500 g", "5 oz"] {
    expect PackSize.read(text) is none
  }
}

test "a size that's shown in a form reads back the same" (size: PackSize) {
  expect PackSize.read(size.text()) == size
}

test "no text makes the reader panic" (text: Text) { _ = PackSize.read(text) }
