test "an amount is written as a label would have it" {
  expect amount_text(500, :weight) == "500 g"
  expect amount_text(1000, :weight) == "1 kg"
  expect amount_text(1005, :weight) == "1.005 kg"
  expect amount_text(10_000, :volume) == "10 L"
  expect amount_text(1500, :volume) == "1.5 L"
  expect amount_text(999, :volume) == "999 ml"
  expect amount_text(1, :count) == "1 pc"
  expect amount_text(1200, :count) == "1200 pcs"
}

test "a size has to be a whole number of the smallest unit" {
  expect PackSize.of(0.75, :litres) == PackSize { amount: 750, measure: :volume }
  expect PackSize.of(0.5, :grams) is none
  expect PackSize.of(2.5, :pieces) is none
  expect PackSize.of(0.0, :kilograms) is none
  expect PackSize.of(-1.0, :kilograms) is none
  expect PackSize.of(1000.001, :kilograms) is none
}

test "a size that's shown in a form reads back the same" (size: PackSize) {
  (figure, unit) = in_units(size.amount, size.measure)
  expect PackSize.of(figure, unit) == size
}
