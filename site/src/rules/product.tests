fn cream() -> Product {
  Product {
    id: ProductId(1),
    name: "Whipping cream",
    local_names: Map.of([Language.fr], language => (language, "Crème à fouetter")),
    brand: "Polder",
    kind: "Cream",
    size: PackSize { amount: 250, measure: :volume },
    price: 189,
  }
}

test "a product goes by its local name where it has one" {
  expect cream().name_in(:fr) == "Crème à fouetter"
  expect cream().name_in(:nl) == "Whipping cream"
  expect cream().name_in(none) == "Whipping cream"
}

test "a search needs every word, in any language, with or without accents" {
  expect cream().matches("")
  expect cream().matches("creme POLDER 250")
  expect not cream().matches("creme 500")
}

test "a search finds a name whichever quotes and dashes either one has" {
  styles = [`Jo's "a-b"`, "Jo’s “a–b”", "Jo‘s ”a—b“"]
  expect Product { ..cream(), brand: styles[each(0..3)] }.matches(styles[each(0..3)])
}
