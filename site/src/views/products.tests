import test_tabs { css, open_tab }

with test_tabs

test "the search finds local names, and says when nothing matches" {
  tab = open_tab("/products")
  expect tab.count(css(".list-row")) == 42
  tab.type("Search products", "epeautre")
  expect tab.texts(css(".list-row strong")) == ["White spelt flour"]
  tab.type("Search products", "caviar")
  expect tab.is_visible("No product matches “caviar”.")
}

test "a row says whether the product is sold out or has no stand-in at the chosen depot" {
  tab = open_tab("/products")
  tab.type("Search products", "barista")
  expect tab.texts(css(".flags small")) == ["Sold out", "No stand-in"]
  tab.type("Depot", "Schaerbeek")
  expect tab.count(css(".flags small")) == 0
}
