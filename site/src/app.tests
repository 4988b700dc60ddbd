import test_tabs { css, open_tab }

with test_tabs

const screens = [
  "/", "/products", "/products/2", "/products/2/edit", "/gaps", "/swaps", "/brands",
  "/brands?name=Atlas", "/depots", "/settings", "/orders",
]

test "every screen fits a phone and a tablet, with the whole bar in reach" {
  set_time_limit(120s)
  tab = open_tab("/")
  tab.resize(each(360, 800), 800)
  for address in screens {
    tab.visit(address)
    expect not tab.overflows_horizontally(css("html"))
    expect not tab.overflows_horizontally(css(".shell > header"))
  }
}

test "on a phone, a list shows until one of its rows is opened" {
  tab = open_tab("/products")
  tab.resize(390, 800)
  tab.click(css("#product-21 a"))
  expect not tab.is_visible("Search products")
  tab.click("All products")
  expect tab.is_visible("Search products")
  tab.click("Brands")
  expect tab.is_visible("Moulin Clair")
}

test "an address that doesn't exist leads back to Today" {
  tab = open_tab("/nowhere")
  tab.click("Go to Today")
  expect tab.texts(css("h1")) == ["Today at Ixelles"]
}

test "no run of clicks and typing makes the page panic" {
  set_time_limit(6m)
  for address in screens { open_tab(address, browser: address).run_random_steps(25) }
}
