import test_tabs { css, open_tab }
import ./helpers { add_orders, import_orders, open_with_batch, send, small_oil_stock, stand_ins }
import ./sample_rows { four_oil_orders, oil, top }
import ./views/batch_helpers { sends }

with test_tabs

const screens = [
  "/", "/products", "/products/2", "/products/2/edit", "/gaps", "/swaps", "/brands",
  "/brands?name=Atlas", "/depots", "/settings", "/orders",
]

test "the example in README.md runs as it's shown" {
  tab = open_tab("/")
  expect tab.texts(css(".answer p"))[0] == "Send 2 × 500 g Moulin Clair Plain flour"
  tab.click(css(".swap-card:first-child a"))
  expect stand_ins(tab) == ["Plain flour", "Stoneground flour"]
  expect tab.texts(css(".rejections .caption strong"))[0] == "Everyday flour"
  expect tab.texts(css(".reasons li"))[0] == "It isn't known to be nut-free."

  tab.click("Orders")
  import_orders(tab, """
    Order,Brand,Name,Size,Packs
    A,Moulin Clair,Plain flour,1 kg,1
    B,Casa Lina,Extra virgin olive oil,750 ml,2
    B,Basko,Spaghetti,500 g,3
    """)
  expect sends(tab) == [
    "2 × 500 g Moulin Clair Plain flour",
    "6 × 250 ml Atlas Extra virgin olive oil",
    "3 as ordered",
  ]
  expect tab.texts(css(".why .badge")) == ["Made up", "Made up", "As ordered"]
  tab.click("Pick list")
  expect tab.texts(css(".picked")) == ["6", "2", "3"]
    and tab.texts(css(".left")) == ["6", "16", "26"]
  send(tab)
  expect tab.is_visible("Took 11 packs off the stock at Ixelles.") and small_oil_stock()[0] == "6"
}

test "every screen fits a phone and a tablet, with the whole bar in reach" {
  set_time_limit(120s)
  tab = open_tab("/")
  tab.resize(each(360, 800), 800)
  for address in screens {
    tab.visit(address)
    expect not tab.overflows_horizontally(css("html"))
    expect not tab.overflows_horizontally(css(".shell > header"))
  }
}

test "on a phone, a list shows until one of its rows is opened" {
  tab = open_tab("/products")
  tab.resize(390, 800)
  tab.click(css("#product-21 a"))
  expect not tab.is_visible("Search products")
  tab.click("All products")
  expect tab.is_visible("Search products")
  tab.click("Brands")
  expect tab.is_visible("Moulin Clair")
}

test "a batch fits a phone, and can be sent there" {
  tab = open_tab("/orders")
  tab.resize(360, 640)
  import_orders(tab, "{four_oil_orders}{"W".repeat(60)},{oil},99,vegan; gluten-free; halal,")
  for target in ["Only lines not as ordered", "Pick list", "Mark as sent", "Send batch"] {
    expect not tab.overflows_horizontally(css("html"))
    tab.click(target)
  }

  expect tab.texts(css(".left")) == ["1"] and not tab.is_visible("Mark as sent")
}

test "late orders can be added on a phone, however long an order's name is" {
  tab = open_tab("/orders")
  tab.resize(360, 640)
  rows = "{top}{"W".repeat(60)},{oil},1,,"
  import_orders(tab, rows)
  (importing, adding) = (tab.bounding_box("Import orders"), tab.bounding_box("Add orders"))
  expect adding.y == importing.y and adding.x + adding.width <= 360.0

  add_orders(tab, rows)
  expect not tab.overflows_horizontally(css("dialog[open]"))
  tab.click("Add to batch")
  expect tab.texts(css(".wanted")) == ["2"] and not tab.overflows_horizontally(css("html"))
}

test "an address that doesn't exist leads back to Today" {
  tab = open_tab("/nowhere")
  tab.click("Go to Today")
  expect tab.texts(css("h1")) == ["Today at Ixelles"]
}

test "no run of clicks and typing makes the page panic" {
  set_time_limit(6m)
  for address in screens { open_tab(address, browser: address).run_random_steps(25) }
}

test "no run of clicks and typing makes it panic with a batch in place" {
  set_time_limit(120s)
  tab = open_with_batch(four_oil_orders)
  tab.run_random_steps(40)
}
