import test_tabs { css, open_tab }
import ../helpers { import_spreadsheet, stand_ins }
import ../sample { sample_catalog }

with test_tabs

test "a card leads to a pane that ranks the stand-ins and explains the rest" {
  tab = open_tab("/")
  tab.click(css(".swap-card:first-child a"))
  expect tab.texts(css(".particulars")) == ["Moulin Clair · 1 kg · €1.89 · Plain flour"]
  expect tab.texts(css(".marks dd"))
    == ["Vegan, Nut-free", "Vegetarian, Dairy-free, Kosher", "Gluten-free, Organic", "Halal"]
  expect stand_ins(tab) == ["Plain flour", "Stoneground flour"]
  expect tab.texts(css(".figures strong")) == ["Send 2 packs", "Send 1 pack"]
  expect tab.texts(css(".figures small"))
    == ["1 kg for €2.10 · 18 in stock", "1 kg for €2.29 · 7 in stock"]
  expect tab.texts(css(".reasons li")) == [
    "It isn't known to be nut-free.",
    "1 pack would cost €2.95, which is 57% more. The limit is 25%.",
    "1 pack would be 2.5 kg, which is 150% more. The limit is 50%.",
    "1 pack would cost €3.99, which is 112% more. The limit is 25%.",
  ]
}

test "a larger order brings in a larger pack, and can outrun the stock" {
  tab = open_tab("/products/2")
  expect tab.is_disabled("One pack fewer")
  for _ in 1..10 { tab.click("One pack more") }
  expect tab.texts(css(".order-total")) == ["10 kg for €18.90"]
  expect tab.texts(css(".figures small"))
    == ["10 kg for €15.96 · 6 in stock", "9 kg for €18.90 · 18 in stock"]
  expect tab.texts(css(".suggestions .badge"))
    == ["Same amount", "€2.94 cheaper", "1 kg less", "Same price"]
  expect tab.is_visible("It takes 9 packs, and the depot has 7.")
}

test "the bar shows the packs that are sent against the amount that was ordered" {
  tab = open_tab("/products/34")
  expect tab.texts(css(".figures small"))
    == ["800 g for €1.89 · 15 in stock", "400 g for €0.95 · 60 in stock"]
  for (row, sent, ordered) in [(1, "100%", "50%"), (2, "66%", "66%")] {
    bar = ".suggestions li:nth-child({row})"
    expect (tab.attribute(css("{bar} .sent"), "style") else "").contains(sent)
    expect (tab.attribute(css("{bar} .ordered"), "style") else "").contains(ordered)
  }
}

test "a shopper's own needs narrow the list, and don't follow to the next product" {
  tab = open_tab("/products/2")
  tab.click("Organic")
  expect stand_ins(tab) == ["Stoneground flour"]
  tab.click("Kosher")
  expect tab.is_visible("Nothing here can stand in for this order.")
  tab.click("Organic")
  expect stand_ins(tab) == ["Plain flour"]
  tab.click("One pack more")
  tab.click(css(".suggestions li:first-child a"))
  expect tab.texts(css(".order-total")) == ["500 g for €1.05"]
  expect tab.count(css(".needs [aria-pressed=true]")) == 0
}

test "the pane explains weight against volume, a forbidden swap and a chain of approvals" {
  tab = open_tab("/products/23")
  expect tab.texts(css(".reasons li"))[0]
    == "It's sold by volume and the order is by weight. The two are never converted."
  tab.visit("/products/27")
  expect tab.texts(css(".reasons li")) == ["This swap is forbidden."]
  expect tab.texts(css("q")) == ["Shoppers send these back."]
  tab.visit("/products/7")
  expect tab.is_visible(
    "It's approved for Zonnehof White spelt flour, 1 kg, but approvals don't carry over."
  )
  expect stand_ins(tab) == ["White spelt flour"]
}

test "an approved swap is still turned down for a required mark, or for stock" {
  tab = open_tab("/products/18")
  expect tab.texts(css(".reasons li")) == [
    "It isn't known to be nut-free.",
    "It's sold out here.",
    "It takes 2 packs, and the depot has 1.",
    "2 packs would cost €3.90, which is 71% more. The limit is 25%.",
    "It isn't nut-free.",
  ]
}

test "an address with no product says so" {
  expect open_tab("/products/999").is_visible("This product isn't in the catalog.")
}

test "the browser counts the largest order of the smallest packs exactly" {
  set_time_limit(120s)
  tab = open_tab("/settings")
  rows = "Name,Brand,Kind,Size,Price\nSack,A,Gold,1000 kg,0.01\nSpeck,A,Gold,1 g,10000\n"
  import_spreadsheet(tab, rows)
  tab.type("Less", "0")
  tab.click("Save settings")
  tab.visit("/products/46")
  for _ in 1..99 { tab.click("One pack more") }
  expect tab.is_disabled("One pack more")
  expect tab.texts(css(".reasons li"))[1]
    == "The ceiling on price blocks it: 99,000,000 packs would cost €990000000000.00, and even an approved swap stops at €2.97, 3 times the order."
}

test "the pane's stock, ranks and drawings follow the chosen depot" {
  tab = open_tab("/products/2")
  expect tab.texts(css(".standing .badge")) == ["Sold out at Ixelles", "410 orders a week"]
  expect tab.texts(css(".rank")) == ["1", "2"]
  expect (tab.attribute(css(".suggestions li:first-child .sent"), "style") else "").replace(" ", "")
    .contains("--packs:2")
  tab.type("Depot", "Schaerbeek")
  expect tab.texts(css(".standing .badge"))[0] == "22 in stock at Schaerbeek"
  expect tab.texts(css(".figures small")) == ["1 kg for €2.29 · 12 in stock"]
  expect tab.texts(css(".reasons li"))[0] == "It's sold out here."
}

test "reversing a ruling and reversing it again keeps the swap's note" {
  tab = open_tab("/products/27")
  tab.click("Approve Basko Barn eggs, 6 pcs")
  tab.click("Forbid Basko Barn eggs, 6 pcs")
  expect tab.texts(css("q")) == ["Shoppers send these back."]
}

test "whichever button is pressed, a note is kept unless the page says that it has gone" {
  (address, name, note) = each(
    ("/products/27", "Basko Barn eggs, 6 pcs", "Shoppers send these back."),
    ("/products/7", "Zonnehof White spelt flour, 1 kg", "It bakes much alike."),
  )
  tab = open_tab(address)
  tab.click("{each("Approve", "Forbid")} {name}")
  is_cleared = tab.count(css(".rulings [aria-pressed=true]")) == 0
  expect tab.texts(css("q")).has(note) != is_cleared
  expect tab.has_text(css(".toast"), "and its note") == is_cleared
}

test "on a phone, every pane's first stand-in is on the first screen" {
  set_time_limit(120s)
  tab = open_tab("/")
  tab.resize(360, 640)
  var panes_seen = 0
  for id in sample_catalog().products.keys() {
    tab.visit("/products/{Int(id)}")
    if tab.count(css(".suggestions > li")) == 0 { continue }
    answer = tab.bounding_box(css(".suggestions > li:first-child .figures strong"))
    expect answer.y + answer.height <= tab.bounding_box(css("nav[aria-label=Main]")).y
    panes_seen += 1
  }

  expect panes_seen == 25
}
