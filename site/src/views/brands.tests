import test_tabs { BrowserTab, css, open_tab }
import ../helpers {
  backup_from, import_spreadsheet, restore_backup, stand_ins, start_empty, top_bar_undo,
}

with test_tabs

test "a preview lists the popular products that lose their fallback, and the swaps that break" {
  tab = open_tab("/brands")
  expect tab.texts(css(".list-row small"))[..3] == ["4 products", "10 products", "6 products"]
  tab.click(css(".list-row:first-child a"))
  expect tab.texts(css("h1")) == ["If you delist Atlas…"]
  expect tab.texts(css(".stats dd")) == ["4", "4", "4"]
  expect tab.texts(css(".popular tbody strong"))
    == ["Chopped tomatoes", "Extra virgin olive oil", "Olive oil", "Gluten-free flour blend"]
  expect tab.texts(css(".popular .orders")) == ["220", "160", "125", "105"]
  expect tab.texts(css(".popular .depots"))[2..] == ["Ixelles, Saint-Gilles", "Every depot"]
  expect tab.texts(css(".popular .why"))[2..]
    == ["Loses its last stand-in", "Loses its last stand-in for good"]
  expect tab.texts(css(".broken tbody strong")).chunks(2).map(it => it.join(" > ")) == [
    "Chopped tomatoes > Peeled tomatoes",
    "Chopped tomatoes > Peeled tomatoes",
    "Chicken stock > Halal chicken stock",
    "Olive oil > Extra virgin olive oil",
  ]

  expect tab.texts(css(".broken tbody .muted"))[0] == "A bigger tin, but it keeps."

  tab.click("And 3 less popular products")
  expect tab.texts(css(".others .depots")) == ["Every depot", "Every depot", "Every depot"]
  expect tab.texts(css(".others .why"))[..2]
    == ["Loses its last stand-in for good", "Withdrawn, with nothing in its place"]
  expect tab.is_disabled(top_bar_undo)
}

test "delisting does what the preview said, and relisting takes it back" {
  (brands, gaps) = (open_tab("/brands?name=Atlas"), open_tab("/gaps"))
  brands.click("Delist Atlas")

  // Five other products lose their stand-in here, and two of Atlas's own gaps leave the list.
  expect gaps.count(css("tbody tr")) == 17 + 5 - 2
  expect gaps.texts(css(".meter small"))[0] == "18 of 38 products have a stand-in"
  expect open_tab("/products/35").is_visible("Atlas is delisted.")
  stock = open_tab("/products/41")
  expect stand_ins(stock) == ["Vegetable stock"]
  expect stock.texts(css(".standing .badge"))[0] == "Delisted"

  brands.click("Relist Atlas")
  expect gaps.count(css("tbody tr")) == 17
}

test "a brand with an ampersand has an address of its own" {
  tab = open_tab("/brands")
  tab.click(css(".list-row:nth-child(5) a"))
  tab.reload()
  expect tab.texts(css("h1")) == ["If you delist Haver & Co…"]
  expect tab.texts(css(".stats dd")) == ["2", "1", "1"]
}

test "a preview that's longer than a page leads on to the rest" {
  var rows = "Name,Brand,Kind,Size,Price,Weekly orders"
  for n in 1..=26 { rows.add("\nTea {n},Acme,Tea,1 kg,1,{200 - n}") }

  tab = open_tab("/settings")
  import_spreadsheet(tab, rows)
  tab.visit("/brands?name=Acme")
  expect tab.texts(css(".stats dd")) == ["26", "26", "0"]
  tab.click("Next page")
  expect tab.texts(css(".popular tbody strong")) == ["Tea 26"]
}

test "a product that was saved under a look-alike brand is delisted with the real one" {
  settings = open_tab("/settings")
  halves = `"brand":"Moulin Clair","kind":"Plain flour","size":{"amount":500`
  backup = backup_from(settings)
  expect backup.contains(halves)
  older = backup.replace(halves, halves.replace("Moulin Clair", "Moulin\u{a0}Clair"))
  if each(true, false) {
    settings.store(:local, "catalog", older)
  } else {
    restore_backup(settings, older)
  }

  open_tab("/brands?name=Moulin%20Clair").click("Delist Moulin Clair")
  expect stand_ins(open_tab("/products/2")) == ["Stoneground flour"]
}

// Opens the preview of Acme, in a catalog where it and Abc each have `count` popular products.
fn open_long_preview(count: Int) -> BrowserTab {
  var rows = "Name,Brand,Kind,Size,Price,Weekly orders"
  for brand in ["Abc", "Acme"] {
    for n in 1..=count { rows.add("\n{brand} {n},{brand},{brand},1 kg,1,{200 - n}") }
  }

  tab = open_tab("/settings")
  import_spreadsheet(tab, rows)
  tab.visit("/brands?name=Acme")
  tab
}

test "another brand's preview starts with its most ordered products" {
  tab = open_long_preview(26)
  tab.click("Next page")
  tab.click(css(".list-row:first-child a"))
  expect tab.texts(css(".popular tbody strong"))[0] == "Abc 1"
}

test "a preview is the same whatever was done in the one before" {
  tab = open_long_preview(26)
  tab.click(each("Next page", css(".popular th:nth-child(2) button")))
  tab.click(css(".list-row:first-child a"))
  shown = tab.texts(css(".pane"))
  tab.reload()
  expect tab.texts(css(".pane")) == shown
}

// Imports the rows into an empty catalog, which has one depot.
fn open_with_rice(rows: Str) -> BrowserTab {
  tab = open_tab("/settings")
  start_empty(tab)
  headings = "Name,Brand,Weekly orders,Stock at Main depot,Kind,Size,Price"
  text = "{headings}\n{rows.lines().map(row => "{row},Rice,1 kg,2.00").join("\n")}"
  import_spreadsheet(tab, text)
  tab
}

test "a preview names a product whose only stand-in is sold out today" {
  tab = open_with_rice("Rice,Alba,300,9\nRice,Bero,10,0")
  tab.visit("/brands?name=Bero")
  expect tab.texts(css(".stats dd")) == ["1", "1", "0"]
  expect tab.texts(css("tbody .product-cell small")) == ["Alba · 1 kg · €2.00"]
  expect tab.texts(css(".popular .why")) == ["Loses its last stand-in for good"]
}

test "a preview doesn't name a product that has another brand's stand-in to wait for" {
  tab = open_with_rice("Rice,Alba,300,9\nRice,Bero,10,0\nRice,Ciro,10,0")
  tab.visit("/brands?name=Bero")
  expect tab.texts(css(".stats dd")) == ["1", "0", "0"]
  expect tab.count(css("tbody tr")) == 0 and tab.count(css(".others")) == 0
}

test "a loss for good is shown once, at every depot" {
  tab = open_tab("/brands?name=Freewell")
  expect tab.texts(css(".popular tbody strong")).count(it => it == "Barista oat drink") == 1
  expect tab.texts(css(".popular tbody strong"))[0] == "Barista oat drink"
  expect tab.texts(css(".popular .depots"))[0] == "Every depot"
  expect tab.texts(css(".popular .why"))[0] == "Loses its last stand-in for good"
}

test "a brand is one brand with either apostrophe, and delisting it withdraws both products" {
  tab = open_with_rice("Rice,Alba,0,0\nLong rice,Jo's,0,5\nShort rice,Jo’s,0,5")
  tab.click("Brands")
  expect tab.texts(css(".list-row strong")) == ["Alba", "Jo's"]
  expect tab.texts(css(".list-row small")) == ["1 product", "2 products"]
  tab.click(css(".list-row:last-child a"))
  tab.click("Delist Jo's")
  tab.click("Today")
  expect tab.texts(css(".answer p")) == ["Nothing can stand in"]
}

test "an accent still tells two brands apart" {
  tab = open_with_rice("Rice,Pere,0,5\nRice,Père,0,5")
  tab.click("Brands")
  expect tab.texts(css(".list-row strong")) == ["Pere", "Père"]
}
