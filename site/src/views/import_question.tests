import json
import test_tabs { BrowserTab, css, open_blank_tab, open_tab }
import ../helpers {
  downloaded, flour_stand_ins, forbid_halves, import_orders, import_spreadsheet, in_new_tab,
  is_asking, send, small_oil_stock,
}
import ../rules/diet { Status }
import ../rules/shops { Item, Position, Price, Shelf, Shop }
import ../sample_rows { small_oil, top }

with test_tabs

const dialog = "dialog[open]"

fn download_with_new_price(tab: BrowserTab) -> Text {
  downloaded(tab, "Download spreadsheet")
    .replace("\"", "")
    .replace("500 g,bag,1.39", "500 g,bag,1.49")
}

// The spaghetti's price, the small oil's stock and the flour's stand-ins.
fn all_three() -> List<Text> {
  in_new_tab("/products/31", it => it.texts(css(".particulars")))
    + [small_oil_stock()[0]]
    + flour_stand_ins()
}

test "an older spreadsheet asks before it puts back a withdrawn mark, or stock that has gone" {
  set_time_limit(120s)
  tab = open_tab("/settings")
  older = download_with_new_price(tab)
  tab.click("Orders")
  import_orders(tab, "{top}A,{small_oil},12,,")
  send(tab)
  tab.visit("/products/5/edit")
  tab.click("Nut-free: No")
  tab.click("Save product")
  decided: List<Text> = ["Basko · 500 g · €1.39 · Spaghetti", "0", "Stoneground flour"]

  import_spreadsheet(tab, older)
  expect all_three() == decided
  expect tab.has_text(css(dialog), "This file changes 1 mark and 1 stock count")
  expect tab.texts(css("{dialog} .value")) == [
    "Moulin Clair Plain flour, 500 g", "Nut-free", "no", "required",
    "Atlas Extra virgin olive oil, 250 ml", "Ixelles", "0", "12",
  ]
  tab.click("Cancel")
  expect all_three() == decided

  import_spreadsheet(tab, older)
  tab.click("Import file")
  expect all_three()
    == ["Basko · 500 g · €1.49 · Spaghetti", "12", "Plain flour", "Stoneground flour"]
  tab.click("Undo")
  expect all_three() == decided
}

test "a mark that's blank in the spreadsheet is unknown in the question, which Escape declines" {
  tab = open_tab("/settings")
  tab.type("Language of product names", "French")
  before = downloaded(tab, "Download spreadsheet")
  rows = before.lines().map(row => row.split(',').list().map(it => Text(it)))
  expect rows[1][..4] == ["Plain flour", "Moulin Clair", "Plain flour", "1 kg"]
  expect rows[0][12] == "Halal" and rows[1][12] == ""

  import_spreadsheet(tab, "Name,Brand,Size,Halal\nPlain flour,Moulin Clair,1 kg,yes")
  expect tab.texts(css("{dialog} .value"))
    == ["Moulin Clair Farine de blé, 1 kg", "Halal", "unknown", "required"]
  tab.press("escape")
  expect downloaded(tab, "Download spreadsheet") == before
}

test "a new price, and a new product with marks and stock, are imported unasked" {
  tab = open_tab("/settings")
  rice = "Rice,Aa,Rice,1 kg,bag,2,5,required,,no,,,,,optional,Rijst,Riz,4,0,9"
  import_spreadsheet(tab, "{download_with_new_price(tab)}{rice}")
  expect not is_asking(tab) and tab.is_visible("Added 1 product, and updated 42.")
  expect all_three()[0] == "Basko · 500 g · €1.49 · Spaghetti"
}

test "a yes is refused if another tab has saved while the question was open" {
  (tab, other) = (open_tab("/settings"), open_tab("/products/2"))
  import_spreadsheet(tab, "Brand,Name,Size,Stock at Ixelles\n{small_oil},3")
  other.click(forbid_halves)
  newest = other.stored(:local, "catalog")
  tab.click("Import file")
  expect tab.stored(:local, "catalog") == newest and small_oil_stock()[0] == "12"
  expect tab.has_text(css(".toasts"), "The catalog was changed in another tab")
}

fn two_thousand(packs: Int) -> Text {
  rows = List.filled_by(2000, n => "Item {n},Aa,Kind {n / 10},1 kg,2,{packs}")
  "Name,Brand,Kind,Size,Price,Stock at Ixelles\n{rows.join("\n")}"
}

test "a file that changes 2,000 products' stock asks, with both answers on a phone's screen" {
  set_time_limit(4m)
  tab = open_tab("/settings")
  tab.resize(390, 700)
  import_spreadsheet(tab, two_thousand(5))
  import_spreadsheet(tab, two_thousand(6))
  expect tab.has_text(css(dialog), "This file changes 0 marks and 2,000 stock counts")
  expect not tab.overflows_horizontally(css(dialog))
  expect tab.count(css(".toast")) == 0
  for answer in ["Cancel", "Import file"] {
    box = tab.bounding_box(answer)
    expect box.x >= 0.0 and box.x + box.width <= 390.0
    expect box.y >= 0.0 and box.y + box.height <= 700.0
  }

  tab.click("Page 80")
  expect tab.texts(css("{dialog} tr:last-child .value"))
    == ["Aa Item 1999, 1 kg", "Ixelles", "5", "6"]
  tab.click("Import file")
  expect tab.has_text(css(".toasts"), "Added 0 products, and updated 2000.")
}

table word_for(status: Status) -> Str {
  :required => "required"
  :optional => "optional"
  :absent   => "no"
  :unknown  => "unknown"
}

// East isn't in a shop, so nothing has been counted there.
type Edit = vegan(Status) | north(Shelf) | south(Shelf) | east(Shelf) | price(Price)
type Edits = List<(Position, Edit)> where it.size <= 3

data Typed { item: Item, east: Shelf? = none }

fn Typed.row(self, at: Int) -> Text {
  it = @item
  east = @east.map(packs => "{packs}") else ""
  "Item {at},{it.brand.name},{it.kind.name},{it.format.label},{it.price.label},{word_for(it.vegan)},{it.north},{it.south},{east}"
}

fn edited(items: [Item], edits: Edits) -> List<Typed> {
  var rows = items.map(item => Typed { item })
  for (at, change) in edits {
    edit row = rows[at % items.size]
    match change {
      :vegan(status) => row.item.vegan = status
      :north(packs) => row.item.north = packs
      :south(packs) => row.item.south = packs
      :east(packs) => row.east = packs
      :price(price) => row.item.price = price
    }
  }

  rows
}

test "whatever a file says, each mark and count that it would change is shown first, and no other" (
  shop: Shop,
  edits: Edits,
  added: Item?,
) {
  var rows = edited(shop.items, edits), marks = List<Text>(), counts = List<Text>()
  for at, was in shop.items {
    (now, name) = (rows[at].item, "{was.brand.name} Item {at}, {was.format.label}")
    if now.vegan != was.vegan {
      marks.extend([name, "Vegan", word_for(was.vegan), word_for(now.vegan)])
    }

    for (depot, from, to) in [
      ("North", was.north, now.north),
      ("South", was.south, now.south),
      ("East", 0, rows[at].east else 0),
    ] {
      if from != to { counts.extend([name, depot, "{from}", "{to}"]) }
    }
  }

  if added is some(item) { rows.push(Typed { item, east: 1 }) }
  headings = "Name,Brand,Kind,Size,Price,Vegan,Stock at North,Stock at South,Stock at East"
  file = "{headings}\n{List.filled_by(rows.size, at => rows[at].row(at)).join("\n")}"

  (tab, before) = (open_blank_tab(), json.encode(shop.catalog()))
  tab.store(:local, "catalog", before)
  tab.visit("/settings")
  import_spreadsheet(tab, file)
  if marks.is_empty() and counts.is_empty() {
    expect not is_asking(tab)
  } else {
    expect tab.stored(:local, "catalog") == before
    expect tab.texts(css("{dialog} .value")) == marks + counts
    tab.click("Import file")
  }

  import_spreadsheet(tab, file)
  expect tab.has_text(css(".toasts"), "That file has nothing new.")
}
