import json
import test_tabs { BrowserTab, css, open_tab }
import ../rules/fixtures
import ../rules/product { Product }
import ../helpers {
  add_orders, backup_from, click_each, downloaded, import_orders, open_with_batch, orders,
  restore_backup, send, small_oil_field, small_oil_pane, small_oil_stock, top_bar_redo,
  top_bar_undo,
}
import ../sample_rows {
  basko_milk, flour, four_oil_orders, half_milk, milk, morning, oil, spaghetti, top,
}

with test_tabs

const three_small = "3 × 250 ml Atlas Extra virgin olive oil"
const six_small = "6 × 250 ml Atlas Extra virgin olive oil"

fn counts(tab: BrowserTab) -> List<Text> { tab.texts(css(".stats dd")) }
fn sends(tab: BrowserTab) -> List<Text> { tab.texts(css(".send .what")) }

test "with no batch, the columns are explained, and the example works with the sample" {
  tab = open_tab("/")
  tab.click("Orders")
  expect tab.texts(css(".guide dt"))
    == ["Order", "Brand, Name, Size", "Packs", "Needs optional", "Substitutes optional"]
  import_orders(tab, downloaded(tab, "Download an example"))
  expect tab.is_visible("Imported 9 lines for Ixelles.") and tab.count(css(".guide")) == 0
  expect counts(tab) == ["3", "3", "3"]
}

test "case 1: each line shows what to send, and follows the stock without taking any" {
  tab = open_with_batch(four_oil_orders)
  expect counts(tab) == ["1", "1", "2"]
  expect orders(tab) == ["A", "B", "C", "D"]
  expect tab.texts(css(".wanted")) == ["2", "2", "1", "2"]
  expect sends(tab) == [six_small, three_small, "Nothing", "2 as ordered"]
  expect tab.texts(css(".send small")) == ["In place of 2 packs", "In place of 1 pack"]
  expect tab.texts(css(".send .badge"))
    == ["Same amount", "€2.16 dearer", "Same amount", "€1.08 dearer"]
  expect tab.texts(css(".why .badge")) == ["Made up", "1 short", "1 short", "As ordered"]
  expect tab.texts(css("tr:nth-child(3) .why small"))
    == ["It's sold out here.", "Other lines took the stock that could have stood in."]

  depots = open_tab("/depots")
  depots.type("Search", "olive")
  expect depots.value(small_oil_field()) == "12"
  depots.type(small_oil_field(), "17")
  depots.press("enter")
  expect sends(tab) == [six_small, six_small, three_small, "2 as ordered"]
  expect counts(tab) == ["1", "3", "0"]
}

test "an order's lines are shown together, and those as ordered can be hidden" {
  tab = open_with_batch("{top}Z,{half_milk},23,,\nA,{flour},1,vegan,no\nZ,{spaghetti},1,,")
  expect orders(tab) == ["Z", "Z", "A"]
  expect tab.texts(css(".order small")) == ["Needs vegan", "No stand-ins"]
  expect tab.texts(css(".send .badge")) == ["500 ml more", "€0.21 dearer"]
  tab.click("Only lines not as ordered")
  expect sends(tab) == ["20 as ordered", "2 × 1 L Polder Whole milk", "Nothing"]
  expect counts(tab) == ["1", "1", "1"]
}

test "case 5: the lines follow a delisting and a deletion, in the chosen language" {
  tab = open_with_batch("{top}A,{milk},2,,\nB,{basko_milk},1,,")
  tab.type("Language of product names", "French")
  other = open_tab("/brands?name=Polder")
  other.click("Delist Polder")
  expect sends(tab) == ["2 × 1 L Zonnehof Lait de prairie", "Nothing"]
  expect tab.texts(css(".why small")) == [
    "It's sold out here.",
    "Nothing here can stand in.",
    "The nearest miss is Zonnehof Lait de prairie, 1 L.",
    "1 pack would cost €1.59, which is 52% more. The limit is 25%.",
  ]

  other.click("Undo")
  other.visit("/products/14/edit")
  other.click("Delete")
  other.click("Delete product")
  tab.reload()
  expect tab.texts(css(".product-cell strong")) == ["Lait entier", "Lait entier"]
  expect tab.count(css(".product-cell a")) == 1
  expect tab.texts(css("tr:first-child .why > *")) == ["2 short", "It's no longer in the catalog."]
}

test "case 7: a bad file is refused, saying where and why, and the batch stays" {
  tab = open_with_batch(four_oil_orders)
  before = tab.stored(:local, "catalog")
  for (rows, words) in [
    ("{top}A,{oil},1,sesame-free,", "Line 2: The need “sesame-free” isn't one of"),
    ("Order,Brand,Name,Size,Packs,Need\nA,{oil},1,", "The heading “Need” isn't one of"),
    ("{top}A,{oil},0,,", "Line 2: Packs has to be a whole number"),
    ("{top}A,{oil},1.5,,", "Line 2: Packs has to be a whole number"),
    ("{top}A,{oil},60,,\nA,{oil},40,,", "Line 3: That makes 100 packs"),
    (
      "{top}A,{oil.replace("ml", "g")},1,,",
      "Line 2: The catalog has no “Casa Lina Extra virgin olive oil, 750 g”.",
    ),
    ("{top}A,{oil},1,,maybe", "Line 2: Substitutes has to be yes, no or blank."),
  ] {
    import_orders(tab, rows)
    expect tab.has_text(css("main [role=alert]"), "Nothing was imported. {words}")
    expect tab.stored(:local, "catalog") == before and counts(tab) == ["1", "1", "2"]
  }

  import_orders(tab, "{top}A,casa lina,EXTRA VIRGIN OLIVE OIL,0.75 L,1,vegan; Nut-free,")
  tab.click("Replace batch")
  expect sends(tab) == [three_small] and tab.count(css("main [role=alert]")) == 0
  expect tab.texts(css(".order small")) == ["Needs vegan, nut-free"]
}

test "a file that isn't UTF-8 is refused, and the refusal stays with its depot" {
  tab = open_tab("/orders")
  import_orders(tab, concat([four_oil_orders, [0xe9]]))
  expect tab.is_visible("That couldn't be read. It has to be UTF-8 text.")
  tab.type("Depot", "Schaerbeek")
  expect tab.count(css("main [role=alert]")) == 0
}

test "replacing an unsent batch asks first, and is one change" {
  tab = open_with_batch(four_oil_orders)
  for (answer, expected) in [("Cancel", "1 1 2"), ("Replace batch", "1 0 0")] {
    import_orders(tab, "{top}Z,{milk},1,,")
    expect tab.is_visible("The batch that's there hasn't been sent.")
    tab.click(answer)
    expect counts(tab).join(" ") == expected
  }

  tab.click(top_bar_undo)
  expect counts(tab) == ["1", "1", "2"]
}

test "each depot has its own batch, which changes no other screen" {
  set_time_limit(120s)
  (tab, plain) = (open_with_batch(four_oil_orders), open_tab("/", browser: "elsewhere"))
  tab.type("Depot", "Schaerbeek")
  import_orders(tab, four_oil_orders)
  expect counts(tab) == ["4", "0", "0"]
  tab.type("Depot", "Ixelles")
  expect counts(tab) == ["1", "1", "2"]

  // Today's note to a first visitor goes as soon as anything has been saved.
  for address in ["/", "/products/38", "/gaps", "/swaps", "/brands?name=Atlas", "/depots"] {
    for it in [tab, plain] { it.visit(address) }
    expect tab.texts(css("main > :not(p.muted)")) == plain.texts(css("main > :not(p.muted)"))
  }
}

fn picks(tab: BrowserTab) -> List<Text> {
  tab.click("Pick list")
  tab.texts(css("tbody :is(.caption > *, .picked, .left)"))
}

// The order lines and the pick list, as they download.
fn files(tab: BrowserTab) -> List<Text> {
  earlier = tab.downloads().size
  click_each(tab, ["Order lines", "Download order lines", "Pick list", "Download pick list"])
  tab.downloads()[earlier..].map(file => file.text().trim_prefix("\u{feff}").lines().join("\n"))
}

test "case 1: the pick list is 11 small oil, leaving 1" {
  expect picks(open_with_batch(four_oil_orders))
    == ["Extra virgin olive oil", "Atlas · 250 ml · €3.19", "11", "1"]
}

test "both lists download whole, in the chosen language" {
  tab = open_with_batch("{top}=1+1,{half_milk},23,,\n007,{flour},1,halal,\n007,{spaghetti},1,,")
  tab.type("Language of product names", "French")
  tab.click("Only lines not as ordered")
  expect files(tab).map(text => text.replace("\"", "")) == [
    """
      Order,Brand,Name,Size,Packs,Status,Packs as ordered,Stand-in brand,Stand-in name,Stand-in size,Stand-in packs,In place of packs,Amount,Price,Packs short,Why
      '=1+1,Polder,Lait entier,500 ml,23,Made up,20,Polder,Lait entier,1 L,2,3,500 ml more,€0.21 dearer,0,
      '007,Moulin Clair,Farine de blé,1 kg,1,Short,0,,,,,,,,1,It's sold out here. No stand-in is known to be halal.
      '007,Basko,Spaghetti,500 g,1,As ordered,1,,,,,,,,0,
      """,
    """
      Brand,Name,Size,Packs,Left
      Basko,Spaghetti,500 g,1,28
      Polder,Lait entier,500 ml,20,0
      Polder,Lait entier,1 L,2,62
      """,
  ]
  expect tab.texts(css(".caption strong")) == ["Spaghetti", "Lait entier", "Lait entier"]
}

test "each list has something to say when it's empty" {
  tab = open_with_batch("{top}A,{flour},1,,no")
  expect picks(tab).is_empty() and tab.is_visible("There's nothing to pick.")
  tab.type("Depot", "Schaerbeek")
  import_orders(tab, "{top}A,{flour},1,,no")
  tab.click("Only lines not as ordered")
  expect tab.is_visible("Every line is as ordered.")
}

test "case 6: sending asks first, takes the pick list off one depot's stock, and can be undone" {
  tab = open_with_batch(four_oil_orders)
  tab.click("Mark as sent")
  expect tab.is_visible("That takes the pick list's 11 packs off the stock at Ixelles.")
  tab.click("Cancel")
  expect small_oil_stock() == ["12", "10"]

  send(tab)
  expect small_oil_stock() == ["1", "10"] and not tab.is_visible("Mark as sent")
  expect open_tab("/").texts(css(".answer p"))[6] == "Nothing can stand in"
  tab.type("Depot", "Saint-Gilles")
  expect tab.is_visible("There's no batch here yet")
  tab.type("Depot", "Ixelles")

  sent = tab.stored(:local, "catalog")
  import_orders(tab, four_oil_orders)
  expect tab.is_visible("Order “A” is in the batch that has been sent, so it could be sent twice.")
  tab.click("Cancel")
  expect tab.stored(:local, "catalog") == sent

  tab.click(top_bar_undo)
  tab.click("Unsend batch")
  expect small_oil_stock() == ["12", "10"] and tab.is_visible("Mark as sent")
}

test "case 6: a sent batch shows and downloads as it was, whatever is edited or deleted" {
  tab = open_with_batch(four_oil_orders)
  (shown, shown_files) = (tab.texts(css("tbody tr")), files(tab))
  send(tab)
  tab.visit("{small_oil_pane}/edit")
  tab.click("Delete")
  tab.click("Delete product")
  tab.visit("/products/38/edit")
  for (field, text) in [("Name", "Sunflower oil"), ("Pack size", "2 kg"), ("Price in euros", "1")] {
    tab.type(field, text)
  }

  tab.click("Save product")
  other = open_tab("/settings", browser: "laptop")
  restore_backup(other, backup_from(tab))

  for it in [tab, other] {
    it.visit("/orders")
    expect sends(it) == [six_small, three_small, "Nothing", "2 as ordered"]
    expect it.texts(css("tbody tr")) == shown and files(it) == shown_files
    expect picks(it) == ["Extra virgin olive oil", "Atlas · 250 ml · €3.19", "11", "1"]
    expect not it.is_visible("Mark as sent")
    it.type("Language of product names", "Dutch")
    expect picks(it)[0] == "Extra vierge olijfolie"
  }
}

test "a sent batch is replaced without a question, unless the file has one of its orders" {
  (order, asks) = each(("E", false), (" d", true))
  tab = open_with_batch(four_oil_orders)
  send(tab)
  import_orders(tab, "{top}Z,{milk},1,,\n{order},{milk},1,,")
  expect tab.is_visible("Replace batch") == asks
  if asks { tab.click("Replace batch") }
  expect counts(tab) == ["2", "0", "0"] and small_oil_stock() == ["1", "10"]
}

test "discarding asks first, changes no stock, and can be undone" {
  was_sent = each(false, true)
  tab = open_with_batch(four_oil_orders)
  if was_sent { send(tab) }
  before = tab.stored(:local, "catalog")
  for answer in ["Cancel", "Discard batch"] {
    expect counts(tab) == ["1", "1", "2"]
    tab.click("Discard")
    tab.click(answer)
  }

  expect tab.is_visible("There's no batch here yet")
  expect small_oil_stock()[0] == if was_sent { "1" } else { "12" }
  tab.click(top_bar_undo)
  expect tab.stored(:local, "catalog") == before
}

test "removing a depot says that its batch goes too" {
  tab = open_with_batch(four_oil_orders)
  tab.click("Depots")
  tab.click("Remove Ixelles")
  expect tab.is_visible("Its stock counts and its batch of orders go with it.")
  tab.click("Remove depot")
  expect (tab.stored(:local, "catalog") else "").contains(`"batches":[]`)
}

test "case 8: of two tabs that say yes to sending, the second is refused" {
  first = open_with_batch(four_oil_orders)
  second = open_tab("/orders")
  for tab in [first, second] { tab.click("Mark as sent") }
  for tab in [first, second] { tab.click("Send batch") }
  expect second.has_text(css(".toasts"), "The catalog was changed in another tab")
  expect small_oil_stock() == ["1", "10"]
}

test "no question about a batch saves over another tab's change, heard or not" {
  set_time_limit(120s)
  (confirm, is_heard) =
    (each("Send batch", "Discard batch", "Replace batch", "Add to batch"), each(true, false))
  (tab, other) = (open_with_batch(four_oil_orders), open_tab("/", browser: "elsewhere"))
  match confirm {
    "Send batch" => tab.click("Mark as sent")
    "Discard batch" => tab.click("Discard")
    "Add to batch" => add_orders(tab, more_for_a)
    else => import_orders(tab, "{top}Z,{milk},1,,")
  }

  // This leaves the stock as it was, so only the check for two tabs can stop the sending.
  other.store(:local, "catalog", tab.stored(:local, "catalog"))
  other.visit("/products/38")
  other.click("Forbid Atlas Extra virgin olive oil, 250 ml")
  theirs = other.stored(:local, "catalog")
  tab.store(:local, "catalog", theirs, is_heard: is_heard)
  tab.click(confirm)
  expect tab.stored(:local, "catalog") == theirs
  expect tab.has_text(css(".toasts"), "The catalog was changed in another tab")
  expect counts(tab) == ["1", "0", "3"]
}

test "an import doesn't replace a batch that this tab hadn't heard of" {
  (tab, other) = (open_tab("/orders"), open_tab("/orders", browser: "elsewhere"))
  import_orders(other, four_oil_orders)
  tab.store(:local, "catalog", other.stored(:local, "catalog"), is_heard: false)
  import_orders(tab, "{top}Z,{milk},1,,")
  expect tab.has_text(css(".toasts"), "The catalog was changed in another tab")
  expect counts(tab) == ["1", "1", "2"]
}

test "the batch that was asked about is sent, even if another tab chooses another depot" {
  tab = open_with_batch(four_oil_orders)
  other = open_tab("/orders")
  other.type("Depot", "Saint-Gilles")
  import_orders(other, four_oil_orders)
  other.type("Depot", "Ixelles")
  tab.click("Mark as sent")
  other.type("Depot", "Saint-Gilles")
  tab.click("Send batch")
  expect small_oil_stock() == ["1", "10"]
}

// Opens 2,000 products, and gives a file of 2,000 lines for them. Each kind has ten products with
// ten packs each, and its first is ordered ten times over.
fn open_large() -> (BrowserTab, Text) {
  var shop = Catalog("North"), rows = Text(top)
  for n in 0..2000 {
    id = shop.add_product(Product { ..fixtures.flour(n), kind: "Kind {n / 10}" })
    shop.set_stock(shop.depots[0].id, id, 10)
    rows.add("{n},Mill,Flour {n / 10 * 10},1 kg,{if n % 10 < 5 { 10 } else { 99 }},,\n")
  }

  tab = open_tab("/orders")
  tab.store(:local, "catalog", json.encode(shop))
  (tab, rows)
}

test "a batch of 2,000 lines on 2,000 products is filled, sent and opened again" {
  set_time_limit(120s)
  (tab, rows) = open_large()
  import_orders(tab, rows)
  send(tab)
  tab.reload()
  expect counts(tab) == ["200", "800", "1,000"] and not tab.is_visible("Mark as sent")
  expect files(tab).map(text => text.lines().size) == [2001, 2001]
}

const two_half_flours = "2 × 500 g Moulin Clair Plain flour"
const more_for_a = "{top}a,{spaghetti},3,,"

test "adding, case 1: new orders join the end of the queue unasked, as one change that's saved" {
  tab = open_with_batch(morning)
  expect sends(tab) == [six_small, two_half_flours]
  add_orders(tab, "{top}C,{oil},2,,\nD,{oil},1,,")
  expect tab.count(css("dialog[open]")) == 0
  expect tab.is_visible("At Ixelles, 2 lines are new and 0 got more packs.")
  expect sends(tab) == [six_small, two_half_flours, six_small, "Nothing"]
  expect tab.texts(css("tr:nth-child(4) .why > *"))
    == ["1 short", "It's sold out here.", "Other lines took the stock that could have stood in."]
  expect counts(tab) == ["0", "3", "1"] and small_oil_stock() == ["12", "10"]
  expect picks(tab)[..4] == ["Extra virgin olive oil", "Atlas · 250 ml · €3.19", "12", "0"]
  expect files(tab)[1].replace("\"", "").lines()[1] == "Atlas,Extra virgin olive oil,250 ml,12,0"

  tab.click("Order lines")
  tab.click(top_bar_undo)
  expect orders(tab) == ["A", "B"]
  tab.click(top_bar_redo)
  expect orders(tab) == ["A", "B", "C", "D"]
  tab.reload()
  expect orders(tab) == ["A", "B", "C", "D"]
  send(tab)
  expect small_oil_stock() == ["0", "10"]
}

test "adding, case 2: a row for an order that's there asks first, and is shown with that order" {
  tab = open_with_batch(morning)
  before = tab.stored(:local, "catalog")
  for answer in ["Cancel", "escape", "Add to batch"] {
    expect tab.stored(:local, "catalog") == before and tab.count(css("dialog[open]")) == 0
    add_orders(tab, more_for_a)
    expect tab.texts(css("dialog[open] p"))
      == ["Order “A” is already in the batch, so this file may have been added before."]
    if answer == "escape" { tab.press(answer) } else { tab.click(answer) }
  }

  expect orders(tab) == ["A", "A", "B"]
  expect sends(tab) == [six_small, "3 as ordered", two_half_flours]
  expect files(tab)[0]
      .replace("\"", "")
      .lines()[1..]
      .map(row => row.split(',').list()[..7].join(","))
    == ["A,{oil},2,Made up,0", "A,{spaghetti},3,As ordered,3", "B,{flour},1,Made up,0"]
}

test "adding, case 3: more packs for a line keep its place in the queue" {
  tab = open_with_batch(morning)
  add_orders(tab, "{top}C,{oil},2,,\nA,{oil},1,,")
  tab.click("Add to batch")
  expect tab.is_visible("At Ixelles, 1 line is new and 1 got more packs.")
  expect tab.texts(css(".wanted")) == ["3", "1", "2"]
  expect sends(tab) == ["9 × 250 ml Atlas Extra virgin olive oil", two_half_flours, three_small]
  expect tab.texts(css(".why .badge")) == ["Made up", "Made up", "1 short"]
}

test "adding, case 4: a bad file is refused whole, and a line can reach 99 packs" {
  tab = open_with_batch(morning)
  before = tab.stored(:local, "catalog")
  for (rows, words) in [
    (
      "{top}A,{oil},98,,",
      "Line 2: That makes 100 packs of one product in order “A”, and the most is 99.",
    ),
    (
      "{top}C,{oil},1,,\nC,Basko,Caviar,50 g,1,,",
      "Line 3: The catalog has no “Basko Caviar, 50 g”.",
    ),
    (top, "The file has no rows below its headings."),
  ] {
    add_orders(tab, rows)
    expect tab.texts(css("main [role=alert]")) == ["Nothing was added. {words}"]
    expect tab.stored(:local, "catalog") == before and orders(tab) == ["A", "B"]
    expect tab.count(css("dialog[open]")) == 0
  }

  add_orders(tab, concat([more_for_a, [0xe9]]))
  expect tab.is_visible("That couldn't be read. It has to be UTF-8 text.")

  add_orders(tab, "{top}A,{oil},97,,")
  tab.click("Add to batch")
  expect tab.texts(css("tr:first-child :is(.wanted, .what, .send small, .why .badge)"))
    == ["99", "12 × 250 ml Atlas Extra virgin olive oil", "In place of 4 packs", "95 short"]
  expect tab.count(css("main [role=alert]")) == 0
}

test "adding, case 5: a late order's needs and its no are its own" {
  tab = open_with_batch(morning)
  add_orders(tab, "{top}E,{flour},1,Organic,\nF,{flour},1,,no")
  expect sends(tab)
    == [six_small, two_half_flours, "1 × 1 kg Zonnehof Stoneground flour", "Nothing"]
  expect tab.texts(css(".why small"))
    == ["It's sold out here.", "The shopper said no to stand-ins."]
}

test "adding, case 6: only an unsent batch takes late orders, even if the question was open" {
  first = open_with_batch(morning)
  first.type("Depot", "Saint-Gilles")
  expect not first.is_visible("Add orders")
  first.type("Depot", "Ixelles")
  expect first.is_visible("Add orders")

  add_orders(first, more_for_a)
  second = open_tab("/orders")
  send(second)
  sent = second.stored(:local, "catalog")
  first.click("Add to batch")
  expect first.has_text(css(".toasts"), "The catalog was changed in another tab")
  for tab in [first, second] {
    expect tab.stored(:local, "catalog") == sent
    expect orders(tab) == ["A", "B"] and not tab.is_visible("Add orders")
  }
}

test "of two tabs that say yes to the same late file, the second is refused" {
  first = open_with_batch(morning)
  second = open_tab("/orders")
  for tab in [first, second] { add_orders(tab, "{top}A,{oil},1,,") }
  for tab in [first, second] { tab.click("Add to batch") }
  expect second.has_text(css(".toasts"), "The catalog was changed in another tab")
  expect second.texts(css(".wanted")) == ["3", "1"]
}

test "a tab that hadn't heard of a sending or an addition adds nothing" {
  (tab, other) = (open_with_batch(morning), open_tab("/orders", browser: "elsewhere"))
  import_orders(other, morning)
  if each(true, false) { send(other) } else { add_orders(other, "{top}Y,{milk},1,,") }
  theirs = other.stored(:local, "catalog")
  tab.store(:local, "catalog", theirs, is_heard: false)
  add_orders(tab, "{top}Z,{milk},1,,")
  expect tab.has_text(css(".toasts"), "The catalog was changed in another tab")
  expect tab.stored(:local, "catalog") == theirs and orders(tab) == orders(other)
}

test "late orders go to the batch that was asked about, even if another tab chooses another depot" {
  tab = open_with_batch(morning)
  other = open_tab("/orders")
  other.type("Depot", "Saint-Gilles")
  import_orders(other, morning)
  other.type("Depot", "Ixelles")
  add_orders(tab, more_for_a)
  other.type("Depot", "Saint-Gilles")
  tab.click("Add to batch")
  expect orders(tab) == ["A", "B"]
  tab.type("Depot", "Ixelles")
  expect orders(tab) == ["A", "A", "B"]
}

test "a file of 2,000 rows is added to a batch of 1,000 lines" {
  set_time_limit(120s)
  (tab, rows) = open_large()
  import_orders(tab, rows.lines()[..1001].join("\n").replace(",99,", ",1,"))
  add_orders(tab, rows.replace(",99,", ",98,"))
  tab.click("Add to batch")
  expect tab.is_visible("At North, 1,000 lines are new and 1,000 got more packs.")
  expect tab.texts(css(".wanted"))[4..6] == ["20", "99"] and tab.is_visible("1–25 of 2,000")
}

test "a late row in Turkish capitals joins its order, and keeps its no and its needs" {
  tab = open_with_batch("{top}Aydın,{oil},1,,no\nipek,{oil},1,Organic,")
  add_orders(tab, "{top}AYDIN,{flour},1,,\nİPEK,{flour},1,,")
  tab.click("Add to batch")
  expect orders(tab) == ["Aydın", "Aydın", "ipek", "ipek"]
  expect sends(tab) == ["Nothing", "Nothing", "Nothing", "1 × 1 kg Zonnehof Stoneground flour"]
  expect tab.texts(css("tr:nth-child(2) .why > *"))
    == ["1 short", "It's sold out here.", "The shopper said no to stand-ins."]
}
