// Showing, downloading, sending and discarding a batch. order_uploads.tests brings the files in.
import test_tabs { css, open_tab }
import ../helpers {
  add_orders, backup_from, downloaded, import_orders, open_with_batch, orders, restore_backup, send,
  small_oil_field, small_oil_pane, small_oil_stock, top_bar_undo,
}
import ../sample_rows {
  basko_milk, flour, four_oil_orders, half_milk, milk, more_for_a, one_oil_order, spaghetti, top,
}
import ./batch_helpers { counts, files, open_large, picks, sends, six_small, three_small }

with test_tabs

test "each line shows what to send, and follows the stock without taking any" {
  tab = open_with_batch(four_oil_orders)
  expect counts(tab) == ["1", "1", "2"]
  expect orders(tab) == ["A", "B", "C", "D"]
  expect tab.texts(css(".wanted")) == ["2", "2", "1", "2"]
  expect sends(tab) == [six_small, three_small, "Nothing", "2 as ordered"]
  expect tab.texts(css(".send small")) == ["In place of 2 packs", "In place of 1 pack"]
  expect tab.texts(css(".send .badge"))
    == ["Same amount", "€2.16 dearer", "Same amount", "€1.08 dearer"]
  expect tab.texts(css(".why .badge")) == ["Made up", "1 short", "1 short", "As ordered"]
  expect tab.texts(css("tr:nth-child(3) .why small"))
    == ["It's sold out here.", "Other lines took the stock that could have stood in."]

  depots = open_tab("/depots")
  depots.type("Search", "olive")
  expect depots.value(small_oil_field()) == "12"
  depots.type(small_oil_field(), "17")
  depots.press("enter")
  expect sends(tab) == [six_small, six_small, three_small, "2 as ordered"]
  expect counts(tab) == ["1", "3", "0"]
}

test "an order's lines are shown together, and those as ordered can be hidden" {
  tab = open_with_batch("{top}Z,{half_milk},23,,\nA,{flour},1,vegan,no\nZ,{spaghetti},1,,")
  expect orders(tab) == ["Z", "Z", "A"]
  expect tab.texts(css(".order small")) == ["Needs vegan", "No stand-ins"]
  expect tab.texts(css(".send .badge")) == ["500 ml more", "€0.21 dearer"]
  tab.click("Only lines not as ordered")
  expect sends(tab) == ["20 as ordered", "2 × 1 L Polder Whole milk", "Nothing"]
  expect counts(tab) == ["1", "1", "1"]
}

test "the lines follow a delisting and a deletion, in the chosen language" {
  tab = open_with_batch("{top}A,{milk},2,,\nB,{basko_milk},1,,")
  tab.type("Language of product names", "French")
  other = open_tab("/brands?name=Polder")
  other.click("Delist Polder")
  expect sends(tab) == ["2 × 1 L Zonnehof Lait de prairie", "Nothing"]
  expect tab.texts(css(".why small")) == [
    "It's sold out here.",
    "Nothing here can stand in.",
    "The nearest miss is Zonnehof Lait de prairie, 1 L.",
    "1 pack would cost €1.59, which is 52% more. The limit is 25%.",
  ]

  other.click("Undo")
  other.visit("/products/14/edit")
  other.click("Delete")
  other.click("Delete product")
  tab.reload()
  expect tab.texts(css(".product-cell strong")) == ["Lait entier", "Lait entier"]
  expect tab.count(css(".product-cell a")) == 1
  expect tab.texts(css("tr:first-child .why > *")) == ["2 short", "It's no longer in the catalog."]
}

test "each depot has its own batch, which changes no other screen" {
  set_time_limit(120s)
  (tab, plain) = (open_with_batch(four_oil_orders), open_tab("/", browser: "elsewhere"))
  tab.type("Depot", "Schaerbeek")
  import_orders(tab, four_oil_orders)
  expect counts(tab) == ["4", "0", "0"]
  tab.type("Depot", "Ixelles")
  expect counts(tab) == ["1", "1", "2"]

  // Today's note to a first visitor goes as soon as anything has been saved.
  for address in ["/", "/products/38", "/gaps", "/swaps", "/brands?name=Atlas", "/depots"] {
    for it in [tab, plain] { it.visit(address) }
    expect tab.texts(css("main > :not(p.muted)")) == plain.texts(css("main > :not(p.muted)"))
  }
}

test "the pick list is 11 small oil, leaving 1" {
  expect picks(open_with_batch(four_oil_orders))
    == ["Extra virgin olive oil", "Atlas · 250 ml · €3.19", "11", "1"]
}

test "both lists download whole, in the chosen language" {
  tab = open_with_batch("{top}=1+1,{half_milk},23,,\n007,{flour},1,halal,\n007,{spaghetti},1,,")
  tab.type("Language of product names", "French")
  tab.click("Only lines not as ordered")
  expect files(tab).map(text => text.replace("\"", "")) == [
    """
      Order,Brand,Name,Size,Packs,Status,Packs as ordered,Stand-in brand,Stand-in name,Stand-in size,Stand-in packs,In place of packs,Amount,Price,Packs short,Why
      '=1+1,Polder,Lait entier,500 ml,23,Made up,20,Polder,Lait entier,1 L,2,3,500 ml more,€0.21 dearer,0,
      '007,Moulin Clair,Farine de blé,1 kg,1,Short,0,,,,,,,,1,It's sold out here. No stand-in is known to be halal.
      '007,Basko,Spaghetti,500 g,1,As ordered,1,,,,,,,,0,
      """,
    """
      Brand,Name,Size,Packs,Left
      Basko,Spaghetti,500 g,1,28
      Polder,Lait entier,500 ml,20,0
      Polder,Lait entier,1 L,2,62
      """,
  ]
  expect tab.texts(css(".caption strong")) == ["Spaghetti", "Lait entier", "Lait entier"]
}

test "both lists begin with one mark for Excel" {
  tab = open_with_batch(one_oil_order)
  expect downloaded(tab, "Download order lines").starts_with("\u{feff}Order,")
  tab.click("Pick list")
  expect downloaded(tab, "Download pick list").starts_with("\u{feff}Brand,")
}

test "each list has something to say when it's empty" {
  tab = open_with_batch("{top}A,{flour},1,,no")
  expect picks(tab).is_empty() and tab.is_visible("There's nothing to pick.")
  tab.type("Depot", "Schaerbeek")
  import_orders(tab, "{top}A,{flour},1,,no")
  tab.click("Only lines not as ordered")
  expect tab.is_visible("Every line is as ordered.")
}

test "sending asks first, takes the pick list off one depot's stock, and can be undone" {
  tab = open_with_batch(four_oil_orders)
  tab.click("Mark as sent")
  expect tab.is_visible("That takes the pick list's 11 packs off the stock at Ixelles.")
  tab.click("Cancel")
  expect small_oil_stock() == ["12", "10"]

  send(tab)
  expect small_oil_stock() == ["1", "10"] and not tab.is_visible("Mark as sent")
  expect open_tab("/").texts(css(".answer p"))[6] == "Nothing can stand in"
  tab.type("Depot", "Saint-Gilles")
  expect tab.is_visible("There's no batch here yet")
  tab.type("Depot", "Ixelles")

  sent = tab.stored(:local, "catalog")
  import_orders(tab, four_oil_orders)
  expect tab.is_visible("Order “A” is in the batch that has been sent, so it could be sent twice.")
  tab.click("Cancel")
  expect tab.stored(:local, "catalog") == sent

  tab.click(top_bar_undo)
  tab.click("Unsend batch")
  expect small_oil_stock() == ["12", "10"] and tab.is_visible("Mark as sent")
}

test "a sent batch shows and downloads as it was, whatever is edited or deleted" {
  tab = open_with_batch(four_oil_orders)
  (shown, shown_files) = (tab.texts(css("tbody tr")), files(tab))
  send(tab)
  tab.visit("{small_oil_pane}/edit")
  tab.click("Delete")
  tab.click("Delete product")
  tab.visit("/products/38/edit")
  for (field, text) in [("Name", "Sunflower oil"), ("Pack size", "2 kg"), ("Price in euros", "1")] {
    tab.type(field, text)
  }

  tab.click("Save product")
  other = open_tab("/settings", browser: "laptop")
  restore_backup(other, backup_from(tab))

  for it in [tab, other] {
    it.visit("/orders")
    expect sends(it) == [six_small, three_small, "Nothing", "2 as ordered"]
    expect it.texts(css("tbody tr")) == shown and files(it) == shown_files
    expect picks(it) == ["Extra virgin olive oil", "Atlas · 250 ml · €3.19", "11", "1"]
    expect not it.is_visible("Mark as sent")
    it.type("Language of product names", "Dutch")
    expect picks(it)[0] == "Extra vierge olijfolie"
  }
}

test "discarding asks first, changes no stock, and can be undone" {
  was_sent = each(false, true)
  tab = open_with_batch(four_oil_orders)
  if was_sent { send(tab) }
  before = tab.stored(:local, "catalog")
  for answer in ["Cancel", "Discard batch"] {
    expect counts(tab) == ["1", "1", "2"]
    tab.click("Discard")
    tab.click(answer)
  }

  expect tab.is_visible("There's no batch here yet")
  expect small_oil_stock()[0] == if was_sent { "1" } else { "12" }
  tab.click(top_bar_undo)
  expect tab.stored(:local, "catalog") == before
}

test "removing a depot says that its batch goes too" {
  tab = open_with_batch(four_oil_orders)
  tab.click("Depots")
  tab.click("Remove Ixelles")
  expect tab.is_visible("Its stock counts and its batch of orders go with it.")
  tab.click("Remove depot")
  expect (tab.stored(:local, "catalog") else "").contains(`"batches":[]`)
}

test "of two tabs that say yes to sending, the second is refused" {
  first = open_with_batch(four_oil_orders)
  second = open_tab("/orders")
  for tab in [first, second] { tab.click("Mark as sent") }
  for tab in [first, second] { tab.click("Send batch") }
  expect second.has_text(css(".toasts"), "The catalog was changed in another tab")
  expect small_oil_stock() == ["1", "10"]
}

test "no question about a batch saves over another tab's change, heard or not" {
  set_time_limit(120s)
  (confirm, is_heard) =
    (each("Send batch", "Discard batch", "Replace batch", "Add to batch"), each(true, false))
  (tab, other) = (open_with_batch(four_oil_orders), open_tab("/", browser: "elsewhere"))
  match confirm {
    "Send batch" => tab.click("Mark as sent")
    "Discard batch" => tab.click("Discard")
    "Add to batch" => add_orders(tab, more_for_a)
    else => import_orders(tab, "{top}Z,{milk},1,,")
  }

  // This leaves the stock as it was, so only the check for two tabs can stop the sending.
  other.store(:local, "catalog", tab.stored(:local, "catalog"))
  other.visit("/products/38")
  other.click("Forbid Atlas Extra virgin olive oil, 250 ml")
  theirs = other.stored(:local, "catalog")
  tab.store(:local, "catalog", theirs, is_heard: is_heard)
  tab.click(confirm)
  expect tab.stored(:local, "catalog") == theirs
  expect tab.has_text(css(".toasts"), "The catalog was changed in another tab")
  expect counts(tab) == ["1", "0", "3"]
}

test "the batch that was asked about is sent, even if another tab chooses another depot" {
  tab = open_with_batch(four_oil_orders)
  other = open_tab("/orders")
  other.type("Depot", "Saint-Gilles")
  import_orders(other, four_oil_orders)
  other.type("Depot", "Ixelles")
  tab.click("Mark as sent")
  other.type("Depot", "Saint-Gilles")
  tab.click("Send batch")
  expect small_oil_stock() == ["1", "10"]
}

test "a batch of 2,000 lines on 2,000 products is filled, sent and opened again" {
  set_time_limit(120s)
  (tab, rows) = open_large()
  import_orders(tab, rows)
  send(tab)
  tab.reload()
  expect counts(tab) == ["200", "800", "1,000"] and not tab.is_visible("Mark as sent")
  expect files(tab).map(text => text.lines().size) == [2001, 2001]
}
