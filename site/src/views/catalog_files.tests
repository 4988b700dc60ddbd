import test_tabs { BrowserTab, css, open_tab }
import ../helpers {
  backup_from, choose_backup, downloaded, import_spreadsheet, restore_backup, start_empty,
  top_bar_undo,
}
import ../rules/catalog { Swap }
import ../rules/fixtures { flour, stocked }
import ../rules/product { Product, ProductId }
import ../sample_rows { dearer_spaghetti }

with test_tabs

test "one file button asks for CSV, and one for JSON" {
  tab = open_tab("/settings")
  expect tab.count(css("input[accept*=csv]")) == 1 and tab.count(css("input[accept*=json]")) == 1
}

test "a spreadsheet fills an empty catalog, and two half bags stand in at once" {
  tab = open_tab("/settings")
  start_empty(tab)
  rows = "Name,Brand,Kind,Size,Price,Stock at Main depot\nRice,Aa,Rice,1 kg,2,0\nRice,Aa,Rice,500 g,1,2\n"
  import_spreadsheet(tab, rows)
  expect tab.is_visible("Added 2 products, and updated 0.")
  tab.click("Today")
  expect tab.texts(css(".answer p")) == ["Send 2 × 500 g Aa Rice"]
}

test "a spreadsheet with one bad row changes nothing" {
  tab = open_tab("/settings")
  import_spreadsheet(tab, "Name,Brand,Kind,Size,Price\nA,B,C,1 kg,1\nD,B,C,1 kg,free\n")
  expect tab.is_visible(
    "Nothing was imported. Line 3: Give a price from 0.01 to 10000, such as 1.99."
  )
  expect tab.is_disabled(top_bar_undo)
}

test "a backup carries the catalog to another browser, and a damaged one is refused" {
  tab = open_tab("/brands?name=Atlas")
  tab.click("Delist Atlas")
  backup = backup_from(tab).into_bytes()

  other = open_tab("/settings", browser: "laptop")
  choose_backup(other, backup[..backup.size / 2])
  expect other.is_visible("That isn't a backup of a catalog, or it has been damaged.")
  restore_backup(other, backup)
  other.visit("/brands?name=Atlas")
  expect other.texts(css("h1")) == ["Atlas is delisted"]
}

test "every screen has something to say about an empty catalog" {
  tab = open_tab("/settings")
  start_empty(tab)
  for (screen, sentence) in [
    ("Today", "This catalog has no products yet."),
    ("Products", "There are no products yet."),
    ("Gaps", "There are no gaps at this depot."),
    ("Swaps", "No swaps have been saved yet."),
    ("Brands", "A brand appears here once it has a product."),
    ("Depots", "There are no products yet."),
  ] {
    tab.click(screen)
    expect tab.is_visible(sentence)
  }
}

test "the downloaded spreadsheet has the latest stock" {
  tab = open_tab("/products/2")
  tab.type("Moulin Clair Plain flour, 1 kg at Ixelles", "5")
  tab.click("Settings")
  rows = downloaded(tab, "Download spreadsheet")
  expect rows.lines().size == 43
  expect rows.lines()[1].ends_with("Tarwebloem,Farine de blé,5,36,22")
}

test "the spreadsheet begins with one mark for Excel" {
  expect downloaded(open_tab("/settings"), "Download spreadsheet").starts_with("\u{feff}Name,")
}

test "a spreadsheet may have only its headings, or | between its cells" {
  tab = open_tab("/settings")
  import_spreadsheet(tab, "Name,Brand,Size\n")
  expect tab.is_visible("That file has nothing new.")
  import_spreadsheet(tab, dearer_spaghetti.replace(",", "|"))
  expect tab.is_visible("Added 0 products, and updated 1.")
}

test "starting over can be declined, and can be undone" {
  (tab, list) = (open_tab("/settings"), open_tab("/products"))
  tab.click("Start an empty catalog")
  tab.click("Cancel")
  expect list.count(css(".list-row")) == 42
  start_empty(tab)
  expect list.count(css(".list-row")) == 0
  tab.click("Undo")
  expect list.count(css(".list-row")) == 42
}

test "a file that's too large, or isn't UTF-8, changes nothing" {
  top = "Name,Brand,Kind,Size,Price\nRice,Aa,Rice,1 kg,2\n"
  rest = if each(true, false) { List.filled(5_000_000, u8('\n')) } else { List.filled(1, u8(0xe9)) }
  tab = open_tab("/settings")
  import_spreadsheet(tab, concat([top, rest]))
  expect tab.is_visible("That couldn't be read. It has to be UTF-8 text, of up to 5 MB.")
  expect tab.is_disabled(top_bar_undo)
}

test "a blank cell doesn't get hazelnut spread sent for a nut-free one" {
  tab = open_tab("/settings")
  rows = "Name,Brand,Size,Price,Nut-free\nNut-free cocoa spread,Freewell,400 g,3.09,\n"
  import_spreadsheet(tab, rows)
  expect open_tab("/products/45").texts(css(".reasons li")) == ["It isn't nut-free."]
  expect tab.is_visible(
    "Nothing was imported. Line 2: Nut-free is required for this product, so its cell can't be blank. To withdraw the mark, write unknown or no."
  )
}

test "a backup of more than 5 MB can be restored" {
  set_time_limit(120s)
  var catalog = sample_catalog()
  pair = catalog.swaps.keys()[0]
  catalog.save_swap(pair, Swap { ruling: :forbidden, note: "面粉".repeat(850_000) })

  tab = open_tab("/settings")
  restore_backup(tab, json.encode(catalog))
  expect tab.stored(:local, "catalog") == json.encode(catalog)
}

test "however far imports have outgrown the browser, the backup brings them all back" {
  set_time_limit(120s)
  tab = open_tab("/settings")
  tab.set_storage_full(true)
  for n in 1..=2 {
    rows =
      "Name,Brand,Kind,Size,Price,Chinese name\nRice {n},Aa,Rice,1 kg,2,{"米".repeat(1_000_000)}"
    import_spreadsheet(tab, rows)
  }

  backup = backup_from(tab)
  other = open_tab("/settings", browser: "laptop")
  restore_backup(other, backup)
  expect backup_from(other) == backup
}

test "an import says when a misspelled heading has added a depot" {
  tab = open_tab("/settings")
  rows = "Name,Brand,Size,Stock at Ixeles\nPlain flour,Moulin Clair,500 g,0\n"
  import_spreadsheet(tab, rows)
  expect tab.is_visible("Added 0 products, and updated 1. Also added 1 depot: Ixeles.")
}

test "every import is answered, and names just the depots that it added" {
  (depot, packs) = (each("ixelles", "Forest"), each("", "18", "0"))
  tab = open_tab("/settings")
  rows = "Name,Brand,Size,Stock at {depot}\nPlain flour,Moulin Clair,500 g,{packs}\n"
  import_spreadsheet(tab, rows)
  if (depot, packs) is ("ixelles", "0") | ("Forest", "18") { tab.click("Import file") }
  expect tab.count(css(".toast")) == 1
  expect tab.has_text(css(".toast"), depot) == (tab.count(css("[aria-label=Depot] option")) == 4)
  expect tab.has_text(css(".toast"), "nothing new") == tab.is_disabled(top_bar_undo)
}

fn open_restored(backup: Str) -> BrowserTab {
  tab = open_tab("/settings")
  restore_backup(tab, backup)
  tab
}

test "once either twin product is renamed or deleted, a refused row updates the other" {
  (changed, other) = each((2, 3), (3, 2))
  rows = "Name,Brand,Size,Price\nFlour 2,Mill,1 kg,5\n"
  tab = open_restored(json.encode(stocked([flour(2), Product { ..flour(3), name: "Flour 2" }])))
  import_spreadsheet(tab, rows)
  expect tab.has_text(css("[role=alert]"), "More than one product is called “Mill Flour 2, 1 kg”")

  tab.visit("/products/{changed}/edit")
  if each(true, false) {
    tab.type("Name", "Fine flour")
    tab.click("Save product")
  } else {
    tab.click("Delete")
    tab.click("Delete product")
  }

  import_spreadsheet(tab, rows)
  expect tab.is_visible("Added 0 products, and updated 1.")
  tab.visit("/products/{other}")
  expect tab.texts(css(".particulars")) == ["Mill · 1 kg · €5.00 · Flour"]
}

test "a twin's marks can be corrected without renaming it, but a respelling is no new name" {
  tab = open_restored(json.encode(stocked([flour(2), Product { ..flour(3), name: "Flour 2" }])))
  tab.visit("/products/2/edit")
  tab.type("Name", "FLOUR 2")
  tab.click("Save product")
  expect tab.is_visible("Another product already has this brand, name and size.")
  tab.type("Name", "Flour 2")
  tab.click("Nut-free: No")
  tab.click("Save product")
  expect tab.texts(css(".marks [data-status=absent] dd")) == ["Nut-free"]
  tab.visit("/products/3")
  expect tab.count(css(".marks [data-status=absent]")) == 0
}

test "once either twin depot is renamed or removed, the page reads its own spreadsheet" {
  var catalog = stocked([flour(2)])
  catalog.set_stock(catalog.add_depot("North"), ProductId(2), 4)
  tab = open_restored(json.encode(catalog))
  import_spreadsheet(tab, downloaded(tab, "Download spreadsheet"))
  expect tab.has_text(css("[role=alert]"), "More than one depot is called “North”")

  tab.click("Depots")
  card = ".depots li:nth-child({each(1, 2)})"
  if each(true, false) {
    tab.click(css("{card} [data-tip=Rename]"))
    tab.type("Depot name", "South")
    tab.click("Save depot")
  } else {
    tab.click(css("{card} [data-tip=Remove]"))
    tab.click("Remove depot")
  }

  tab.click("Settings")
  import_spreadsheet(tab, downloaded(tab, "Download spreadsheet"))
  expect tab.is_visible("That file has nothing new.")
}

test "an older catalog with both apostrophes opens with one delisted brand, and keeps its twins" {
  var older = stocked(["Jo's", "Jo’s"].map(it => Product { ..flour(0, brand: it), name: "Rice" }))
  older.set_stock(older.depots[0].id, ProductId(2), 3)
  older.set_stock(older.depots[0].id, ProductId(3), 7)
  older.delist("Jo’s")
  tab = if each(true, false) {
    open_restored(json.encode(older))
  } else {
    opened = open_tab("/settings")
    opened.store(:local, "catalog", json.encode(older))
    opened.reload()
    opened
  }

  tab.click("Brands")
  expect tab.texts(css(".list-row strong")) == ["Jo’s"]
  expect tab.texts(css(".list-row small")) == ["2 products"]
  expect tab.texts(css(".list-row .badge")) == ["Delisted"]

  rows = "Name,Brand,Size,Price\nRice,Jo's,1 kg,5\n"
  import_spreadsheet(tab, rows)
  expect tab.is_visible(
    "Nothing was imported. Line 2: More than one product is called “Jo’s Rice, 1 kg”, so this row could mean either. Rename or delete one of them."
  )

  tab.visit("/products/3/edit")
  tab.type("Name", "Short rice")
  tab.click("Save product")
  import_spreadsheet(tab, rows)
  for (id, price, stock) in [(2, "5.00", 3), (3, "2.00", 7)] {
    tab.visit("/products/{id}")
    expect tab.texts(css(".particulars")) == ["Jo’s · 1 kg · €{price} · Flour"]
    expect tab.texts(css(".standing .badge"))[..2] == ["Delisted", "{stock} in stock at North"]
  }
}

type Addition = imported_product | imported_depot | typed_product | typed_depot

test "after a backup with no ids left, an addition is refused with a reason" {
  sound = json.encode(stocked([flour(2)]))
  tab = open_restored(sound.replace(`"next_id":3`, `"next_id":9223372036854775807`))
  before = tab.stored(:local, "catalog")
  match Addition.all[each(0..Addition.all.size)] {
    :imported_product =>
      import_spreadsheet(tab, "Name,Brand,Kind,Size,Price\nRice,Aa,Rice,1 kg,2\n")
    :imported_depot =>
      import_spreadsheet(tab, "Name,Brand,Size,Stock at South\nFlour 2,Mill,1 kg,2\n")
    :typed_product => {
      tab.visit("/products/new")
      for field in ["Name", "Brand", "Kind", "Price in euros"] { tab.type(field, "2") }
      tab.type("Pack size", "1 kg")
      tab.click("Save product")
      expect tab.value("Name") == "2"
    }
    :typed_depot => {
      tab.visit("/depots")
      tab.click("Add a depot")
      tab.type("Depot name", "South")
      tab.click("Save depot")
    }
  }

  expect tab.screen().contains("This catalog has run out of ids")
  expect tab.stored(:local, "catalog") == before
}

test "a Turkish brand in capitals is the same brand, and stays delisted" {
  headings = "Name,Brand,Kind,Size,Price,Stock at Ixelles\n"
  tab = open_tab("/settings")
  import_spreadsheet(tab, "{headings}Ayran,Pınar,Ayran,1 L,1.50,10\nAyran,Polder,Ayran,1 L,1.50,0")
  tab.visit("/brands?name=Pınar")
  tab.click("Delist Pınar")
  import_spreadsheet(tab, "{headings}AYRAN,PINAR,AYRAN,1 L,1.50,10\nAYRAN,POLDER,AYRAN,1 L,1.50,0")
  expect tab.is_visible("Added 0 products, and updated 2.")

  tab.click("Brands")
  expect tab.texts(css(".list-row:has(.badge) strong")) == ["Pınar"]
  expect tab.count(css(".list-row"), showing: "PINAR") == 0
  tab.visit("/products/47")
  expect tab.texts(css(".particulars")) == ["Polder · 1 L · €1.50 · Ayran"]
  expect tab.is_visible("Nothing here can stand in for this order.")

  import_spreadsheet(tab, "{headings}Ayran,Pinár,Ayran,1 L,1.50,10")
  expect tab.is_visible("Added 1 product, and updated 0.")
}
