// What the page tests share. The steps go by links, since a visit would read the catalog again and
// forget what can be undone.
import test_tabs { BrowserTab, css, open_tab }

pub const top_bar_undo = "Undo the last change"
pub const top_bar_redo = css("[data-tip=Redo]")
pub const toast_redo = css(".toast button", text: "Redo")
pub const download_unread = "Download unreadable catalog"

// These are in the pane of the sample's 1 kg plain flour, which is at /products/2.
pub const approve_stoneground = "Approve Zonnehof Stoneground flour, 1 kg"
pub const approve_tipo = "Approve Casa Lina Tipo 00 flour, 1 kg"
pub const approve_halves = "Approve Moulin Clair Plain flour, 500 g"
pub const forbid_halves = "Forbid Moulin Clair Plain flour, 500 g"

pub const small_oil_pane = "/products/39"

pub fn small_oil_field(depot: Str = "Ixelles") -> Text {
  "Atlas Extra virgin olive oil, 250 ml at {depot}"
}

pub fn click_each(tab: BrowserTab, targets: [Text]) {
  for target in targets { tab.click(target) }
}

fn choose_csv(tab: BrowserTab, button: Str, rows: [u8]) {
  tab.add_file("rows.csv", "text/csv", rows)
  tab.type(button, "rows.csv")
}

pub fn import_orders(tab: BrowserTab, rows: [u8]) { choose_csv(tab, "Import orders", rows) }
pub fn add_orders(tab: BrowserTab, rows: [u8]) { choose_csv(tab, "Add orders", rows) }

pub fn open_with_batch(rows: Str) -> BrowserTab {
  tab = open_tab("/orders")
  import_orders(tab, rows)
  tab
}

pub fn send(tab: BrowserTab) { click_each(tab, ["Mark as sent", "Send batch"]) }

pub fn import_spreadsheet(tab: BrowserTab, rows: [u8]) {
  tab.click("Settings")
  choose_csv(tab, "Import spreadsheet", rows)
}

pub fn choose_backup(tab: BrowserTab, backup: [u8]) {
  tab.click("Settings")
  tab.add_file("catalog.json", "application/json", backup)
  tab.type("Restore backup", "catalog.json")
}

pub fn restore_backup(tab: BrowserTab, backup: [u8]) {
  choose_backup(tab, backup)
  tab.click("Replace catalog")
}

pub fn start_empty(tab: BrowserTab) {
  click_each(tab, ["Settings", "Start an empty catalog", "Replace catalog"])
}

// Presses a button, and gives the one file that it downloads.
pub fn downloaded(tab: BrowserTab, button: Str) -> Text {
  earlier = tab.downloads().size
  tab.click(button)
  [file] = tab.downloads()[earlier..] else panic("“{button}” didn't download one file")
  file.text()
}

pub fn backup_from(tab: BrowserTab) -> Text {
  tab.click("Settings")
  downloaded(tab, "Download backup")
}

pub fn stand_ins(tab: BrowserTab) -> List<Text> { tab.texts(css(".suggestions .caption strong")) }

pub fn is_asking(tab: BrowserTab) -> Bool { tab.count(css("dialog[open]")) > 0 }

pub fn is_sent(tab: BrowserTab) -> Bool { tab.texts(css(".state"))[0].starts_with("Sent") }

// The order of each of a batch's lines.
pub fn orders(tab: BrowserTab) -> List<Text> { tab.texts(css(".order strong")) }

// Reads what's saved, as a new tab shows it.
pub fn in_new_tab<T>(address: Str, look: fn(BrowserTab) -> T) -> T {
  tab = open_tab(address)
  seen = look(tab)
  tab.close()
  seen
}

pub fn flour_stand_ins() -> List<Text> { in_new_tab("/products/2", stand_ins) }

// At Ixelles and at Saint-Gilles.
pub fn small_oil_stock() -> List<Text> {
  depots: List<Text> = ["Ixelles", "Saint-Gilles"]
  in_new_tab(small_oil_pane, pane => depots.map(it => pane.value(small_oil_field(depot: it))))
}
