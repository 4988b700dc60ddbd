// The sample's products as the ticket's files of orders name them, and ways to choose one.
import test_tabs { BrowserTab, css, open_tab }

pub const top = "Order,Brand,Name,Size,Packs,Needs,Substitutes\n"

pub const oil = "Casa Lina,Extra virgin olive oil,750 ml"
pub const small_oil = "Atlas,Extra virgin olive oil,250 ml"
pub const flour = "Moulin Clair,Plain flour,1 kg"
pub const half_flour = "Moulin Clair,Plain flour,500 g"
pub const tomatoes = "Casa Lina,Chopped tomatoes,400 g"
pub const spaghetti = "Basko,Spaghetti,500 g"
pub const milk = "Polder,Whole milk,1 L"
pub const half_milk = "Polder,Whole milk,500 ml"
pub const basko_milk = "Basko,Whole milk,1 L"

pub const first_case = "{top}A,{oil},2,,\nB,{oil},2,,\nC,{oil},1,,\nD,{small_oil},2,,\n"

// The batch that late orders are added to.
pub const morning = "{top}A,{oil},2,,\nB,{flour},1,,"

pub fn import_orders(tab: BrowserTab, rows: Str) {
  tab.add_file("orders.csv", "text/csv", rows.bytes)
  tab.type("Import orders", "orders.csv")
}

pub fn add_orders(tab: BrowserTab, rows: Str) {
  tab.add_file("late.csv", "text/csv", rows.bytes)
  tab.type("Add orders", "late.csv")
}

pub fn send(tab: BrowserTab) {
  tab.click("Mark as sent")
  tab.click("Send batch")
}

// Imports a spreadsheet of products.
pub fn import_rows(tab: BrowserTab, rows: Str) {
  tab.click("Settings")
  tab.add_file("rows.csv", "text/csv", rows.bytes)
  tab.type(css("input[accept*=csv]"), "rows.csv")
}

// The rest read what's saved, as a new tab shows it.
pub fn saved_texts(address: Str, selector: Str) -> List<Text> {
  tab = open_tab(address)
  texts = tab.texts(css(selector))
  tab.close()
  texts
}

pub fn flour_stand_ins() -> List<Text> {
  saved_texts("/products/2", ".suggestions .caption strong")
}

pub fn small_oil_left() -> Text {
  tab = open_tab("/products/39")
  packs = tab.value("Atlas Extra virgin olive oil, 250 ml at Ixelles")
  tab.close()
  packs
}
