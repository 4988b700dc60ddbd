// The sample's products as the ticket's files of orders name them, and ways to choose one.
import test_tabs { BrowserTab }

pub const top = "Order,Brand,Name,Size,Packs,Needs,Substitutes\n"

pub const oil = "Casa Lina,Extra virgin olive oil,750 ml"
pub const small_oil = "Atlas,Extra virgin olive oil,250 ml"
pub const flour = "Moulin Clair,Plain flour,1 kg"
pub const half_flour = "Moulin Clair,Plain flour,500 g"
pub const tomatoes = "Casa Lina,Chopped tomatoes,400 g"
pub const spaghetti = "Basko,Spaghetti,500 g"
pub const milk = "Polder,Whole milk,1 L"
pub const half_milk = "Polder,Whole milk,500 ml"
pub const basko_milk = "Basko,Whole milk,1 L"

pub const first_case = "{top}A,{oil},2,,\nB,{oil},2,,\nC,{oil},1,,\nD,{small_oil},2,,\n"

// The batch that late orders are added to.
pub const morning = "{top}A,{oil},2,,\nB,{flour},1,,"

pub fn import_orders(tab: BrowserTab, rows: Str) {
  tab.add_file("orders.csv", "text/csv", rows.bytes)
  tab.type("Import orders", "orders.csv")
}

pub fn add_orders(tab: BrowserTab, rows: Str) {
  tab.add_file("late.csv", "text/csv", rows.bytes)
  tab.type("Add orders", "late.csv")
}
