// What the tests of the Orders screen share.
import json
import test_tabs { BrowserTab, css, open_tab }
import ../helpers { click_each }
import ../rules/catalog { Catalog }
import ../rules/fixtures
import ../rules/product { Product }
import ../sample_rows { top }

pub const three_small = "3 × 250 ml Atlas Extra virgin olive oil"
pub const six_small = "6 × 250 ml Atlas Extra virgin olive oil"

pub fn counts(tab: BrowserTab) -> List<Text> { tab.texts(css(".stats dd")) }
pub fn sends(tab: BrowserTab) -> List<Text> { tab.texts(css(".send .what")) }

pub fn picks(tab: BrowserTab) -> List<Text> {
  tab.click("Pick list")
  tab.texts(css("tbody :is(.caption > *, .picked, .left)"))
}

// The order lines and the pick list, as they download.
pub fn files(tab: BrowserTab) -> List<Text> {
  earlier = tab.downloads().size
  click_each(tab, ["Order lines", "Download order lines", "Pick list", "Download pick list"])
  tab.downloads()[earlier..].map(file => file.text().trim_prefix("\u{feff}").lines().join("\n"))
}

// Opens 2,000 products, and gives a file of 2,000 lines for them. Each kind has ten products with
// ten packs each, and its first is ordered ten times over.
pub fn open_large() -> (BrowserTab, Text) {
  var shop = Catalog("North"), rows = Text(top)
  for n in 0..2000 {
    id = shop.add_product(Product { ..fixtures.flour(n), kind: "Kind {n / 10}" })
    shop.set_stock(shop.depots[0].id, id, 10)
    rows.add("{n},Mill,Flour {n / 10 * 10},1 kg,{if n % 10 < 5 { 10 } else { 99 }},,\n")
  }

  tab = open_tab("/orders")
  tab.store(:local, "catalog", json.encode(shop))
  (tab, rows)
}
