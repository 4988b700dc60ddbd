import test_tabs { BrowserTab, css, open_tab }
import ./cases { flour_stand_ins, import_orders, oil, send, small_oil_left, top }

with test_tabs

const small_oil_count = "Atlas Extra virgin olive oil, 250 ml at Ixelles"

fn count_small_oil(tab: BrowserTab, packs: Str) {
  for target in ["Products", css("#product-39 a")] { tab.click(target) }
  tab.type(small_oil_count, packs)
  tab.press("enter")
}

test "a tab whose save failed says that another has saved since, and can start again from that" {
  tab = open_tab("/orders")
  import_orders(tab, "{top}A,{oil},2,,")
  tab.set_storage_full(true)
  send(tab)
  tab.set_storage_full(false)
  open_tab("/products/2").click("Forbid Moulin Clair Plain flour, 500 g")
  expect tab.has_text(css(".storage"), "Another tab has saved")

  count_small_oil(tab, "9")
  expect tab.value(small_oil_count) == "6" and small_oil_left() == "12"

  expect tab.has_text(css(".storage"), "restoring it would erase the other tab's work")
  tab.click("Download this tab's backup")
  other = open_tab("/settings", browser: "laptop")
  other.add_file("catalog.json", "application/json", tab.downloads()[0].body)
  other.type("Restore backup", "catalog.json")
  for target in ["Replace catalog", "Orders"] { other.click(target) }
  expect other.has_text(css(".state"), "Sent, and taken off the stock.")

  for target in ["Orders", "Drop unsaved changes", "Cancel"] { tab.click(target) }
  expect tab.has_text(css(".state"), "Sent, and taken off the stock.")
  for target in ["Drop unsaved changes", "Drop changes"] { tab.click(target) }
  expect tab.has_text(css(".state"), "Not sent yet.")
  expect tab.count(css(".storage")) == 0 and tab.browser_messages().is_empty()
  tab.click("Today")
  expect tab.texts(css(".answer p"))[0] == "Send 1 × 1 kg Zonnehof Stoneground flour"

  count_small_oil(tab, "9")
  tab.reload()
  expect tab.value(small_oil_count) == "9" and flour_stand_ins() == ["Stoneground flour"]
}
