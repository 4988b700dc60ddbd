import test_tabs { BrowserTab, css, open_tab }
import ./cases { add_orders, flour, import_orders, oil, saved_texts, send, small_oil_left, top }

with test_tabs

const top_bar_undo = "Undo the last change"

fn open_with_batch() -> BrowserTab {
  tab = open_tab("/orders")
  import_orders(tab, "{top}A,{oil},2,,")
  tab
}

fn is_sent() -> Bool { saved_texts("/orders", ".state")[0].starts_with("Sent") }

// It goes by links, since a visit would forget what can be undone.
fn open_flour_form(tab: BrowserTab) {
  for target in ["Products", css("#product-2 a"), "Edit"] { tab.click(target) }
}

test "Ctrl+Z in a product's form leaves a batch sent, and elsewhere it asks first" {
  tab = open_with_batch()
  send(tab)
  open_flour_form(tab)
  tab.click("Vegan: Unknown")
  tab.press("ctrl+z")
  expect is_sent() and small_oil_left() == "6" and tab.count(css("dialog[open]")) == 0

  tab.click("Today")
  tab.click("Discard changes")
  tab.press("ctrl+z")
  expect tab.is_visible("Unsend the batch at Ixelles?")
  tab.click("Keep it sent")
  expect is_sent() and small_oil_left() == "6"

  tab.click(top_bar_undo)
  tab.click("Unsend batch")
  expect not is_sent() and small_oil_left() == "12"
  expect tab.is_visible("Took back the sending of the batch at Ixelles.")
}

test "on a phone, undoing late orders asks nothing, says so, and offers Redo" {
  set_time_limit(120s)
  tab = open_with_batch()
  tab.resize(390, 800)
  add_orders(tab, "{top}B,{flour},1,,")
  tab.click("Today")
  tab.click(top_bar_undo)
  expect tab.count(css("dialog[open]")) == 0
  expect tab.is_visible("Took back the added orders at Ixelles.")
  expect saved_texts("/orders", ".order strong") == ["A"]

  tab.click("Redo")
  expect tab.is_visible("Repeated the added orders at Ixelles.")
  expect saved_texts("/orders", ".order strong") == ["A", "B"]
}
