// Saving in a browser that's full. See also two_tabs.tests, crash_copy.tests and unread.tests.
import test_tabs { BrowserTab, css, open_tab }
import ./controls { Control, operate }
import ./helpers { approve_stoneground, approve_tipo, click_each, stand_ins }

with test_tabs

test "the page says when it can't save, and keeps the change until it can" {
  tab = open_tab("/products/2")
  tab.set_storage_full(true)
  tab.click(approve_stoneground)
  expect tab.has_text(css(".storage"), "This browser couldn't save your changes.")
  tab.set_storage_full(false)
  tab.click(approve_tipo)
  expect tab.count(css(".storage")) == 0
  tab.reload()
  expect stand_ins(tab) == ["Stoneground flour", "Tipo 00 flour", "Plain flour"]
}

fn add_product(tab: BrowserTab, name: Str) {
  click_each(tab, ["Products", "New product"])
  for (field, text) in [
    ("Name", name),
    ("Brand", "Alba"),
    ("Kind", "Rice"),
    ("Pack size", "1 kg"),
    ("Price in euros", "2"),
  ] {
    tab.type(field, text)
  }

  tab.click("Save product")
}

test "a reload asks first while a product couldn't be saved, and moving between screens doesn't" {
  tab = open_tab("/")
  tab.set_storage_full(true)
  add_product(tab, "Long rice")
  tab.click("Settings")
  expect tab.address() == "/settings" and tab.browser_messages().is_empty()
  tab.reload()
  expect tab.browser_messages() == ["Leave site?"]
}

test "a reload asks nothing once a later change has saved the product too" {
  tab = open_tab("/")
  tab.set_storage_full(true)
  add_product(tab, "Long rice")
  tab.set_storage_full(false)
  add_product(tab, "Short rice")
  tab.reload()
  expect tab.browser_messages().is_empty()
  expect tab.texts(css(".list-row strong")).filter(it => it.ends_with(" rice"))
    == ["Long rice", "Short rice"]
}

test "whichever control was used, leaving asks first just if its change is unsaved" {
  set_time_limit(120s)
  (control, is_full) = (Control.all[each(0..Control.all.size)], each(false, true))
  tab = open_tab("/products/2")
  tab.click(approve_stoneground)
  before = tab.stored(:local, "catalog")
  tab.set_storage_full(is_full)
  operate(tab, control)
  click_each(tab, ["Gaps", "Settings", "Download backup"])
  tab.back()
  expect tab.address() == "/gaps" and tab.browser_messages().is_empty()

  is_unsaved = tab.downloads()[0].text() != tab.stored(:local, "catalog")
  expect is_unsaved == (tab.stored(:local, "catalog") == before)
  tab.reload()
  expect tab.browser_messages().size == if is_unsaved { 1 } else { 0 }
}
