import test_tabs { css, open_tab }

with test_tabs

const ranked = ".suggestions .caption strong"
const approve_stoneground = "Approve Zonnehof Stoneground flour, 1 kg"
const forbid_halves = "Forbid Moulin Clair Plain flour, 500 g"

test "a ruling reorders the stand-ins, outlasts a reload, and is cleared by a second press" {
  tab = open_tab("/products/2")
  tab.click(approve_stoneground)
  tab.reload()
  expect tab.texts(css(ranked)) == ["Stoneground flour", "Plain flour"]
  tab.click(forbid_halves)
  expect tab.texts(css(ranked)) == ["Stoneground flour"]
  tab.click(forbid_halves)
  tab.click(approve_stoneground)
  expect tab.texts(css(ranked)) == ["Plain flour", "Stoneground flour"]
}

test "approving a product doesn't get it past a mark that isn't known" {
  tab = open_tab("/products/2")
  tab.click("Approve Basko Everyday flour, 1 kg")
  expect tab.attribute("Approve Basko Everyday flour, 1 kg", "aria-pressed") == "true"
  expect tab.texts(css(ranked)) == ["Plain flour", "Stoneground flour"]
}

test "changes are undone one at a time, by the toast, the button or the keys" {
  tab = open_tab("/products/2")
  tab.click(approve_stoneground)
  tab.click(forbid_halves)
  expect tab.count(css(".toast")) == 1
  tab.click("Undo")
  expect tab.texts(css(ranked)) == ["Stoneground flour", "Plain flour"]
  tab.click("Undo the last change")
  expect tab.texts(css(ranked)) == ["Plain flour", "Stoneground flour"]
  expect tab.is_disabled("Undo the last change")
  tab.click("Redo")
  tab.press("ctrl+shift+z")
  expect tab.texts(css(ranked)) == ["Stoneground flour"]
  tab.press("ctrl+z")
  expect tab.texts(css(ranked)) == ["Stoneground flour", "Plain flour"]
}

test "two tabs keep each other's changes, and neither can undo the other's" {
  (first, second) = (open_tab("/products/2"), open_tab("/products/2"))
  first.click(approve_stoneground)
  expect first.is_visible("Undo")
  second.click(forbid_halves)
  expect first.texts(css(ranked)) == ["Stoneground flour"]
  expect first.is_disabled("Undo the last change") and not first.is_visible("Undo")
  second.click("Undo")
  expect first.texts(css(ranked)) == ["Stoneground flour", "Plain flour"]
}

test "the page says when it can't save, and keeps the change until it can" {
  tab = open_tab("/products/2")
  tab.set_storage_full(true)
  tab.click(approve_stoneground)
  expect tab.has_text(css(".storage"), "This browser couldn't save your changes.")
  tab.set_storage_full(false)
  tab.click("Approve Casa Lina Tipo 00 flour, 1 kg")
  expect tab.count(css(".storage")) == 0
  tab.reload()
  expect tab.texts(css(ranked)) == ["Stoneground flour", "Tipo 00 flour", "Plain flour"]
}

test "undo still works while the page can't save" {
  tab = open_tab("/products/2")
  tab.set_storage_full(true)
  tab.click(approve_stoneground)
  tab.click(forbid_halves)
  tab.click("Undo")
  expect tab.texts(css(ranked)) == ["Stoneground flour", "Plain flour"]
}

test "a saved catalog that can't be read is reported, and isn't lost at the next save" {
  tab = open_tab("/products/2")
  tab.store(:local, "catalog", "damaged")
  tab.reload()
  expect tab.has_text(css(".storage"), "The saved catalog couldn't be read")
  tab.click(approve_stoneground)
  expect tab.stored(:local, "catalog.unread") == "damaged"
}
