import test_tabs { css, open_tab }

with test_tabs

const ranked = ".suggestions .caption strong"
const approve_stoneground = "Approve Zonnehof Stoneground flour, 1 kg"
const forbid_halves = "Forbid Moulin Clair Plain flour, 500 g"

test "a ruling reorders the stand-ins, outlasts a reload, and is cleared by a second press" {
  tab = open_tab("/products/2")
  tab.click(approve_stoneground)
  tab.reload()
  expect tab.texts(css(ranked)) == ["Stoneground flour", "Plain flour"]
  tab.click(forbid_halves)
  expect tab.texts(css(ranked)) == ["Stoneground flour"]
  tab.click(forbid_halves)
  tab.click(approve_stoneground)
  expect tab.texts(css(ranked)) == ["Plain flour", "Stoneground flour"]
}

test "approving a product doesn't get it past a mark that isn't known" {
  tab = open_tab("/products/2")
  tab.click("Approve Basko Everyday flour, 1 kg")
  expect tab.attribute("Approve Basko Everyday flour, 1 kg", "aria-pressed") == "true"
  expect tab.texts(css(ranked)) == ["Plain flour", "Stoneground flour"]
}

test "changes are undone one at a time, by the toast, the button or the keys" {
  tab = open_tab("/products/2")
  tab.click(approve_stoneground)
  tab.click(forbid_halves)
  expect tab.count(css(".toast")) == 1
  tab.click("Undo")
  expect tab.texts(css(ranked)) == ["Stoneground flour", "Plain flour"]
  tab.click("Undo the last change")
  expect tab.texts(css(ranked)) == ["Plain flour", "Stoneground flour"]
  expect tab.is_disabled("Undo the last change")
  tab.click("Redo")
  tab.press("ctrl+shift+z")
  expect tab.texts(css(ranked)) == ["Stoneground flour"]
  tab.press("ctrl+z")
  expect tab.texts(css(ranked)) == ["Stoneground flour", "Plain flour"]
}

test "two tabs keep each other's changes, and neither can undo the other's" {
  (first, second) = (open_tab("/products/2"), open_tab("/products/2"))
  first.click(approve_stoneground)
  expect first.is_visible("Undo")
  second.click(forbid_halves)
  expect first.texts(css(ranked)) == ["Stoneground flour"]
  expect first.is_disabled("Undo the last change") and not first.is_visible("Undo")
  second.click("Undo")
  expect first.texts(css(ranked)) == ["Stoneground flour", "Plain flour"]
}
