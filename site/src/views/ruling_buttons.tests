import test_tabs { open_tab }
import ../helpers { approve_stoneground, forbid_halves, stand_ins }

with test_tabs

test "a ruling reorders the stand-ins, outlasts a reload, and is cleared by a second press" {
  tab = open_tab("/products/2")
  tab.click(approve_stoneground)
  tab.reload()
  expect stand_ins(tab) == ["Stoneground flour", "Plain flour"]
  tab.click(forbid_halves)
  expect stand_ins(tab) == ["Stoneground flour"]
  tab.click(forbid_halves)
  tab.click(approve_stoneground)
  expect stand_ins(tab) == ["Plain flour", "Stoneground flour"]
}

test "approving a product doesn't get it past a mark that isn't known" {
  tab = open_tab("/products/2")
  tab.click("Approve Basko Everyday flour, 1 kg")
  expect tab.attribute("Approve Basko Everyday flour, 1 kg", "aria-pressed") == "true"
  expect stand_ins(tab) == ["Plain flour", "Stoneground flour"]
}
