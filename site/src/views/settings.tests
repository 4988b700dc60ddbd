import test_tabs { css, open_tab }
import ../helpers { stand_ins, top_bar_undo }

with test_tabs

test "a new limit shows its effect first, and only counts once it's saved" {
  (tab, pane) = (open_tab("/settings"), open_tab("/products/2"))
  expect tab.is_disabled("Save settings")
  tab.type("Dearer", "60")
  expect tab.texts(css(".effect"))
    == ["Ixelles has 17 products with no stand-in. With these limits it would have 16."]
  expect pane.count(css(".suggestions > li")) == 2
  tab.click("Save settings")
  expect stand_ins(pane)[2..] == ["Tipo 00 flour"]
  expect pane.is_visible("1 pack would cost €3.99, which is 112% more. The limit is 60%.")
  tab.click("Undo")
  expect tab.value("Dearer") == "25"
}

test "the bar for being popular decides what a delisting highlights" {
  tab = open_tab("/settings")
  tab.type("Orders a week that make a product popular", "")
  tab.click("Save settings")
  expect tab.is_disabled(top_bar_undo)
  tab.type("Orders a week that make a product popular", "160")
  tab.click("Save settings")
  tab.visit("/brands?name=Atlas")
  expect tab.texts(css(".popular .orders")) == ["220", "160"]
}

test "the limits on amount are saved as they're set" {
  tab = open_tab("/settings")
  tab.type("Less", "25")
  tab.type("More", "100")
  tab.click("Save settings")
  tab.visit("/products/2")
  expect tab.is_visible("1 pack would be 2.5 kg, which is 150% more. The limit is 100%.")
  tab.visit("/products/19")
  expect tab.is_visible("1 pack would cost €1.95, which is 31% more. The limit is 25%.")
}

test "the effect that's shown for another depot is the one that saving has" {
  tab = open_tab("/settings")
  tab.type("Depot", "Schaerbeek")
  tab.type("More", "200")
  forecast = tab.texts(css(".effect"))
  tab.click("Save settings")
  tab.click("Today")
  gaps = tab.texts(css(".stats dd"))[3]
  expect forecast
    == ["Schaerbeek has 20 products with no stand-in. With these limits it would have {gaps}."]
}
