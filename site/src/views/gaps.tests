import test_tabs { css, open_tab }

with test_tabs

test "the gaps are listed with the most ordered first, each with its nearest miss" {
  tab = open_tab("/")
  expect tab.texts(css(".stats dd"))[3] == "17"
  tab.click("Products with no stand-in")
  expect tab.count(css("tbody tr")) == 17
  expect tab.texts(css("tbody strong"))[..3]
    == ["Barista oat drink", "Free-range eggs", "Oat drink"]
  expect tab.texts(css(".stock"))[..3] == ["Sold out", "26", "33"]
  expect tab.texts(css(".orders"))[6..9] == ["Popular 115", "Popular 100", "95"]
  expect tab.texts(css(".miss span"))[0] == "Basko Oat drink, 1 L"
  expect tab.texts(css(".miss small"))[0] == "It isn't known to be nut-free."
  expect tab.texts(css(".miss small")).last() == "Nothing else is of its kind."
}

test "each depot has its own meter, which switches to that depot" {
  tab = open_tab("/gaps")
  expect tab.texts(css(".meter small")) == [
    "25 of 42 products have a stand-in",
    "24 of 42 products have a stand-in",
    "22 of 42 products have a stand-in",
  ]
  expect (tab.attribute(css(".meter:first-child .track span"), "style") else "").contains("59%")
  tab.click(css(".meter:last-child"))
  expect tab.texts(css("h1")) == ["Gaps at Schaerbeek"] and tab.count(css("tbody tr")) == 20
}

test "a gap's stock and its nearest miss are those of the chosen depot" {
  tab = open_tab("/gaps")
  tab.type("Depot", "Saint-Gilles")
  tab.type("Search", "gluten-free flour")
  expect tab.texts(css(".stock")) == ["6"]
  expect tab.texts(css(".miss small")) == ["It takes 2 packs, and the depot has 1."]
}

test "each of a nearest miss's reasons has its own line" {
  tab = open_tab("/gaps")
  tab.type("Search", "free-range eggs")
  expect tab.texts(css(".miss small")) == [
    "It's sold out here.",
    "1 pack would be 12 pcs, which is 100% more. The limit is 50%.",
    "1 pack would cost €4.29, which is 88% more. The limit is 25%.",
  ]

  tab.resize(each(390, 1280), 800)
  first = tab.bounding_box(css(".miss small:nth-of-type(1)"))
  expect tab.bounding_box(css(".miss small:nth-of-type(2)")).y >= first.y + first.height
}
