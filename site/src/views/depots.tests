import test_tabs { css, open_tab }
import ../helpers { top_bar_undo }

with test_tabs

const halves_at_ixelles = "Moulin Clair Plain flour, 500 g at Ixelles"

test "one half-kilo bag isn't enough, so the next best thing changes" {
  tab = open_tab("/depots")
  tab.type("Search", "moulin")
  tab.type(halves_at_ixelles, "1")
  tab.press("enter")
  tab.click("Today")
  expect tab.texts(css(".answer p"))[0] == "Send 1 × 1 kg Zonnehof Stoneground flour"
}

test "a count that isn't a whole number of packs is refused, and the field goes back" {
  tab = open_tab("/products/5")
  for typed in ["1.5", "-1", "", "1000000"] {
    tab.type(halves_at_ixelles, typed)
    tab.press("enter")
    expect tab.value(halves_at_ixelles) == "18"
  }

  expect tab.has_text(css(".toasts"), "Stock has to be a whole number of packs")
  expect tab.is_disabled(top_bar_undo)
}

test "a count that's typed just before leaving goes to the product it was typed for" {
  tab = open_tab("/products/5")
  tab.type(halves_at_ixelles, "3")
  tab.click(css("#product-6 a"))
  expect tab.value("Basko Everyday flour, 1 kg at Ixelles") == "40"
  tab.back()
  expect tab.value(halves_at_ixelles) == "3"
}

test "a depot needs a name of its own, and starts with nothing in stock" {
  tab = open_tab("/depots")
  tab.click("Add a depot")
  tab.click("Save depot")
  expect tab.is_visible("Give the depot a name.")
  tab.type("Depot name", "\u{200b}")
  tab.click("Save depot")
  expect tab.is_visible("Give the depot a name.")
  tab.type("Depot name", " ixelles")
  tab.click("Save depot")
  expect tab.is_visible("Another depot has that name.")
  tab.type("Depot name", "Forest")
  tab.click("Save depot")
  tab.click("Rename Forest")
  tab.type("Depot name", "Vorst")
  tab.click("Save depot")
  expect tab.texts(css(".depots strong")) == ["Ixelles", "Saint-Gilles", "Schaerbeek", "Vorst"]
  expect tab.texts(css(".depots small"))
    == ["8 sold out", "5 sold out", "7 sold out", "42 sold out"]
}

test "removing the chosen depot falls back on another, and the last one stays" {
  tab = open_tab("/depots")
  tab.type("Depot", "Schaerbeek")
  for name in ["Schaerbeek", "Ixelles"] {
    tab.click("Remove {name}")
    tab.click("Remove depot")
  }

  expect tab.is_disabled("Remove Saint-Gilles")
  tab.click("Today")
  expect tab.texts(css("h1")) == ["Today at Saint-Gilles"]
}

test "a count goes to its own depot and not the chosen one, and an equal count is no change" {
  (tab, at_schaerbeek) = (open_tab("/products/5"), "Moulin Clair Plain flour, 500 g at Schaerbeek")
  tab.type(halves_at_ixelles, "018")
  tab.press("enter")
  expect tab.is_disabled(top_bar_undo)
  tab.type(at_schaerbeek, "7")
  tab.press("enter")
  tab.reload()
  expect tab.value(at_schaerbeek) == "7" and tab.value(halves_at_ixelles) == "18"
}

test "a count that's typed just before going Back is saved" {
  tab = open_tab("/products/2")
  tab.click(css("#product-5 a"))
  tab.type(halves_at_ixelles, "3")
  tab.back()
  expect tab.address() == "/products/2"
  expect open_tab("/products/5").value(halves_at_ixelles) == "3"
}

type Exit = link | back | forward | tab_key

test "however a count's field is left, on either screen, the count is saved" {
  (address, exit) = (each("/products/5", "/depots"), Exit.all[each(0..Exit.all.size)])
  tab = open_tab("/products/2")
  tab.click(if address == "/depots" { "Depots" } else { css("#product-5 a") })
  tab.click("Gaps")
  tab.back()
  if address == "/depots" { tab.type("Search", "moulin") }
  tab.type(halves_at_ixelles, "3")
  match exit {
    :link => tab.click("Today")
    :back => tab.back()
    :forward => tab.forward()
    :tab_key => tab.press("tab")
  }

  expect (tab.address() == address) == (exit == :tab_key)
  expect open_tab("/products/5").value(halves_at_ixelles) == "3"
}

test "a depot's name is taken whichever dash it's typed with" {
  tab = open_tab("/depots")
  tab.click("Add a depot")
  tab.type("Depot name", "Saint–Gilles")
  tab.click("Save depot")
  expect tab.is_visible("Another depot has that name.")
}
