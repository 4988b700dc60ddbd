import test_tabs { css, open_tab }
import ../helpers { stand_ins }

with test_tabs

test "the table says what each swap comes to at the chosen depot" {
  tab = open_tab("/swaps")
  expect tab.count(css("tbody tr")) == 18
  tab.type("Search", "barista")
  expect tab.texts(css(".outcome")) == ["It isn't nut-free.", "It's sold out here."]
  tab.type("Depot", "Schaerbeek")
  expect tab.texts(css(".outcome")) == ["It isn't nut-free.", "Sends 1 pack."]
}

test "a swap with another kind of product is forecast, saved and then suggested" {
  tab = open_tab("/products/2")
  tab.click("Save a swap with another product")
  tab.type("And the stand-in is", "passata")
  tab.press("enter")
  expect tab.has_text(
    css(".forecast"),
    "Even approved, it can't be sent from Ixelles. It's sold by volume",
  )
  tab.type("And the stand-in is", "rice flour")
  tab.press("enter")
  expect tab.texts(css(".forecast")) == ["This works at Ixelles. Sends 2 packs."]
  tab.type("Note", " For cakes ")
  tab.click("Save swap")
  expect stand_ins(tab)[0] == "Rice flour blend"
  expect tab.texts(css("q")) == ["For cakes"]
  tab.visit("/products/13")
  expect tab.texts(css(".candidates .caption strong")) == ["Gluten-free flour blend"]
}

test "a swap needs two different products, each picked from its list" {
  tab = open_tab("/swaps")
  tab.click("Add a swap")
  for field in ["When a shopper orders", "And the stand-in is"] {
    tab.type(field, "tipo")
    tab.press("enter")
  }

  tab.click("Save swap")
  expect tab.is_visible("A product can't stand in for itself.")
  tab.type("And the stand-in is", "caviar")
  tab.click("Save swap")
  expect tab.is_visible("Pick both products from their lists.")
  tab.click("Cancel")
  expect tab.count(css("tbody tr")) == 18
}

test "a saved swap can be reversed and removed, and a duplicate is pointed out" {
  name = "Zonnehof Stoneground flour, 1 kg to Zonnehof White spelt flour, 1 kg"
  tab = open_tab("/swaps")
  tab.type("Search", "stoneground")
  tab.click("Edit {name}")
  expect tab.value("Note") == "It bakes much alike."
  tab.click("Forbid it")
  tab.click("Save swap")
  expect tab.texts(css(".outcome")) == ["Never suggested."]

  tab.click("Add a swap")
  for (field, words) in [
    ("When a shopper orders", "stoneground"),
    ("And the stand-in is", "spelt"),
  ] {
    tab.type(field, words)
    tab.press("enter")
  }

  expect tab.has_text(css(".forecast"), "This swap is already forbidden")
  tab.click("Cancel")

  tab.click("Remove {name}")
  expect tab.count(css(".outcome")) == 0
}

test "the forecast is for the chosen depot and the chosen ruling" {
  tab = open_tab("/products/2")
  tab.type("Depot", "Saint-Gilles")
  tab.click("Save a swap with another product")
  tab.type("And the stand-in is", "rice flour")
  tab.press("enter")
  expect tab.texts(css(".forecast"))
    == ["Even approved, it can't be sent from Saint-Gilles. It takes 2 packs, and the depot has 1."]
  tab.click("Forbid it")
  expect tab.texts(css(".forecast")) == ["It will never be suggested for this product."]
}

test "a forbidden swap stays forbidden when its note is edited" {
  tab = open_tab("/swaps")
  tab.type("Search", "olive")
  expect tab.texts(css("tbody .badge")) == ["Approved", "Forbidden"]
  tab.click("Edit Casa Lina Extra virgin olive oil, 750 ml to Basko Olive oil, 750 ml")
  tab.type("Note", "It's too mild.")
  tab.click("Save swap")
  expect tab.is_visible("It's too mild.")
  expect tab.texts(css("tbody .badge")) == ["Approved", "Forbidden"]
}

test "editing a note doesn't approve a swap that another tab has just forbidden" {
  (mine, theirs) = (open_tab("/swaps"), open_tab("/products/7"))
  mine.type("Search", "stoneground")
  mine.click("Edit Zonnehof Stoneground flour, 1 kg to Zonnehof White spelt flour, 1 kg")
  mine.type("Note", "Good for bread.")
  theirs.click("Forbid Zonnehof White spelt flour, 1 kg")
  mine.click("Save swap")
  expect theirs.count(css(".suggestions > li")) == 0
  expect mine.value("Note") == "Good for bread."
  expect mine.has_text(css(".forecast"), "This swap is already forbidden")

  mine.click("Forbid it")
  mine.click("Save swap")
  expect theirs.texts(css("q")) == ["Good for bread."]
}

test "the dialog says when another tab has removed the swap that it's editing" {
  name = "Basko Olive oil, 750 ml to Atlas Extra virgin olive oil, 250 ml"
  (mine, theirs) = (open_tab("/swaps"), open_tab("/swaps"))
  mine.click("Edit {name}")
  expect mine.texts(css(".forecast")) == ["This works at Ixelles. Sends 3 packs."]
  theirs.click("Remove {name}")
  expect mine.has_text(css(".forecast"), "This swap has been removed, and saving puts it back.")
}

test "an approval that a new price has put beyond the ceiling is kept, and shown as blocked" {
  reason = "The ceiling on price blocks it: 1 pack would cost €3.46, and even an approved swap stops at €3.45, 3 times the order."
  tab = open_tab("/products/36/edit")
  tab.type("Price in euros", "3.46")
  tab.click("Save product")
  tab.visit("/products/34")
  expect tab.texts(css(".rejections .caption strong")) == ["Peeled tomatoes"]
  expect tab.texts(css(".reasons li")) == [reason]

  tab.click("Swaps")
  tab.type("Search", "casa lina chopped")
  expect tab.texts(css("tbody .badge")) == ["Approved"]
  expect tab.texts(css(".outcome.danger")) == [reason]
}

test "an approval beyond the ceiling is forecast as blocked, and can still be saved" {
  reason = "The ceiling on amount blocks it: 1 pack would be 400 g, and even an approved swap stops at 375 g, 3 times the order."
  tab = open_tab("/products/25")
  tab.click("Save a swap with another product")
  tab.type("And the stand-in is", "basko chopped")
  tab.press("enter")
  expect tab.texts(css(".forecast")) == ["Even approved, it can't be sent from Ixelles. {reason}"]
  tab.click("Save swap")
  expect tab.attribute("Approve Basko Chopped tomatoes, 400 g", "aria-pressed") == "true"
  expect tab.is_visible(reason)
}
