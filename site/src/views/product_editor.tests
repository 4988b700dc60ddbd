import test_tabs { css, open_tab }
import ../helpers { backup_from, restore_backup, stand_ins, top_bar_undo }

with test_tabs

test "a new product takes the catalog's spellings, and starts with no stock and unknown marks" {
  tab = open_tab("/products")
  tab.click("New product")
  for (field, text) in [
    ("Name", "Pastry flour"), ("Brand", "moulin  clair"), ("Kind", "PLAIN FLOUR"),
    ("Pack size", "0,25 kg"), ("Price in euros", "0,5"),
  ] {
    tab.type(field, text)
  }

  tab.click("Vegan: Yes, required")
  tab.click("Add a language")
  tab.click("Turkish")
  tab.type("Turkish name", "Pastalık un")
  tab.click("Save product")
  expect tab.texts(css(".particulars")) == ["Moulin Clair · 250 g · €0.50 · Plain flour"]
  expect tab.texts(css(".other-names span")) == ["Turkish Pastalık un"]

  tab.visit("/products/2")
  expect tab.texts(css(".rejections > li:nth-child(4) .reasons li"))
    == ["It isn't known to be nut-free.", "It's sold out here."]
}

test "a half-filled form says what's missing, and saves nothing" {
  tab = open_tab("/products/new")
  tab.type("Name", "Rice")
  tab.type("Pack size", "a bag")
  tab.click("Save product")
  expect tab.texts(css(".field-error")) == [
    "Say which brand it is.",
    "Say what kind of product it is.",
    "Give a size such as 500 g, 1.5 kg, 75 cl, 1 L or 6 pcs.",
    "Give a price from 0.01 to 10000, such as 1.99.",
  ]
  expect tab.is_focused("Brand") and tab.count(css(".list-row")) == 42
}

test "a product can't be made the twin of another" {
  tab = open_tab("/products/5/edit")
  tab.type("Pack size", "1000 g")
  tab.click("Save product")
  expect tab.is_visible("Another product already has this brand, name and size.")
}

test "a new product can't be a twin either, even with a space that can't be seen" {
  tab = open_tab("/products/new")
  for (field, text) in [
    ("Name", "plain flour"), ("Brand", "Moulin\u{a0}Clair"), ("Kind", "Flour"),
    ("Pack size", "1000 g"), ("Price in euros", "2"),
  ] {
    tab.type(field, text)
  }

  tab.click("Save product")
  expect tab.is_visible("Another product already has this brand, name and size.")
}

test "confirming an unknown mark lets a product stand in" {
  tab = open_tab("/products/6")
  tab.click("Edit")
  tab.click("Nut-free: Yes, optional")
  tab.click("Save product")
  tab.visit("/products/2")
  expect stand_ins(tab) == ["Everyday flour", "Plain flour", "Stoneground flour"]
}

test "leaving asks first, but only if something has been changed" {
  tab = open_tab("/products/6/edit")
  tab.click("Cancel")
  tab.click("Edit")
  tab.type("Name", "Budget flour")
  tab.click("Today")
  tab.click("Keep editing")
  expect tab.value("Name") == "Budget flour"
  tab.click("Cancel")
  tab.click("Discard changes")
  expect tab.texts(css("h1")) == ["Everyday flour"]
}

test "an open form doesn't put back a mark that another tab has withdrawn" {
  (mine, theirs) = (open_tab("/products/5/edit"), open_tab("/products/5/edit"))
  mine.type("Price in euros", "1.10")
  theirs.click("Nut-free: No")
  theirs.click("Save product")
  mine.click("Save product")
  expect theirs.texts(css(".marks [data-status=required] dd")) == ["Vegan"]

  mine.click("Load the new version")
  mine.type("Price in euros", "1.10")
  mine.click("Save product")
  expect theirs.texts(css(".marks [data-status=required] dd")) == ["Vegan"]
  expect theirs.texts(css(".particulars")) == ["Moulin Clair · 500 g · €1.10 · Plain flour"]
}

test "deleting a product takes its swaps, and Undo brings both back" {
  tab = open_tab("/products/10/edit")
  tab.click("Delete")
  expect tab.is_visible("Its stock and 2 saved swaps go with it.")
  tab.click("Delete product")
  expect tab.count(css(".list-row")) == 41
  tab.click("Swaps")
  expect tab.count(css("tbody tr")) == 16
  tab.click("Undo")
  expect tab.count(css("tbody tr")) == 18
}

test "an open form can be saved over another tab's change, once that's been chosen" {
  (mine, theirs) = (open_tab("/products/5/edit"), open_tab("/products/5/edit"))
  mine.type("Price in euros", "1.10")
  theirs.type("Price in euros", "1.20")
  theirs.click("Save product")
  mine.click("Keep mine")
  mine.click("Save product")
  expect theirs.texts(css(".particulars")) == ["Moulin Clair · 500 g · €1.10 · Plain flour"]
}

test "a deletion that's declined changes nothing" {
  tab = open_tab("/products/10/edit")
  tab.click("Delete")
  tab.press("escape")
  expect tab.count(css(".list-row")) == 42 and tab.is_disabled(top_bar_undo)
}

test "each button for a mark saves what it says, and the rest of the product is kept" {
  tab = open_tab("/products/2/edit")
  for button in [
    "Vegan: Unknown",
    "Nut-free: No",
    "Halal: Yes, required",
    "Organic: Yes, optional",
  ] {
    tab.click(button)
  }

  tab.click("Save product")
  expect tab.texts(css(".marks dd"))
    == ["Halal", "Vegetarian, Dairy-free, Kosher, Organic", "Gluten-free, Nut-free", "Vegan"]
  expect tab.texts(css(".particulars")) == ["Moulin Clair · 1 kg · €1.89 · Plain flour"]
  expect tab.texts(css(".other-names bdi")) == ["Farine de blé", "Tarwebloem"]
  expect tab.texts(css(".standing .badge"))[1] == "410 orders a week"
}

test "a yes to deleting one product doesn't delete another that has since taken its id" {
  (mine, theirs) = (open_tab("/products/2/edit"), open_tab("/settings"))
  mine.click("Delete")
  backup = backup_from(theirs).replace("Moulin Clair", "Old Mill")
  restore_backup(theirs, backup)
  expect mine.is_visible("Delete Moulin Clair Plain flour, 1 kg?")
  mine.click("Delete product")
  expect mine.count(css(".list-row")) == 42
}
