import test_tabs { BrowserTab, css, open_tab }
import ./controls { Control, operate }
import ./helpers {
  add_orders, approve_stoneground, backup_from, click_each, forbid_halves, import_orders,
  import_spreadsheet, in_new_tab, is_asking, is_sent, open_with_batch, orders, restore_backup, send,
  small_oil_stock, stand_ins, toast_redo, top_bar_redo, top_bar_undo,
}
import ./sample_rows { dearer_spaghetti, flour, one_oil_order, top }

with test_tabs

test "changes are undone one at a time, by the toast, the button or the keys" {
  tab = open_tab("/products/2")
  tab.click(approve_stoneground)
  tab.click(forbid_halves)
  expect tab.count(css(".toast")) == 1
  tab.click("Undo")
  expect stand_ins(tab) == ["Stoneground flour", "Plain flour"]
  tab.click(top_bar_undo)
  expect stand_ins(tab) == ["Plain flour", "Stoneground flour"]
  expect tab.is_disabled(top_bar_undo)
  tab.click(top_bar_redo)
  tab.press("ctrl+shift+z")
  expect stand_ins(tab) == ["Stoneground flour"]
  tab.press("ctrl+z")
  expect stand_ins(tab) == ["Stoneground flour", "Plain flour"]
}

test "the last 50 changes can be undone, and a reload ends that" {
  set_time_limit(120s)
  (tab, field) = (open_tab("/products/5"), "Moulin Clair Plain flour, 500 g at Ixelles")
  for packs in 1..=52 {
    tab.type(field, "{packs}")
    tab.press("enter")
  }

  for _ in 0..50 { tab.click(top_bar_undo) }
  expect tab.value(field) == "2" and tab.is_disabled(top_bar_undo)
  tab.click(top_bar_redo)
  tab.reload()
  expect tab.value(field) == "3" and tab.is_disabled(top_bar_undo)
}

test "undo still works while the page can't save" {
  tab = open_tab("/products/2")
  tab.set_storage_full(true)
  tab.click(approve_stoneground)
  tab.click(forbid_halves)
  tab.click("Undo")
  expect stand_ins(tab) == ["Stoneground flour", "Plain flour"]
}

table name_of_change(control: Control) -> Str {
  :approve      => "the ruling on Moulin Clair Plain flour, 500 g"
  :count        => "the count of Moulin Clair Plain flour, 1 kg at Ixelles"
  :remove_swap  => "the removal of the swap from Atlas Halal chicken stock, 8 pcs to Zonnehof Vegetable stock, 8 pcs"
  :delist       => "the delisting of Atlas"
  :add_depot    => "the new depot Forest"
  :remove_depot => "the removal of Schaerbeek"
  :limits       => "the change of settings"
  :start_over   => "the replacing of the catalog with an empty one"
  :delete       => "the deletion of Plain flour"
  :undo         => ""
}

test "whichever control was used, each undo and redo says which change it was" {
  set_time_limit(120s)
  controls = Control.all.filter(it => it != :undo)
  control = controls[each(0..controls.size)]
  tab = open_tab("/products/2")
  tab.click(approve_stoneground)
  operate(tab, control)
  changed = tab.stored(:local, "catalog")
  (first, second) = ("the ruling on Zonnehof Stoneground flour, 1 kg", name_of_change(control))
  for (button, message) in [
    (Text("Undo"), "Took back {second}."),
    (top_bar_undo, "Took back {first}."),
    (toast_redo, "Repeated {first}."),
    (top_bar_redo, "Repeated {second}."),
  ] {
    tab.click(button)
    expect tab.is_visible(message) and tab.count(css(".toast")) == 1
  }

  expect tab.stored(:local, "catalog") == changed
}

fn open_flour_form(tab: BrowserTab) { click_each(tab, ["Products", css("#product-2 a"), "Edit"]) }

test "undo names an import, a discarding, a renaming, an edit and a spreadsheet, and asks nothing" {
  tab = open_with_batch(one_oil_order)
  click_each(tab, ["Discard", "Discard batch", "Depots", "Rename Schaerbeek"])
  tab.type("Depot name", "Evere")
  tab.click("Save depot")
  open_flour_form(tab)
  tab.type("Price in euros", "1.99")
  tab.click("Save product")
  import_spreadsheet(tab, dearer_spaghetti)
  for message in [
    "Took back the import of a spreadsheet.",
    "Took back the edit of Plain flour.",
    "Took back the renaming of a depot to Evere.",
    "Took back the discarding of the batch at Ixelles.",
    "Took back the imported orders at Ixelles.",
  ] {
    tab.click(top_bar_undo)
    expect tab.is_visible(message) and not is_asking(tab)
  }
}

test "a change after an undo leaves nothing to redo, and the earlier ones keep their names" {
  tab = open_tab("/brands")
  click_each(tab, [css(".list-row a", showing: "Atlas"), "Delist Atlas", "Relist Atlas"])
  tab.click(top_bar_undo)
  expect tab.is_visible("Took back the relisting of Atlas.") and tab.is_enabled(top_bar_redo)

  click_each(tab, [css(".list-row a", showing: "Polder"), "Delist Polder"])
  expect tab.is_disabled(top_bar_redo)
  expect tab.texts(css(".list-row:has(.badge) strong")) == ["Atlas", "Polder"]
  for brand in ["Polder", "Atlas"] {
    tab.click(top_bar_undo)
    expect tab.is_visible("Took back the delisting of {brand}.")
  }

  expect tab.count(css(".list-row .badge")) == 0
}

test "on a phone, undoing late orders asks nothing, says so, and offers Redo" {
  set_time_limit(120s)
  tab = open_with_batch(one_oil_order)
  tab.resize(390, 800)
  add_orders(tab, "{top}B,{flour},1,,")
  tab.click("Today")
  tab.click(top_bar_undo)
  expect not is_asking(tab)
  expect tab.is_visible("Took back the added orders at Ixelles.")
  expect in_new_tab("/orders", orders) == ["A"]

  tab.click("Redo")
  expect tab.is_visible("Repeated the added orders at Ixelles.")
  expect in_new_tab("/orders", orders) == ["A", "B"]
}

test "Ctrl+Z in a product's form leaves a batch sent, and elsewhere it asks first" {
  set_time_limit(120s)
  tab = open_with_batch(one_oil_order)
  send(tab)
  open_flour_form(tab)
  tab.click("Vegan: Unknown")
  tab.press("ctrl+z")
  expect in_new_tab("/orders", is_sent) and small_oil_stock()[0] == "6" and not is_asking(tab)

  tab.click("Today")
  tab.click("Discard changes")
  tab.press("ctrl+z")
  expect tab.is_visible("Unsend the batch at Ixelles?")
  tab.click("Keep it sent")
  expect in_new_tab("/orders", is_sent) and small_oil_stock()[0] == "6"

  tab.click(top_bar_undo)
  tab.click("Unsend batch")
  expect not in_new_tab("/orders", is_sent) and small_oil_stock()[0] == "12"
  expect tab.is_visible("Took back the sending of the batch at Ixelles.")
}

type Start = key | top_bar | toast

// How the batch came to be sent.
type Sending = sent | sent_again | restored

test "however an undo is started, and wherever, no batch is unsent before a yes" {
  set_time_limit(4m)
  (start, sending) = (Start.all[each(0..Start.all.size)], Sending.all[each(0..Sending.all.size)])
  tab = open_with_batch(one_oil_order)
  unsent = tab.stored(:local, "catalog")
  match sending {
    :sent => send(tab)
    :sent_again => {
      send(tab)
      click_each(tab, [top_bar_undo, "Unsend batch", toast_redo])
    }
    :restored => {
      other = open_tab("/orders", browser: "elsewhere")
      import_orders(other, one_oil_order)
      send(other)
      restore_backup(tab, other.stored(:local, "catalog") else "")
    }
  }

  sent = tab.stored(:local, "catalog")
  if each(false, true) {
    tab.type("Depot", "Schaerbeek")
    click_each(tab, ["Products", css("#product-2 a")])
  }

  match start {
    :key => tab.press("ctrl+z")
    :top_bar => tab.click(top_bar_undo)
    :toast => tab.click("Undo")
  }

  expect tab.stored(:local, "catalog") == sent and sent != unsent
  expect tab.is_visible("Unsend the batch at Ixelles?")
  tab.click("Unsend batch")
  expect tab.stored(:local, "catalog") == unsent
}

test "declining to unsend a batch leaves undo and redo where they were" {
  set_time_limit(120s)
  tab = open_with_batch(one_oil_order)
  send(tab)
  click_each(tab, ["Discard", "Discard batch"])
  expect small_oil_stock()[0] == "6"
  tab.click(top_bar_undo)
  expect not is_asking(tab) and is_sent(tab) and small_oil_stock()[0] == "6"

  tab.click(top_bar_undo)
  expect tab.is_visible("Unsend the batch at Ixelles?")
  tab.press("escape")
  expect is_sent(tab) and small_oil_stock()[0] == "6"
  tab.click(top_bar_redo)
  expect tab.is_visible("Repeated the discarding of the batch at Ixelles.")
  expect tab.is_visible("There's no batch here yet") and small_oil_stock()[0] == "6"
}

test "a redo never asks, and undoing a restore names each depot that it would unsend" {
  set_time_limit(120s)
  tab = open_tab("/orders")
  for depot in ["Saint-Gilles", "Ixelles"] {
    tab.type("Depot", depot)
    import_orders(tab, one_oil_order)
    send(tab)
  }

  expect small_oil_stock() == ["6", "4"]
  backup = backup_from(tab)
  click_each(tab, ["Load the sample", "Replace catalog", top_bar_undo])
  expect not is_asking(tab) and small_oil_stock() == ["6", "4"]
  tab.click(top_bar_redo)
  expect not is_asking(tab) and small_oil_stock() == ["12", "10"]

  restore_backup(tab, backup)
  tab.click(top_bar_undo)
  expect tab.is_visible("Unsend the batch at Ixelles and Saint-Gilles?")
  tab.click("Unsend batch")
  expect tab.is_visible("Took back the replacing of the catalog with the backup.")
  expect small_oil_stock() == ["12", "10"]
}

test "a yes to unsending is refused if another tab has saved while the question was open" {
  (tab, other) = (open_with_batch(one_oil_order), open_tab("/products/2"))
  send(tab)
  tab.click(top_bar_undo)
  other.click(forbid_halves)
  newest = other.stored(:local, "catalog")
  tab.click("Unsend batch")
  expect tab.stored(:local, "catalog") == newest
  expect tab.has_text(css(".toasts"), "The catalog was changed in another tab")
}

// The presses that open each form and dialog, from a product's pane.
const forms_and_dialogs: List<List<Text>> = [
  ["Edit", "Vegan: Unknown"],
  ["New product", "Vegan: Unknown"],
  ["Edit", "Delete"],
  ["Swaps", "Edit Basko Olive oil, 750 ml to Atlas Extra virgin olive oil, 250 ml"],
  ["Depots", "Add a depot"],
  ["Depots", "Remove Schaerbeek"],
  ["Settings", "Start an empty catalog"],
]

test "the undo and redo keys leave the catalog alone in every form and dialog" {
  set_time_limit(4m)
  tab = open_tab("/products/2")
  tab.click(approve_stoneground)
  tab.click(forbid_halves)
  tab.click(top_bar_undo)
  before = tab.stored(:local, "catalog")
  click_each(tab, forms_and_dialogs[each(0..forms_and_dialogs.size)])

  // F8 takes the focus out to the toast.
  for key in ["ctrl+z", "ctrl+shift+z", "f8", "ctrl+shift+z", "ctrl+z"] {
    tab.press(key)
    expect tab.stored(:local, "catalog") == before
  }
}
