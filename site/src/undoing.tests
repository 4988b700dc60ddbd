import test_tabs { BrowserTab, css, open_tab }
import ./cases { add_orders, flour, import_orders, oil, saved_texts, send, small_oil_left, top }

with test_tabs

const top_bar_undo = "Undo the last change"

fn open_with_batch() -> BrowserTab {
  tab = open_tab("/orders")
  import_orders(tab, "{top}A,{oil},2,,")
  tab
}

fn is_sent() -> Bool { saved_texts("/orders", ".state")[0].starts_with("Sent") }

// It goes by links, since a visit would forget what can be undone.
fn open_flour_form(tab: BrowserTab) {
  for target in ["Products", css("#product-2 a"), "Edit"] { tab.click(target) }
}

test "Ctrl+Z in a product's form leaves a batch sent, and elsewhere it asks first" {
  tab = open_with_batch()
  send(tab)
  open_flour_form(tab)
  tab.click("Vegan: Unknown")
  tab.press("ctrl+z")
  expect is_sent() and small_oil_left() == "6" and tab.count(css("dialog[open]")) == 0

  tab.click("Today")
  tab.click("Discard changes")
  tab.press("ctrl+z")
  expect tab.is_visible("Unsend the batch at Ixelles?")
  tab.click("Keep it sent")
  expect is_sent() and small_oil_left() == "6"

  tab.click(top_bar_undo)
  tab.click("Unsend batch")
  expect not is_sent() and small_oil_left() == "12"
  expect tab.is_visible("Took back the sending of the batch at Ixelles.")
}

test "a yes to unsending is refused if another tab has saved while the question was open" {
  (tab, other) = (open_with_batch(), open_tab("/products/2"))
  send(tab)
  tab.click(top_bar_undo)
  other.click("Forbid Moulin Clair Plain flour, 500 g")
  newest = other.stored(:local, "catalog")
  tab.click("Unsend batch")
  expect tab.stored(:local, "catalog") == newest
  expect tab.has_text(css(".toasts"), "The catalog was changed in another tab")
}

test "on a phone, undoing late orders asks nothing, says so, and offers Redo" {
  set_time_limit(120s)
  tab = open_with_batch()
  tab.resize(390, 800)
  add_orders(tab, "{top}B,{flour},1,,")
  tab.click("Today")
  tab.click(top_bar_undo)
  expect tab.count(css("dialog[open]")) == 0
  expect tab.is_visible("Took back the added orders at Ixelles.")
  expect saved_texts("/orders", ".order strong") == ["A"]

  tab.click("Redo")
  expect tab.is_visible("Repeated the added orders at Ixelles.")
  expect saved_texts("/orders", ".order strong") == ["A", "B"]
}

type Start = key | top_bar | toast

// How the batch came to be sent.
type Sending = sent | sent_again | restored

test "however an undo is started, and wherever, no batch is unsent before a yes" {
  set_time_limit(4m)
  (start, sending) = (Start.all[each(0..Start.all.size)], Sending.all[each(0..Sending.all.size)])
  tab = open_with_batch()
  unsent = tab.stored(:local, "catalog")
  match sending {
    :sent => send(tab)
    :sent_again => {
      send(tab)
      for target in [top_bar_undo, "Unsend batch", css(".toast button", text: "Redo")] {
        tab.click(target)
      }
    }
    :restored => {
      other = open_tab("/orders", browser: "elsewhere")
      import_orders(other, "{top}A,{oil},2,,")
      send(other)
      tab.click("Settings")
      tab.add_file("sent.json", "application/json", (other.stored(:local, "catalog") else "").bytes)
      tab.type("Restore backup", "sent.json")
      tab.click("Replace catalog")
    }
  }

  sent = tab.stored(:local, "catalog")
  if each(false, true) {
    tab.type("Depot", "Schaerbeek")
    for target in ["Products", css("#product-2 a")] { tab.click(target) }
  }

  match start {
    :key => tab.press("ctrl+z")
    :top_bar => tab.click(top_bar_undo)
    :toast => tab.click("Undo")
  }

  expect tab.stored(:local, "catalog") == sent and sent != unsent
  expect tab.is_visible("Unsend the batch at Ixelles?")
  tab.click("Unsend batch")
  expect tab.stored(:local, "catalog") == unsent
}

// The presses that open each form and dialog, from a product's pane.
const forms_and_dialogs: List<List<Text>> = [
  ["Edit", "Vegan: Unknown"],
  ["New product", "Vegan: Unknown"],
  ["Edit", "Delete"],
  ["Swaps", "Edit Basko Olive oil, 750 ml to Atlas Extra virgin olive oil, 250 ml"],
  ["Depots", "Add a depot"],
  ["Depots", "Remove Schaerbeek"],
  ["Settings", "Start an empty catalog"],
]

test "the undo and redo keys leave the catalog alone in every form and dialog" {
  set_time_limit(4m)
  tab = open_tab("/products/2")
  tab.click("Approve Zonnehof Stoneground flour, 1 kg")
  tab.click("Forbid Moulin Clair Plain flour, 500 g")
  tab.click(top_bar_undo)
  before = tab.stored(:local, "catalog")
  for target in forms_and_dialogs[each(0..forms_and_dialogs.size)] { tab.click(target) }

  // F8 takes the focus out to the toast.
  for key in ["ctrl+z", "ctrl+shift+z", "f8", "ctrl+shift+z", "ctrl+z"] {
    tab.press(key)
    expect tab.stored(:local, "catalog") == before
  }
}
