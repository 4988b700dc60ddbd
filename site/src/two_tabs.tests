import json
import test_tabs { BrowserTab, css, open_blank_tab, open_tab, wait }
import ./controls { Control, operate }
import ./helpers {
  add_orders, approve_halves, approve_stoneground, approve_tipo, backup_from, click_each,
  downloaded, flour_stand_ins, forbid_halves, import_spreadsheet, is_sent, open_with_batch, orders,
  restore_backup, send, small_oil_field, small_oil_stock, stand_ins, top_bar_redo, top_bar_undo,
}
import ./rules/fixtures
import ./sample_rows { flour, one_oil_order, top }

with test_tabs

test "two tabs keep each other's changes, and neither can undo the other's" {
  (first, second) = (open_tab("/products/2"), open_tab("/products/2"))
  first.click(approve_stoneground)
  expect first.is_visible("Undo")
  second.click(forbid_halves)
  expect stand_ins(first) == ["Stoneground flour"]
  expect first.is_disabled(top_bar_undo) and not first.is_visible("Undo")
  second.click("Undo")
  expect stand_ins(first) == ["Stoneground flour", "Plain flour"]
}

// Makes a change elsewhere, and saves it to this tab's storage before the tab has been told.
fn save_unheard(tab: BrowserTab, address: Str, steps: fn(BrowserTab)) {
  other = open_tab("/", browser: "elsewhere")
  other.store(:local, "catalog", tab.stored(:local, "catalog"))
  other.visit(address)
  steps(other)
  tab.store(:local, "catalog", other.stored(:local, "catalog"), is_heard: false)
}

test "a ruling, and then undoing it, keep a forbidden swap that this tab hadn't heard of" {
  tab = open_tab("/products/2")
  tab.click(approve_tipo)
  save_unheard(tab, "/products/2", other => other.click(forbid_halves))
  tab.click(approve_stoneground)
  expect stand_ins(tab) == ["Tipo 00 flour", "Stoneground flour"]
  tab.click(approve_stoneground)
  expect stand_ins(tab) == ["Stoneground flour", "Tipo 00 flour"]
  tab.click(top_bar_undo)
  expect stand_ins(tab) == ["Tipo 00 flour", "Stoneground flour"]
  expect tab.is_disabled(top_bar_undo)
}

test "an undo keeps a forbidden swap that this tab hadn't heard of" {
  tab = open_tab("/products/2")
  tab.click(approve_stoneground)
  save_unheard(tab, "/products/2", other => other.click(forbid_halves))
  tab.click(top_bar_undo)
  tab.reload()
  expect stand_ins(tab) == ["Stoneground flour"]
}

test "a redo keeps a forbidden swap that this tab hadn't heard of" {
  tab = open_tab("/products/2")
  tab.click(approve_stoneground)
  tab.click(top_bar_undo)
  save_unheard(tab, "/products/2", other => other.click(forbid_halves))
  tab.click(top_bar_redo)
  tab.reload()
  expect stand_ins(tab) == ["Stoneground flour"]
}

test "an import keeps a forbidden swap that this tab hadn't heard of" {
  tab = open_tab("/settings")
  save_unheard(tab, "/products/2", other => other.click(forbid_halves))
  import_spreadsheet(tab, "Name,Brand,Kind,Size,Price\nRice,Aa,Rice,1 kg,2\n")
  expect tab.is_visible("Added 1 product, and updated 0.")
  tab.visit("/products/2")
  expect stand_ins(tab) == ["Stoneground flour"]
}

test "a backup has a forbidden swap that this tab hadn't heard of" {
  tab = open_tab("/settings")
  save_unheard(tab, "/products/2", other => other.click(forbid_halves))
  expect backup_from(tab) == tab.stored(:local, "catalog")
}

test "a form doesn't put back a withdrawn mark that this tab hadn't heard of" {
  tab = open_tab("/products/5/edit")
  tab.type("Price in euros", "1.10")
  save_unheard(tab, "/products/5/edit", other => {
    other.click("Nut-free: No")
    other.click("Save product")
  })

  tab.click("Save product")
  expect tab.is_visible("This product has changed since you began to edit it.")
  expect stand_ins(open_tab("/products/2")) == ["Stoneground flour"]
}

test "a form doesn't bring back a deleted product that this tab hadn't heard of" {
  tab = open_tab("/products/5/edit")
  save_unheard(tab, "/products/5/edit", other => {
    other.click("Delete")
    other.click("Delete product")
  })

  tab.click("Save product")
  expect tab.is_visible("This product isn't in the catalog.") and tab.count(css(".list-row")) == 41
}

test "a ruling on a product that has just been deleted is refused" {
  tab = open_tab("/products/2")
  save_unheard(tab, "/products/5/edit", other => {
    other.click("Delete")
    other.click("Delete product")
  })

  tab.click(forbid_halves)
  expect tab.is_visible("That's no longer in the catalog, so nothing was changed.")
  expect tab.is_disabled(top_bar_undo)
  tab.reload()
  expect stand_ins(tab) == ["Stoneground flour"]
}

test "clearing an approval doesn't clear a forbidden swap that this tab hadn't heard of" {
  tab = open_tab("/products/2")
  tab.click(approve_halves)
  save_unheard(tab, "/products/2", other => other.click(forbid_halves))
  tab.click(approve_halves)
  expect stand_ins(tab) == ["Stoneground flour"]
  expect tab.has_text(css(".toasts"), "The catalog was changed in another tab")
}

test "no control saves over a catalog that its tab hasn't shown" {
  set_time_limit(4m)
  control = Control.all[each(0..Control.all.size)]
  (has_failed_to_save, is_heard) = each((false, false), (true, false), (true, true))
  other = open_tab("/products/2", browser: "elsewhere")
  other.click(forbid_halves)
  theirs = other.stored(:local, "catalog")

  tab = open_tab("/products/2")
  tab.set_storage_full(has_failed_to_save)
  tab.click(approve_stoneground)
  tab.set_storage_full(false)
  tab.store(:local, "catalog", theirs, is_heard: is_heard)
  operate(tab, control)
  expect tab.stored(:local, "catalog") == theirs
  if has_failed_to_save {
    expect tab.has_text(css(".storage"), "Another tab has saved")
    expect tab.has_text(css(".toasts"), "Another tab has saved, so nothing was changed.")
  } else {
    expect tab.has_text(css(".toasts"), "The catalog was changed in another tab")
  }
}

// Each is a screen, the button that opens a dialog there, and the button that confirms it.
const dialogs: [(Str, Str, Str)] = [
  ("/swaps", "Edit Basko Olive oil, 750 ml to Atlas Extra virgin olive oil, 250 ml", "Save swap"),
  ("/depots", "Rename Schaerbeek", "Save depot"),
  ("/depots", "Remove Schaerbeek", "Remove depot"),
  ("/products/6/edit", "Delete", "Delete product"),
  ("/settings", "Start an empty catalog", "Replace catalog"),
]

test "no dialog saves over a change that was made behind it" {
  (address, open, confirm) = dialogs[each(0..dialogs.size)]
  (mine, theirs) = (open_tab(address), open_tab("/products/2"))
  mine.click(open)
  theirs.click(forbid_halves)
  newest = theirs.stored(:local, "catalog")
  mine.click(confirm)
  expect mine.stored(:local, "catalog") == newest
  expect mine.has_text(css(".toasts"), "The catalog was changed in another tab")
}

test "undoing a change that couldn't be saved keeps a swap that another tab has forbidden" {
  tab = open_tab("/products/2")
  tab.set_storage_full(true)
  tab.click(approve_stoneground)
  tab.set_storage_full(false)
  other = open_tab("/products/2", browser: "elsewhere")
  other.click(forbid_halves)
  tab.store(:local, "catalog", other.stored(:local, "catalog"))
  tab.click(top_bar_undo)
  tab.reload()
  expect stand_ins(tab) == ["Stoneground flour"]
}

fn count_small_oil(tab: BrowserTab, packs: Str) {
  click_each(tab, ["Products", css("#product-39 a")])
  tab.type(small_oil_field(), packs)
  tab.press("enter")
}

test "a tab whose save failed says that another has saved since, and can start again from that" {
  set_time_limit(120s)
  tab = open_with_batch(one_oil_order)
  tab.set_storage_full(true)
  send(tab)
  tab.set_storage_full(false)
  open_tab("/products/2").click(forbid_halves)
  expect tab.has_text(css(".storage"), "Another tab has saved")

  count_small_oil(tab, "9")
  expect tab.value(small_oil_field()) == "6" and small_oil_stock()[0] == "12"

  expect tab.has_text(css(".storage"), "restoring it would erase the other tab's work")
  other = open_tab("/settings", browser: "laptop")
  restore_backup(other, downloaded(tab, "Download this tab's backup"))
  other.click("Orders")
  expect other.has_text(css(".state"), "Sent, and taken off the stock.")

  click_each(tab, ["Orders", "Drop unsaved changes", "Cancel"])
  expect tab.has_text(css(".state"), "Sent, and taken off the stock.")
  click_each(tab, ["Drop unsaved changes", "Drop changes"])
  expect tab.has_text(css(".state"), "Not sent yet.")
  expect tab.count(css(".storage")) == 0 and tab.browser_messages().is_empty()
  tab.click("Today")
  expect tab.texts(css(".answer p"))[0] == "Send 1 × 1 kg Zonnehof Stoneground flour"

  count_small_oil(tab, "9")
  tab.reload()
  expect tab.value(small_oil_field()) == "9" and flour_stand_ins() == ["Stoneground flour"]
}

test "a tab that has been overtaken neither adds orders nor sends its batch" {
  refusal = "Another tab has saved, so nothing was changed."
  tab = open_with_batch(one_oil_order)
  tab.set_storage_full(true)
  add_orders(tab, "{top}B,{flour},1,,")
  tab.set_storage_full(false)
  other = open_tab("/products/2")
  other.click(forbid_halves)
  theirs = backup_from(other)

  add_orders(tab, "{top}C,{flour},1,,")
  expect tab.count(css(".toast"), showing: refusal) == 1
  wait(1m)
  expect tab.count(css(".toast")) == 0
  send(tab)
  expect tab.count(css(".toast"), showing: refusal) == 1
  expect orders(tab) == ["A", "B"] and not is_sent(tab)
  expect tab.stored(:local, "catalog") == theirs
}

type Side = left | right
type Step = count(Side) | count_with_no_room(Side) | start_again(Side)
type Steps = List<Step> where it.size <= 6

// What a tab shows. It's `unsaved` after a failed save, and `overtaken` if the other then saves.
type Standing = saved | unsaved(packs: Int) | overtaken(packs: Int)

const flour_count = "Mill Flour 2, 1 kg at North"

test "whatever two tabs do, each shows the saved count, or says why it doesn't" (steps: Steps) {
  tabs = [open_blank_tab(), open_blank_tab()]
  tabs[0].store(:local, "catalog", json.encode(fixtures.stocked([fixtures.flour(2)])))
  for tab in tabs { tab.visit("/products/2") }

  var saved = 10, standings = [Standing.saved, :saved]
  for at, step in steps {
    match step {
      :count(side) | :count_with_no_room(side) => {
        (me, other, packs) = (Int(side), 1 - Int(side), 20 + at)
        tabs[me].set_storage_full(step is :count_with_no_room(_))
        tabs[me].type(flour_count, "{packs}")
        tabs[me].press("enter")
        tabs[me].set_storage_full(false)
        if standings[me] is :overtaken(_) {
          expect not tabs[me].has_text(css(".toasts"), "North has {packs} packs")
        } else if step is :count_with_no_room(_) {
          standings[me] = :unsaved(packs)
        } else {
          (saved, standings[me]) = (packs, :saved)
          if standings[other] is :unsaved(kept) { standings[other] = :overtaken(kept) }
        }
      }
      :start_again(side) => if standings[Int(side)] is :overtaken(_) {
        click_each(tabs[Int(side)], ["Drop unsaved changes", "Drop changes"])
        standings[Int(side)] = :saved
      }
    }

    expect (tabs[0].stored(:local, "catalog") else "").contains(`"stock":[[2,` + "{saved}]]")
    for side, tab in tabs {
      (packs, warning) = match standings[side] {
        :saved => (saved, "")
        :unsaved(kept) => (kept, "This browser couldn't save your changes")
        :overtaken(kept) => (kept, "Another tab has saved")
      }

      expect tab.value(flour_count) == "{packs}"
      expect tab.texts(css(".storage")).join("").cut('.').0 == warning
    }
  }
}
