import json
import test_tabs { BrowserTab, css, open_blank_tab, open_tab }
import ./rules/fixtures { flour, stocked }
import ./helpers {
  click_each, downloaded, flour_stand_ins, forbid_halves, open_with_batch, restore_backup, send,
  small_oil_field, small_oil_stock,
}
import ./sample_rows { one_oil_order }

with test_tabs

fn count_small_oil(tab: BrowserTab, packs: Str) {
  click_each(tab, ["Products", css("#product-39 a")])
  tab.type(small_oil_field(), packs)
  tab.press("enter")
}

test "a tab whose save failed says that another has saved since, and can start again from that" {
  set_time_limit(120s)
  tab = open_with_batch(one_oil_order)
  tab.set_storage_full(true)
  send(tab)
  tab.set_storage_full(false)
  open_tab("/products/2").click(forbid_halves)
  expect tab.has_text(css(".storage"), "Another tab has saved")

  count_small_oil(tab, "9")
  expect tab.value(small_oil_field()) == "6" and small_oil_stock()[0] == "12"

  expect tab.has_text(css(".storage"), "restoring it would erase the other tab's work")
  other = open_tab("/settings", browser: "laptop")
  restore_backup(other, downloaded(tab, "Download this tab's backup"))
  other.click("Orders")
  expect other.has_text(css(".state"), "Sent, and taken off the stock.")

  click_each(tab, ["Orders", "Drop unsaved changes", "Cancel"])
  expect tab.has_text(css(".state"), "Sent, and taken off the stock.")
  click_each(tab, ["Drop unsaved changes", "Drop changes"])
  expect tab.has_text(css(".state"), "Not sent yet.")
  expect tab.count(css(".storage")) == 0 and tab.browser_messages().is_empty()
  tab.click("Today")
  expect tab.texts(css(".answer p"))[0] == "Send 1 × 1 kg Zonnehof Stoneground flour"

  count_small_oil(tab, "9")
  tab.reload()
  expect tab.value(small_oil_field()) == "9" and flour_stand_ins() == ["Stoneground flour"]
}

type Side = left | right
type Step = count(Side) | count_with_no_room(Side) | start_again(Side)
type Steps = List<Step> where it.size <= 6

// What a tab shows. It's `unsaved` after a failed save, and `overtaken` if the other then saves.
type Standing = saved | unsaved(packs: Int) | overtaken(packs: Int)

const flour_count = "Mill Flour 2, 1 kg at North"

test "whatever two tabs do, each shows the saved count, or says why it doesn't" (steps: Steps) {
  tabs = [open_blank_tab(), open_blank_tab()]
  tabs[0].store(:local, "catalog", json.encode(stocked([flour(2)])))
  for tab in tabs { tab.visit("/products/2") }

  var saved = 10, standings = [Standing.saved, :saved]
  for at, step in steps {
    match step {
      :count(side) | :count_with_no_room(side) => {
        (me, other, packs) = (Int(side), 1 - Int(side), 20 + at)
        tabs[me].set_storage_full(step is :count_with_no_room(_))
        tabs[me].type(flour_count, "{packs}")
        tabs[me].press("enter")
        tabs[me].set_storage_full(false)
        if standings[me] is :overtaken(_) {
          expect not tabs[me].has_text(css(".toasts"), "North has {packs} packs")
        } else if step is :count_with_no_room(_) {
          standings[me] = :unsaved(packs)
        } else {
          (saved, standings[me]) = (packs, :saved)
          if standings[other] is :unsaved(kept) { standings[other] = :overtaken(kept) }
        }
      }
      :start_again(side) => if standings[Int(side)] is :overtaken(_) {
        click_each(tabs[Int(side)], ["Drop unsaved changes", "Drop changes"])
        standings[Int(side)] = :saved
      }
    }

    expect (tabs[0].stored(:local, "catalog") else "").contains(`"stock":[[2,` + "{saved}]]")
    for side, tab in tabs {
      (packs, warning) = match standings[side] {
        :saved => (saved, "")
        :unsaved(kept) => (kept, "This browser couldn't save your changes")
        :overtaken(kept) => (kept, "Another tab has saved")
      }

      expect tab.value(flour_count) == "{packs}"
      expect tab.texts(css(".storage")).join("").cut('.').0 == warning
    }
  }
}
