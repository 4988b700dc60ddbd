import test_tabs { BrowserTab, css, open_blank_tab, open_tab, wait }
import ./controls { Control, operate }
import ./helpers {
  approve_stoneground, approve_tipo, backup_from, download_unread, downloaded, forbid_halves,
  stand_ins,
}

with test_tabs

fn stored_texts(tab: BrowserTab) -> Map<Text, Text?> {
  Map.of(tab.stored_keys(:local), key => (key, tab.stored(:local, key)))
}

// A killed browser starts again with the texts that it last wrote to disk, and with all its files.
// test/crash.py kills a real one.
fn crash(tab: BrowserTab, on_disk: Map<Text, Text?>) {
  wait(5s)
  for key in tab.stored_keys(:local) { tab.store(:local, key, none, is_heard: false) }
  for key, text in on_disk { tab.store(:local, key, text, is_heard: false) }
  tab.reload()
}

test "whichever control was used, and whatever a crash takes, the catalog opens as it was left" {
  set_time_limit(4m)
  (control, kept_saves) = (Control.all[each(0..Control.all.size)], each(0, 1))
  tab = open_tab("/products/2")
  var on_disk = stored_texts(tab)
  tab.click(approve_stoneground)
  if kept_saves == 1 { on_disk = stored_texts(tab) }
  operate(tab, control)
  left = backup_from(tab)

  // What's put back may be lost again, before the browser has written it.
  for _ in 0..2 {
    crash(tab, on_disk)
    expect backup_from(tab) == left and tab.stored(:local, "catalog") == left
  }
}

// The page saved this before it kept a copy against crashes.
const older_catalog: Str = embed "older_catalog.json"

test "an older page's catalog opens whole, with its unreadable text, and then outlasts a crash" {
  tab = open_blank_tab()
  tab.store(:local, "catalog", older_catalog)
  tab.store(:local, "catalog.unread", "damaged")
  on_disk = stored_texts(tab)
  tab.visit("/orders")
  expect tab.has_text(css(".state"), "Sent, and taken off the stock.")
  expect backup_from(tab) == older_catalog.trim()

  tab.type("Less", "20")
  tab.click("Save settings")
  crash(tab, on_disk)
  expect backup_from(tab) == older_catalog.trim().replace(`"less":10`, `"less":20`)
  expect downloaded(tab, download_unread) == "damaged"
}

test "a crash that puts an unreadable catalog back in place loses neither it nor the later save" {
  tab = open_blank_tab()
  tab.store(:local, "catalog", "damaged")
  on_disk = stored_texts(tab)
  tab.visit("/products/2")
  tab.click(forbid_halves)
  crash(tab, on_disk)
  expect stand_ins(tab) == ["Stoneground flour"]
  tab.click(css(".storage a"))
  expect downloaded(tab, download_unread) == "damaged"
}

test "what a crash took is shown even if there's no room for it, and is saved once there is" {
  tab = open_tab("/products/2")
  on_disk = stored_texts(tab)
  tab.click(forbid_halves)
  tab.set_storage_full(true)
  crash(tab, on_disk)
  expect stand_ins(tab) == ["Stoneground flour"]
  expect tab.has_text(css(".storage"), "This browser couldn't save your changes.")
  tab.set_storage_full(false)
  tab.reload()
  expect stand_ins(tab) == ["Stoneground flour"] and tab.count(css(".storage")) == 0
}

// Leaves the browser as a tab would that was closed between its save and its copy.
fn save_uncopied(tab: BrowserTab, text: Str) {
  tab.store(:local, "catalog", text)
  tab.store(:local, "saved-at", "{(tab.stored(:local, "saved-at")?.to_int() else 0) + 1}")
}

test "a copy never replaces a later save, which is copied as the page opens" {
  tab = open_tab("/products/2")
  tab.click(approve_stoneground)
  on_disk = stored_texts(tab)
  save_uncopied(tab, older_catalog)
  tab.reload()
  expect backup_from(tab) == older_catalog.trim()
  crash(tab, on_disk)
  expect backup_from(tab) == older_catalog.trim()
}

test "a copy that can't be read is offered, and the page says that changes weren't kept" {
  tab = open_tab("/products/2")
  tab.click(forbid_halves)
  on_disk = stored_texts(tab)
  save_uncopied(tab, "damaged")
  tab.reload()
  crash(tab, on_disk)
  expect stand_ins(tab) == ["Stoneground flour"]
  expect tab.has_text(css(".storage"), "couldn't keep your latest changes safe from a crash")
  tab.click(css(".storage a"))
  expect downloaded(tab, download_unread) == "damaged"
}

test "two tabs that take turns both have every change after a crash" {
  (first, second) = (open_tab("/products/2"), open_tab("/products/2"))
  on_disk = stored_texts(first)
  first.click(approve_stoneground)
  second.click(forbid_halves)
  first.click(approve_tipo)
  crash(second, on_disk)
  first.reload()
  for tab in [first, second] {
    expect stand_ins(tab) == ["Stoneground flour", "Tipo 00 flour"]
  }
}
