import test_tabs { BrowserTab, css, open_blank_tab, open_tab, wait }
import ./helpers {
  approve_halves, approve_stoneground, approve_tipo, backup_from, click_each, downloaded,
  forbid_halves, import_spreadsheet, stand_ins, start_empty, toast_redo, top_bar_redo, top_bar_undo,
}

with test_tabs

test "a ruling reorders the stand-ins, outlasts a reload, and is cleared by a second press" {
  tab = open_tab("/products/2")
  tab.click(approve_stoneground)
  tab.reload()
  expect stand_ins(tab) == ["Stoneground flour", "Plain flour"]
  tab.click(forbid_halves)
  expect stand_ins(tab) == ["Stoneground flour"]
  tab.click(forbid_halves)
  tab.click(approve_stoneground)
  expect stand_ins(tab) == ["Plain flour", "Stoneground flour"]
}

test "approving a product doesn't get it past a mark that isn't known" {
  tab = open_tab("/products/2")
  tab.click("Approve Basko Everyday flour, 1 kg")
  expect tab.attribute("Approve Basko Everyday flour, 1 kg", "aria-pressed") == "true"
  expect stand_ins(tab) == ["Plain flour", "Stoneground flour"]
}

test "changes are undone one at a time, by the toast, the button or the keys" {
  tab = open_tab("/products/2")
  tab.click(approve_stoneground)
  tab.click(forbid_halves)
  expect tab.count(css(".toast")) == 1
  tab.click("Undo")
  expect stand_ins(tab) == ["Stoneground flour", "Plain flour"]
  tab.click(top_bar_undo)
  expect stand_ins(tab) == ["Plain flour", "Stoneground flour"]
  expect tab.is_disabled(top_bar_undo)
  tab.click(top_bar_redo)
  tab.press("ctrl+shift+z")
  expect stand_ins(tab) == ["Stoneground flour"]
  tab.press("ctrl+z")
  expect stand_ins(tab) == ["Stoneground flour", "Plain flour"]
}

test "two tabs keep each other's changes, and neither can undo the other's" {
  (first, second) = (open_tab("/products/2"), open_tab("/products/2"))
  first.click(approve_stoneground)
  expect first.is_visible("Undo")
  second.click(forbid_halves)
  expect stand_ins(first) == ["Stoneground flour"]
  expect first.is_disabled(top_bar_undo) and not first.is_visible("Undo")
  second.click("Undo")
  expect stand_ins(first) == ["Stoneground flour", "Plain flour"]
}

test "the page says when it can't save, and keeps the change until it can" {
  tab = open_tab("/products/2")
  tab.set_storage_full(true)
  tab.click(approve_stoneground)
  expect tab.has_text(css(".storage"), "This browser couldn't save your changes.")
  tab.set_storage_full(false)
  tab.click(approve_tipo)
  expect tab.count(css(".storage")) == 0
  tab.reload()
  expect stand_ins(tab) == ["Stoneground flour", "Tipo 00 flour", "Plain flour"]
}

test "undo still works while the page can't save" {
  tab = open_tab("/products/2")
  tab.set_storage_full(true)
  tab.click(approve_stoneground)
  tab.click(forbid_halves)
  tab.click("Undo")
  expect stand_ins(tab) == ["Stoneground flour", "Plain flour"]
}

test "a saved catalog that can't be read is reported, and isn't lost at the next save" {
  tab = open_tab("/products/2")
  tab.store(:local, "catalog", "damaged")
  tab.reload()
  expect tab.has_text(css(".storage"), "The saved catalog couldn't be read")
  tab.click(approve_stoneground)
  expect tab.stored(:local, "catalog.unread") == "damaged"
}

// Makes a change elsewhere, and saves it to this tab's storage before the tab has been told.
fn save_unheard(tab: BrowserTab, address: Str, steps: fn(BrowserTab)) {
  other = open_tab("/", browser: "elsewhere")
  other.store(:local, "catalog", tab.stored(:local, "catalog"))
  other.visit(address)
  steps(other)
  tab.store(:local, "catalog", other.stored(:local, "catalog"), is_heard: false)
}

test "a ruling, and then undoing it, keep a forbidden swap that this tab hadn't heard of" {
  tab = open_tab("/products/2")
  tab.click(approve_tipo)
  save_unheard(tab, "/products/2", other => other.click(forbid_halves))
  tab.click(approve_stoneground)
  expect stand_ins(tab) == ["Tipo 00 flour", "Stoneground flour"]
  tab.click(approve_stoneground)
  expect stand_ins(tab) == ["Stoneground flour", "Tipo 00 flour"]
  tab.click(top_bar_undo)
  expect stand_ins(tab) == ["Tipo 00 flour", "Stoneground flour"]
  expect tab.is_disabled(top_bar_undo)
}

test "an undo keeps a forbidden swap that this tab hadn't heard of" {
  tab = open_tab("/products/2")
  tab.click(approve_stoneground)
  save_unheard(tab, "/products/2", other => other.click(forbid_halves))
  tab.click(top_bar_undo)
  tab.reload()
  expect stand_ins(tab) == ["Stoneground flour"]
}

test "a redo keeps a forbidden swap that this tab hadn't heard of" {
  tab = open_tab("/products/2")
  tab.click(approve_stoneground)
  tab.click(top_bar_undo)
  save_unheard(tab, "/products/2", other => other.click(forbid_halves))
  tab.click(top_bar_redo)
  tab.reload()
  expect stand_ins(tab) == ["Stoneground flour"]
}

test "an import keeps a forbidden swap that this tab hadn't heard of" {
  tab = open_tab("/settings")
  save_unheard(tab, "/products/2", other => other.click(forbid_halves))
  import_spreadsheet(tab, "Name,Brand,Kind,Size,Price\nRice,Aa,Rice,1 kg,2\n")
  expect tab.is_visible("Added 1 product, and updated 0.")
  tab.visit("/products/2")
  expect stand_ins(tab) == ["Stoneground flour"]
}

test "a form doesn't put back a withdrawn mark that this tab hadn't heard of" {
  tab = open_tab("/products/5/edit")
  tab.type("Price in euros", "1.10")
  save_unheard(tab, "/products/5/edit", other => {
    other.click("Nut-free: No")
    other.click("Save product")
  })

  tab.click("Save product")
  expect tab.is_visible("This product has changed since you began to edit it.")
  expect stand_ins(open_tab("/products/2")) == ["Stoneground flour"]
}

test "a ruling on a product that has just been deleted is refused" {
  tab = open_tab("/products/2")
  save_unheard(tab, "/products/5/edit", other => {
    other.click("Delete")
    other.click("Delete product")
  })

  tab.click(forbid_halves)
  expect tab.is_visible("That's no longer in the catalog, so nothing was changed.")
  expect tab.is_disabled(top_bar_undo)
  tab.reload()
  expect stand_ins(tab) == ["Stoneground flour"]
}

test "the last 50 changes can be undone, and a reload ends that" {
  set_time_limit(120s)
  (tab, field) = (open_tab("/products/5"), "Moulin Clair Plain flour, 500 g at Ixelles")
  for packs in 1..=52 {
    tab.type(field, "{packs}")
    tab.press("enter")
  }

  for _ in 0..50 { tab.click(top_bar_undo) }
  expect tab.value(field) == "2" and tab.is_disabled(top_bar_undo)
  tab.click(top_bar_redo)
  tab.reload()
  expect tab.value(field) == "3" and tab.is_disabled(top_bar_undo)
}

test "a form doesn't bring back a deleted product that this tab hadn't heard of" {
  tab = open_tab("/products/5/edit")
  save_unheard(tab, "/products/5/edit", other => {
    other.click("Delete")
    other.click("Delete product")
  })

  tab.click("Save product")
  expect tab.is_visible("This product isn't in the catalog.") and tab.count(css(".list-row")) == 41
}

test "clearing an approval doesn't clear a forbidden swap that this tab hadn't heard of" {
  tab = open_tab("/products/2")
  tab.click(approve_halves)
  save_unheard(tab, "/products/2", other => other.click(forbid_halves))
  tab.click(approve_halves)
  expect stand_ins(tab) == ["Stoneground flour"]
  expect tab.has_text(css(".toasts"), "The catalog was changed in another tab")
}

test "undoing a change that couldn't be saved keeps a swap that another tab has forbidden" {
  tab = open_tab("/products/2")
  tab.set_storage_full(true)
  tab.click(approve_stoneground)
  tab.set_storage_full(false)
  other = open_tab("/products/2", browser: "elsewhere")
  other.click(forbid_halves)
  tab.store(:local, "catalog", other.stored(:local, "catalog"))
  tab.click(top_bar_undo)
  tab.reload()
  expect stand_ins(tab) == ["Stoneground flour"]
}

test "a backup has a forbidden swap that this tab hadn't heard of" {
  tab = open_tab("/settings")
  save_unheard(tab, "/products/2", other => other.click(forbid_halves))
  expect backup_from(tab) == tab.stored(:local, "catalog")
}

// The controls that change the catalog on the strength of what their screen shows.
type Control =
  | approve
  | count
  | remove_swap
  | delist
  | add_depot
  | remove_depot
  | limits
  | start_over
  | delete
  | undo

// It starts at the flour's pane.
fn operate(tab: BrowserTab, control: Control) {
  match control {
    :approve => tab.click(approve_halves)
    :count => {
      tab.type("Moulin Clair Plain flour, 1 kg at Ixelles", "7")
      tab.press("enter")
    }
    :remove_swap => click_each(tab, ["Swaps", css("tbody tr:first-child [data-tip=Remove]")])
    :delist => click_each(tab, ["Brands", css(".list-row:first-child a"), "Delist Atlas"])
    :add_depot => {
      click_each(tab, ["Depots", "Add a depot"])
      tab.type("Depot name", "Forest")
      tab.click("Save depot")
    }
    :remove_depot => click_each(tab, ["Depots", "Remove Schaerbeek", "Remove depot"])
    :limits => {
      tab.click("Settings")
      tab.type("Dearer", "60")
      tab.click("Save settings")
    }
    :start_over => start_empty(tab)
    :delete => click_each(tab, ["Edit", "Delete", "Delete product"])
    :undo => tab.click(top_bar_undo)
  }
}

test "no control saves over a catalog that its tab hasn't shown" {
  set_time_limit(4m)
  control = Control.all[each(0..Control.all.size)]
  (has_failed_to_save, is_heard) = each((false, false), (true, false), (true, true))
  other = open_tab("/products/2", browser: "elsewhere")
  other.click(forbid_halves)
  theirs = other.stored(:local, "catalog")

  tab = open_tab("/products/2")
  tab.set_storage_full(has_failed_to_save)
  tab.click(approve_stoneground)
  tab.set_storage_full(false)
  tab.store(:local, "catalog", theirs, is_heard: is_heard)
  operate(tab, control)
  expect tab.stored(:local, "catalog") == theirs
  if has_failed_to_save {
    expect tab.has_text(css(".storage"), "Another tab has saved")
    expect tab.has_text(css(".toasts"), "Another tab has saved, so nothing was changed.")
  } else {
    expect tab.has_text(css(".toasts"), "The catalog was changed in another tab")
  }
}

table name_of_change(control: Control) -> Str {
  :approve      => "the ruling on Moulin Clair Plain flour, 500 g"
  :count        => "the count of Moulin Clair Plain flour, 1 kg at Ixelles"
  :remove_swap  => "the removal of the swap from Atlas Halal chicken stock, 8 pcs to Zonnehof Vegetable stock, 8 pcs"
  :delist       => "the delisting of Atlas"
  :add_depot    => "the new depot Forest"
  :remove_depot => "the removal of Schaerbeek"
  :limits       => "the change of settings"
  :start_over   => "the replacing of the catalog with an empty one"
  :delete       => "the deletion of Plain flour"
  :undo         => ""
}

test "whichever control was used, each undo and redo says which change it was" {
  set_time_limit(120s)
  controls = Control.all.filter(it => it != :undo)
  control = controls[each(0..controls.size)]
  tab = open_tab("/products/2")
  tab.click(approve_stoneground)
  operate(tab, control)
  changed = tab.stored(:local, "catalog")
  (first, second) = ("the ruling on Zonnehof Stoneground flour, 1 kg", name_of_change(control))
  for (button, message) in [
    (Text("Undo"), "Took back {second}."),
    (top_bar_undo, "Took back {first}."),
    (toast_redo, "Repeated {first}."),
    (top_bar_redo, "Repeated {second}."),
  ] {
    tab.click(button)
    expect tab.is_visible(message) and tab.count(css(".toast")) == 1
  }

  expect tab.stored(:local, "catalog") == changed
}

// Each is a screen, the button that opens a dialog there, and the button that confirms it.
const dialogs: [(Str, Str, Str)] = [
  ("/swaps", "Edit Basko Olive oil, 750 ml to Atlas Extra virgin olive oil, 250 ml", "Save swap"),
  ("/depots", "Rename Schaerbeek", "Save depot"),
  ("/depots", "Remove Schaerbeek", "Remove depot"),
  ("/products/6/edit", "Delete", "Delete product"),
  ("/settings", "Start an empty catalog", "Replace catalog"),
]

test "no dialog saves over a change that was made behind it" {
  (address, open, confirm) = dialogs[each(0..dialogs.size)]
  (mine, theirs) = (open_tab(address), open_tab("/products/2"))
  mine.click(open)
  theirs.click(forbid_halves)
  newest = theirs.stored(:local, "catalog")
  mine.click(confirm)
  expect mine.stored(:local, "catalog") == newest
  expect mine.has_text(css(".toasts"), "The catalog was changed in another tab")
}

fn add_product(tab: BrowserTab, name: Str) {
  click_each(tab, ["Products", "New product"])
  for (field, text) in [
    ("Name", name),
    ("Brand", "Alba"),
    ("Kind", "Rice"),
    ("Pack size", "1 kg"),
    ("Price in euros", "2"),
  ] {
    tab.type(field, text)
  }

  tab.click("Save product")
}

test "a reload asks first while a product couldn't be saved, and moving between screens doesn't" {
  tab = open_tab("/")
  tab.set_storage_full(true)
  add_product(tab, "Long rice")
  tab.click("Settings")
  expect tab.address() == "/settings" and tab.browser_messages().is_empty()
  tab.reload()
  expect tab.browser_messages() == ["Leave site?"]
}

test "a reload asks nothing once a later change has saved the product too" {
  tab = open_tab("/")
  tab.set_storage_full(true)
  add_product(tab, "Long rice")
  tab.set_storage_full(false)
  add_product(tab, "Short rice")
  tab.reload()
  expect tab.browser_messages().is_empty()
  expect tab.texts(css(".list-row strong")).filter(it => it.ends_with(" rice"))
    == ["Long rice", "Short rice"]
}

test "whichever control was used, leaving asks first just if its change is unsaved" {
  set_time_limit(120s)
  (control, is_full) = (Control.all[each(0..Control.all.size)], each(false, true))
  tab = open_tab("/products/2")
  tab.click(approve_stoneground)
  before = tab.stored(:local, "catalog")
  tab.set_storage_full(is_full)
  operate(tab, control)
  click_each(tab, ["Gaps", "Settings", "Download backup"])
  tab.back()
  expect tab.address() == "/gaps" and tab.browser_messages().is_empty()

  is_unsaved = tab.downloads()[0].text() != tab.stored(:local, "catalog")
  expect is_unsaved == (tab.stored(:local, "catalog") == before)
  tab.reload()
  expect tab.browser_messages().size == if is_unsaved { 1 } else { 0 }
}

const download_unread = "Download unreadable catalog"

test "Settings offers a saved catalog that can't be read, before a change and after one" {
  tab = open_tab("/products/2")
  tab.click(approve_stoneground)
  whole = tab.stored(:local, "catalog") else panic("it was just saved")
  cut = whole[..whole.size - 5]
  tab.store(:local, "catalog", cut)
  tab.reload()
  tab.click(css(".storage a"))
  tab.click(download_unread)

  tab.visit("/products/2")
  operate(tab, :count)
  tab.reload()
  tab.click(css(".storage a"))
  tab.click(download_unread)
  expect tab.downloads().map(it => it.text()) == [cut, cut]
}

test "a browser that never had an unreadable catalog has no such offer" {
  tab = open_tab("/products/2")
  operate(tab, :count)
  tab.click("Settings")
  expect not tab.is_visible(download_unread) and tab.count(css(".storage")) == 0
}

type Mishap = damage | change | change_elsewhere | fill_up | make_room | reload

test "whatever happens next, each catalog that couldn't be read is offered as it was saved" {
  set_time_limit(120s)
  (first, second) = (Mishap.all[each(0..Mishap.all.size)], Mishap.all[each(0..Mishap.all.size)])
  tab = open_tab("/settings")
  var damaged = List<Text>()
  for at, mishap in [Mishap.damage, first, second, :change] {
    match mishap {
      :damage => {
        // A damaged text that's still in the catalog's place is overwritten by this test itself.
        damaged.retain(it => tab.stored(:local, "catalog") != it)
        damaged.push("\u{feff} \{\"blé\":\r\n{at} ")
        tab.store(:local, "catalog", damaged.last())
        tab.reload()
      }
      :change | :change_elsewhere => {
        changed = if mishap == :change { tab } else { open_tab("/settings") }
        changed.type("Less", "{20 + at}")
        changed.click("Save settings")
      }
      :fill_up | :make_room => tab.set_storage_full(mishap == :fill_up)
      :reload => tab.reload()
    }

    earlier = tab.downloads().size
    for n in 1..=tab.count(css(".unread button")) {
      tab.click(css(".unread button:nth-child({n})"))
    }

    expect tab.downloads()[earlier..].map(it => it.body) == damaged.map(it => it.into_bytes())
    expect tab.attribute(css(".storage a"), "href") == "/settings"
  }
}

test "the warning can be hidden until another catalog can't be read, and the offer stays" {
  tab = open_tab("/products/2")
  for damaged in ["damaged", "damaged again"] {
    tab.store(:local, "catalog", damaged)
    tab.visit("/products/2")
    operate(tab, :count)
    tab.click("Hide this warning")
    tab.visit("/settings")
    expect tab.count(css(".storage")) == 0 and tab.is_visible(download_unread)
  }
}

test "a catalog that was damaged unheard is offered once this tab's save has moved it" {
  tab = open_tab("/products/2")
  tab.store(:local, "catalog", "damaged", is_heard: false)
  operate(tab, :limits)
  expect downloaded(tab, download_unread) == "damaged"
}

fn stored_texts(tab: BrowserTab) -> Map<Text, Text?> {
  Map.of(tab.stored_keys(:local), key => (key, tab.stored(:local, key)))
}

// A killed browser starts again with the texts that it last wrote to disk, and with all its files.
// test/crash.py kills a real one.
fn crash(tab: BrowserTab, on_disk: Map<Text, Text?>) {
  wait(5s)
  for key in tab.stored_keys(:local) { tab.store(:local, key, none, is_heard: false) }
  for key, text in on_disk { tab.store(:local, key, text, is_heard: false) }
  tab.reload()
}

test "whichever control was used, and whatever a crash takes, the catalog opens as it was left" {
  set_time_limit(4m)
  (control, kept_saves) = (Control.all[each(0..Control.all.size)], each(0, 1))
  tab = open_tab("/products/2")
  var on_disk = stored_texts(tab)
  tab.click(approve_stoneground)
  if kept_saves == 1 { on_disk = stored_texts(tab) }
  operate(tab, control)
  left = backup_from(tab)

  // What's put back may be lost again, before the browser has written it.
  for _ in 0..2 {
    crash(tab, on_disk)
    expect backup_from(tab) == left and tab.stored(:local, "catalog") == left
  }
}

// The page saved this before it kept a copy against crashes.
const older_catalog: Str = embed "older_catalog.json"

test "an older page's catalog opens whole, with its unreadable text, and then outlasts a crash" {
  tab = open_blank_tab()
  tab.store(:local, "catalog", older_catalog)
  tab.store(:local, "catalog.unread", "damaged")
  on_disk = stored_texts(tab)
  tab.visit("/orders")
  expect tab.has_text(css(".state"), "Sent, and taken off the stock.")
  expect backup_from(tab) == older_catalog.trim()

  tab.type("Less", "20")
  tab.click("Save settings")
  crash(tab, on_disk)
  expect backup_from(tab) == older_catalog.trim().replace(`"less":10`, `"less":20`)
  expect downloaded(tab, download_unread) == "damaged"
}

test "a crash that puts an unreadable catalog back in place loses neither it nor the later save" {
  tab = open_blank_tab()
  tab.store(:local, "catalog", "damaged")
  on_disk = stored_texts(tab)
  tab.visit("/products/2")
  tab.click(forbid_halves)
  crash(tab, on_disk)
  expect stand_ins(tab) == ["Stoneground flour"]
  tab.click(css(".storage a"))
  expect downloaded(tab, download_unread) == "damaged"
}

test "what a crash took is shown even if there's no room for it, and is saved once there is" {
  tab = open_tab("/products/2")
  on_disk = stored_texts(tab)
  tab.click(forbid_halves)
  tab.set_storage_full(true)
  crash(tab, on_disk)
  expect stand_ins(tab) == ["Stoneground flour"]
  expect tab.has_text(css(".storage"), "This browser couldn't save your changes.")
  tab.set_storage_full(false)
  tab.reload()
  expect stand_ins(tab) == ["Stoneground flour"] and tab.count(css(".storage")) == 0
}

// Leaves the browser as a tab would that was closed between its save and its copy.
fn save_uncopied(tab: BrowserTab, text: Str) {
  tab.store(:local, "catalog", text)
  tab.store(:local, "saved-at", "{(tab.stored(:local, "saved-at")?.to_int() else 0) + 1}")
}

test "a copy never replaces a later save, which is copied as the page opens" {
  tab = open_tab("/products/2")
  tab.click(approve_stoneground)
  on_disk = stored_texts(tab)
  save_uncopied(tab, older_catalog)
  tab.reload()
  expect backup_from(tab) == older_catalog.trim()
  crash(tab, on_disk)
  expect backup_from(tab) == older_catalog.trim()
}

test "a copy that can't be read is offered, and the page says that changes weren't kept" {
  tab = open_tab("/products/2")
  tab.click(forbid_halves)
  on_disk = stored_texts(tab)
  save_uncopied(tab, "damaged")
  tab.reload()
  crash(tab, on_disk)
  expect stand_ins(tab) == ["Stoneground flour"]
  expect tab.has_text(css(".storage"), "couldn't keep your latest changes safe from a crash")
  tab.click(css(".storage a"))
  expect downloaded(tab, download_unread) == "damaged"
}

test "two tabs that take turns both have every change after a crash" {
  (first, second) = (open_tab("/products/2"), open_tab("/products/2"))
  on_disk = stored_texts(first)
  first.click(approve_stoneground)
  second.click(forbid_halves)
  first.click(approve_tipo)
  crash(second, on_disk)
  first.reload()
  for tab in [first, second] {
    expect stand_ins(tab) == ["Stoneground flour", "Tipo 00 flour"]
  }
}
