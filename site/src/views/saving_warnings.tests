import test_tabs { BrowserTab, css, open_blank_tab }
import ../helpers { approve_stoneground, download_unread, downloaded, forbid_halves }

with test_tabs

fn warns_only(tab: BrowserTab, words: Str) -> Bool { tab.texts(css(".storage > span")) == [words] }

test "only the most urgent warning shows, as a catalog is unreadable, unsaved and then saved" {
  tab = open_blank_tab()
  tab.store(:local, "catalog", "damaged")
  tab.visit("/products/2")
  expect warns_only(
    tab,
    "The saved catalog couldn't be read, so this is the sample. Download it in Settings, or restore a backup there.",
  )
  tab.set_storage_full(true)
  tab.click(forbid_halves)
  expect warns_only(
    tab,
    "This browser couldn't save your changes. Download a backup before you close the page.",
  )
  tab.set_storage_full(false)
  tab.click(approve_stoneground)
  expect warns_only(
    tab,
    "An earlier saved catalog couldn't be read, and has been kept. Download it in Settings.",
  )

  tab.reload()
  for ruling in [forbid_halves, approve_stoneground] {
    expect tab.attribute(ruling, "aria-pressed") == "true"
  }

  tab.click("Settings")
  expect downloaded(tab, download_unread) == "damaged"
}
