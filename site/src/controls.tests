// A way to use each kind of control, for the tests that try them all.
import test_tabs { BrowserTab, css }
import ./helpers { approve_halves, click_each, start_empty, top_bar_undo }

// The controls that change the catalog on the strength of what their screen shows.
pub type Control =
  | approve
  | count
  | remove_swap
  | delist
  | add_depot
  | remove_depot
  | limits
  | start_over
  | delete
  | undo

// It starts at the flour's pane.
pub fn operate(tab: BrowserTab, control: Control) {
  match control {
    :approve => tab.click(approve_halves)
    :count => {
      tab.type("Moulin Clair Plain flour, 1 kg at Ixelles", "7")
      tab.press("enter")
    }
    :remove_swap => click_each(tab, ["Swaps", css("tbody tr:first-child [data-tip=Remove]")])
    :delist => click_each(tab, ["Brands", css(".list-row:first-child a"), "Delist Atlas"])
    :add_depot => {
      click_each(tab, ["Depots", "Add a depot"])
      tab.type("Depot name", "Forest")
      tab.click("Save depot")
    }
    :remove_depot => click_each(tab, ["Depots", "Remove Schaerbeek", "Remove depot"])
    :limits => {
      tab.click("Settings")
      tab.type("Dearer", "60")
      tab.click("Save settings")
    }
    :start_over => start_empty(tab)
    :delete => click_each(tab, ["Edit", "Delete", "Delete product"])
    :undo => tab.click(top_bar_undo)
  }
}
