import test_tabs { css, open_tab }
import ./controls { operate }
import ./helpers { approve_stoneground, download_unread, downloaded }

with test_tabs

test "a saved catalog that can't be read is reported, and isn't lost at the next save" {
  tab = open_tab("/products/2")
  tab.store(:local, "catalog", "damaged")
  tab.reload()
  expect tab.has_text(css(".storage"), "The saved catalog couldn't be read")
  tab.click(approve_stoneground)
  expect tab.stored(:local, "catalog.unread") == "damaged"
}

test "Settings offers a saved catalog that can't be read, before a change and after one" {
  tab = open_tab("/products/2")
  tab.click(approve_stoneground)
  whole = tab.stored(:local, "catalog") else panic("it was just saved")
  cut = whole[..whole.size - 5]
  tab.store(:local, "catalog", cut)
  tab.reload()
  tab.click(css(".storage a"))
  tab.click(download_unread)

  tab.visit("/products/2")
  operate(tab, :count)
  tab.reload()
  tab.click(css(".storage a"))
  tab.click(download_unread)
  expect tab.downloads().map(it => it.text()) == [cut, cut]
}

test "a browser that never had an unreadable catalog has no such offer" {
  tab = open_tab("/products/2")
  operate(tab, :count)
  tab.click("Settings")
  expect not tab.is_visible(download_unread) and tab.count(css(".storage")) == 0
}

type Mishap = damage | change | change_elsewhere | fill_up | make_room | reload

test "whatever happens next, each catalog that couldn't be read is offered as it was saved" {
  set_time_limit(120s)
  (first, second) = (Mishap.all[each(0..Mishap.all.size)], Mishap.all[each(0..Mishap.all.size)])
  tab = open_tab("/settings")
  var damaged = List<Text>()
  for at, mishap in [Mishap.damage, first, second, :change] {
    match mishap {
      :damage => {
        // A damaged text that's still in the catalog's place is overwritten by this test itself.
        damaged.retain(it => tab.stored(:local, "catalog") != it)
        damaged.push("\u{feff} \{\"blé\":\r\n{at} ")
        tab.store(:local, "catalog", damaged.last())
        tab.reload()
      }
      :change | :change_elsewhere => {
        changed = if mishap == :change { tab } else { open_tab("/settings") }
        changed.type("Less", "{20 + at}")
        changed.click("Save settings")
      }
      :fill_up | :make_room => tab.set_storage_full(mishap == :fill_up)
      :reload => tab.reload()
    }

    earlier = tab.downloads().size
    for n in 1..=tab.count(css(".unread button")) {
      tab.click(css(".unread button:nth-child({n})"))
    }

    expect tab.downloads()[earlier..].map(it => it.body) == damaged.map(it => it.into_bytes())
    expect tab.attribute(css(".storage a"), "href") == "/settings"
  }
}

test "the warning can be hidden until another catalog can't be read, and the offer stays" {
  tab = open_tab("/products/2")
  for damaged in ["damaged", "damaged again"] {
    tab.store(:local, "catalog", damaged)
    tab.visit("/products/2")
    operate(tab, :count)
    tab.click("Hide this warning")
    tab.visit("/settings")
    expect tab.count(css(".storage")) == 0 and tab.is_visible(download_unread)
  }
}

test "a catalog that was damaged unheard is offered once this tab's save has moved it" {
  tab = open_tab("/products/2")
  tab.store(:local, "catalog", "damaged", is_heard: false)
  operate(tab, :limits)
  expect downloaded(tab, download_unread) == "damaged"
}
