// Importing a file of orders, and then adding late ones.
import test_tabs { css, open_tab }
import ../helpers {
  add_orders, downloaded, import_orders, is_asking, open_with_batch, orders, send, small_oil_stock,
  top_bar_redo, top_bar_undo,
}
import ../sample_rows {
  flour, four_oil_orders, milk, more_for_a, morning, oil, one_oil_order, spaghetti, top,
}
import ./batch_helpers { counts, files, open_large, picks, sends, six_small, three_small }

with test_tabs

const two_half_flours = "2 × 500 g Moulin Clair Plain flour"

test "with no batch, the columns are explained, and the example works with the sample" {
  tab = open_tab("/")
  tab.click("Orders")
  expect tab.texts(css(".guide dt"))
    == ["Order", "Brand, Name, Size", "Packs", "Needs optional", "Substitutes optional"]
  import_orders(tab, downloaded(tab, "Download an example"))
  expect tab.is_visible("Imported 9 lines for Ixelles.") and tab.count(css(".guide")) == 0
  expect counts(tab) == ["3", "3", "3"]
}

test "a bad file is refused, saying where and why, and the batch stays" {
  tab = open_with_batch(four_oil_orders)
  before = tab.stored(:local, "catalog")
  for (rows, words) in [
    ("{top}A,{oil},1,sesame-free,", "Line 2: The need “sesame-free” isn't one of"),
    ("Order,Brand,Name,Size,Packs,Need\nA,{oil},1,", "The heading “Need” isn't one of"),
    ("{top}A,{oil},0,,", "Line 2: Packs has to be a whole number"),
    ("{top}A,{oil},1.5,,", "Line 2: Packs has to be a whole number"),
    ("{top}A,{oil},60,,\nA,{oil},40,,", "Line 3: That makes 100 packs"),
    (
      "{top}A,{oil.replace("ml", "g")},1,,",
      "Line 2: The catalog has no “Casa Lina Extra virgin olive oil, 750 g”.",
    ),
    ("{top}A,{oil},1,,maybe", "Line 2: Substitutes has to be yes, no or blank."),
  ] {
    import_orders(tab, rows)
    expect tab.has_text(css("main [role=alert]"), "Nothing was imported. {words}")
    expect tab.stored(:local, "catalog") == before and counts(tab) == ["1", "1", "2"]
  }

  import_orders(tab, "{top}A,casa lina,EXTRA VIRGIN OLIVE OIL,0.75 L,1,vegan; Nut-free,")
  tab.click("Replace batch")
  expect sends(tab) == [three_small] and tab.count(css("main [role=alert]")) == 0
  expect tab.texts(css(".order small")) == ["Needs vegan, nut-free"]
}

test "a file of orders needs more than its headings, and may have | between its cells" {
  tab = open_with_batch(top)
  expect tab.is_visible("Nothing was imported. The file has no rows below its headings.")
  import_orders(tab, one_oil_order.replace(",", "|"))
  expect sends(tab) == [six_small]
}

test "a file that isn't UTF-8 is refused, and the refusal stays with its depot" {
  tab = open_tab("/orders")
  import_orders(tab, concat([four_oil_orders, [0xe9]]))
  expect tab.is_visible("That couldn't be read. It has to be UTF-8 text.")
  tab.type("Depot", "Schaerbeek")
  expect tab.count(css("main [role=alert]")) == 0
}

test "replacing an unsent batch asks first, and is one change" {
  tab = open_with_batch(four_oil_orders)
  for (answer, expected) in [("Cancel", "1 1 2"), ("Replace batch", "1 0 0")] {
    import_orders(tab, "{top}Z,{milk},1,,")
    expect tab.is_visible("Replace the batch at Ixelles?")
    expect tab.is_visible("The batch that's there hasn't been sent.")
    tab.click(answer)
    expect counts(tab).join(" ") == expected
  }

  tab.click(top_bar_undo)
  expect counts(tab) == ["1", "1", "2"]
}

test "a sent batch is replaced without a question, unless the file has one of its orders" {
  (order, asks) = each(("E", false), (" d", true))
  tab = open_with_batch(four_oil_orders)
  send(tab)
  import_orders(tab, "{top}Z,{milk},1,,\n{order},{milk},1,,")
  expect tab.is_visible("Replace batch") == asks
  if asks { tab.click("Replace batch") }
  expect counts(tab) == ["2", "0", "0"] and small_oil_stock() == ["1", "10"]
}

test "an import doesn't replace a batch that this tab hadn't heard of" {
  (tab, other) = (open_tab("/orders"), open_tab("/orders", browser: "elsewhere"))
  import_orders(other, four_oil_orders)
  tab.store(:local, "catalog", other.stored(:local, "catalog"), is_heard: false)
  import_orders(tab, "{top}Z,{milk},1,,")
  expect tab.has_text(css(".toasts"), "The catalog was changed in another tab")
  expect counts(tab) == ["1", "1", "2"]
}

test "new orders join the end of the queue unasked, as one change that's saved" {
  tab = open_with_batch(morning)
  expect sends(tab) == [six_small, two_half_flours]
  add_orders(tab, "{top}C,{oil},2,,\nD,{oil},1,,")
  expect not is_asking(tab)
  expect tab.is_visible("At Ixelles, 2 lines are new and 0 got more packs.")
  expect sends(tab) == [six_small, two_half_flours, six_small, "Nothing"]
  expect tab.texts(css("tr:nth-child(4) .why > *"))
    == ["1 short", "It's sold out here.", "Other lines took the stock that could have stood in."]
  expect counts(tab) == ["0", "3", "1"] and small_oil_stock() == ["12", "10"]
  expect picks(tab)[..4] == ["Extra virgin olive oil", "Atlas · 250 ml · €3.19", "12", "0"]
  expect files(tab)[1].replace("\"", "").lines()[1] == "Atlas,Extra virgin olive oil,250 ml,12,0"

  tab.click("Order lines")
  tab.click(top_bar_undo)
  expect orders(tab) == ["A", "B"]
  tab.click(top_bar_redo)
  expect orders(tab) == ["A", "B", "C", "D"]
  tab.reload()
  expect orders(tab) == ["A", "B", "C", "D"]
  send(tab)
  expect small_oil_stock() == ["0", "10"]
}

test "a row for an order that's there asks first, and is shown with that order" {
  tab = open_with_batch(morning)
  before = tab.stored(:local, "catalog")
  for answer in ["Cancel", "escape", "Add to batch"] {
    expect tab.stored(:local, "catalog") == before and not is_asking(tab)
    add_orders(tab, more_for_a)
    expect tab.is_visible("Add this file to the batch at Ixelles?")
    expect tab.texts(css("dialog[open] p"))
      == ["Order “A” is already in the batch, so this file may have been added before."]
    if answer == "escape" { tab.press(answer) } else { tab.click(answer) }
  }

  expect orders(tab) == ["A", "A", "B"]
  expect sends(tab) == [six_small, "3 as ordered", two_half_flours]
  expect files(tab)[0]
      .replace("\"", "")
      .lines()[1..]
      .map(row => row.split(',').list()[..7].join(","))
    == ["A,{oil},2,Made up,0", "A,{spaghetti},3,As ordered,3", "B,{flour},1,Made up,0"]
}

test "more packs for a line keep its place in the queue" {
  tab = open_with_batch(morning)
  add_orders(tab, "{top}C,{oil},2,,\nA,{oil},1,,")
  tab.click("Add to batch")
  expect tab.is_visible("At Ixelles, 1 line is new and 1 got more packs.")
  expect tab.texts(css(".wanted")) == ["3", "1", "2"]
  expect sends(tab) == ["9 × 250 ml Atlas Extra virgin olive oil", two_half_flours, three_small]
  expect tab.texts(css(".why .badge")) == ["Made up", "Made up", "1 short"]
}

test "a bad late file is refused whole, and a line can reach 99 packs" {
  tab = open_with_batch(morning)
  before = tab.stored(:local, "catalog")
  for (rows, words) in [
    (
      "{top}A,{oil},98,,",
      "Line 2: That makes 100 packs of one product in order “A”, and the most is 99.",
    ),
    (
      "{top}C,{oil},1,,\nC,Basko,Caviar,50 g,1,,",
      "Line 3: The catalog has no “Basko Caviar, 50 g”.",
    ),
    (top, "The file has no rows below its headings."),
  ] {
    add_orders(tab, rows)
    expect tab.texts(css("main [role=alert]")) == ["Nothing was added. {words}"]
    expect tab.stored(:local, "catalog") == before and orders(tab) == ["A", "B"]
    expect not is_asking(tab)
  }

  add_orders(tab, concat([more_for_a, [0xe9]]))
  expect tab.is_visible("That couldn't be read. It has to be UTF-8 text.")

  add_orders(tab, "{top}A,{oil},97,,")
  tab.click("Add to batch")
  expect tab.texts(css("tr:first-child :is(.wanted, .what, .send small, .why .badge)"))
    == ["99", "12 × 250 ml Atlas Extra virgin olive oil", "In place of 4 packs", "95 short"]
  expect tab.count(css("main [role=alert]")) == 0
}

test "a late order's needs and its no are its own" {
  tab = open_with_batch(morning)
  add_orders(tab, "{top}E,{flour},1,Organic,\nF,{flour},1,,no")
  expect sends(tab)
    == [six_small, two_half_flours, "1 × 1 kg Zonnehof Stoneground flour", "Nothing"]
  expect tab.texts(css(".why small"))
    == ["It's sold out here.", "The shopper said no to stand-ins."]
}

test "a late row in Turkish capitals joins its order, and keeps its no and its needs" {
  tab = open_with_batch("{top}Aydın,{oil},1,,no\nipek,{oil},1,Organic,")
  add_orders(tab, "{top}AYDIN,{flour},1,,\nİPEK,{flour},1,,")
  tab.click("Add to batch")
  expect orders(tab) == ["Aydın", "Aydın", "ipek", "ipek"]
  expect sends(tab) == ["Nothing", "Nothing", "Nothing", "1 × 1 kg Zonnehof Stoneground flour"]
  expect tab.texts(css("tr:nth-child(2) .why > *"))
    == ["1 short", "It's sold out here.", "The shopper said no to stand-ins."]
}

test "only an unsent batch takes late orders, even if the question was open" {
  first = open_with_batch(morning)
  first.type("Depot", "Saint-Gilles")
  expect not first.is_visible("Add orders")
  first.type("Depot", "Ixelles")
  expect first.is_visible("Add orders")

  add_orders(first, more_for_a)
  second = open_tab("/orders")
  send(second)
  sent = second.stored(:local, "catalog")
  first.click("Add to batch")
  expect first.has_text(css(".toasts"), "The catalog was changed in another tab")
  for tab in [first, second] {
    expect tab.stored(:local, "catalog") == sent
    expect orders(tab) == ["A", "B"] and not tab.is_visible("Add orders")
  }
}

test "of two tabs that say yes to the same late file, the second is refused" {
  first = open_with_batch(morning)
  second = open_tab("/orders")
  for tab in [first, second] { add_orders(tab, "{top}A,{oil},1,,") }
  for tab in [first, second] { tab.click("Add to batch") }
  expect second.has_text(css(".toasts"), "The catalog was changed in another tab")
  expect second.texts(css(".wanted")) == ["3", "1"]
}

test "a tab that hadn't heard of a sending or an addition adds nothing" {
  (tab, other) = (open_with_batch(morning), open_tab("/orders", browser: "elsewhere"))
  import_orders(other, morning)
  if each(true, false) { send(other) } else { add_orders(other, "{top}Y,{milk},1,,") }
  theirs = other.stored(:local, "catalog")
  tab.store(:local, "catalog", theirs, is_heard: false)
  add_orders(tab, "{top}Z,{milk},1,,")
  expect tab.has_text(css(".toasts"), "The catalog was changed in another tab")
  expect tab.stored(:local, "catalog") == theirs and orders(tab) == orders(other)
}

test "late orders go to the batch that was asked about, even if another tab chooses another depot" {
  tab = open_with_batch(morning)
  other = open_tab("/orders")
  other.type("Depot", "Saint-Gilles")
  import_orders(other, morning)
  other.type("Depot", "Ixelles")
  add_orders(tab, more_for_a)
  other.type("Depot", "Saint-Gilles")
  tab.click("Add to batch")
  expect orders(tab) == ["A", "B"]
  tab.type("Depot", "Ixelles")
  expect orders(tab) == ["A", "A", "B"]
}

test "a late file isn't held to a spreadsheet's 5 MB" {
  set_time_limit(120s)
  tab = open_with_batch(one_oil_order)
  add_orders(tab, "{top}B,{flour},1,,{"\n".repeat(5_000_000)}")
  expect orders(tab) == ["A", "B"]
}

test "a file of 2,000 rows is added to a batch of 1,000 lines" {
  set_time_limit(120s)
  (tab, rows) = open_large()
  import_orders(tab, rows.lines()[..1001].join("\n").replace(",99,", ",1,"))
  add_orders(tab, rows.replace(",99,", ",98,"))
  tab.click("Add to batch")
  expect tab.is_visible("At North, 1,000 lines are new and 1,000 got more packs.")
  expect tab.texts(css(".wanted"))[4..6] == ["20", "99"] and tab.is_visible("1–25 of 2,000")
}
