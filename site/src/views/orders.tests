import test_tabs { BrowserTab, css, open_tab }
import ../cases {
  basko_milk, first_case, flour, half_milk, import_orders, milk, oil, spaghetti, top,
}

with test_tabs

const three_small = "3 × 250 ml Atlas Extra virgin olive oil"
const six_small = "6 × 250 ml Atlas Extra virgin olive oil"
const small_oil_at_ixelles = "Atlas Extra virgin olive oil, 250 ml at Ixelles"
const small_oil_pane = "/products/39"

fn open_with(rows: Str) -> BrowserTab {
  tab = open_tab("/orders")
  import_orders(tab, rows)
  tab
}

fn counts(tab: BrowserTab) -> List<Text> { tab.texts(css(".stats dd")) }
fn sends(tab: BrowserTab) -> List<Text> { tab.texts(css(".send .what")) }

test "with no batch, the columns are explained, and the example works with the sample" {
  tab = open_tab("/")
  tab.click("Orders")
  expect tab.texts(css(".guide dt"))
    == ["Order", "Brand, Name, Size", "Packs", "Needs optional", "Substitutes optional"]
  tab.click("Download an example")
  import_orders(tab, tab.downloads()[0].text())
  expect tab.is_visible("Imported 9 lines for Ixelles.") and tab.count(css(".guide")) == 0
  expect counts(tab) == ["3", "3", "3"]
}

test "case 1: each line shows what to send, and follows the stock without taking any" {
  tab = open_with(first_case)
  expect counts(tab) == ["1", "1", "2"]
  expect tab.texts(css(".order strong")) == ["A", "B", "C", "D"]
  expect tab.texts(css(".wanted")) == ["2", "2", "1", "2"]
  expect sends(tab) == [six_small, three_small, "Nothing", "2 as ordered"]
  expect tab.texts(css(".send small")) == ["In place of 2 packs", "In place of 1 pack"]
  expect tab.texts(css(".send .badge"))
    == ["Same amount", "€2.16 dearer", "Same amount", "€1.08 dearer"]
  expect tab.texts(css(".why .badge")) == ["Made up", "1 short", "1 short", "As ordered"]
  expect tab.texts(css("tr:nth-child(3) .why small"))
    == ["It's sold out here.", "Other lines took the stock that could have stood in."]

  depots = open_tab("/depots")
  depots.type("Search", "olive")
  expect depots.value(small_oil_at_ixelles) == "12"
  depots.type(small_oil_at_ixelles, "17")
  depots.press("enter")
  expect sends(tab) == [six_small, six_small, three_small, "2 as ordered"]
  expect counts(tab) == ["1", "3", "0"]
}

test "an order's lines are shown together, and those as ordered can be hidden" {
  tab = open_with("{top}Z,{half_milk},23,,\nA,{flour},1,vegan,no\nZ,{spaghetti},1,,")
  expect tab.texts(css(".order strong")) == ["Z", "Z", "A"]
  expect tab.texts(css(".order small")) == ["Needs vegan", "No stand-ins"]
  expect tab.texts(css(".send .badge")) == ["500 ml more", "€0.21 dearer"]
  tab.click("Only lines not as ordered")
  expect sends(tab) == ["20 as ordered", "2 × 1 L Polder Whole milk", "Nothing"]
  expect counts(tab) == ["1", "1", "1"]
}

test "case 5: the lines follow a delisting and a deletion, in the chosen language" {
  tab = open_with("{top}A,{milk},2,,\nB,{basko_milk},1,,")
  tab.type("Language of product names", "French")
  other = open_tab("/brands?name=Polder")
  other.click("Delist Polder")
  expect sends(tab) == ["2 × 1 L Zonnehof Lait de prairie", "Nothing"]
  expect tab.texts(css(".why small")) == [
    "It's sold out here.",
    "Nothing here can stand in.",
    "The nearest miss is Zonnehof Lait de prairie, 1 L.",
    "1 pack would cost €1.59, which is 52% more. The limit is 25%.",
  ]

  other.click("Undo")
  other.visit("/products/14/edit")
  other.click("Delete")
  other.click("Delete product")
  tab.reload()
  expect tab.texts(css(".product-cell strong")) == ["Lait entier", "Lait entier"]
  expect tab.count(css(".product-cell a")) == 1
  expect tab.texts(css("tr:first-child .why > *")) == ["2 short", "It's no longer in the catalog."]
}

test "case 7: a bad file is refused, saying where and why, and the batch stays" {
  tab = open_with(first_case)
  before = tab.stored(:local, "catalog")
  for (rows, words) in [
    ("{top}A,{oil},1,sesame-free,", "Line 2: The need “sesame-free” isn't one of"),
    ("Order,Brand,Name,Size,Packs,Need\nA,{oil},1,", "The heading “Need” isn't one of"),
    ("{top}A,{oil},0,,", "Line 2: Packs has to be a whole number"),
    ("{top}A,{oil},1.5,,", "Line 2: Packs has to be a whole number"),
    ("{top}A,{oil},60,,\nA,{oil},40,,", "Line 3: That makes 100 packs"),
    (
      "{top}A,{oil.replace("ml", "g")},1,,",
      "Line 2: The catalog has no “Casa Lina Extra virgin olive oil, 750 g”.",
    ),
    ("{top}A,{oil},1,,maybe", "Line 2: Substitutes has to be yes, no or blank."),
  ] {
    import_orders(tab, rows)
    expect tab.has_text(css("main [role=alert]"), "Nothing was imported. {words}")
    expect tab.stored(:local, "catalog") == before and counts(tab) == ["1", "1", "2"]
  }

  import_orders(tab, "{top}A,casa lina,EXTRA VIRGIN OLIVE OIL,0.75 L,1,vegan; Nut-free,")
  tab.click("Replace batch")
  expect sends(tab) == [three_small] and tab.count(css("main [role=alert]")) == 0
  expect tab.texts(css(".order small")) == ["Needs vegan, nut-free"]
}

test "a file that isn't UTF-8 is refused, and the refusal stays with its depot" {
  tab = open_tab("/orders")
  tab.add_file("orders.csv", "text/csv", concat([first_case, [0xe9]]))
  tab.type(css("input[type=file]"), "orders.csv")
  expect tab.is_visible("That couldn't be read. It has to be UTF-8 text.")
  tab.type("Depot", "Schaerbeek")
  expect tab.count(css("main [role=alert]")) == 0
}

test "replacing an unsent batch asks first, and is one change" {
  tab = open_with(first_case)
  for (answer, expected) in [("Cancel", "1 1 2"), ("Replace batch", "1 0 0")] {
    import_orders(tab, "{top}Z,{milk},1,,")
    expect tab.is_visible("The batch that's there hasn't been sent.")
    tab.click(answer)
    expect counts(tab).join(" ") == expected
  }

  tab.click("Undo the last change")
  expect counts(tab) == ["1", "1", "2"]
}

test "each depot has its own batch, which changes no other screen" {
  (tab, plain) = (open_with(first_case), open_tab("/", browser: "elsewhere"))
  tab.type("Depot", "Schaerbeek")
  import_orders(tab, first_case)
  expect counts(tab) == ["4", "0", "0"]
  tab.type("Depot", "Ixelles")
  expect counts(tab) == ["1", "1", "2"]

  // Today's note to a first visitor goes as soon as anything has been saved.
  for address in ["/", "/products/38", "/gaps", "/swaps", "/brands?name=Atlas", "/depots"] {
    for it in [tab, plain] { it.visit(address) }
    expect tab.texts(css("main > :not(p.muted)")) == plain.texts(css("main > :not(p.muted)"))
  }
}

fn picks(tab: BrowserTab) -> List<Text> {
  tab.click("Pick list")
  tab.texts(css("tbody :is(.caption > *, .picked, .left)"))
}

// The order lines and the pick list, as they download.
fn files(tab: BrowserTab) -> List<Text> {
  earlier = tab.downloads().size
  for target in ["Order lines", "Download order lines", "Pick list", "Download pick list"] {
    tab.click(target)
  }

  tab.downloads()[earlier..].map(file => file.text().trim_prefix("\u{feff}").lines().join("\n"))
}

test "case 1: the pick list is 11 small oil, leaving 1" {
  expect picks(open_with(first_case))
    == ["Extra virgin olive oil", "Atlas · 250 ml · €3.19", "11", "1"]
}

test "both lists download whole, in the chosen language" {
  tab = open_with("{top}=1+1,{half_milk},23,,\n007,{flour},1,halal,\n007,{spaghetti},1,,")
  tab.type("Language of product names", "French")
  tab.click("Only lines not as ordered")
  expect files(tab).map(text => text.replace("\"", "")) == [
    """
      Order,Brand,Name,Size,Packs,Status,Packs as ordered,Stand-in brand,Stand-in name,Stand-in size,Stand-in packs,In place of packs,Amount,Price,Packs short,Why
      '=1+1,Polder,Lait entier,500 ml,23,Made up,20,Polder,Lait entier,1 L,2,3,500 ml more,€0.21 dearer,0,
      '007,Moulin Clair,Farine de blé,1 kg,1,Short,0,,,,,,,,1,It's sold out here. No stand-in is known to be halal.
      '007,Basko,Spaghetti,500 g,1,As ordered,1,,,,,,,,0,
      """,
    """
      Brand,Name,Size,Packs,Left
      Basko,Spaghetti,500 g,1,28
      Polder,Lait entier,500 ml,20,0
      Polder,Lait entier,1 L,2,62
      """,
  ]
  expect tab.texts(css(".caption strong")) == ["Spaghetti", "Lait entier", "Lait entier"]
}

test "each list has something to say when it's empty" {
  tab = open_with("{top}A,{flour},1,,no")
  expect picks(tab).is_empty() and tab.is_visible("There's nothing to pick.")
  tab.type("Depot", "Schaerbeek")
  import_orders(tab, "{top}A,{flour},1,,no")
  tab.click("Only lines not as ordered")
  expect tab.is_visible("Every line is as ordered.")
}
