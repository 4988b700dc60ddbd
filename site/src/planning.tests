// The batches here are for the sample at Ixelles, unless they're generated.
import json
import ./rules/backup
import ./rules/batch { Addition, Batch, Standing }
import ./rules/catalog { DepotId, Gone, OutOfDate }
import ./rules/order_file
import ./rules/rounds { DrawnLine, lines_of }
import ./rules/shops { Position, Shop, id_at }
import ./sample { sample_catalog }
import ./sample_rows {
  basko_milk, flour, four_oil_orders, half_flour, half_milk, milk, morning, oil, spaghetti,
  tomatoes, top,
}

fn planned(rows: Str, change: fn(edit Catalog)) -> Plan {
  var catalog = sample_catalog()
  catalog.import_batch(catalog.depots[0].id, order_file.read(catalog, rows))
  change(edit catalog)
  first_plan(catalog)
}

fn first_plan(catalog: Catalog) -> Plan {
  depot = catalog.depots[0]
  some(:unsent(batch)) = catalog.batches.get(depot.id) else panic("it has an unsent batch")
  plan_for(catalog, depot, batch)
}

fn plan_of(rows: Str) -> Plan {
  planned(rows, _ => {})
}

fn Plan.name(self, id: ProductId) -> Text { @products[id].full_name_in(none) }

// Each line's order, its own packs, its stand-in, and how short it is and why.
fn told(plan: Plan) -> List<Text> {
  plan.answers.map(answer => {
    it = answer.fill
    var text = "{it.line.order}: {it.own}"
    if it.stand_in is some(sent) { text.add(" + {sent.packs} {plan.name(sent.product)}") }
    if it.short() > 0 { text.add(", {it.short()} short. {answer.reasons.join(" ")}") }
    text
  })
}

fn counts(plan: Plan) -> List<Int> { Standing.all.map(it => plan.count(it)) }

const small_oil = "Atlas Extra virgin olive oil, 250 ml"
const no_oil = "1 short. It's sold out here. Other lines took the stock that could have stood in."

test "twelve small bottles are shared, and seventeen are enough" {
  plan = plan_of(four_oil_orders)
  expect told(plan)
    == ["A: 0 + 6 {small_oil}", "B: 0 + 3 {small_oil}, {no_oil}", "C: 0, {no_oil}", "D: 2"]
  expect counts(plan) == [1, 1, 2]
  expect plan.picks.map((id, it) => "{it.packs} {plan.name(id)}, {it.left}")
    == ["11 {small_oil}, 1"]

  restocked =
    planned(four_oil_orders, it => it.set_stock(it.depots[0].id, plan.picks.keys()[0], 17))
  expect told(restocked)
    == ["A: 0 + 6 {small_oil}", "B: 0 + 6 {small_oil}", "C: 0 + 3 {small_oil}", "D: 2"]
}

test "a later order keeps its own flour, and needs and a no are heeded" {
  rows = "{top}A,{flour},1,,\nB,{flour},1,,\nC,{flour},1,Organic,\nD,{flour},1,Halal,\nE,{flour},1,,no\nF,{half_flour},16,,"
  expect told(plan_of(rows)) == [
    "A: 0 + 2 Moulin Clair Plain flour, 500 g",
    "B: 0 + 1 Zonnehof Stoneground flour, 1 kg",
    "C: 0 + 1 Zonnehof Stoneground flour, 1 kg",
    "D: 0, 1 short. It's sold out here. No stand-in is known to be halal.",
    "E: 0, 1 short. It's sold out here. The shopper said no to stand-ins.",
    "F: 16",
  ]
}

test "a need on the last row holds for the whole order" {
  rows = "{top}A,{tomatoes},1,,\nA,{flour},1,,\nA,{tomatoes},1,,\nA,{spaghetti},1,"
  expect told(plan_of("{rows}organic,")) == [
    "A: 0, 2 short. It's sold out here. No stand-in is organic.",
    "A: 0 + 1 Zonnehof Stoneground flour, 1 kg",
    "A: 1",
  ]
  expect told(plan_of("{rows},"))
    == ["A: 0 + 1 Atlas Peeled tomatoes, 800 g", "A: 0 + 2 Moulin Clair Plain flour, 500 g", "A: 1"]
}

test "a stand-in makes up just the missing packs" {
  plan = plan_of("{top}A,{half_milk},23,,")
  expect told(plan) == ["A: 20 + 2 Polder Whole milk, 1 L"] and counts(plan) == [0, 1, 0]
}

test "a delisted brand is never sent, and a short line has its nearest miss" {
  rows = "{top}A,{milk},2,,\nB,{basko_milk},1,,"
  expect told(plan_of(rows)) == ["A: 2", "B: 0 + 1 Polder Whole milk, 1 L"]

  plan = planned(rows, it => it.delist("Polder"))
  expect told(plan) == [
    "A: 0 + 2 Zonnehof Meadow milk, 1 L",
    "B: 0, 1 short. It's sold out here. Nothing here can stand in.",
  ]

  miss = plan.answers[1].miss else panic("other milk is of its kind")
  expect plan.name(miss.product) == "Zonnehof Meadow milk, 1 L"
  expect miss.reasons == ["1 pack would cost €1.59, which is 52% more. The limit is 25%."]
}

test "a line keeps its product through a rename, and is short once that's deleted" {
  rows = "{top}A,{milk},2,,\nB,{basko_milk},1,,"
  id = plan_of(rows).lines()[0].product
  plan = planned(rows, it => {
    it.replace_product(Product { ..it.products[id], name: "Full milk" })
    it.remove_product(id)
    _ = it.add_product(sample_catalog().products[id])
  })

  expect told(plan)[0] == "A: 0, 2 short. It's no longer in the catalog."
  expect plan.name(id) == "Polder Full milk, 1 L"
}

test "sending takes off just what the lines are sent, once, and the plan then outlasts its products" (
  shop: Shop,
  drawn: List<DrawnLine>,
  deleted: Position,
) {
  var catalog = shop.catalog()
  (before, north) = (copy catalog, DepotId(1))
  catalog.import_batch(north, lines_of(shop, drawn))
  expect catalog.depots == before.depots
  plan = first_plan(catalog)
  catalog.send_batch(north, plan)
  expect catalog.send_batch(north, plan) fails OutOfDate {}

  expect catalog.depots[1] == before.depots[1]
  for id, _ in catalog.products {
    fills = plan.answers.map(it => it.fill)
    packs = fills.filter(it => it.line.product == id).sum(it => it.own)
      + fills.filter_map(it => it.stand_in).filter(it => it.product == id).sum(it => it.packs)
    expect catalog.depots[0].stock_of(id) == before.depots[0].stock_of(id) - packs
    expect plan.picks.get(id)?.packs == if packs > 0 { some(packs) } else { none }
  }

  catalog.remove_product(id_at(deleted))
  expect backup.read(json.encode(catalog))?.batches.get(north) == Batch.sent(plan)
}

test "a plan can't be sent once its stock or its batch has changed" {
  var catalog = sample_catalog()
  (ixelles, lines) = (catalog.depots[0].id, order_file.read(catalog, four_oil_orders))
  catalog.import_batch(ixelles, lines)
  plan = first_plan(catalog)
  match each("less", "more", "replaced", "discarded") {
    "less" => catalog.set_stock(ixelles, lines[3].product, 10)
    "more" => catalog.set_stock(ixelles, lines[3].product, 13)
    "replaced" => catalog.import_batch(ixelles, lines[1..])
    else => catalog.discard_batch(ixelles)
  }

  before = copy catalog
  expect catalog.send_batch(ixelles, plan) fails OutOfDate {}
  expect catalog == before
}

test "a backup is refused if its batch names a missing depot or product, or sends too much" {
  var catalog = sample_catalog()
  for depot in copy catalog.depots {
    catalog.import_batch(depot.id, order_file.read(catalog, four_oil_orders))
  }

  catalog.send_batch(catalog.depots[0].id, first_plan(catalog))
  text = json.encode(catalog)
  expect backup.read(text) == catalog
  for (sound, damaged) in [
    (`[1,{"sent"`, `[99,{"sent"`),
    (`"lines":[{"order":"A","product":38`, `"lines":[{"order":"A","product":99`),
    (`"stand_in":{"product":39`, `"stand_in":{"product":99`),
    (`"picks":[[39`, `"picks":[[99`),
    (`"own":2`, `"own":3`),
  ] {
    expect backup.read(text.replace(sound, damaged)) is none
  }
}

fn addition_for(catalog: Catalog, rows: Str) -> Addition {
  order_file.read_addition(catalog, first_plan(catalog).lines(), "{top}{rows}").0
}

fn add(edit catalog: Catalog, rows: Str) {
  catalog.add_to_batch(catalog.depots[0].id, addition_for(catalog, rows))
}

test "a late order for a product comes before an earlier line's stand-in" {
  plan = planned(morning, catalog => add(edit catalog, "C,Atlas,Extra virgin olive oil,250 ml,9,,"))
  expect plan.answers.map(it => (it.fill.own, it.fill.stand_in?.packs else 0, it.fill.short()))
    == [(0, 3, 1), (0, 2, 0), (9, 0, 0)]
}

test "a need or a no holds for its whole order, whether it came first or late" {
  for (wish, expected) in [
    ("organic,", "B: 0 + 1 Zonnehof Stoneground flour, 1 kg"),
    (",no", "B: 0, 1 short. It's sold out here. The shopper said no to stand-ins."),
  ] {
    late = planned(morning, catalog => add(edit catalog, "b,{spaghetti},1,{wish}"))
    early = planned("{top}B,{spaghetti},1,{wish}", catalog => add(edit catalog, "b,{flour},1,,yes"))
    expect told(late)[1] == expected and told(early)[1] == expected
    expect told(late)[0] == told(plan_of(morning))[0]
  }
}

test "a deleted product's line outlasts an addition, and a backup" {
  var catalog = sample_catalog()
  catalog.import_batch(catalog.depots[0].id, order_file.read(catalog, morning))
  id = first_plan(catalog).lines()[0].product
  catalog.remove_product(id)
  add(edit catalog, "A,{spaghetti},1,,")
  plan = first_plan(catalog)
  expect told(plan)[0] == "A: 0, 2 short. It's no longer in the catalog." and plan.answers.size == 3
  expect plan.name(id) == "Casa Lina Extra virgin olive oil, 750 ml"
  expect backup.read(json.encode(catalog)) == catalog
}

test "an addition is refused once its batch is sent, gone or changed, so it's never made twice" {
  var catalog = sample_catalog()
  ixelles = catalog.depots[0].id
  catalog.import_batch(ixelles, order_file.read(catalog, morning))
  addition = addition_for(catalog, "A,{oil},1,,")
  match each("sent", "discarded", "replaced", "added") {
    "sent" => catalog.send_batch(ixelles, first_plan(catalog))
    "discarded" => catalog.discard_batch(ixelles)
    "replaced" => catalog.import_batch(ixelles, order_file.read(catalog, four_oil_orders))
    else => catalog.add_to_batch(ixelles, addition)
  }

  before = copy catalog
  expect catalog.add_to_batch(ixelles, addition) fails OutOfDate {}
  expect catalog == before
}

test "so is one whose new line's product has been deleted" {
  var catalog = sample_catalog()
  catalog.import_batch(catalog.depots[0].id, order_file.read(catalog, morning))
  addition = addition_for(catalog, "C,{milk},1,,")
  catalog.remove_product(addition.new_lines()[0].product)
  expect catalog.add_to_batch(catalog.depots[0].id, addition) fails Gone {}
}
