// No claim says what a view draws. So these put generated catalogs in the browser, and compare the
// screens with a slow model. It's written from README.md, and calls none of the rules.
import json
import test_tabs { BrowserTab, css, open_blank_tab }
import ./helpers { stand_ins }
import ./rules/shops { Brand, Item, Shop, id_at }

with test_tabs

table Site | label: Str {
  north    | "North"
  south    | "South"
}

// With no site, stock is unlimited. No order here could take 99 packs and be under the ceiling.
fn stock_at(item: Item, site: Site?) -> Int {
  if (site else return 99) == :north { item.north } else { item.south }
}

data Offer { position: Int, packs: Int }

// What can be sent for `count` packs of the item at `from`, best first, under the default limits.
fn offers(shop: Shop, site: Site?, from: Int, count: Int = 1) -> List<Offer> {
  wanted = shop.items[from]
  (amount, cost) = (count * wanted.format.amount, count * wanted.price.cents)

  var ranked = List<((Bool, Int, Int, Int), Offer)>()
  for position, item in shop.items {
    ruling = shop.ruling(from, position)
    is_approved = ruling is some(:approved)
    if position == from or ruling is some(:forbidden) or shop.delisted == item.brand { continue }
    if item.kind != wanted.kind and not is_approved { continue }
    if item.format.measure != wanted.format.measure { continue }
    if wanted.vegan == :required and item.vegan is :absent | :unknown { continue }

    var allowed = List<Int>()
    for packs in 1..=stock_at(item, site) {
      (sent, paid) = (packs * item.format.amount, packs * item.price.cents)
      if sent > 3 * amount or paid > 3 * cost { break }
      is_close = sent * 2 <= amount * 3 and paid * 4 <= cost * 5
      if sent * 10 >= amount * 9 and (is_approved or is_close) { allowed.push(packs) }
    }

    packs = allowed.min_by(it => ((it * item.format.amount - amount).abs(), -it)) else continue
    (sent, paid) = (packs * item.format.amount, packs * item.price.cents)
    distance = (sent - amount).abs() * 1000 / amount + max(0, paid - cost) * 1000 / cost
    ranked.push(((not is_approved, distance, packs, paid), Offer { position, packs }))
  }

  ranked.sorted_by(it => it.0).map(it => it.1)
}

// The positions of the listed items, with the most ordered first.
fn listed(shop: Shop) -> List<Int> {
  List
    .filled_by(shop.items.size, at => Int(at))
    .filter(at => shop.delisted != shop.items[at].brand)
    .sorted_by(at => -shop.items[at].demand.orders)
}

fn names(positions: [Int]) -> List<Text> { positions.map(at => "Item {at}") }

fn open_shop(shop: Shop, site: Site, address: Str) -> BrowserTab {
  tab = open_blank_tab()
  tab.store(:local, "catalog", json.encode(shop.catalog()))
  tab.visit(address)
  tab.type("Depot", site.label)
  tab
}

test "Today and Gaps agree with the model" (shop: Shop, site: Site) {
  gaps = listed(shop).filter(at => offers(shop, site, at).is_empty())
  sold_out = listed(shop).filter(at => stock_at(shop.items[at], site) == 0)
  stranded = sold_out.filter(at => gaps.has(at))
  orders = stranded.sum(at => shop.items[at].demand.orders)

  tab = open_shop(shop, site, "/")
  expect tab.texts(css(".swap-card a strong")) == names(sold_out)
  expect tab.texts(css(".stats dd"))
    == ["{sold_out.size}", "{stranded.size}", orders.with_commas(), "{gaps.size}"]
  expect tab.texts(css(".answer p")) == sold_out.map(at => {
    best = offers(shop, site, at).first() else return "Nothing can stand in"
    item = shop.items[best.position]
    "Send {best.packs} × {item.format.label} {item.brand.name} Item {best.position}"
  })

  tab.click("Gaps")
  expect tab.texts(css("tbody strong")) == names(gaps)
}

test "each pane agrees with the model" (shop: Shop, site: Site, is_double: Bool) {
  tab = open_shop(shop, site, "/products")
  for from, wanted in shop.items {
    tab.click(css("#product-{Int(id_at(from))} a"))
    if is_double { tab.click("One pack more") }
    sent = offers(shop, site, from, count: if is_double { 2 } else { 1 })
    expect stand_ins(tab) == names(sent.map(it => it.position))
    expect tab.texts(css(".figures strong"))
      == sent.map(it => "Send {it.packs.with_noun("pack", "packs")}")

    var turned_down = List<Int>()
    for to, item in shop.items {
      is_chained = List.filled_by(shop.items.size, at => Int(at)).any(middle => {
        shop.ruling(from, middle) is some(:approved) and shop.ruling(middle, to) is some(:approved)
      })

      is_expected = item.kind == wanted.kind or shop.ruling(from, to) is not none or is_chained
      if is_expected and to != from and not sent.any(it => it.position == to) {
        turned_down.push(to)
      }
    }

    expect tab.texts(css(".rejections .caption strong")).sorted() == names(turned_down)
  }
}

test "the saved swaps agree with the model" (shop: Shop, site: Site) {
  var working = List<Text>(), blocked = 0, forbidden = 0
  for from in 0..shop.items.size {
    for to in 0..shop.items.size {
      ruling = shop.ruling(from, to) else continue
      if offers(shop, site, from).first_where(it => it.position == to) is some(offer) {
        working.push("Sends {offer.packs.with_noun("pack", "packs")}.")
      } else if ruling == :approved {
        blocked += 1
      } else {
        forbidden += 1
      }
    }
  }

  tab = open_shop(shop, site, "/swaps")
  expect tab.texts(css(".outcome:not(.danger)")).sorted()
    == List.filled(forbidden, Text("Never suggested.")) + working.sorted()
  expect tab.count(css(".outcome.danger")) == blocked
}

test "a delisting's preview agrees with the model" (generated: Shop) {
  brand = generated.items[0].brand
  (before, after) = (Shop { ..generated, delisted: none }, Shop { ..generated, delisted: brand })

  var popular = List<Int>(), others = List<Int>(), depots = List<Text>(), reasons = List<Text>()
  for at in listed(before) {
    item = before.items[at]
    is_for_good = item.brand != brand
      and not offers(before, none, at).is_empty()
      and offers(after, none, at).is_empty()
    lost = Site.all.filter(site => {
      is_for_good
        or (offers(after, site, at).is_empty()
          and (item.brand == brand or not offers(before, site, at).is_empty()))
    })

    if lost.is_empty() { continue }
    if item.demand == :quiet { others.push(at) } else { popular.push(at) }
    depots.push(if lost.size == 2 { "Every depot" } else { lost[0].label })
    reasons.push(
      if item.brand == brand {
        "Withdrawn, with nothing in its place"
      } else if is_for_good {
        "Loses its last stand-in for good"
      } else {
        "Loses its last stand-in"
      }
    )
  }

  var broken = List<Int>()
  for from in 0..before.items.size {
    for to, item in before.items {
      if item.brand == brand and before.ruling(from, to) is some(:approved) {
        broken.extend([from, to])
      }
    }
  }

  tab = open_shop(before, :north, "/brands?name={brand.name}")
  withdrawn = before.items.count(it => it.brand == brand)
  expect tab.texts(css(".stats dd")) == ["{withdrawn}", "{popular.size}", "{broken.size / 2}"]
  if not others.is_empty() { tab.click(css(".others summary")) }
  expect tab.texts(css(".popular tbody strong")) == names(popular)
  expect tab.texts(css(".others tbody strong")) == names(others)
  expect tab.texts(css("tbody .depots")) == depots
  expect tab.texts(css("tbody .why")) == reasons
  expect tab.texts(css(".broken tbody strong")) == names(broken)
  expect tab.is_visible("No popular product would lose its last stand-in.") == popular.is_empty()
  expect tab.is_visible("No approved swap sends a product of this brand.") == broken.is_empty()
}
