// Sharing one depot's stock among a batch's lines.
import ./batch { Fill, Line, Pick, StandIn, total_sent }
import ./catalog { Catalog, Depot }
import ./matching { Order, OrderPacks, Stock }
import ./product { ProductId }
import ./ranking {
  Suggestion, can_stand_in, is_harmless, is_within_limits, most_suggested_for, suggestions,
}

// A stand-in keeps the rules of a pane, for the packs that it covers and with its order's needs.
spec fn keeps_the_rules(catalog: Catalog, depot: Depot, line: Line, it: StandIn) -> Bool {
  wanted = catalog.products.get(line.product) else return false
  offered = catalog.products.get(it.product) else return false
  order = Order { product: wanted, packs: it.covers, needs: line.needs }
  sent = Suggestion { product: offered, packs: it.packs, is_approved: it.is_approved }
  line.takes_stand_ins
    and is_harmless(catalog, depot, order, sent)
    and is_within_limits(catalog.settings.limits, order, sent)
}

// A line has as many of its own packs as it wants and the earlier lines have left.
spec fn is_served_in_turn(catalog: Catalog, depot: Depot, earlier: [Fill], it: Fill) -> Bool {
  id = it.line.product
  is_listed =
    catalog.products.get(id) is some(product) and not catalog.delisted_brands.has(product.brand)
  left = depot.stock_of(id) - earlier.sum(other => other.own_packs_of(id))
  it.own == if is_listed { min(it.line.packs, left) } else { 0 }
}

// Nothing on the shelf could cover more of a line than its stand-in does, if it wants one.
spec fn could_do_no_better(catalog: Catalog, shelf: Depot, it: Fill) -> Bool {
  product = catalog.products.get(it.line.product) else return true
  not it.line.takes_stand_ins or every packs: OrderPacks {
    if (it.stand_in?.covers else 0) < packs <= it.line.packs - it.own {
      every _, other in catalog.products {
        not can_stand_in(catalog, shelf, Order { product, packs, needs: it.line.needs }, other)
      }
    }
  }
}

// Every line has had its own product before any gets a stand-in, so a stand-in only takes packs
// that nobody ordered.
pub fn fill(catalog: Catalog, depot: Depot, lines: [Line]) -> List<Fill> {
  claim result.size == lines.size and every at, it in result { it.line == lines[at] }
  claim every at, it in result { is_served_in_turn(catalog, depot, result[..at], it) }
  claim every it in result {
    if it.stand_in is some(sent) { keeps_the_rules(catalog, depot, it.line, sent) }
  }

  // No pack is promised twice.
  claim every id: ProductId { total_sent(result, id) <= depot.stock_of(id) }

  // If a product is anyone's stand-in, everyone who ordered it has all that they asked for.
  claim every it in result {
    every other in result {
      if it.stand_in?.product == other.line.product { other.own == other.line.packs }
    }
  }

  // Nobody goes short while the packs that are left over could have covered more.
  claim every rest: Depot {
    if every id: ProductId {
      rest.stock_of(id) == depot.stock_of(id) - total_sent(result, id)
    } {
      every it in result { could_do_no_better(catalog, rest, it) }
    }
  }

  var shelf = depot
  owns = with_own_packs(catalog, edit shelf, lines)
  fills = with_stand_ins(catalog, edit shelf, owns)
  prove every id: ProductId {
    shelf.stock_of(id) == depot.stock_of(id) - total_sent(fills, id)
  }

  prove every rest: Depot {
    if every id: ProductId { rest.stock_of(id) == shelf.stock_of(id) } {
      every it in fills { could_do_no_better(catalog, rest, it) }
    }
  }

  fills
}

// The packs that could be sent of a product, which is none if it's delisted or deleted.
fn sendable(catalog: Catalog, depot: Depot, id: ProductId) -> Stock {
  product = catalog.products.get(id) else return 0
  if catalog.is_listed(product) { depot.stock_of(id) } else { 0 }
}

fn with_own_packs(catalog: Catalog, edit shelf: Depot, lines: [Line]) -> List<Fill> {
  claim result.size == lines.size
    and every at, it in result { it.line == lines[at] and it.stand_in is none }
  claim every at, it in result { is_served_in_turn(catalog, old shelf, result[..at], it) }
  claim every id: ProductId {
    shelf.stock_of(id) == (old shelf).stock_of(id) - result.sum(it => it.own_packs_of(id))
  }

  claim every it in result {
    it.own == it.line.packs or sendable(catalog, shelf, it.line.product) == 0
  }

  var fills = List<Fill>()
  for line in lines {
    own = min(line.packs, sendable(catalog, shelf, line.product))
    shelf.stock[line.product] = shelf.stock_of(line.product) - own
    fills.push(Fill { line, own })
  }

  fills
}

fn with_stand_ins(catalog: Catalog, edit shelf: Depot, owns: [Fill]) -> List<Fill> {
  claim result.size == owns.size
    and every at, it in result { it.line == owns[at].line and it.own == owns[at].own }
  claim every id: ProductId {
    shelf.stock_of(id) == (old shelf).stock_of(id) - result.sum(it => it.stand_in_packs_of(id))
  }

  claim every it in result {
    if it.stand_in is some(sent) { keeps_the_rules(catalog, old shelf, it.line, sent) }
  }

  claim every it in result { could_do_no_better(catalog, shelf, it) }

  var fills = List<Fill>()
  for it in owns {
    stand_in = if open_order(catalog, it) is some(order) {
      stand_in_for(catalog, shelf, order)
    } else {
      none
    }

    if stand_in is some(sent) {
      shelf.stock[sent.product] = shelf.stock_of(sent.product) - sent.packs
    }

    fills.push(Fill { ..it, stand_in })
  }

  fills
}

// The order for a line's missing packs, unless there's no stand-in to look for.
pub fn open_order(catalog: Catalog, fill: Fill) -> Order? {
  if not fill.line.takes_stand_ins { return none }
  packs = try OrderPacks.of(fill.missing())
  Order { product: try catalog.products.get(fill.line.product), packs, needs: fill.line.needs }
}

// The pane's first stand-in, for as many of the order's packs as it has any for.
fn stand_in_for(catalog: Catalog, shelf: Depot, order: Order) -> StandIn? {
  claim if result is some(it) {
    it.covers <= order.packs
      and suggestions(catalog, shelf, Order { ..order, packs: it.covers }).first() is some(first)
      and (first.product.id, first.packs, first.is_approved)
        == (it.product, it.packs, it.is_approved)
  }

  claim every more: OrderPacks {
    if (result?.covers else 0) < more <= order.packs {
      every _, product in catalog.products {
        not can_stand_in(catalog, shelf, Order { ..order, packs: more }, product)
      }
    }
  }

  var most = 0
  for _, product in catalog.products {
    if most_suggested_for(catalog, shelf, order, product, most + 1) is some(more) { most = more }
    if most == order.packs { break }
  }

  covers = try OrderPacks.of(most)
  best = suggestions(catalog, shelf, Order { ..order, packs: covers })[0]
  StandIn { product: best.product.id, packs: best.packs, covers, is_approved: best.is_approved }
}

// Each product that the lines are sent, as itself or as a stand-in.
pub fn pick_list(depot: Depot, fills: [Fill]) -> Map<ProductId, Pick> {
  claim every id: ProductId {
    match result.get(id) {
      some(pick) =>
        pick.packs == total_sent(fills, id) > 0 and pick.left == depot.stock_of(id) - pick.packs
      none => total_sent(fills, id) == 0
    }
  }

  var totals = Map<ProductId, Int>()
  for at, it in fills {
    invariant every id: ProductId { (totals.get(id) else 0) == total_sent(fills[..at], id) }
    invariant every _, packs in totals { packs > 0 }

    if it.own > 0 { totals.get_or_insert(it.line.product, 0) += it.own }
    if it.stand_in is some(sent) { totals.get_or_insert(sent.product, 0) += sent.packs }
  }

  var picks = Map<ProductId, Pick>()
  for id, packs in totals {
    invariant every other: ProductId {
      picks.has(other) == (totals.has(other) and not _rest.has(other))
    }

    invariant every other, pick in picks {
      pick.packs == totals[other] and pick.left == depot.stock_of(other) - pick.packs
    }

    picks[id] = Pick { packs, left: depot.stock_of(id) - packs }
  }

  picks
}
