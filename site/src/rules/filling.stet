// Sharing one depot's stock among a batch's lines.
import ./batch { Fill, Line, Pick, StandIn }
import ./catalog { Catalog, Depot }
import ./matching { Order, OrderPacks, Stock }
import ./product { ProductId }
import ./ranking { most_suggested_for, suggestions }

// Every line has had its own product before any gets a stand-in, so a stand-in only takes packs
// that nobody ordered.
pub fn fill(catalog: Catalog, depot: Depot, lines: [Line]) -> List<Fill> {
  var shelf = depot
  owns = with_own_packs(catalog, edit shelf, lines)
  with_stand_ins(catalog, edit shelf, owns)
}

// The packs that could be sent of a product, which is none if it's delisted or deleted.
pub fn sendable(catalog: Catalog, depot: Depot, id: ProductId) -> Stock {
  product = catalog.products.get(id) else return 0
  if catalog.is_listed(product) { depot.stock_of(id) } else { 0 }
}

fn with_own_packs(catalog: Catalog, edit shelf: Depot, lines: [Line]) -> List<Fill> {
  var fills = List<Fill>()
  for line in lines {
    own = min(line.packs, sendable(catalog, shelf, line.product))
    shelf.stock[line.product] = shelf.stock_of(line.product) - own
    fills.push(Fill { line, own })
  }

  fills
}

fn with_stand_ins(catalog: Catalog, edit shelf: Depot, owns: [Fill]) -> List<Fill> {
  var fills = List<Fill>()
  for it in owns {
    stand_in = if open_order(catalog, it) is some(order) {
      stand_in_for(catalog, shelf, order)
    } else {
      none
    }

    if stand_in is some(sent) {
      shelf.stock[sent.product] = shelf.stock_of(sent.product) - sent.packs
    }

    fills.push(Fill { ..it, stand_in })
  }

  fills
}

// The order for a line's missing packs, unless there's no stand-in to look for.
pub fn open_order(catalog: Catalog, fill: Fill) -> Order? {
  if not fill.line.takes_stand_ins { return none }
  packs = try OrderPacks.of(fill.missing())
  Order { product: try catalog.products.get(fill.line.product), packs, needs: fill.line.needs }
}

// The pane's first stand-in, for as many of the order's packs as it has any for.
fn stand_in_for(catalog: Catalog, shelf: Depot, order: Order) -> StandIn? {
  var most = 0
  for _, product in catalog.products {
    if most_suggested_for(catalog, shelf, order, product, most + 1) is some(more) { most = more }
    if most == order.packs { break }
  }

  covers = try OrderPacks.of(most)
  best = suggestions(catalog, shelf, Order { ..order, packs: covers })[0]
  StandIn { product: best.product.id, packs: best.packs, covers, is_approved: best.is_approved }
}

// Each product that the lines are sent, as itself or as a stand-in.
pub fn pick_list(depot: Depot, fills: [Fill]) -> Map<ProductId, Pick> {
  var totals = Map<ProductId, Int>()
  for it in fills {
    if it.own > 0 { totals.get_or_insert(it.line.product, 0) += it.own }
    if it.stand_in is some(sent) { totals.get_or_insert(sent.product, 0) += sent.packs }
  }

  var picks = Map<ProductId, Pick>()
  for id, packs in totals { picks[id] = Pick { packs, left: depot.stock_of(id) - packs } }
  picks
}
