// Batches for tests to generate, and a slow model of filling one. It's written from README.md,
// and asks the pane for each stand-in as the staff would.
import ./batch { Fill, Line, StandIn }
import ./catalog { Catalog }
import ./matching { Order }
import ./ranking { suggestions }
import ./shops { Position, Shop, id_at }

pub type Few = Int where 1 <= it <= 7

pub data DrawnLine { position: Position, packs: Few, is_vegan: Bool, says_no: Bool }

// Each line is an order of its own, and its position wraps around the shop's items.
pub fn lines_of(shop: Shop, drawn: [DrawnLine]) -> List<Line> {
  List.filled_by(drawn.size, at => Line {
    order: "Order {at}",
    product: id_at(drawn[at].position % shop.items.size),
    packs: drawn[at].packs,
    needs: if drawn[at].is_vegan { [:vegan] } else { [] },
    takes_stand_ins: not drawn[at].says_no,
  })
}

// It fills the lines from the catalog's first depot.
pub fn fill_by_hand(catalog: Catalog, lines: [Line]) -> List<Fill> {
  var shelf = copy catalog.depots[0]
  var fills = lines.map(line => Fill { line, own: 0 })
  for edit it in fills {
    product = catalog.products.get(it.line.product) else continue
    if catalog.delisted_brands.has(product.brand) { continue }
    while it.own < it.line.packs and shelf.stock_of(product.id) > 0 {
      it.own += 1
      shelf.stock[product.id] -= 1
    }
  }

  for edit it in fills {
    product = catalog.products.get(it.line.product) else continue
    var packs = it.line.packs - it.own
    while it.line.takes_stand_ins and it.stand_in is none and packs > 0 {
      if suggestions(catalog, shelf, Order { product, packs, needs: it.line.needs })
          is [first, ..] {
        it.stand_in = StandIn {
          product: first.product.id,
          packs: first.packs,
          covers: packs,
          is_approved: first.is_approved,
        }

        shelf.stock[first.product.id] -= first.packs
      }

      packs -= 1
    }
  }

  fills
}
