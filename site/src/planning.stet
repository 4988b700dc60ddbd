// Puts together what's shown of an unsent batch, from the catalog as it is now.
import ./rules/batch { Answer, Fill, Line, Plan, StandIn, Unsent }
import ./rules/catalog { Catalog, Depot }
import ./rules/diet { Diet }
import ./rules/filling { fill, open_order, pick_list }
import ./rules/matching { Order }
import ./rules/product { Product, ProductId }
import ./rules/ranking { Suggestion }
import ./rules/shortage { shortages }
import ./wording

pub fn plan_for(catalog: Catalog, depot: Depot, batch: Unsent) -> Plan {
  claim result.answers.map(it => it.fill) == fill(catalog, depot, batch.lines)
  claim identical(result.picks, pick_list(depot, fill(catalog, depot, batch.lines)))

  fills = fill(catalog, depot, batch.lines)
  answers = fills.map(it => answer_for(catalog, depot, it))

  var products = Map<ProductId, Product>()
  for answer in answers {
    for id in answer.products() {
      if not products.has(id) { products[id] = record_of(catalog, batch, id) }
    }
  }

  Plan { answers, picks: pick_list(depot, fills), products }
}

fn answer_for(catalog: Catalog, depot: Depot, filled: Fill) -> Answer {
  why = shortages(catalog, depot, filled)
  reasons = why.map(it => wording.explain_shortage(it, filled.stand_in is not none))
  miss = if why.has(:no_stand_in) and open_order(catalog, filled) is some(order) {
    wording.nearest_miss(catalog, depot, order)
  } else {
    none
  }

  Answer { fill: filled, reasons, miss }
}

// A plan doesn't show marks, and they'd take half of the room that a sent one has in the browser.
fn record_of(catalog: Catalog, batch: Unsent, id: ProductId) -> Product {
  Product { ..(catalog.products.get(id) else batch.deleted[id]), diet: Diet {} }
}

// A line's stand-in as a pane has it, with the order for the packs that it covers.
pub fn as_suggested(plan: Plan, line: Line, stand_in: StandIn) -> (Order, Suggestion) {
  order = Order { product: plan.products[line.product], packs: stand_in.covers }
  product = plan.products[stand_in.product]
  (order, Suggestion { product, packs: stand_in.packs, is_approved: stand_in.is_approved })
}
