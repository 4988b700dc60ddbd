// Why a line is short: first why it lacks its own product, and then why no stand-in makes that up.
import ./batch { Fill }
import ./catalog { Catalog, Depot }
import ./diet { Mark }
import ./filling { open_order }
import ./matching { Order, Stock }
import ./ranking { most_suggested_for }

// `unmet` has the order's needs that stop a stand-in. If it isn't `certain`, a look at a label
// could mend that.
pub type Shortage =
  | deleted
  | delisted(brand: Text)
  | too_few(stock: Stock)
  | taken
  | declined
  | stand_ins_taken
  | unmet(needs: List<Mark>, is_certain: Bool)
  | no_stand_in

// `depot` is as it was before any line took from it.
pub fn shortages(catalog: Catalog, depot: Depot, fill: Fill) -> List<Shortage> {
  if fill.short() <= 0 { return [] }
  product = catalog.products.get(fill.line.product) else return [:deleted]
  stock = depot.stock_of(product.id)
  of_product: Shortage = if not catalog.is_listed(product) {
    :delisted(product.brand)
  } else if fill.own < stock {
    :taken
  } else {
    :too_few(stock)
  }

  order = open_order(catalog, fill) else return [of_product, :declined]
  [of_product, of_stand_ins(catalog, depot, order, fill.stand_in?.covers else 0)]
}

fn of_stand_ins(catalog: Catalog, depot: Depot, order: Order, covered: Size) -> Shortage {
  if catalog.products.any(
    (_, it) => most_suggested_for(catalog, depot, order, it, covered + 1) is not none
  ) {
    return :stand_ins_taken
  }

  if order.needs.is_empty() { return :no_stand_in }
  without_needs = Order { ..order, needs: [] }
  better = catalog.products.values()
    .filter(it => most_suggested_for(catalog, depot, without_needs, it, covered + 1) is not none)
  if better.is_empty() { return :no_stand_in }

  needs = order.needs.filter(mark => better.any(it => not it.diet.carries(mark)))
  :unmet(needs, better.all(it => needs.any(mark => it.diet.status(mark) == :absent)))
}
