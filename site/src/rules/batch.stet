// A batch of real orders, which share one depot's stock.
import ./diet { Mark }
import ./matching { OrderPacks, Stock }
import ./product { ProductId }

// One product in one order. The needs, and whether the shopper takes stand-ins, are the order's.
pub data Line {
  order: Text,
  product: ProductId,
  packs: OrderPacks,
  needs: List<Mark> = [],
  takes_stand_ins: Bool = true,
}

// `packs` of another product, which are sent in place of `covers` of a line's own.
pub data StandIn { product: ProductId, packs: Stock, covers: OrderPacks, is_approved: Bool }

// What a line is sent. `own` is how many packs of the product that it ordered.
pub data Fill { line: Line, own: Stock, stand_in: StandIn? = none }

pub fn Fill.missing(self) -> Int { @line.packs - @own }
pub fn Fill.short(self) -> Int { @missing() - (@stand_in?.covers else 0) }

pub table Standing | label: Str {
  as_ordered | "As ordered"
  made_up    | "Made up"
  short      | "Short"
}

pub fn Fill.standing(self) -> Standing {
  if @short() > 0 { :short } else if @missing() > 0 { :made_up } else { :as_ordered }
}
