// A batch of real orders, which share one depot's stock.
import ./diet { Mark }
import ./matching { OrderPacks }
import ./product { ProductId }

// One product in one order. The needs, and whether the shopper takes stand-ins, are the order's.
pub data Line {
  order: Text,
  product: ProductId,
  packs: OrderPacks,
  needs: List<Mark> = [],
  takes_stand_ins: Bool = true,
}
