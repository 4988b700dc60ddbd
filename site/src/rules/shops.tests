// Small catalogs for tests to generate. Each field has few values, so that products often share a
// kind or a brand, and often sit at the edge of a limit.
import ./catalog { Catalog, DepotId, Pair, Swap }
import ./diet { Diet, Status }
import ./matching { Ruling }
import ./measure { Amount, Measure, PackSize }
import ./product { Cents, Product, ProductId, WeeklyOrders }

pub type Brand = acme | mill
pub type Kind = flour | rice

pub table Format | label: Str | amount: Amount | measure: Measure {
  kilo           | "1 kg"     | 1000           | :weight
  half           | "500 g"    | 500            | :weight
  small          | "300 g"    | 300            | :weight
  large          | "1.5 kg"   | 1500           | :weight
  litre          | "1 L"      | 1000           | :volume
}

pub table Price | label: Str | cents: Cents {
  middling      | "2.00"     | 200
  cheap         | "0.60"     | 60
  low           | "1.00"     | 100
  high          | "2.50"     | 250
}

pub table Demand | orders: WeeklyOrders {
  popular        | 100
  quiet          | 99
  busy           | 400
}

pub type Shelf = Int where 0 <= it <= 4

pub data Item {
  brand: Brand,
  kind: Kind,
  format: Format,
  price: Price,
  demand: Demand,
  vegan: Status,
  north: Shelf,
  south: Shelf,
}

pub const most_items = 6

pub type Items = List<Item> where 1 <= it.size <= most_items
pub type Position = Int where 0 <= it < most_items

// A ruling's positions wrap around the items.
pub data Shop { items: Items, rulings: List<(Position, Position, Ruling)>, delisted: Brand? }

// The latest ruling on sending the item at `to` for the one at `from`.
pub fn Shop.ruling(self, from: Int, to: Int) -> Ruling? {
  if from == to { return none }
  count = @items.size
  @rulings.last_where(it => it.0 % count == from and it.1 % count == to).map(it => it.2)
}

// The two depots take the first ids.
pub fn id_at(position: Int) -> ProductId { ProductId(position + 3) }

pub fn Item.product(self, position: Int) -> Product {
  var diet = Diet {}
  diet.set(:vegan, @vegan)
  Product {
    id: id_at(position),
    name: "Item {position}",
    brand: @brand.name,
    kind: @kind.name,
    size: PackSize { amount: @format.amount, measure: @format.measure },
    price: @price.cents,
    diet,
    weekly_orders: @demand.orders,
  }
}

pub fn Shop.catalog(self) -> Catalog {
  var catalog = Catalog("North")
  south = catalog.add_depot("South")
  for position, item in @items {
    id = catalog.add_product(item.product(position))
    catalog.set_stock(DepotId(1), id, item.north)
    catalog.set_stock(south, id, item.south)
  }

  for from in 0..@items.size {
    for to in 0..@items.size {
      ruling = @ruling(from, to) else continue
      catalog.save_swap(Pair { original: id_at(from), stand_in: id_at(to) }, Swap { ruling })
    }
  }

  if @delisted is some(brand) { catalog.delist(brand.name) }
  catalog
}
