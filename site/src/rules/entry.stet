// A product as it's typed, in a form or a spreadsheet, and the checks that turn it into a real one.
import ./diet { Diet }
import ./measure { PackSize }
import ./money { plain_price, read_price }
import ./naming { tidy }
import ./product { Cents, Language, Packaging, Product, ProductId, WeeklyOrders }
import ./visible { as_seen, looks_blank }

pub data Entry {
  name: Text = "",
  local_names: Map<Language, Text> = Map(),
  brand: Text = "",
  kind: Text = "",
  size: Text = "",
  packaging: Packaging = :box,
  price: Text = "",
  diet: Diet = Diet {},
  weekly_orders: Text = "",
}

pub table Field | advice: Str {
  title         | "Give the product a name."
  brand         | "Say which brand it is."
  kind          | "Say what kind of product it is."
  size          | "Give a size such as 500 g, 1.5 kg, 75 cl, 1 L or 6 pcs."
  price         | "Give a price from 0.01 to 10000, such as 1.99."
  weekly_orders | "Give the orders a week as a whole number, up to a million."
}

pub fn Entry.of(product: Product) -> Entry {
  Entry {
    name: product.name,
    local_names: product.local_names,
    brand: product.brand,
    kind: product.kind,
    size: product.size.text(),
    packaging: product.packaging,
    price: plain_price(product.price),
    diet: product.diet,
    weekly_orders: "{product.weekly_orders}",
  }
}

// The fields that have to be corrected.
pub fn Entry.problems(self) -> List<Field> { Field.all.filter(field => not @is_sound(field)) }

fn Entry.is_sound(self, field: Field) -> Bool {
  match field {
    :title => not looks_blank(@name)
    :brand => not looks_blank(@brand)
    :kind => not looks_blank(@kind)
    :size => PackSize.read(@size) is not none
    :price => @cents() is not none
    :weekly_orders => @orders() is not none
  }
}

// Returns none if there are problems.
pub fn Entry.to_product(self, id: ProductId = ProductId(0)) -> Product? {
  if not @problems().is_empty() { return none }

  var local_names = Map<Language, Text>()
  for language, name in @local_names {
    if not looks_blank(name) { local_names[language] = tidy(name) }
  }

  Product {
    id,
    name: tidy(@name),
    local_names,
    brand: tidy(@brand),
    kind: tidy(@kind),
    size: try PackSize.read(@size),
    packaging: @packaging,
    price: try @cents(),
    diet: @diet,
    weekly_orders: try @orders(),
  }
}

fn Entry.cents(self) -> Cents? { Cents.of(try read_price(@price)) }

fn Entry.orders(self) -> WeeklyOrders? {
  if @weekly_orders.is_blank() { 0 } else { WeeklyOrders.of(try as_seen(@weekly_orders).to_int()) }
}
