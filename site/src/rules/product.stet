// A product, as the catalog's staff describe it.
import text_search
import ./diet { Diet }
import ./measure { PackSize }

pub type ProductId = distinct Int

pub const max_cents = 1_000_000
pub const max_weekly_orders = 1_000_000

pub type Cents = Int where 1 <= it <= max_cents
pub type WeeklyOrders = Int where 0 <= it <= max_weekly_orders

// A language's name in the code is its tag, as HTML's `lang` has it.
pub table Language | label: Str {
  ar               | "Arabic"
  zh               | "Chinese"
  nl               | "Dutch"
  fr               | "French"
  de               | "German"
  el               | "Greek"
  hi               | "Hindi"
  it               | "Italian"
  pl               | "Polish"
  pt               | "Portuguese"
  ro               | "Romanian"
  es               | "Spanish"
  tr               | "Turkish"
  uk               | "Ukrainian"
}

// This only decides how a product is drawn.
pub table Packaging | label: Str {
  bag               | "Bag"
  box               | "Box"
  carton            | "Carton"
  bottle            | "Bottle"
  jar               | "Jar"
  can               | "Can"
  tub               | "Tub"
}

pub data Product {
  key id: ProductId,
  name: Text,
  local_names: Map<Language, Text> = Map(),
  brand: Text,
  // Products of one kind, such as "Plain flour", are tried as each other's stand-ins.
  kind: Text,
  size: PackSize,
  packaging: Packaging = :box,
  price: Cents,
  diet: Diet = Diet {},
  weekly_orders: WeeklyOrders = 0,
}

// Falls back on the catalog's own name where there's no translation.
pub fn Product.name_in(self, language: Language?) -> Str {
  @local_names.get(language else return @name) else @name
}

// Tells a product apart from every other, as in "Moulin Clair Plain flour, 1 kg".
pub fn Product.full_name_in(self, language: Language?) -> Text {
  "{@brand} {@name_in(language)}, {@size.text()}"
}

// Whether each word of a search is somewhere in the product's names, brand, kind or size.
pub fn Product.matches(self, search: Str) -> Bool {
  text = "{@name}, {@local_names.values().join(", ")}, {@brand} {@kind} {@size.text()}"
  search.words().all(word => text_search.contains(text, word))
}
