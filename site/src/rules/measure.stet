// How much a pack holds. An amount is always counted in its measure's smallest unit, and nothing
// here turns one measure into another.
import ./visible { as_seen }

pub type Measure = weight | volume | count

// A tonne, a thousand litres or a million pieces is far beyond any grocery pack.
pub const max_amount = 1_000_000

pub type Amount = Int where 1 <= it <= max_amount

// The amount is in grams, millilitres or pieces.
pub data PackSize { amount: Amount, measure: Measure }

// A number as someone types it beside a unit, such as the 1.5 of "1.5 kg".
type Figure = Decimal(3)

table Unit    | symbol: Str | measure: Measure | scale: Int {
  grams       | "g"         | :weight          | 1
  kilograms   | "kg"        | :weight          | 1000
  millilitres | "ml"        | :volume          | 1
  centilitres | "cl"        | :volume          | 10
  litres      | "L"         | :volume          | 1000
  pieces      | "pcs"       | :count           | 1
}

// Returns none unless the figure comes to a whole number of grams, millilitres or pieces.
fn PackSize.of(figure: Figure, unit: Unit) -> PackSize? {
  claim if result is some(size) {
    size.measure == unit.measure and size.amount * 1000 == figure.units * unit.scale
  }

  thousandths = try figure.units.checked_mul(unit.scale)
  if thousandths % 1000 != 0 { return none }
  PackSize { amount: try Amount.of(thousandths / 1000), measure: unit.measure }
}

// Reads a size such as "500 g" or "1,5 L". Grams, millilitres and pieces take no decimals, since
// "1.000 g" is one gram to some people and a thousand to others.
pub fn PackSize.read(typed: Str) -> PackSize? {
  text = as_seen(typed)
  digits_end = text.bytes.skip(0, figure_characters)
  (digits, symbol) = (text[..digits_end].trim().replace(",", "."), text[digits_end..].trim())
  unit = try Unit.all.first_where(it => it.is_called(symbol))
  if unit.scale == 1 and digits.has('.') { return none }
  PackSize.of(try Figure.read(digits), unit)
}

const figure_characters = ascii_set(" 0123456789.,")

fn Unit.is_called(self, symbol: Str) -> Bool {
  @symbol.equals_no_case_ascii(symbol) or (self == :pieces and symbol.equals_no_case_ascii("pc"))
}

// The unit that a label would use for this amount.
table unit_for(measure: Measure, is_large: Bool) -> Unit {
  :weight | false => :grams
  :weight | true  => :kilograms
  :volume | false => :millilitres
  :volume | true  => :litres
  :count  | _     => :pieces
}

// Splits an amount into the figure and the unit that a label would show.
fn in_units(amount: Int, measure: Measure) -> (Figure, Unit) {
  unit = unit_for(measure, amount >= 1000)
  (Figure.units(amount * 1000 / unit.scale), unit)
}

// Writes an amount exactly, as in "1.25 kg".
pub fn amount_text(amount: Int, measure: Measure) -> Text {
  if measure == :count and amount == 1 { return "1 pc" }
  (figure, unit) = in_units(amount, measure)
  "{figure_text(figure)} {unit.symbol}"
}

pub fn PackSize.text(self) -> Text { amount_text(@amount, @measure) }

fn figure_text(figure: Figure) -> Text {
  var text = figure.text()
  while text.ends_with("0") { text.truncate(text.size - 1) }
  text.strip_suffix(".") else text
}
