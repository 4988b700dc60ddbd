// The columns of a product spreadsheet, and how each one's cells are read and written.
import ./csv_file { BadCell }
import ./diet { Mark, Status }
import ./entry { Entry }
import ./naming { key_of, tidy }
import ./product { Language, Packaging }
import ./visible { looks_blank }

pub type Column =
  | title
  | brand
  | kind
  | size
  | packaging
  | price
  | weekly_orders
  | mark(Mark)
  | local_name(Language)
  | stock(depot: Text)

const stock_prefix = "Stock at "

// Every column but the depots' stock, in the order that they're written.
pub fn product_columns() -> List<Column> {
  basics: List<Column> = [:title, :brand, :kind, :size, :packaging, :price, :weekly_orders]
  basics + Mark.all.map(mark => Column.mark(mark)) + Language.all.map(it => Column.local_name(it))
}

pub fn Column.heading(self) -> Text {
  match self {
    :title => "Name"
    :brand => "Brand"
    :kind => "Kind"
    :size => "Size"
    :packaging => "Packaging"
    :price => "Price"
    :weekly_orders => "Weekly orders"
    :mark(mark) => mark.label
    :local_name(language) => "{language.label} name"
    :stock(depot) => "{stock_prefix}{depot}"
  }
}

pub fn Column.with_heading(heading: Str) -> Column? {
  words = tidy(heading)
  if words.lower_ascii().starts_with(stock_prefix.lower_ascii()) {
    depot = words[stock_prefix.size..]
    return if looks_blank(depot) { none } else { :stock(depot) }
  }

  product_columns().first_where(column => key_of(column.heading()) == key_of(words))
}

// What a product has in this column. An entry doesn't know its stock.
pub fn Column.cell(self, entry: Entry) -> Text {
  match self {
    :title => entry.name
    :brand => entry.brand
    :kind => entry.kind
    :size => entry.size
    :packaging => entry.packaging.name
    :price => entry.price
    :weekly_orders => entry.weekly_orders
    :mark(mark) => status_cell(entry.diet.status(mark))
    :local_name(language) => entry.local_names.get(language) else ""
    :stock(_) => ""
  }
}

// A blank cell may only mean that whoever made the file didn't know, so it erases little.
pub fn Column.fill(self, edit entry: Entry, cell: Str) {
  match self {
    :title => entry.name = cell
    :brand => entry.brand = cell
    :kind => entry.kind = cell
    :size => entry.size = cell
    :packaging => if not cell.is_blank() { entry.packaging = read_packaging(cell) }
    :price => entry.price = cell
    :weekly_orders => if not cell.is_blank() { entry.weekly_orders = cell }
    :mark(mark) => entry.diet.set(mark, read_status(mark, cell, entry.diet.status(mark)))
    :local_name(language) => if not looks_blank(cell) { entry.local_names[language] = cell }
    :stock(_) => {}
  }
}

// An unknown mark is left blank, as a spreadsheet leaves whatever nobody has filled in.
table status_cell(status: Status) -> Str {
  :required => "required"
  :optional => "optional"
  :absent   => "no"
  :unknown  => ""
}

// A plain "yes" is taken the safe way, as a mark that stand-ins have to carry too. A blank has no
// safe reading where the mark `was` required: the product might lose it, or keep it wrongly.
fn read_status(mark: Mark, cell: Str, was: Status) -> Status {
  spec word = cell.trim().lower_ascii()

  // No other word gives a product a mark, and no word for a required one is taken as less.
  claim if succeeds {
    (result == :required) == (word == "required" or word == "yes")
  }

  claim if succeeds { (result == :optional) == (word == "optional") }

  match cell.trim().lower_ascii() {
    "required" | "yes" => :required
    "optional" => :optional
    "no" => :absent
    "" if was == :required => fail BadCell {
      advice: "{mark.label} is required for this product, so its cell can't be blank. To withdraw the mark, write unknown or no.",
    }
    "" | "unknown" => :unknown
    else => fail BadCell { advice: "{mark.label} has to be required, optional, no or blank." }
  }
}

fn read_packaging(cell: Str) -> Packaging {
  Packaging.from_name(cell.trim().lower_ascii()) else fail BadCell {
    advice: "Packaging has to be one of {Packaging.all.map(it => it.name).join(", ")}.",
  }
}
