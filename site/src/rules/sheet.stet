// A product spreadsheet's text, split into its columns and its rows.
import csv
import ./catalog { Depot }
import ./columns { Column }
import ./csv_file { Refusal, Row, malformed, next_cells, remaining_rows, separator_of }
import ./naming { key_of }

// Blank rows are left out.
pub type Sheet { pub readonly columns: List<Column>, pub readonly rows: List<Row> }
  claim has_identity(@columns)
  claim every row in @rows { row.cells.size == @columns.size }

// A product is known by its name, brand and size.
pub fn has_identity(columns: [Column]) -> Bool {
  columns.has(:title) and columns.has(:brand) and columns.has(:size)
}

pub spec fn means_one_at_most(column: Column, depots: [Depot]) -> Bool {
  :stock(name) = column else return true
  depots.count(it => key_of(it.name) == key_of(name)) <= 1
}

// `depots` are those of the catalog that it's meant for.
pub fn Sheet.read(text: Str, depots: [Depot]) -> Sheet {
  claim if succeeds {
    every column in result.columns { means_one_at_most(column, depots) }
  }

  split(text, depots) catch csv.ParseError(error) { fail malformed(error) }
}

// A reader with names would call the file malformed if twin depots had given it one heading twice.
fn split(text: Str, depots: [Depot]) -> Sheet {
  identity: List<Column> = [:title, :brand, :size]
  var reader = csv.reader(text, separator_of(text, identity.map(it => it.heading())))
  columns = read_headings(next_cells(edit reader), depots)
  rows = remaining_rows(edit reader, columns.size)
  Sheet { columns, rows }
}

// A heading that isn't known is refused, since it may be a misspelled dietary mark.
fn read_headings(headings: [Text], depots: [Depot]) -> List<Column> {
  claim if succeeds { result.size == headings.size and has_identity(result) }
  claim if succeeds {
    every column in result { means_one_at_most(column, depots) }
  }

  var columns = List<Column>()
  for heading in headings {
    column = Column.with_heading(heading)
      else fail Refusal { message: "“{heading}” isn't a column that the catalog knows." }
    if column is :stock(name) { refuse_twins(name, depots) }
    if columns.any(it => key_of(it.heading()) == key_of(column.heading())) {
      fail Refusal { message: "There are two “{column.heading()}” columns." }
    }

    columns.push(column)
  }

  if not has_identity(columns) {
    fail Refusal { message: "The file needs columns called Name, Brand and Size." }
  }

  columns
}

fn refuse_twins(name: Str, depots: [Depot]) {
  if depots.filter(it => key_of(it.name) == key_of(name)) is [twin, _, ..] {
    fail Refusal {
      message: "More than one depot is called “{twin.name}”, so its column could mean either. Rename or delete one of them.",
    }
  }
}
