// A spreadsheet's text, split into its columns and its rows.
import csv
import ./catalog { Depot }
import ./columns { Column }
import ./entry { key_of }

// Why a file was refused, in words for whoever chose it.
pub data Refusal { message: Text }

pub data Row { line: Int, cells: List<Text> }

// Blank rows are left out.
pub type Sheet { pub readonly columns: List<Column>, pub readonly rows: List<Row> }
  claim has_identity(@columns)
  claim every row in @rows { row.cells.size == @columns.size }

// A product is known by its name, brand and size.
pub fn has_identity(columns: [Column]) -> Bool {
  columns.has(:title) and columns.has(:brand) and columns.has(:size)
}

pub spec fn means_one_at_most(column: Column, depots: [Depot]) -> Bool {
  :stock(name) = column else return true
  depots.count(it => key_of(it.name) == key_of(name)) <= 1
}

// `depots` are those of the catalog that it's meant for.
pub fn Sheet.read(text: Str, depots: [Depot]) -> Sheet {
  claim if succeeds {
    every column in result.columns { means_one_at_most(column, depots) }
  }

  split(text, depots) catch csv.ParseError(error) { fail malformed(error) }
}

pub fn malformed(error: csv.ParseError) -> Refusal {
  Refusal { message: "That isn't a well-formed CSV file. Look at line {error.line}." }
}

// A reader with names would call the file malformed if twin depots had given it one heading twice.
fn split(text: Str, depots: [Depot]) -> Sheet {
  var reader = csv.reader(text, separator_of(text))
  columns = read_headings(next_cells(edit reader), depots)
  rows = remaining_rows(edit reader, columns.size)
  Sheet { columns, rows }
}

// Each row has to have `width` cells.
pub fn remaining_rows(edit reader: csv.Reader, width: Size) -> List<Row> {
  var rows = List<Row>()
  while reader.next() {
    if reader.row.size != width {
      fail csv.ParseError { line: reader.line, kind: :wrong_cell_count }
    }

    if reader.row.all(cell => cell.is_blank()) { continue }
    rows.push(Row { line: reader.line, cells: reader.row.map(cell => csv.unescape_formula(cell)) })
  }

  rows
}

pub fn next_cells(edit reader: csv.Reader) -> List<Text> {
  if reader.next() { reader.row.map(cell => csv.unescape_formula(cell)) } else { [] }
}

const separators: [csv.Separator] = [',', ';', '\t', '|']

// Names can be full of punctuation, so it goes by the headings that every file has. The guess is
// for a file that lacks them, so that its refusal makes sense.
pub fn separator_of(text: Str) -> csv.Separator {
  for separator in separators {
    var reader = csv.reader(text, separator)
    headings = next_cells(edit reader) catch _ { continue }
    if has_identity(headings.filter_map(name => Column.with_heading(name))) { return separator }
  }

  csv.guess_separator(text)
}

// A heading that isn't known is refused, since it may be a misspelled dietary mark.
fn read_headings(headings: [Text], depots: [Depot]) -> List<Column> {
  claim if succeeds { result.size == headings.size and has_identity(result) }
  claim if succeeds {
    every column in result { means_one_at_most(column, depots) }
  }

  var columns = List<Column>()
  for heading in headings {
    column = Column.with_heading(heading)
      else fail Refusal { message: "“{heading}” isn't a column that the catalog knows." }
    if column is :stock(name) { refuse_twins(name, depots) }
    if columns.any(it => key_of(it.heading()) == key_of(column.heading())) {
      fail Refusal { message: "There are two “{column.heading()}” columns." }
    }

    columns.push(column)
  }

  if not has_identity(columns) {
    fail Refusal { message: "The file needs columns called Name, Brand and Size." }
  }

  columns
}

fn refuse_twins(name: Str, depots: [Depot]) {
  if depots.filter(it => key_of(it.name) == key_of(name)) is [twin, _, ..] {
    fail Refusal {
      message: "More than one depot is called “{twin.name}”, so its column could mean either. Rename or delete one of them.",
    }
  }
}
