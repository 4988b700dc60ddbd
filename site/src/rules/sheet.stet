// A spreadsheet's text, split into its columns and its rows.
import csv
import ./columns { Column }
import ./entry { key_of }

// Why a file was refused, in words for whoever chose it.
pub data Refusal { message: Text }

pub data Row { line: Int, cells: List<Text> }

// Blank rows are left out.
pub type Sheet { pub readonly columns: List<Column>, pub readonly rows: List<Row> }
  claim has_identity(@columns)
  claim every row in @rows { row.cells.size == @columns.size }

// A product is known by its name, brand and size.
pub fn has_identity(columns: [Column]) -> Bool {
  columns.has(:title) and columns.has(:brand) and columns.has(:size)
}

pub fn Sheet.read(text: Str) -> Sheet {
  split(text) catch csv.ParseError(error) {
    fail Refusal { message: "That isn't a well-formed CSV file. Look at line {error.line}." }
  }
}

fn split(text: Str) -> Sheet {
  var reader = csv.named_reader(text, separator_of(text))
  columns = read_headings(reader.names.map(name => csv.unescape_formula(name)))
  var rows = List<Row>()
  while reader.next() {
    if reader.row.all(cell => cell.is_blank()) { continue }
    rows.push(Row { line: reader.line, cells: reader.row.map(cell => csv.unescape_formula(cell)) })
  }

  Sheet { columns, rows }
}

const separators: [csv.Separator] = [',', ';', '\t', '|']

// Names can be full of punctuation, so it goes by the headings that every file has. The guess is
// for a file that lacks them, so that its refusal makes sense.
fn separator_of(text: Str) -> csv.Separator {
  for separator in separators {
    reader = csv.named_reader(text, separator) catch _ { continue }
    if has_identity(reader.names.filter_map(name => Column.with_heading(name))) { return separator }
  }

  csv.guess_separator(text)
}

// A heading that isn't known is refused, since it may be a misspelled dietary mark.
fn read_headings(headings: [Text]) -> List<Column> {
  claim if succeeds { result.size == headings.size and has_identity(result) }

  var columns = List<Column>()
  for heading in headings {
    column = Column.with_heading(heading)
      else fail Refusal { message: "“{heading}” isn't a column that the catalog knows." }
    if columns.any(it => key_of(it.heading()) == key_of(column.heading())) {
      fail Refusal { message: "There are two “{column.heading()}” columns." }
    }

    columns.push(column)
  }

  if not has_identity(columns) {
    fail Refusal { message: "The file needs columns called Name, Brand and Size." }
  }

  columns
}
