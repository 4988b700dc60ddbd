// What any of the page's CSV files needs, whatever its columns are.
import csv
import ./naming { key_of, tidy }

// Why a file was refused, in words for whoever chose it.
pub data Refusal { message: Text }

// Says what a cell should have held.
pub data BadCell { advice: Text }

pub data Row { line: Int, cells: List<Text> }

const separators: [csv.Separator] = [',', ';', '\t', '|']

// Names can be full of punctuation, so it goes by some headings that the file is `expected` to
// have. The guess is for a file that lacks them, so that its refusal makes sense.
pub fn separator_of(text: Str, expected: [Text]) -> csv.Separator {
  for separator in separators {
    var reader = csv.reader(text, separator)
    headings = next_cells(edit reader) catch _ { continue }
    keys = headings.map(heading => key_of(tidy(heading)))
    if expected.all(heading => keys.has(key_of(heading))) { return separator }
  }

  csv.guess_separator(text)
}

pub fn next_cells(edit reader: csv.Reader) -> List<Text> {
  if reader.next() { reader.row.map(cell => csv.unescape_formula(cell)) } else { [] }
}

// Each row has to have `width` cells. Blank rows are left out.
pub fn remaining_rows(edit reader: csv.Reader, width: Size) -> List<Row> {
  var rows = List<Row>()
  while reader.next() {
    if reader.row.size != width {
      fail csv.ParseError { line: reader.line, kind: :wrong_cell_count }
    }

    if reader.row.all(cell => cell.is_blank()) { continue }
    rows.push(Row { line: reader.line, cells: reader.row.map(cell => csv.unescape_formula(cell)) })
  }

  rows
}

pub fn malformed(error: csv.ParseError) -> Refusal {
  Refusal { message: "That isn't a well-formed CSV file. Look at line {error.line}." }
}

// Without this mark, Excel gets the accents wrong.
pub fn for_excel(text: Str) -> Text { "\u{feff}{text}" }
