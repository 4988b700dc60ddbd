// Asks before a spreadsheet changes the marks or the stock of products that are already there.
import fields
import extra/data_table
import ../rules/catalog { Catalog }
import ../rules/diet { Status }
import ../rules/overwrites { Overwrites }
import ../rules/product { ProductId }
import ./labels { Name }
import ./question { Question }

// A spreadsheet leaves an unknown mark blank. Here it's spelled out, since a blank beside From or
// To wouldn't say what's changing.
table status_label(status: Status) -> Text {
  :required => "required"
  :optional => "optional"
  :absent   => "no"
  :unknown  => "unknown"
}

// `what` is a mark or a depot.
data Row { at: Int, id: ProductId, what: Text, from: Text, to: Text }
Row is fields.Fields

fn rows_of(changes: Overwrites) -> List<Row> {
  var rows = List<Row>()
  for it in changes.marks {
    (from, to) = (status_label(it.from), status_label(it.to))
    rows.push(Row { at: rows.size, id: it.product, what: it.mark.label, from, to })
  }

  for it in changes.counts {
    (from, to) = (it.from.with_commas(), it.to.with_commas())
    rows.push(Row { at: rows.size, id: it.product, what: it.depot, from, to })
  }

  rows
}

// They can't be sorted, so the marks stay first.
const columns = [
  data_table.column("product", "Product", cell_class: "wrap", has_data: false),
  data_table.column("what", "Mark or depot", sortable: false, cell_class: "wrap"),
  data_table.column("from", "From", sortable: false),
  data_table.column("to", "To", sortable: false),
]

// The changes are to `catalog`, which another tab may have replaced since.
pub view ImportQuestion(catalog: Catalog, changes: Overwrites, on.answer: Bool) {
  live rows = rows_of(changes)
  live table = data_table.table(@rows, row => "{row.at}", columns)
  live marks = changes.marks.size.with_noun("mark", "marks")
  live counts = changes.counts.size.with_noun("stock count", "stock counts")

  <Question
    title="Import this file?"
    accept="Import file"
    decline="Cancel"
    on.answer={on.answer(value)}
  >
    "This file changes {@marks} and {@counts}. If it's an older download, that puts back what has been withdrawn or sent since."
    view details() {
      <data_table.Table table={@table} label="Changes to marks and stock" class="changes">
        view cell(row, field) {
          <span class="value">
            if field == "product" {
              product = catalog.products[row.id]
              "{product.brand} " <Name product={product}/> ", {product.size.text()}"
            } else {
              {@table.cell_text(row, field)}
            }
          </span>
        }
      </data_table.Table>
      if @table.page_count > 1 { <data_table.Footer table={@table}/> }
    }
  </Question>
}
