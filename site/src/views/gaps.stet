// The products that have no stand-in, and how well each depot is covered.
import fields
import extra/data_table
import ../rules/catalog { Depot }
import ../rules/coverage
import ../rules/product { Product, ProductId }
import ../store
import ../viewing
import ./frame { Frame }
import ./labels { NearestMiss, ProductCell, WeeklyOrders }

data GapRow { id: ProductId, name: Text, weekly_orders: Int, stock: Int }
GapRow is fields.Fields

fn row_of(product: Product) -> GapRow {
  GapRow {
    id: product.id,
    name: viewing.full_name_of(product),
    weekly_orders: product.weekly_orders,
    stock: viewing.depot.stock_of(product.id),
  }
}

const columns = [
  data_table.column("name", "Product"),
  data_table.column("weekly_orders", "Orders a week"),
  data_table.column("stock", "In stock"),
  data_table.column("miss", "Nearest miss", cell_class: "wrap", has_data: false),
]

pub view Gaps() at "/gaps" in Frame {
  live rows = viewing.gaps.map(product => row_of(product))
  live table =
    data_table.table(@rows, row => "{Int(row.id)}", columns, default_sort: "-weekly_orders")

  <title>"Gaps · Next Best"</title>
  <main class="flow">
    <header>
      <hgroup>
        <h1>"Gaps at {viewing.depot.name}"</h1>
        <p>"If one of these ran out, there would be nothing to send for an order of one pack."</p>
      </hgroup>
    </header>
    <div class="meters">
      for depot in store.catalog.depots { <Meter depot={depot}/> }
    </div>
    <data_table.DataTable
      table={@table}
      label="Products with no stand-in"
      empty="There are no gaps at this depot."
    >
      view cell(row, field) {
        match field {
          "name" => <ProductCell id={row.id}/>
          "weekly_orders" => <WeeklyOrders id={row.id}/>
          "stock" if row.stock == 0 => <span class="badge danger stock">"Sold out"</span>
          "stock" => <span class="stock">{row.stock.with_commas()}</span>
          else => if store.catalog.products.get(row.id) is some(it) { <NearestMiss product={it}/> }
        }
      }
    </data_table.DataTable>
  </main>
}

view Meter(depot: Depot) {
  live listed = store.catalog.products.count((_, it) => store.catalog.is_listed(it))
  live covered = @listed - coverage.gaps(store.catalog, depot).size

  <button
    class="plain meter"
    aria-pressed={depot.id == viewing.depot.id}
    on.click={viewing.choose_depot(depot.id)}
  >
    <strong>{depot.name}</strong>
    <span class="track" aria-hidden="true">
      <span style.width="{@covered * 100 / max(@listed, 1)}%"></span>
    </span>
    <small>"{@covered} of {@listed} products have a stand-in"</small>
  </button>
}
