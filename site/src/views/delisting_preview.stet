// What delisting a brand would cost, across every depot.
import fields
import extra/data_table
import ../rules/catalog { Pair }
import ../rules/delisting { Loss }
import ../rules/product { ProductId }
import ../store
import ../viewing
import ./labels { ProductCell }

pub view DelistingPreview(brand: Str, product_count: Int) {
  live preview = delisting.preview(store.catalog, brand)
  live popular = @preview.popular
  live others = @preview.less_popular
  live broken = @preview.broken

  <dl class="stats">
    <div><dt>"Products withdrawn"</dt><dd>{product_count}</dd></div>
    <div><dt>"Popular, with no fallback"</dt><dd>{@popular.size}</dd></div>
    <div><dt>"Swaps broken"</dt><dd>{@broken.size}</dd></div>
  </dl>
  <section class="popular">
    <hgroup>
      <h2>"Popular products left without a fallback"</h2>
      <p>
        "A product is popular from {store.catalog.settings.popular_from.with_noun("order", "orders")} a week."
      </p>
    </hgroup>
    if @popular.is_empty() {
      <p class="alert success">"No popular product would lose its last stand-in."</p>
    } else {
      <LossTable losses={@popular} brand={brand} label="Popular products"/>
    }
  </section>
  if not @others.is_empty() {
    <details class="others">
      <summary>
        "And {@others.size.with_noun("less popular product", "less popular products")}"
      </summary>
      <LossTable losses={@others} brand={brand} label="Less popular products"/>
    </details>
  }
  <section class="broken">
    <h2>"Saved swaps that would break"</h2>
    if @broken.is_empty() {
      <p class="alert success">"No approved swap sends a product of this brand."</p>
    } else {
      <SwapTable pairs={@broken}/>
    }
  </section>
}

data LossLine { id: ProductId, name: Text, weekly_orders: Int, depots: Text, why: Text }
LossLine is fields.Fields

fn loss_line(loss: Loss, brand: Str) -> LossLine {
  depots = store.catalog.depots.filter(it => loss.depots.has(it.id)).map(it => it.name)
  is_everywhere = depots.size > 1 and depots.size == store.catalog.depots.size
  LossLine {
    id: loss.product.id,
    name: viewing.full_name_of(loss.product),
    weekly_orders: loss.product.weekly_orders,
    depots: if is_everywhere { "Every depot" } else { depots.join(", ") },
    why: why_lost(loss.product.brand == brand, loss.is_for_good),
  }
}

table why_lost(is_withdrawn: Bool, is_for_good: Bool) -> Str {
  true  | _     => "Withdrawn, with nothing in its place"
  false | true  => "Loses its last stand-in for good"
  false | false => "Loses its last stand-in"
}

const loss_columns = [
  data_table.column("name", "Product"),
  data_table.column("weekly_orders", "Orders a week"),
  data_table.column("depots", "No fallback at", cell_class: "wrap"),
]

view LossTable(losses: [Loss], brand: Str, label: Str) {
  live lines = losses.map(loss => loss_line(loss, brand))
  live table =
    data_table.table(@lines, line => "{Int(line.id)}", loss_columns, default_sort: "-weekly_orders")

  <data_table.Table table={@table} label={label}>
    view cell(line, field) {
      match field {
        "name" => <ProductCell id={line.id}/>
        "weekly_orders" => <span class="orders">{line.weekly_orders.with_commas()}</span>
        else => <span class="caption">
          <span class="depots">{line.depots}</span>
          <small class="why">{line.why}</small>
        </span>
      }
    }
  </data_table.Table>
  if @table.page_count > 1 { <data_table.Footer table={@table}/> }
}

data SwapLine { pair: Pair, note: Text }
SwapLine is fields.Fields

const swap_columns = [
  data_table.column("original", "Ordered", has_data: false),
  data_table.column("stand_in", "Approved stand-in", has_data: false),
  data_table.column("note", "Note", sortable: false, cell_class: "wrap"),
]

view SwapTable(pairs: [Pair]) {
  live lines =
    pairs.map(pair => SwapLine { pair, note: store.catalog.swaps.get(pair)?.note else "" })
  live table = data_table.table(@lines, line => line.pair.text(), swap_columns)

  <data_table.Table table={@table} label="Swaps that would break">
    view cell(line, field) {
      match field {
        "original" => <ProductCell id={line.pair.original}/>
        "stand_in" => <ProductCell id={line.pair.stand_in}/>
        else => <span class="muted">{line.note}</span>
      }
    }
  </data_table.Table>
  if @table.page_count > 1 { <data_table.Footer table={@table}/> }
}
