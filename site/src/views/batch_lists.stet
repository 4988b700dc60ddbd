// The lists of a batch. They draw from its plan alone, which a sent batch has kept as it was.
import fields
import icons { Icon }
import extra/data_table
import ../planning
import ../rules/batch { Answer, Fill, Plan, Standing }
import ../rules/product { Product, ProductId }
import ../store
import ../viewing
import ../wording
import ./labels { Caption, CaptionLink, Differences, Name }
import ./pack_art { Pack }

// `at` is the line's place in the plan. The search reads the names.
data LineRow { at: Int, order: Text, product: Text, packs: Int, stand_in: Text, standing: Standing }
LineRow is fields.Fields

fn line_row(plan: Plan, at: Int) -> LineRow {
  fill = plan.answers[at].fill
  LineRow {
    at,
    order: fill.line.order,
    product: viewing.full_name_of(plan.products[fill.line.product]),
    packs: fill.line.packs,
    stand_in: fill.stand_in.map(it => viewing.full_name_of(plan.products[it.product])) else "",
    standing: fill.standing(),
  }
}

const line_columns = [
  data_table.column("order", "Order", cell_class: "wrap"),
  data_table.column("product", "Product", cell_class: "wrap"),
  data_table.column("packs", "Packs", searchable: false),
  data_table.column("stand_in", "Send", sortable: false, cell_class: "wrap"),
  data_table.column("standing", "Status", cell_class: "wrap", searchable: false),
]

pub view OrderLines(plan: Plan, on.download) {
  var hides_as_ordered = false
  live rows = plan.by_order().map(at => line_row(plan, at))
  live shown = @rows.filter(row => not @hides_as_ordered or row.standing != :as_ordered)
  live table = data_table.table(@shown, row => "{row.at}", line_columns)

  <data_table.DataTable table={@table} label="Order lines" empty="Every line is as ordered.">
    view filters() {
      <label>
        <input type="checkbox" checked={edit @hides_as_ordered}/>"Only lines not as ordered"
      </label>
    }
    view buttons() {
      <button on.click={on.download()}><Icon name={icons.download}/>"Download order lines"</button>
    }
    view cell(row, field) {
      answer = plan.answers.get(row.at) else return
      match field {
        "order" => <OrderCell fill={answer.fill}/>
        "product" => <RecordCell product={plan.products[answer.fill.line.product]}/>
        "packs" => <span class="wanted">{row.packs}</span>
        "stand_in" => <SendCell plan={plan} fill={answer.fill}/>
        else => <StatusCell plan={plan} answer={answer}/>
      }
    }
  </data_table.DataTable>
}

view OrderCell(fill: Fill) {
  <span class="caption order">
    <strong>{fill.line.order}</strong>
    if not fill.line.needs.is_empty() {
      <small>"Needs {fill.line.needs.map(it => it.label.lower_ascii()).join(", ")}"</small>
    }
    if not fill.line.takes_stand_ins { <small>"No stand-ins"</small> }
  </span>
}

// The plan's record of a product, which leads to its pane unless it has been deleted.
view RecordCell(product: Product) {
  <span class="product-cell">
    <Pack product={product}/>
    if store.catalog.products.has(product.id) {
      <CaptionLink product={product}/>
    } else {
      <Caption product={product}/>
    }
  </span>
}

view SendCell(plan: Plan, fill: Fill) {
  <span class="caption send">
    if fill.own > 0 {
      <span class="what"><strong>{fill.own}</strong>" as ordered"</span>
    }
    if fill.stand_in is some(stand_in) {
      (order, sent) = planning.as_suggested(plan, fill.line, stand_in)
      <span class="what">
        <strong>"{sent.packs} × {sent.product.size.text()}"</strong>
        " {sent.product.brand} " <Name product={sent.product}/>
      </span>
      <small>"In place of {wording.packs_text(order.packs)}"</small>
      <Differences order={order} sent={sent}/>
    } else if fill.own == 0 {
      <span class="what muted">"Nothing"</span>
    }
  </span>
}

view StatusCell(plan: Plan, answer: Answer) {
  live standing = answer.fill.standing()

  <span class="caption why">
    <span
      class="badge"
      class.success={@standing == :as_ordered}
      class.warning={@standing == :made_up}
      class.danger={@standing == :short}
    >
      if @standing == :short { "{answer.fill.short()} short" } else { {@standing.label} }
    </span>
    for at, reason in wording.why_short(plan, answer, viewing.language) key at {
      <small>{reason}</small>
    }
  </span>
}

data PickRow { id: ProductId, product: Text, packs: Int, left: Int }
PickRow is fields.Fields

pub view PickList(plan: Plan, is_sent: Bool, on.download) {
  live rows = plan.by_kind().map(id => PickRow {
    id,
    product: viewing.full_name_of(plan.products[id]),
    packs: plan.picks[id].packs,
    left: plan.picks[id].left,
  })

  live columns = [
    data_table.column("product", "Product", cell_class: "wrap"),
    data_table.column("packs", "Packs", searchable: false),
    data_table.column(
      "left",
      if is_sent { "Left when sent" } else { "Will be left" },
      searchable: false,
    ),
  ]
  live table = data_table.table(@rows, row => "{Int(row.id)}", @columns)

  <data_table.DataTable table={@table} label="Pick list" empty="There's nothing to pick.">
    view buttons() {
      <button on.click={on.download()}><Icon name={icons.download}/>"Download pick list"</button>
    }
    view cell(row, field) {
      match field {
        "product" => if plan.products.get(row.id) is some(it) { <RecordCell product={it}/> }
        "packs" => <strong class="picked">{row.packs.with_commas()}</strong>
        else => <span class="left">{row.left.with_commas()}</span>
      }
    }
  </data_table.DataTable>
}
