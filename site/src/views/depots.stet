// The depots, and a table of what each one has in stock.
import fields
import icons { Icon }
import extra/data_table
import widgets/dialog
import ../rules/catalog { Depot }
import ../rules/coverage
import ../rules/naming { key_of, tidy }
import ../rules/product { ProductId }
import ../rules/visible { looks_blank }
import ../store
import ../viewing
import ./frame { Frame }
import ./labels { ProductCell }
import ./stock_field { StockField }

pub view Depots() at "/depots" in Frame {
  var is_adding = false

  <title>"Depots · Next Best"</title>
  <main class="flow">
    <header>
      <hgroup>
        <h1>"Depots and stock"</h1>
        <p>"Stock is counted in whole packs. Change a number, and every answer follows."</p>
      </hgroup>
      <button class="primary" on.click={@is_adding = true}>
        <Icon name={icons.plus}/>"Add a depot"
      </button>
    </header>
    <ul class="depots" tabindex="-1">
      for depot in store.catalog.depots { <DepotCard depot={depot}/> }
    </ul>
    <StockTable/>
    if @is_adding {
      <NameDialog key="new" depot={none} on.close={@is_adding = false}/>
    }
  </main>
}

view DepotCard(depot: Depot) {
  var is_renaming = false
  live sold_out = coverage.sold_out(store.catalog, depot).size

  fn remove() {
    (id, name, seen) = (depot.id, depot.name, store.catalog)
    is_sure = await dialog.confirm(
      "Remove {name}?",
      detail: "Its stock counts{if seen.batches.has(id) { " and its batch of orders" } else { "" }} go with it.",
      accept: "Remove depot",
      is_destructive: true,
    )
    if is_sure {
      store.change(
        "Removed {name}.",
        "the removal of {name}",
        it => it.remove_depot(id),
        seen: seen,
      )
    }
  }

  <li>
    <span class="caption"><strong>{depot.name}</strong><small>"{@sold_out} sold out"</small></span>
    <button
      class="icon ghost"
      aria-label="Rename {depot.name}"
      data-tip="Rename"
      on.click={@is_renaming = true}
    >
      <Icon name={icons.pencil}/>
    </button>
    <button
      class="icon ghost"
      aria-label="Remove {depot.name}"
      data-tip="Remove"
      disabled={store.catalog.depots.size == 1}
      on.click={await remove()}
    >
      <Icon name={icons.trash_2}/>
    </button>
    if @is_renaming {
      <NameDialog key={depot.id} depot={depot} on.close={@is_renaming = false}/>
    }
  </li>
}

// `depot` is none while one is being added.
view NameDialog(depot: read Depot?, on.close) {
  var typed = depot?.name else ""
  var problem: Text? = none
  var seen = store.catalog
  live title = if depot is none { "Add a depot" } else { "Rename this depot" }

  fn save() {
    (name, id) = (tidy(@typed), depot?.id)
    if looks_blank(name) {
      @problem = "Give the depot a name."
    } else if store.catalog.depots.any(it => id != it.id and key_of(it.name) == key_of(name)) {
      @problem = "Another depot has that name."
    } else {
      is_saved = match id {
        some(known) => store.change(
          "Renamed it to {name}.",
          "the renaming of a depot to {name}",
          it => it.rename_depot(known, name),
          seen: @seen,
        )
        none => store.change(
          "Added {name}, with no stock yet.",
          "the new depot {name}",
          it => _ = it.add_depot(name),
        )
      }

      if is_saved { on.close() } else { @seen = store.catalog }
    }
  }

  <dialog.Dialog aria-label={@title} on.close={on.close()}>
    <form on.submit={save()}>
      <h2>{@title}</h2>
      <label>"Depot name" <input value={edit @typed} on.input={@problem = none}/></label>
      if @problem is some(message) { <p class="alert danger" role="alert">{message}</p> }
      <footer>
        <button type="button" on.click={on.close()}>"Cancel"</button>
        <button class="primary">"Save depot"</button>
      </footer>
    </form>
  </dialog.Dialog>
}

data StockRow { id: ProductId, name: Text, kind: Text }
StockRow is fields.Fields

fn field_of(depot: Depot) -> Text { "depot-{Int(depot.id)}" }

// The stock columns can't be sorted, or a row would jump away as its number was changed.
view StockTable() {
  live rows = store.catalog.products.map((id, it) => StockRow {
    id,
    name: viewing.full_name_of(it),
    kind: it.kind,
  })

  live columns = [
    data_table.column("name", "Product"),
    data_table.column("kind", "Kind", filter: true),
  ]
    + store.catalog.depots.map(
      it => data_table.column(field_of(it), it.name, numeric: true, has_data: false)
    )
  live table = data_table.table(@rows, row => "{Int(row.id)}", @columns, default_sort: "kind")

  <data_table.DataTable table={@table} label="Stock" empty="There are no products yet.">
    view cell(row, field) {
      product = store.catalog.products.get(row.id) else return
      if store.catalog.depots.first_where(it => field_of(it) == field) is some(depot) {
        <StockField depot={depot} product={product}/>
      } else if field == "name" {
        <ProductCell id={row.id}/>
      } else {
        {row.kind}
      }
    }
  </data_table.DataTable>
}
