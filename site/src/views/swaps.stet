// Every saved swap, and whether it works at the chosen depot.
import fields
import icons { Icon }
import extra/data_table
import ../rules/catalog { Pair, Swap }
import ../store
import ../viewing
import ../wording
import ./frame { Frame }
import ./labels { ProductCell }
import ./swap_dialog { SwapDialog }

data SwapRow {
  pair: Pair,
  original: Text,
  stand_in: Text,
  swap: Swap,
  outcome: Text,
  is_blocked: Bool,
}

SwapRow is fields.Fields

fn row_of(pair: Pair, swap: Swap) -> SwapRow {
  original = store.catalog.products[pair.original]
  stand_in = store.catalog.products[pair.stand_in]
  outcome = wording.outcome_of_approving(store.catalog, viewing.depot, original, stand_in)
  is_approved = swap.ruling == :approved
  SwapRow {
    pair,
    original: viewing.full_name_of(original),
    stand_in: viewing.full_name_of(stand_in),
    swap,
    outcome: if is_approved { outcome.text } else { "Never suggested." },
    is_blocked: is_approved and not outcome.works,
  }
}

pub view Swaps() at "/swaps" in Frame {
  var is_adding = false
  var editing: SwapRow? = none
  live rows = store.catalog.swaps.map((pair, swap) => row_of(pair, swap))
  live columns = [
    data_table.column("original", "Ordered"),
    data_table.column("stand_in", "Stand-in"),
    data_table.column("swap.ruling", "Ruling", filter: true),
    data_table.column("outcome", "At {viewing.depot.name}", cell_class: "wrap"),
    data_table.column("swap.note", "Note", cell_class: "wrap"),
    data_table.actions_column("Actions", width: 96),
  ]
  live table = data_table.table(@rows, row => row.pair.text(), @columns, default_sort: "original")

  <title>"Swaps · Next Best"</title>
  <main class="flow">
    <header>
      <hgroup>
        <h1>"Saved swaps"</h1>
        <p>
          "Each one goes one way, and covers just its own two products. Two approvals never imply a third."
        </p>
      </hgroup>
      <button class="primary" on.click={@is_adding = true}>
        <Icon name={icons.plus}/>"Add a swap"
      </button>
    </header>
    <data_table.DataTable table={@table} label="Saved swaps" empty="No swaps have been saved yet.">
      view cell(row, field) {
        match field {
          "original" => <ProductCell id={row.pair.original}/>
          "stand_in" => <ProductCell id={row.pair.stand_in}/>
          "swap.ruling" if row.swap.ruling == :approved => <span class="badge primary">
            "Approved"
          </span>
          "swap.ruling" => <span class="badge danger">"Forbidden"</span>
          "outcome" => <span class="outcome" class.danger={row.is_blocked}>{row.outcome}</span>
          "swap.note" => <span class="muted">{row.swap.note}</span>
          else => <Actions row={row} on.edit={@editing = row}/>
        }
      }
    </data_table.DataTable>
    if @is_adding { <SwapDialog on.close={@is_adding = false}/> }
    if @editing is some(row) {
      <SwapDialog
        original={row.pair.original}
        stand_in={row.pair.stand_in}
        initial={row.swap}
        on.close={@editing = none}
      />
    }
  </main>
}

view Actions(row: SwapRow, on.edit) {
  live name = "{row.original} to {row.stand_in}"

  fn remove() {
    pair = row.pair
    store.change(
      "Removed the swap.",
      "the removal of the swap from {@name}",
      it => it.remove_swap(pair),
    )
  }

  <span class="actions">
    <button class="icon ghost" aria-label="Edit {@name}" data-tip="Edit" on.click={on.edit()}>
      <Icon name={icons.pencil}/>
    </button>
    <button class="icon ghost" aria-label="Remove {@name}" data-tip="Remove" on.click={remove()}>
      <Icon name={icons.trash_2}/>
    </button>
  </span>
}
