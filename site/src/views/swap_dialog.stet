// The dialog that saves a swap between any two products, with a note that says why.
import widgets/dialog
import ../rules/catalog { Pair, Swap }
import ../rules/matching { Ruling }
import ../rules/naming { tidy }
import ../rules/product { Product, ProductId }
import ../store
import ../viewing
import ../wording
import ./product_picker { ProductPicker }
import ./ruling_buttons { verb_for }

// A product that's passed in is fixed, and the person picks any that isn't.
pub view SwapDialog(
  original: ProductId? = none,
  stand_in: ProductId? = none,
  initial: Swap = Swap { ruling: :approved },
  on.close,
) {
  var from: ProductId? = original
  var to: ProductId? = stand_in
  var swap = initial
  var problem: Text? = none
  var seen = store.catalog
  live products = products_of(@from, @to)

  fn save() {
    (ordered, sent) = @products else {
      @problem = "Pick both products from their lists."
      return
    }

    if ordered.id == sent.id {
      @problem = "A product can't stand in for itself."
      return
    }

    pair = Pair { original: ordered.id, stand_in: sent.id }
    saved = Swap { ruling: @swap.ruling, note: tidy(@swap.note) }
    name = "the swap from {viewing.full_name_of(ordered)} to {viewing.full_name_of(sent)}"
    is_saved = store.change("Saved the swap.", name, it => it.save_swap(pair, saved), seen: @seen)
    if is_saved { on.close() } else { @seen = store.catalog }
  }

  <dialog.AlertDialog aria-label="Save a swap" on.close={on.close()}>
    <form on.submit={save()} on.input={@problem = none}>
      <h2>"Save a swap"</h2>
      <Side label="When a shopper orders" is_fixed={original is not none} id={edit @from}/>
      <Side label="And the stand-in is" is_fixed={stand_in is not none} id={edit @to}/>
      <div class="segmented" role="group" aria-label="Ruling">
        for ruling in Ruling.all {
          <button
            type="button"
            aria-pressed={@swap.ruling == ruling}
            on.click={@swap.ruling = ruling}
          >
            "{verb_for(ruling)} it"
          </button>
        }
      </div>
      <label>
        "Note" <input value={edit @swap.note} placeholder="Why, for whoever reads this next"/>
      </label>
      if @products is some((ordered, sent)) and ordered.id != sent.id {
        <Forecast
          original={ordered}
          stand_in={sent}
          ruling={@swap.ruling}
          edited={if stand_in is none { none } else { initial }}
        />
      }
      if @problem is some(message) { <p class="alert danger" role="alert">{message}</p> }
      <footer>
        <button type="button" on.click={on.close()}>"Cancel"</button>
        <button class="primary">"Save swap"</button>
      </footer>
    </form>
  </dialog.AlertDialog>
}

fn products_of(from: ProductId?, to: ProductId?) -> (Product, Product)? {
  (try store.catalog.products.get(try from), try store.catalog.products.get(try to))
}

view Side(label: Str, is_fixed: Bool, edit id: ProductId?) {
  if not is_fixed {
    <ProductPicker label={label} chosen={edit @id}/>
  } else if @id is some(fixed) and store.catalog.products.get(fixed) is some(product) {
    <p>"{label} " <strong>{viewing.full_name_of(product)}</strong></p>
  }
}

// Says what the ruling would do before it's saved, since an approval can't lift every objection.
// `edited` is the saved swap that the dialog began with, if there was one.
view Forecast(original: Product, stand_in: Product, ruling: Ruling, edited: Swap?) {
  live saved = store.catalog.swaps.get(Pair { original: original.id, stand_in: stand_in.id })
  live outcome = wording.outcome_of_approving(store.catalog, viewing.depot, original, stand_in)

  <p
    class="alert forecast"
    class.warning={ruling == :approved and not @outcome.works}
    role="status"
  >
    if ruling == :forbidden {
      "It will never be suggested for this product."
    } else if @outcome.works {
      "This works at {viewing.depot.name}. {@outcome.text}"
    } else {
      "Even approved, it can't be sent from {viewing.depot.name}. {@outcome.text}"
    }
    if @saved is some(earlier) and edited != earlier {
      " This swap is already {earlier.ruling.name}, and saving replaces that ruling and its note."
    } else if @saved is none and edited is not none {
      " This swap has been removed, and saving puts it back."
    }
  </p>
}
