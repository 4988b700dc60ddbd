// A field for how many packs of a product a depot has. It saves on Enter, or when it's left.
import router
import widgets/toasts
import ../rules/catalog { Depot }
import ../rules/matching { max_stock, read_stock }
import ../rules/product { Product }
import ../store
import ../viewing
import ../wording

// The key keeps what was typed for one product or depot from being saved for another.
pub view StockField(depot: Depot, product: Product) {
  <CountField key={(depot.id, product.id)} depot={depot} product={product}/>
}

view CountField(depot: Depot, product: Product) {
  var unsaved: Text? = none
  live leaving = router.hold_before_leaving(@unsaved is not none, "Leave without saving?")

  // Back and Forward remove the field while it has the focus, so it never hears of a change.
  task save_before_leaving {
    run while @leaving.is_held

    if @unsaved is some(typed) { save(typed) }
    @leaving.go_on()
  }

  fn save(typed: Text) {
    @unsaved = none
    packs = read_stock(typed) else {
      toasts.show(
        "Stock has to be a whole number of packs, up to {max_stock.with_commas()}.",
        kind: :error,
      )
      return
    }

    (depot_id, product_id) = (depot.id, product.id)
    message = "{depot.name} has {wording.packs_text(packs)} of {viewing.name_of(product)}."
    name = "the count of {viewing.full_name_of(product)} at {depot.name}"
    store.change(message, name, it => it.set_stock(depot_id, product_id, packs))
  }

  <input
    class="stock-field"
    class.sold-out={depot.stock_of(product.id) == 0}
    inputmode="numeric"
    autocomplete="off"
    aria-label="{viewing.full_name_of(product)} at {depot.name}"
    value={@unsaved else "{depot.stock_of(product.id)}"}
    on.input={@unsaved = value}
    on.blur={@unsaved = none}
    on.change={save(value)}
  />
}
