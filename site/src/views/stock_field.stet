// A field for how many packs of a product a depot has. It saves on Enter, or when it's left.
import widgets/toasts
import ../rules/catalog { Depot }
import ../rules/matching { max_stock, read_stock }
import ../rules/product { Product }
import ../store
import ../viewing
import ../wording

pub view StockField(depot: Depot, product: Product) {
  fn save(typed: Str) {
    packs = read_stock(typed) else {
      toasts.show(
        "Stock has to be a whole number of packs, up to {max_stock.with_commas()}.",
        kind: :error,
      )
      return
    }

    (depot_id, product_id) = (depot.id, product.id)
    message = "{depot.name} has {wording.packs_text(packs)} of {viewing.name_of(product)}."
    store.change(message, it => it.set_stock(depot_id, product_id, packs))
  }

  <input
    key={(depot.id, product.id)}
    class="stock-field"
    class.sold-out={depot.stock_of(product.id) == 0}
    inputmode="numeric"
    autocomplete="off"
    aria-label="{viewing.full_name_of(product)} at {depot.name}"
    value="{depot.stock_of(product.id)}"
    on.change={save(value)}
  />
}
