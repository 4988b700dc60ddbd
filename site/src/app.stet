// Next Best is a grocery catalog that works out acceptable stand-ins for each product. The rules
// are in rules/, the catalog is in store.stet, and each screen has a file in views/. README.md has
// a map of the rest.
import calls { CallError }
import widgets/dialog
import ./rules/catalog { Catalog, keeps_sent_batches }
import ./undoing
import ./views/brands
import ./views/depots
import ./views/frame { Frame }
import ./views/gaps
import ./views/orders
import ./views/product_editor
import ./views/product_pane
import ./views/products
import ./views/settings
import ./views/swaps
import ./views/today

// No screen deletes a product or a depot until the person has said yes.
claim before Catalog.remove_product(_, _) { dialog.confirm returned true }
claim before Catalog.remove_depot(_, _) { dialog.confirm returned true }

// Nor does one send or discard a batch.
claim before Catalog.send_batch(_, _, _) { dialog.confirm returned true }
claim before Catalog.discard_batch(_, _) { dialog.confirm returned true }

// Nor does an undo unsend one.
claim before undoing.take_back(_, seen, previous) {
  keeps_sent_batches(seen, previous) or dialog.confirm returned true
}

view NotFound(error: CallError) at else in Frame {
  <title>"Not found · Next Best"</title>
  <main class="flow narrow">
    <div class="empty">
      <h1>{error.message}</h1>
      <a class="button" href="/">"Go to Today"</a>
    </div>
  </main>
}
