// Next Best is a grocery catalog that works out acceptable stand-ins for each product. The rules
// are in rules/, the state is in store.stet and viewing.stet, and each screen has a file in views/.
import calls { CallError }
import ./views/brands
import ./views/depots
import ./views/frame { Frame }
import ./views/gaps
import ./views/product_editor
import ./views/product_pane
import ./views/products
import ./views/settings
import ./views/swaps
import ./views/today

view NotFound(error: CallError) at else in Frame {
  <title>"Not found · Next Best"</title>
  <main class="flow narrow">
    <div class="empty">
      <h1>{error.message}</h1>
      <a class="button" href="/">"Go to Today"</a>
    </div>
  </main>
}
