// The list of products, beside the pane of the one that's open.
import icons { Icon }
import locale
import router
import ../rules/product { Product }
import ../store
import ../viewing
import ./frame { Frame }
import ./labels { CaptionLink }
import ./pack_art { Pack }

const long_list = 200

pub view ProductList(children: view()) in Frame {
  var search = ""
  live gaps = Set.of(viewing.gaps.map(it => it.id))
  live found = store.catalog.products.values().filter(it => it.matches(@search))

  <main class="split">
    <section class="finder" class.long={@found.size > long_list} aria-label="Products">
      <div class="search">
        <input
          type="search"
          aria-label="Search products"
          placeholder="Search in any language"
          value={edit @search}
        />
        <a class="button" href="/products/new" aria-label="New product">
          <Icon name={icons.plus}/>"New"
        </a>
      </div>
      for (kind, products) in by_kind(@found) key kind {
        <h2>{kind}</h2>
        <ul class="rows">
          for product in products { <Row product={product} is_gap={@gaps.has(product.id)}/> }
        </ul>
      }
      if store.catalog.products.is_empty() {
        <p class="empty">"There are no products yet."</p>
      } else if @found.is_empty() {
        <p class="empty">"No product matches “{@search}”."</p>
      }
    </section>
    children()
  </main>
}

fn by_kind(products: [Product]) -> List<(Text, List<Product>)> {
  var groups = Map<Text, List<Product>>()
  for product in products { groups.get_or_insert(product.kind, []).push(product) }

  var sorted = groups.map((kind, group) => (kind, group))
  locale.sort_by(edit sorted, ((kind, _)) => kind)
  sorted
}

view Row(product: Product, is_gap: Bool) {
  live is_open = router.segments().get(1) == "{Int(product.id)}"

  task stay_in_sight {
    run while @is_open

    await next_draw()
    Window.scroll_into_view("product-{Int(product.id)}")
  }

  <li class="list-row" id="product-{Int(product.id)}">
    <Pack product={product}/>
    <CaptionLink product={product} aria-current={if @is_open { "page" }}/>
    <span class="flags">
      if not store.catalog.is_listed(product) {
        <small>"Delisted"</small>
      } else if viewing.depot.stock_of(product.id) == 0 {
        <small class="danger">"Sold out"</small>
      }
      if is_gap { <small class="warning">"No stand-in"</small> }
    </span>
  </li>
}

pub view NoProductOpen() at "/products" in ProductList {
  <title>"Products · Next Best"</title>
  <div class="placeholder wide-only">
    <Icon name={icons.shopping_basket}/>
    <h1>"Products"</h1>
    <p>
      "Choose one to see what can stand in for it at {viewing.depot.name}, and why the rest can't."
    </p>
  </div>
}
