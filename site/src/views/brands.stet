// The list of brands, beside what delisting the open one would do.
import icons { Icon }
import locale
import ../rules/product { Product }
import ../store
import ./delisting_preview { DelistingPreview }
import ./frame { Frame }
import ./pack_art { Pack }

// A brand's name can be any text, so it's in the query and not in the path.
pub view Brands(name: Text? = none) at "/brands" in Frame {
  live brands = sorted_brands()

  <title>"Brands · Next Best"</title>
  <main class="split">
    <section aria-label="Brands">
      <ul class="rows">
        for brand in @brands { <Row brand={brand} is_open={name == brand}/> }
      </ul>
      if @brands.is_empty() {
        <p class="empty">"A brand appears here once it has a product."</p>
      }
    </section>
    if name is some(brand) and @brands.has(brand) {
      <Brand key={brand} brand={brand}/>
    } else {
      <div class="placeholder wide-only">
        <Icon name={icons.tags}/>
        <h1>"Brands"</h1>
        <p>
          "Choose one to see what would happen if you stopped selling it. Nothing changes until you say so."
        </p>
      </div>
    }
  </main>
}

fn sorted_brands() -> List<Text> {
  var brands = store.catalog.brands()
  locale.sort_by(edit brands, brand => brand)
  brands
}

fn products_of(brand: Str) -> List<Product> {
  store.catalog.products.values().filter(product => product.brand == brand)
}

view Row(brand: Str, is_open: Bool) {
  live products = products_of(brand)

  <li class="list-row">
    if @products.first() is some(product) { <Pack product={product}/> }
    <a class="cover caption" href="/brands?name={brand}" aria-current={if is_open { "page" }}>
      <strong>{brand}</strong>
      <small>{@products.size.with_noun("product", "products")}</small>
    </a>
    if store.catalog.delisted_brands.has(brand) { <span class="badge danger end">"Delisted"</span> }
  </li>
}

const most_on_shelf = 12

view Brand(brand: Text) {
  live products = products_of(brand)
  live is_delisted = store.catalog.delisted_brands.has(brand)

  <article class="pane">
    <a class="back narrow-only" href="/brands"><Icon name={icons.arrow_left}/>"All brands"</a>
    <h1>
      if @is_delisted { "{brand} is delisted" } else { "If you delist {brand}…" }
    </h1>
    <div class="brand-shelf" class.delisted={@is_delisted}>
      for product in @products[..min(@products.size, most_on_shelf)] { <Pack product={product}/> }
    </div>
    if @is_delisted {
      <p>
        "None of its products is suggested as a stand-in. They keep their stock and their saved swaps, and their own panes still find stand-ins for old orders."
      </p>
      <div>
        <button
          on.click={store.change(
            "Relisted {brand}.",
            "the relisting of {brand}",
            it => it.relist(brand),
          )}
        >
          "Relist {brand}"
        </button>
      </div>
    } else {
      <DelistingPreview brand={brand} product_count={@products.size}/>
      <div class="row">
        <button
          class="danger"
          on.click={store.change(
            "Delisted {brand}.",
            "the delisting of {brand}",
            it => it.delist(brand),
          )}
        >
          "Delist {brand}"
        </button>
        <span class="muted">"You can relist it at any time."</span>
      </div>
    }
  </article>
}
