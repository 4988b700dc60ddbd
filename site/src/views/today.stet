// The first screen: what the chosen depot has run out of, and what to send in its place.
import icons { Icon }
import ../rules/coverage
import ../rules/matching { Order }
import ../rules/product { Product }
import ../rules/ranking
import ../store
import ../viewing
import ./frame { Frame }
import ./labels { CaptionLink, Differences, Name, NearestMiss }
import ./pack_art { Pack, Packs }

pub view Today() at "/" in Frame {
  live sold_out = coverage.sold_out(store.catalog, viewing.depot)
  live stranded =
    @sold_out.filter(it => not coverage.has_fallback(store.catalog, viewing.depot, it))

  <title>"Today · Next Best"</title>
  <main class="flow">
    <header>
      <hgroup>
        <h1>"Today at {viewing.depot.name}"</h1>
        <p>"What has run out, and the next best thing to put in the bag."</p>
      </hgroup>
    </header>
    <dl class="stats">
      <div><dt>"Sold out"</dt><dd>{@sold_out.size}</dd></div>
      <div><dt>"Sold out, with nothing to send"</dt><dd>{@stranded.size}</dd></div>
      <div>
        <dt>"Weekly orders with nothing to send"</dt>
        <dd>{@stranded.sum(it => it.weekly_orders).with_commas()}</dd>
      </div>
      <div>
        <dt><a href="/gaps">"Products with no stand-in"</a></dt><dd>{viewing.gaps.size}</dd>
      </div>
    </dl>
    if store.catalog.products.is_empty() {
      <div class="empty">
        <p>"This catalog has no products yet."</p>
        <div class="row">
          <a class="button primary" href="/products/new">"Add a product"</a>
          <a class="button" href="/settings">"Import a spreadsheet"</a>
        </div>
      </div>
    } else if @sold_out.is_empty() {
      <p class="empty">"Nothing is sold out at {viewing.depot.name}."</p>
    }
    <ul class="shelf" aria-label="Sold out">
      for product in @sold_out { <SwapCard product={product}/> }
    </ul>
    if store.is_untouched {
      <p class="muted">
        "This is a made-up grocer's catalog, so change whatever you like. You can "
        <a href="/settings">"bring in your own"</a>
        " at any time."
      </p>
    }
  </main>
}

view SwapCard(product: Product) {
  live order = Order { product }
  live best = ranking.suggestions(store.catalog, viewing.depot, @order).first()

  <li class="swap-card" class.stranded={@best is none}>
    <div class="scene">
      <span class="gone"><Pack product={product}/></span>
      <Icon name={icons.arrow_right}/>
      if @best is some(sent) {
        <Packs product={sent.product} count={sent.packs} beside={product}/>
      } else {
        <span class="nothing" aria-hidden="true">"?"</span>
      }
    </div>
    <CaptionLink product={product}/>
    <div class="answer">
      if @best is some(sent) {
        <p>
          <strong>"Send {sent.packs} × {sent.product.size.text()}"</strong>
          " {sent.product.brand} " <Name product={sent.product}/>
        </p>
        <Differences order={@order} sent={sent}/>
      } else {
        <p><strong class="danger">"Nothing can stand in"</strong></p>
        <NearestMiss product={product}/>
      }
    </div>
  </li>
}
