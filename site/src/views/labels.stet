// The ways that a product is named, which every screen shares.
import ../rules/matching { Order }
import ../rules/money { price_text }
import ../rules/product { Product, ProductId }
import ../rules/ranking { Suggestion }
import ../store
import ../viewing
import ../wording
import ./pack_art { Pack }

pub view Name(product: Product) {
  live language =
    viewing.languages.first_where(it => viewing.language == it and product.local_names.has(it))

  <bdi lang={@language?.name}>{viewing.name_of(product)}</bdi>
}

// A product's name, with its brand, size and price below.
pub view Caption(product: Product) {
  <span class="caption">
    <strong><Name product={product}/></strong>
    <small>"{product.brand} · {product.size.text()} · {price_text(product.price)}"</small>
  </span>
}

// How a suggestion differs from what was ordered.
pub view Differences(order: Order, sent: Suggestion) {
  <span class="differences">
    <span class="badge" class.success={sent.amount() == order.amount()}>
      {wording.amount_difference(order, sent)}
    </span>
    <span class="badge" class.warning={sent.cost() > order.cost()}>
      {wording.price_difference(order, sent)}
    </span>
    if sent.is_approved { <span class="badge primary">"Approved"</span> }
  </span>
}

// A caption that leads to the product's pane. It's pressed anywhere in its row or its card.
pub view CaptionLink(product: Product, ...a) {
  <a class="cover" href="/products/{Int(product.id)}" ...><Caption product={product}/></a>
}

// A product as a table shows it.
pub view ProductCell(id: ProductId) {
  if store.catalog.products.get(id) is some(product) {
    <span class="product-cell"><Pack product={product}/><CaptionLink product={product}/></span>
  }
}

pub view WeeklyOrders(id: ProductId) {
  if store.catalog.products.get(id) is some(product) {
    <span class="orders">
      if store.catalog.is_popular(product) { <span class="badge warning">"Popular"</span>" " }
      {product.weekly_orders.with_commas()}
    </span>
  }
}

// For a product that has no stand-in at the chosen depot, this says what came closest.
pub view NearestMiss(product: Product) {
  live miss = wording.nearest_miss(store.catalog, viewing.depot, Order { product })

  <span class="caption miss">
    if @miss is some(nearest) {
      <span>{viewing.full_name_of(store.catalog.products[nearest.product])}</span>
      for reason in nearest.reasons { <small>{reason}</small> }
    } else {
      <small>"Nothing else is of its kind."</small>
    }
  </span>
}
