// One product: what it is, the order to fill, and the stand-ins for that order.
import icons { Icon }
import ../rules/diet { Mark, Status }
import ../rules/matching { Order, OrderPacks, max_order_packs }
import ../rules/measure { amount_text }
import ../rules/money { price_text }
import ../rules/product { Product, ProductId }
import ../store
import ../viewing
import ../wording
import ./labels { Name }
import ./pack_art { Pack }
import ./products { ProductList }
import ./stand_ins { Rejections, Suggestions }
import ./stock_field { StockField }
import ./swap_dialog { SwapDialog }

pub view ProductPane(id: Int) at "/products/{id}" in ProductList {
  <article class="pane">
    <a class="back narrow-only" href="/products"><Icon name={icons.arrow_left}/>"All products"</a>
    if store.catalog.products.get(ProductId(id)) is some(product) {
      <title>"{viewing.name_of(product)} · Next Best"</title>
      <Summary product={product}/>
      <StandIns product={product}/>
    } else {
      <title>"Not found · Next Best"</title>
      <p class="empty">"This product isn't in the catalog."</p>
    }
  </article>
}

view Summary(product: Product) {
  live stock = viewing.depot.stock_of(product.id)

  <header class="summary">
    <div class="portrait"><Pack product={product}/></div>
    <div class="facts">
      <h1><Name product={product}/></h1>
      <p class="particulars">
        "{product.brand} · {product.size.text()} · {price_text(product.price)} · {product.kind}"
      </p>
      <OtherNames product={product}/>
      <p class="differences standing">
        if not store.catalog.is_listed(product) { <span class="badge danger">"Delisted"</span> }
        <span class="badge" class.danger={@stock == 0}>
          "{wording.stock_text(@stock)} at {viewing.depot.name}"
        </span>
        <span class="badge">"{product.weekly_orders.with_noun("order", "orders")} a week"</span>
      </p>
    </div>
    <a class="button" href="/products/{Int(product.id)}/edit"><Icon name={icons.pencil}/>"Edit"</a>
  </header>
  <Marks product={product}/>
  <div class="row stocks">
    <span class="muted">"Packs in stock"</span>
    for depot in store.catalog.depots {
      <label>{depot.name} <StockField depot={depot} product={product}/></label>
    }
  </div>
}

view OtherNames(product: Product) {
  <p class="other-names">
    if viewing.name_of(product) != product.name {
      <span><small>"English"</small>" {product.name}"</span>
    }
    for language, name in product.local_names if viewing.language != language {
      <span><small>{language.label}</small>" "<bdi lang={language.name}>{name}</bdi></span>
    }
  </p>
}

table status_heading(status: Status) -> Str {
  :required => "Stand-ins must be"
  :optional => "It's also"
  :absent   => "It isn't"
  :unknown  => "Unknown"
}

view Marks(product: Product) {
  <dl class="marks">
    for status in Status.all {
      marks = Mark.all.filter(mark => product.diet.status(mark) == status)
      if marks.is_empty() { continue }
      <div data-status={status.name}>
        <dt>{status_heading(status)}</dt>
        <dd>{marks.map(mark => mark.label).join(", ")}</dd>
      </div>
    }
  </dl>
}

view StandIns(product: Product) {
  var packs: OrderPacks = 1
  var needs: List<Mark> = []
  var is_adding_swap = false
  live order = Order { product, packs: @packs, needs: @needs }

  <div class="order">
    <div class="row">
      <strong>"Try an order of"</strong>
      <Stepper packs={edit @packs}/>
      <span class="muted order-total">
        "{amount_text(@order.amount(), product.size.measure)} for {price_text(@order.cost())}"
      </span>
    </div>
    <Needs product={product} needs={edit @needs}/>
  </div>
  <Suggestions order={@order}/>
  <Rejections order={@order}/>
  <div class="add-swap">
    <button on.click={@is_adding_swap = true}>
      <Icon name={icons.plus}/>"Save a swap with another product"
    </button>
  </div>
  if @is_adding_swap {
    <SwapDialog original={product.id} on.close={@is_adding_swap = false}/>
  }
}

view Stepper(edit packs: OrderPacks) {
  fn step(by: Int) { @packs = OrderPacks.of(@packs + by) else return }

  <span class="stepper">
    <button
      class="icon small"
      aria-label="One pack fewer"
      disabled={@packs == 1}
      on.click={step(-1)}
    >
      <Icon name={icons.minus}/>
    </button>
    <output>{wording.packs_text(@packs)}</output>
    <button
      class="icon small"
      aria-label="One pack more"
      disabled={@packs == max_order_packs}
      on.click={step(1)}
    >
      <Icon name={icons.plus}/>
    </button>
  </span>
}

view Needs(product: Product, edit needs: List<Mark>) {
  fn toggle(mark: Mark) {
    if @needs.has(mark) { @needs.retain(it => it != mark) } else { @needs.push(mark) }
  }

  <div class="row needs" role="group" aria-label="The shopper also needs">
    <span class="muted">"The shopper also needs"</span>
    for mark in Mark.all if not product.diet.requires(mark) {
      <button class="small" aria-pressed={@needs.has(mark)} on.click={toggle(mark)}>
        {mark.label}
      </button>
    }
  </div>
}
