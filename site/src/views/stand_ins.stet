// The two lists in a product's pane: what can stand in for an order, and what was turned down.
import icons { Icon }
import ../rules/catalog { Pair }
import ../rules/matching { Objection, Order }
import ../rules/measure { amount_text }
import ../rules/money { price_text }
import ../rules/product { Product }
import ../rules/ranking { Rejection, Suggestion }
import ../store
import ../viewing
import ../wording
import ./labels { CaptionLink, Differences }
import ./pack_art { Pack, Packs }
import ./ruling_buttons { RulingButtons }

pub view Suggestions(order: Order) {
  live ranked = ranking.suggestions(store.catalog, viewing.depot, order)

  <section>
    <hgroup class="ranking">
      <h2>"Stand-ins at {viewing.depot.name}"</h2>
      <p>"Approved swaps come first, and then the closest in amount and price."</p>
    </hgroup>
    if @ranked.is_empty() {
      <p class="alert danger">"Nothing here can stand in for this order."</p>
    }
    <ol class="candidates suggestions" tabindex="-1">
      for at, sent in @ranked key sent.product.id {
        <SuggestionRow order={order} sent={sent} rank={at + 1}/>
      }
    </ol>
  </section>
}

view SuggestionRow(order: Order, sent: Suggestion, rank: Int) {
  live product = sent.product

  <li>
    <span class="picture">
      <span class="rank">{rank}</span>
      <Packs product={@product} count={sent.packs} beside={order.product}/>
    </span>
    <div class="details">
      <CaptionLink product={@product}/>
      <Differences order={order} sent={sent}/>
      <Note order={order} product={@product}/>
    </div>
    <div class="figures">
      <strong>"Send {wording.packs_text(sent.packs)}"</strong>
      <AmountBar order={order} sent={sent}/>
      <small>
        "{amount_text(sent.amount(), @product.size.measure)} for {price_text(sent.cost())} · {wording.stock_text(viewing.depot.stock_of(@product.id))}"
      </small>
    </div>
    <RulingButtons original={order.product} stand_in={@product}/>
  </li>
}

// A block for each pack, against a line at the amount that was ordered.
view AmountBar(order: Order, sent: Suggestion) {
  live whole = max(sent.amount(), order.amount() * 3 / 2)

  <span class="amount-bar" aria-hidden="true">
    <span
      class="sent"
      style.width="{sent.amount() * 100 / @whole}%"
      style.--packs={min(sent.packs, 24)}
    ></span>
    <span class="ordered" style.width="{order.amount() * 100 / @whole}%"></span>
  </span>
}

pub view Rejections(order: Order) {
  live rejected = ranking.rejections(store.catalog, viewing.depot, order)

  <section class="turned-down">
    <hgroup>
      <h2>"Turned down"</h2>
      <p>
        if @rejected.is_empty() {
          "Nothing was turned down."
        } else {
          "The nearest misses come first."
        }
      </p>
    </hgroup>
    <ul class="candidates rejections" tabindex="-1">
      for rejection in @rejected key rejection.product.id {
        <RejectionRow order={order} rejection={rejection}/>
      }
    </ul>
  </section>
}

view RejectionRow(order: Order, rejection: Rejection) {
  live product = rejection.product
  live stock = viewing.depot.stock_of(@product.id)

  <li>
    <span class="picture"><Pack product={@product} scale={80}/></span>
    <div class="details">
      <CaptionLink product={@product}/>
      <ul class="reasons">
        for at, objection in rejection.objections key at {
          <li>
            <Icon name={icon_of(objection)}/>
            {wording.explain(objection, order, @product, @stock, store.catalog.settings.limits)}
          </li>
        }
        if rejection.via is some(middle) {
          <li>
            <Icon name={icons.unlink}/>
            "It's approved for {viewing.full_name_of(middle)}, but approvals don't carry over."
          </li>
        }
      </ul>
      <Note order={order} product={@product}/>
    </div>
    <RulingButtons original={order.product} stand_in={@product}/>
  </li>
}

table icon_of(objection: Objection) -> icons.Drawing {
  :forbidden or :delisted        => icons.ban
  :other_kind                    => icons.shapes
  :lacks(_)                      => icons.shield_x
  :unknown(_)                    => icons.shield_question_mark
  :other_measure or :too_much(_) => icons.scale
  :too_few(_)                    => icons.package_open
  :too_dear(_)                   => icons.euro
  :over_amount_ceiling(_)        => icons.scale
  :over_price_ceiling(_)         => icons.euro
}

view Note(order: Order, product: Product) {
  live swap = store.catalog.swaps.get(Pair { original: order.product.id, stand_in: product.id })

  if @swap is some(saved) and not saved.note.is_empty() { <q>{saved.note}</q> }
}
