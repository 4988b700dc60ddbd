// The chosen depot's batch of orders, and how its stock is shared among them.
import browser
import icons { Icon }
import uploads
import widgets/dialog
import widgets/tabs
import ../plan_files
import ../planning
import ../rules/batch { Plan, Standing }
import ../rules/diet { Mark }
import ../rules/matching { max_order_packs }
import ../store
import ../viewing
import ../wording
import ./batch_lists { OrderLines, PickList }
import ./frame { Frame }
import ./order_uploads { UploadQuestion, order_uploads }

const example_csv: Str = embed "../example_orders.csv"

live batch = store.catalog.batches.get(viewing.depot.id)
live is_sent = @batch is some(:sent(_))

live plan: Plan? = match @batch {
  some(:unsent(it)) => planning.plan_for(store.catalog, viewing.depot, it)
  some(:sent(it)) => it
  none => none
}

table Listing | label: Str {
  lines       | "Order lines"
  picks       | "Pick list"
}

fn download(listing: Listing) {
  store.catch_up()
  newest = @plan else return
  text = match listing {
    :lines => plan_files.order_lines(newest, viewing.language)
    :picks => plan_files.pick_list(newest, viewing.language)
  }

  Files.download(File([text], "{listing.label.lower_ascii()}.csv"))
}

// Another tab can choose another depot, or send this batch, while the question is open. So what's
// sent is the plan that was shown as it opened.
action mark_as_sent() {
  skip if running

  (depot, name, seen) = (viewing.depot.id, copy viewing.depot.name, store.catalog)
  shown = copy (@plan else return)
  packs = wording.packs_text(shown.picks.values().sum(it => it.packs))
  is_sure = await dialog.confirm(
    "Mark this batch as sent?",
    detail: "That takes the pick list's {packs} off the stock at {name}.",
    accept: "Send batch",
  )
  if is_sure {
    store.change(
      "Took {packs} off the stock at {name}.",
      "the sending of the batch at {name}",
      it => it.send_batch(depot, shown),
      seen: seen,
    )
  }
}

action discard() {
  skip if running

  (depot, name, seen) = (viewing.depot.id, copy viewing.depot.name, store.catalog)
  is_sure = await dialog.confirm(
    "Discard the batch at {name}?",
    detail: if @is_sent {
      "It has been sent, and its packs stay off the stock."
    } else {
      "It hasn't been sent."
    },
    accept: "Discard batch",
    is_destructive: true,
  )
  if is_sure {
    store.change(
      "Discarded the batch at {name}.",
      "the discarding of the batch at {name}",
      it => it.discard_batch(depot),
      seen: seen,
    )
  }
}

pub view Orders() at "/orders" in Frame {
  live incoming = order_uploads()

  <title>"Orders · Next Best"</title>
  <main class="flow">
    <header>
      <hgroup>
        <h1>"Orders at {viewing.depot.name}"</h1>
        <p class="state">
          match @batch {
            none => "Share this depot's stock among a batch of real orders."
            some(:unsent(_)) => "Not sent yet. It follows the catalog, and has taken no stock."
            some(:sent(_)) => "Sent, and taken off the stock. This is the batch as it was then."
          }
        </p>
      </hgroup>
      <div class="row">
        <uploads.FileButton
          class={if @batch is none { "primary" }}
          accept=".csv,text/csv"
          multiple={false}
          on.files={@incoming.take_in(value, :new_batch)}
        >
          <Icon name={icons.upload}/>"Import orders"
        </uploads.FileButton>
        if @batch is some(:unsent(_)) {
          <uploads.FileButton
            accept=".csv,text/csv"
            multiple={false}
            on.files={@incoming.take_in(value, :late_orders)}
          >
            <Icon name={icons.plus}/>"Add orders"
          </uploads.FileButton>
        }
        if @batch is not none {
          <button on.click={discard()}><Icon name={icons.trash_2}/>"Discard"</button>
        }
        if @batch is some(:unsent(_)) {
          <button class="primary" on.click={mark_as_sent()}>
            <Icon name={icons.truck}/>"Mark as sent"
          </button>
        }
      </div>
    </header>
    if @incoming.problem is some(message) { <p class="alert danger" role="alert">{message}</p> }
    if @plan is some(shown) {
      <PlanShown key={viewing.depot.id} shown={shown}/>
    } else {
      <FileGuide/>
    }
    <UploadQuestion incoming={@incoming}/>
  </main>
}

view PlanShown(shown: Plan) {
  var listing = Listing.lines

  <dl class="stats">
    <div><dt>"Lines as ordered"</dt><dd>{shown.count(:as_ordered).with_commas()}</dd></div>
    <div><dt>"Made up by a stand-in"</dt><dd>{shown.count(:made_up).with_commas()}</dd></div>
    <div><dt>"Short"</dt><dd>{shown.count(:short).with_commas()}</dd></div>
  </dl>
  <tabs.Tabs
    id="lists"
    aria-label="Lists"
    items={Listing.all}
    selected={@listing}
    on.select={@listing = value}
  >
    view label(it) { {it.label} }
  </tabs.Tabs>
  <tabs.Panel id="lists">
    match @listing {
      :lines => <OrderLines plan={shown} on.download={download(:lines)}/>
      :picks => <PickList plan={shown} is_sent={@is_sent} on.download={download(:picks)}/>
    }
  </tabs.Panel>
}

view FileGuide() {
  <section class="card stack guide">
    <h2>"There's no batch here yet"</h2>
    <p>"Import a CSV file with a row for each product in each order, and these columns."</p>
    <dl>
      <dt>"Order"</dt>
      <dd>"The order's number or name. Earlier rows are served first."</dd>
      <dt>"Brand, Name, Size"</dt>
      <dd>"The product, as it's written in the catalog's spreadsheet."</dd>
      <dt>"Packs"</dt>
      <dd>"A whole number from 1 to {max_order_packs}."</dd>
      <dt>"Needs " <small>"optional"</small></dt>
      <dd>
        "Marks that the order's stand-ins have to carry, between commas or semicolons: {Mark.all.map(it => it.label).join(", ")}."
      </dd>
      <dt>"Substitutes " <small>"optional"</small></dt>
      <dd>
        "Yes, no or blank, which is yes. A need or a no on any row holds for its whole order."
      </dd>
    </dl>
    <div class="row">
      <button on.click={Files.download(File([example_csv], "example orders.csv"))}>
        <Icon name={icons.download}/>"Download an example"
      </button>
      <span class="muted">"It works with the sample catalog."</span>
    </div>
  </section>
}
