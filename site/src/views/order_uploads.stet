// Taking in a file of orders that was chosen on the Orders screen, and asking first where it's due.
import browser
import ../rules/batch { Addition, Line }
import ../rules/catalog { Catalog, DepotId }
import ../rules/csv_file { Refusal }
import ../rules/joining
import ../rules/order_file
import ../store
import ../viewing
import ./question { Question, hold_until_yes }

pub table Purpose | refused: Str {
  new_batch       | "Nothing was imported."
  late_orders     | "Nothing was added."
}

type Orders = new_batch(List<Line>) | late_orders(Addition)

// A file that has been read for a depot, against the catalog that was `seen`. It's only asked about
// if it has a warning.
pub type Upload { depot: DepotId, depot_name: Text, orders: Orders, warning: Text?, seen: Catalog }

pub helper order_uploads() {
  pub var problem: Text? = none
  pub live question = hold_until_yes<Upload>(on.yes: save(value))

  pub action take_in(files: List<File>, purpose: Purpose) {
    queue if running

    @problem = none
    (depot, depot_name) = (viewing.depot.id, copy viewing.depot.name)
    text = await Files.read_text(files.first() else return) else {
      @problem = "That couldn't be read. It has to be UTF-8 text."
      return
    }

    (orders, warning) = match purpose {
      :new_batch => read_new_batch(depot, text)
      :late_orders => read_late_orders(depot, depot_name, text)
    } catch refusal {
      @problem = "{purpose.refused} {refusal.message}"
      return
    }

    upload = Upload { depot, depot_name, orders, warning, seen: store.catalog }
    if upload.warning is none { save(upload) } else { @question.ask(upload) }
  }

  // A refusal is about the file that was chosen for one depot.
  task forget_problem {
    restart on viewing.depot.id

    @problem = none
  }
}

fn read_new_batch(depot: DepotId, text: Str) -> (Orders, Text?) {
  lines = order_file.read(store.catalog, text)
  warning: Text? = match store.catalog.batches.get(depot) {
    none => none
    some(:unsent(_)) => "The batch that's there hasn't been sent."
    some(:sent(earlier)) => joining.first_shared_order(earlier.lines(), lines).map(
      order => "Order “{order}” is in the batch that has been sent, so it could be sent twice."
    )
  }

  (:new_batch(lines), warning)
}

fn read_late_orders(depot: DepotId, depot_name: Str, text: Str) -> (Orders, Text?) {
  // The batch may have been sent or discarded while the file was being read.
  some(:unsent(unsent)) = store.catalog.batches.get(depot)
    else fail Refusal { message: "There's no unsent batch at {depot_name}." }

  (addition, shared) = order_file.read_addition(store.catalog, unsent.lines, text)
  warning = shared.map(
    order => "Order “{order}” is already in the batch, so this file may have been added before."
  )
  (:late_orders(addition), warning)
}

fn save(take upload: Upload) {
  Upload { depot, depot_name, orders, seen, .. } = take upload
  match orders {
    :new_batch(lines) => store.change(
      "Imported {lines.size.with_noun("line", "lines")} for {depot_name}.",
      "the imported orders at {depot_name}",
      it => it.import_batch(depot, lines),
      seen: seen,
    )
    :late_orders(addition) => {
      new = addition.new_lines().size.with_noun("line is", "lines are")
      store.change(
        "At {depot_name}, {new} new and {addition.grown_count().with_commas()} got more packs.",
        "the added orders at {depot_name}",
        it => it.add_to_batch(depot, addition),
        seen: seen,
      )
    }
  }
}

pub view UploadQuestion(incoming: order_uploads) {
  upload = incoming.question.held else return
  (title, accept) = match upload.orders {
    :new_batch(_) => ("Replace the batch at {upload.depot_name}?", "Replace batch")
    :late_orders(_) => ("Add this file to the batch at {upload.depot_name}?", "Add to batch")
  }

  <Question
    title={title}
    accept={accept}
    decline="Cancel"
    on.answer={incoming.question.answer(value)}
  >
    if upload.warning is some(warning) { {warning} }
  </Question>
}
