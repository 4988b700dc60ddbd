// The marks and stock counts that an import would change. Nobody can tell that a file is old, so
// any of these might take back a decision that was made since it was downloaded.
import ./catalog { Catalog }
import ./diet { Mark, Status }
import ./matching { Stock }
import ./product { Product, ProductId }

pub data MarkChange { product: ProductId, mark: Mark, from: Status, to: Status }
pub data CountChange { product: ProductId, depot: Text, from: Stock, to: Stock }

pub data Overwrites { marks: List<MarkChange>, counts: List<CountChange> }

pub fn Overwrites.is_empty(self) -> Bool { @marks.is_empty() and @counts.is_empty() }

// Only the products that are in both catalogs count, since a new one has nothing to lose.
pub fn between(before: Catalog, after: Catalog) -> Overwrites {
  claim result.is_empty() == every id, was in before.products {
    if after.products.get(id) is some(now) {
      has_same_marks(was, now) and has_same_counts(before, after, id)
    }
  }

  var marks = List<MarkChange>(), counts = List<CountChange>()
  for id, was in before.products {
    invariant (marks.is_empty() and counts.is_empty()) == every done, it in before.products {
      if not _rest.has(done) and after.products.get(done) is some(now) {
        has_same_marks(it, now) and has_same_counts(before, after, done)
      }
    }

    marks.append(mark_changes(was, after.products.get(id) else continue))
    counts.append(count_changes(before, after, id))
  }

  Overwrites { marks, counts }
}

fn mark_changes(was: Product, now: Product) -> List<MarkChange> {
  claim result.is_empty() == has_same_marks(was, now)

  Mark.all
    .map(mark => MarkChange {
      product: was.id,
      mark,
      from: was.diet.status(mark),
      to: now.diet.status(mark),
    })
    .filter(it => it.from != it.to)
}

fn count_changes(before: Catalog, after: Catalog, product: ProductId) -> List<CountChange> {
  claim result.is_empty() == has_same_counts(before, after, product)

  after.depots
    .map(depot => CountChange {
      product,
      depot: depot.name,
      from: before.depots.first_where(it => it.id == depot.id)?.stock_of(product) else 0,
      to: depot.stock_of(product),
    })
    .filter(it => it.from != it.to)
}

spec fn has_same_marks(was: Product, now: Product) -> Bool {
  every mark: Mark { now.diet.status(mark) == was.diet.status(mark) }
}

// Each depot has the packs that it had, and one that's new has none.
spec fn has_same_counts(before: Catalog, after: Catalog, id: ProductId) -> Bool {
  every depot in after.depots {
    (every it in before.depots { it.id != depot.id or it.stock_of(id) == depot.stock_of(id) })
      and (depot.stock_of(id) == 0 or any it in before.depots { it.id == depot.id })
  }
}
