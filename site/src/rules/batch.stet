// A batch of real orders, which share one depot's stock.
import ./diet { Mark }
import ./matching { OrderPacks, Stock }
import ./product { Product, ProductId }

// One product in one order. The needs, and whether the shopper takes stand-ins, are the order's.
pub data Line {
  order: Text,
  product: ProductId,
  packs: OrderPacks,
  needs: List<Mark> = [],
  takes_stand_ins: Bool = true,
}

// A batch's lines before late orders are added, and after.
pub type Addition { pub readonly earlier: List<Line>, pub readonly lines: List<Line> }
  claim keeps_lines(@earlier, @lines)

pub fn Addition.new(earlier: [Line], take lines: List<Line>) -> Addition {
  proved require keeps_lines(earlier, lines)

  Addition { earlier, lines }
}

// Each earlier line is still at its place, with no fewer packs.
pub spec fn keeps_lines(earlier: [Line], lines: [Line]) -> Bool {
  earlier.size <= lines.size and every at, it in earlier {
    lines[at].order == it.order and lines[at].product == it.product and lines[at].packs >= it.packs
  }
}

// Each line is for the same packs, and keeps its needs and any "no".
pub spec fn asks_no_less(earlier: [Line], lines: [Line]) -> Bool {
  earlier.size == lines.size and every at, it in earlier {
    lines[at].product == it.product
      and lines[at].packs == it.packs
      and (it.takes_stand_ins or not lines[at].takes_stand_ins)
      and every mark in it.needs { lines[at].needs.has(mark) }
  }
}

pub fn Addition.new_lines(self) -> [Line] { @lines[@earlier.size..] }

// How many of the earlier lines get more packs.
pub fn Addition.grown_count(self) -> Int {
  var count = 0
  for at, it in @earlier {
    if @lines[at].packs > it.packs { count += 1 }
  }

  count
}

// `packs` of another product, which are sent in place of `covers` of a line's own.
pub data StandIn { product: ProductId, packs: Stock, covers: OrderPacks, is_approved: Bool }
  where packs >= 1

// What a line is sent. `own` is how many packs of the product that it ordered.
pub data Fill { line: Line, own: Stock, stand_in: StandIn? = none }
  where own + (stand_in?.covers else 0) <= line.packs

pub fn Fill.missing(self) -> Int { @line.packs - @own }
pub fn Fill.short(self) -> Int { @missing() - (@stand_in?.covers else 0) }

// How many packs of a product these lines are sent, as itself and as a stand-in.
pub spec fn total_sent(fills: [Fill], id: ProductId) -> Int {
  fills.sum(it => it.own_packs_of(id) + it.stand_in_packs_of(id))
}

pub spec fn Fill.own_packs_of(self, id: ProductId) -> Int {
  if @line.product == id { @own } else { 0 }
}

pub spec fn Fill.stand_in_packs_of(self, id: ProductId) -> Int {
  if @stand_in is some(it) and it.product == id { it.packs } else { 0 }
}

pub table Standing | label: Str {
  as_ordered       | "As ordered"
  made_up          | "Made up"
  short            | "Short"
}

pub fn Fill.standing(self) -> Standing {
  if @short() > 0 { :short } else if @missing() > 0 { :made_up } else { :as_ordered }
}

// The product that comes nearest to standing in, and what stops it.
pub data NearMiss { product: ProductId, reasons: List<Text> }

// A line as the screen shows it. A short one has its `reasons`.
pub data Answer { fill: Fill, reasons: List<Text> = [], miss: NearMiss? = none }

// The products that it names.
pub fn Answer.products(self) -> List<ProductId> {
  var ids: List<ProductId> = [@fill.line.product]
  if @fill.stand_in is some(it) { ids.push(it.product) }
  if @miss is some(it) { ids.push(it.product) }
  ids
}

// How many packs of a product are sent in all, and how many that leaves.
pub data Pick { packs: Stock, left: Stock }

// All that's shown of a batch. It has its own record of each product, so that once it's sent, no
// change to the catalog can alter it.
pub data Plan {
  answers: List<Answer>,
  picks: Map<ProductId, Pick>,
  products: Map<ProductId, Product>,
}
  where answers.all(it => it.products().all(id => products.has(id)))
    and picks.all((id, _) => products.has(id))

pub fn Plan.lines(self) -> List<Line> { @answers.map(it => it.fill.line) }

pub fn Plan.count(self, standing: Standing) -> Int {
  @answers.count(it => it.fill.standing() == standing)
}

// The answers' places, with each order's together, where its first line is.
pub fn Plan.by_order(self) -> List<Int> {
  var orders = Map<Text, List<Int>>()
  for at, answer in @answers { orders.get_or_insert(answer.fill.line.order, []).push(at) }
  orders.values().flat_map(places => places)
}

// The products to pick, with those of a kind together, as they're likely to be on the shelves.
pub fn Plan.by_kind(self) -> List<ProductId> {
  @picks.keys().sorted_by(id => (@products[id].kind, @products[id].brand))
}

// `deleted` has the last record of each product that was ordered, and has since been deleted.
pub data Unsent { lines: List<Line>, deleted: Map<ProductId, Product> = Map() }

pub type Batch = unsent(Unsent) | sent(Plan)

// Call it as a product is deleted. A sent batch has its own records already.
pub fn Batch.remember(edit self, product: Product) {
  if edit self is :unsent(it) and it.lines.any(line => line.product == product.id) {
    it.deleted[product.id] = product
  }
}

// The lines are the same, no record is lost, and any line for this product has one.
pub spec fn Batch.has_remembered(self, before: Batch, product: Product) -> Bool {
  :unsent(was) = before else return identical(self, before)
  self is :unsent(it) and it.lines == was.lines and every line in it.lines {
    if line.product == product.id or was.deleted.has(line.product) { it.deleted.has(line.product) }
  }
}
