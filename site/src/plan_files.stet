// A batch's two lists as CSV files, with the products' names in a chosen language.
import csv
import ./planning
import ./rules/batch { Answer, Plan }
import ./rules/csv_file { for_excel }
import ./rules/product { Language, Product }
import ./wording

pub fn order_lines(plan: Plan, language: Language?) -> Text {
  // A spreadsheet would turn an order such as 007 or 3-4 into a number or a date.
  var out = csv.Writer.for_people(',', [:words])
  out.write_row([
    "Order", "Brand", "Name", "Size", "Packs", "Status", "Packs as ordered", "Stand-in brand",
    "Stand-in name", "Stand-in size", "Stand-in packs", "In place of packs", "Amount", "Price",
    "Packs short", "Why",
  ])
  for at in plan.by_order() { out.write_row(line_cells(plan, plan.answers[at], language)) }
  for_excel(out.take_text())
}

fn line_cells(plan: Plan, answer: Answer, language: Language?) -> List<Text> {
  (fill, line) = (answer.fill, answer.fill.line)
  var cells: List<Text> = [line.order]
  cells += product_cells(plan.products[line.product], language)
  cells += ["{line.packs}", fill.standing().label, "{fill.own}"]
  if fill.stand_in is some(stand_in) {
    (order, sent) = planning.as_suggested(plan, line, stand_in)
    cells += product_cells(sent.product, language)
    cells += ["{sent.packs}", "{order.packs}"]
    cells += [wording.amount_difference(order, sent), wording.price_difference(order, sent)]
  } else {
    cells.grow_by(7, "")
  }

  cells + ["{fill.short()}", wording.why_short(plan, answer, language).join(" ")]
}

pub fn pick_list(plan: Plan, language: Language?) -> Text {
  var out = csv.Writer.for_people(',')
  out.write_row(["Brand", "Name", "Size", "Packs", "Left"])
  for id in plan.by_kind() {
    pick = plan.picks[id]
    out.write_row(product_cells(plan.products[id], language) + ["{pick.packs}", "{pick.left}"])
  }

  for_excel(out.take_text())
}

fn product_cells(product: Product, language: Language?) -> List<Text> {
  [product.brand, product.name_in(language), product.size.text()]
}
