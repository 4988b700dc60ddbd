import ./fixtures { flour, marked }
import ./matching { read_stock }

test "a product survives being put in a form and read back" {
  product = marked(flour(7, grams: 1250, price: 1205), :halal, :optional)
  expect Entry.of(product).to_product(product.id) == product
}

test "a blank entry names every field that's needed" {
  expect Entry {}.problems() == [:title, :brand, :kind, :size, :price]
  expect Entry {}.to_product() is none
}

test "prices and orders have to be in range" {
  entry = Entry.of(flour(1))
  for price in ["0", "-1", "10000.01", "cheap"] {
    expect Entry { ..entry, price }.problems() == [:price]
  }

  for weekly_orders in ["-1", "1.5", "1000001"] {
    expect Entry { ..entry, weekly_orders }.problems() == [:weekly_orders]
  }
}

test "stray spaces and blank translations are dropped" {
  var entry = Entry { ..Entry.of(flour(1)), brand: "\u{a0}Old   Mill " }
  entry.local_names[:fr] = " Farine "
  entry.local_names[:nl] = "  "
  product = entry.to_product() else panic("the entry is sound")
  expect product.brand == "Old Mill"
  expect product.local_names.keys() == [:fr] and product.name_in(:fr) == "Farine"
}

test "a size and a price may have the no-break space that a French spreadsheet gives them" {
  entry = Entry { ..Entry.of(flour(1)), size: "1\u{a0}kg", price: "2,00\u{202f}€" }
  expect entry.to_product(ProductId(1)) == flour(1)
}

test "a name that can't be seen is no name" {
  entry = Entry { ..Entry.of(flour(1)), name: "\u{200b}", brand: "\u{ad}", kind: "\u{200e} " }
  expect entry.problems() == [:title, :brand, :kind]
}

test "every field is read as it looks" (size: PackSize, price: Cents, orders: WeeklyOrders) {
  product = Product { ..flour(1), size, price, weekly_orders: orders }
  plain = Entry.of(product)
  for unseen in ["\u{a0}", "\u{202f}", "\u{200b}", "\u{200f}", "\u{ad}", "\u{feff}"] {
    var entry = Entry {
      ..plain,
      size: "{unseen}{plain.size.replace(" ", unseen)}",
      price: "{plain.price}{unseen}€",
      weekly_orders: "{orders}{unseen}",
    }

    entry.local_names[:fr] = unseen
    expect entry.to_product(product.id) == product
    expect Entry { ..entry, name: unseen, brand: unseen, kind: unseen }.problems().size == 3
    expect read_stock("{unseen}12{unseen}") == 12
  }
}
