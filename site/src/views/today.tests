import test_tabs { css, open_tab }

with test_tabs

test "each sold-out product shows its best stand-in, with the most ordered first" {
  tab = open_tab("/")
  expect tab.texts(css(".swap-card .caption strong")) == [
    "Plain flour",
    "Barista oat drink",
    "Whole milk",
    "Free-range eggs",
    "Chopped tomatoes",
    "Greek-style yoghurt",
    "Extra virgin olive oil",
    "Soya drink",
  ]
  expect tab.texts(css(".answer p")) == [
    "Send 2 × 500 g Moulin Clair Plain flour",
    "Nothing can stand in",
    "Send 1 × 1 L Polder Whole milk",
    "Send 2 × 6 pcs Zonnehof Free-range eggs",
    "Send 1 × 800 g Atlas Peeled tomatoes",
    "Send 4 × 125 g Zonnehof Natural yoghurt",
    "Send 3 × 250 ml Atlas Extra virgin olive oil",
    "Nothing can stand in",
  ]
  expect tab.texts(css(".swap-card:first-child .badge")) == ["Same amount", "€0.21 dearer"]
  expect tab.count(css(".swap-card:first-child .packs .pack")) == 2
  expect tab.texts(css(".stats dd"))[..3] == ["8", "2", "480"]
}

test "the depot and the language change the answers, and are remembered" {
  tab = open_tab("/")
  tab.type("Depot", "Saint-Gilles")
  tab.type("Language of product names", "French")
  tab.reload()
  expect tab.texts(css("h1")) == ["Today at Saint-Gilles"]
  expect tab.texts(css(".answer p")) == [
    "Send 1 × 1 L Basko Lait entier",
    "Send 1 × 800 g Atlas Tomates pelées",
    "Send 3 × 250 ml Atlas Huile d'olive vierge extra",
    "Send 1 × 500 g Casa Lina Spaghetti",
    "Send 1 × 1 kg Zonnehof Farine d'épeautre",
  ]
  expect tab.texts(css(".swap-card:nth-child(2) .badge"))
    == ["400 g more", "€0.74 dearer", "Approved"]
}

test "an approved swap is sent at three times the price, and not at a cent more" {
  (today, editor) = (open_tab("/"), open_tab("/products/36"))
  for (price, answer) in [
    ("3.45", "Send 1 × 800 g Atlas Peeled tomatoes"),
    ("3.46", "Send 1 × 400 g Basko Chopped tomatoes"),
    ("18.90", "Send 1 × 400 g Basko Chopped tomatoes"),
    ("1.89", "Send 1 × 800 g Atlas Peeled tomatoes"),
  ] {
    editor.click("Edit")
    editor.type("Price in euros", price)
    editor.click("Save product")
    expect today.texts(css(".answer p"))[4] == answer
  }
}
