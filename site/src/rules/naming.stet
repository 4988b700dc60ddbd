// When two names are the same. It goes for brands, kinds, products, depots, orders and headings.
import unicode
import ./visible { as_seen }

// Drops the spaces that can't be seen on the page, which would otherwise tell two names apart.
pub fn tidy(text: Str) -> Text { unicode.words(text).join(" ") }

// Two names are the same if they have the same key. It leaves out case, whatever can't be seen,
// and the style of quotes and dashes, which a phone or a word processor changes as they're typed.
pub fn key_of(name: Str) -> Text {
  // Turkish pairs ı with I and i with İ, and other languages i with I, so all four are one letter.
  // `name_key` gives İ as an i with a second dot.
  unicode.nfc(unicode.name_key(as_seen(name)).replace("ı", "i").replace("i\u{307}", "i"))
    .replace("‘", "'")
    .replace("’", "'")
    .replace("“", "\"")
    .replace("”", "\"")
    .replace("–", "-")
    .replace("—", "-")
}
