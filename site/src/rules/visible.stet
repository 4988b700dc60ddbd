// Text as it looks on the page. What's pasted from elsewhere often has more in it, such as soft
// hyphens, direction marks and no-break spaces.
import unicode

// Leaves out whatever can't be seen, and has one plain space between words.
pub fn as_seen(text: Str) -> Text {
  var visible = ""
  for character in text.chars {
    if not unicode.is_default_ignorable(character) { visible.push_char(character) }
  }

  unicode.words(visible).join(" ")
}

pub fn looks_blank(text: Str) -> Bool {
  text.chars.all(character => character.is_space() or unicode.is_default_ignorable(character))
}
