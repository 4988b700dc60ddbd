// The catalog's languages that have capitals, each with its own letters and their capitals.
const alphabets: [(Str, Str)] = [
  ("abcçdefgğhıijklmnoöprsştuüvyz", "ABCÇDEFGĞHIİJKLMNOÖPRSŞTUÜVYZ"),
  ("aàáâãäeèéêëiìíîïnñoòóôõöuùúûüœ", "AÀÁÂÃÄEÈÉÊËIÌÍÎÏNÑOÒÓÔÕÖUÙÚÛÜŒ"),
  ("aąăcćeęlłnńsśștțzźż", "AĄĂCĆEĘLŁNŃSŚȘTȚZŹŻ"),
  ("αάβγδεέζηήθιίκλμνξοόπρστυύφχψωώ", "ΑΆΒΓΔΕΈΖΗΉΘΙΊΚΛΜΝΞΟΌΠΡΣΤΥΎΦΧΨΩΏ"),
  ("абвгґдеєжзиіїйклмнопрстуфхцчшщьюя", "АБВГҐДЕЄЖЗИІЇЙКЛМНОПРСТУФХЦЧШЩЬЮЯ"),
]

test "in each alphabet, a letter is the same as its capital, and as no other but for i and ı" {
  for (small, capitals) in alphabets {
    letters = small.chars.map(it => "{it}")
    for at, capital in capitals.chars.map(it => "{it}") {
      for letter in letters {
        is_same = letter == letters[at] or (letter is "i" | "ı" and letters[at] is "i" | "ı")
        expect (key_of("a{letter}a") == key_of("A{capital}A")) == is_same
      }
    }
  }
}
