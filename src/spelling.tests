// Returns the text in capitals and in small letters, by Unicode's rules and by those of Turkish.
fn in_each_case(text: Str) -> List<Text> {
  [
    unicode.upper(text),
    unicode.lower(text),
    unicode.upper(text.replace("i", "İ")),
    unicode.lower(text.replace("İ", "i").replace("I", "ı")),
  ]
}

test "capitals never change a key, in any alphabet and however an accent is typed" {
  for code in 0..0x20000 {
    letter = Char.of(u32(code)) else continue
    if unicode.upper("{letter}") == unicode.lower("{letter}") { continue }

    // A Greek iota subscript becomes a letter in capitals, and would take the accent that follows.
    accent = if unicode.nfd("{letter}").contains("\u{345}") { "" } else { "\u{301}" }
    for word in ["{letter}", "a{letter}", "{letter}{accent}a"] {
      for form in in_each_case(word) + in_each_case(unicode.nfd(word)) {
        expect key(form) == key(word)
      }
    }
  }
}

test "the four kinds of i are one letter, but accents still count" {
  expect key(each("i", "I", "ı", "İ", "I\u{307}")) == "i"
  expect Set.of(["i", "í", "î", "ï", "z", "ż"].map(letter => key(letter))).size == 6
}
