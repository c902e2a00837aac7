// Decides which ways of typing a word are the same word.
import printf
import unicode

// Puts the text on one line, with single spaces, and makes it safe to print.
pub fn tidy(text: Str) -> Text {
  var spaced = ""
  for char in text.chars {
    // An invisible character is only kept where it may shape the word, as in an emoji.
    starts_word = spaced.is_empty() or spaced.ends_with(" ")
    if unicode.is_default_ignorable(char) and (starts_word or char.is_unsafe_to_print()) {
      continue
    }

    spaced.push_char(if char.is_space() { ' ' } else { char })
  }

  printf.replace_control_chars(spaced.words().list().join(" "))
}

// The capital of "i" is "I" in English and "İ" in Turkish, where "I" goes with "ı". So all four are
// one letter. In small letters, "İ" has become an "i" with a dot among its accents.
fn with_one_kind_of_i(small_letters: Str) -> Text {
  var plain = "", is_on_i = false
  for char in unicode.nfd(small_letters).replace("ı", "i").chars {
    if unicode.category(char) != :nonspacing_mark { is_on_i = char == 'i' }
    if not (is_on_i and char == '\u{307}') { plain.push_char(char) }
  }

  unicode.nfc(plain)
}

// Two texts have the same key if they differ only in capitals, extra spaces, invisible characters
// or how an accent or an apostrophe was typed.
pub fn key(text: Str) -> Text {
  visible = unicode.split_where(text, unicode.is_default_ignorable).join("")
  with_one_kind_of_i(unicode.name_key(tidy(visible))).replace("’", "'").replace("‘", "'")
}

// Sorts them as if they had no capitals.
pub fn sorted_names(names: [Text]) -> List<Text> { names.sorted_by(name => key(name)) }

// A symbol, such as an emoji, isn't punctuation.
fn is_punctuation(char: Char) -> Bool { unicode.category(char).label.starts_with("P") }

// Returns the key without the punctuation and spaces at its ends.
pub fn bare_key(text: Str) -> Text {
  unicode.trim_where(key(text), char => char.is_space() or is_punctuation(char))
}
