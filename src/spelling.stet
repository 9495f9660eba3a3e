// How the names of children and their families are compared.
import unicode

// Two names are the same if they have the same key. Turkish pairs i with İ and ı with I, and other
// languages pair i with I, so all four are one letter. The capital of ŉ has an apostrophe.
pub fn key(name: Str) -> Text {
  unicode.nfd(strict_key(name)).replace("ı", "i").replace("i\u{307}", "i").replace("ʼ", "")
}

// A name's letters and digits, with ı and İ still apart from i. Spaces, apostrophes and dashes
// vary with the keyboard, and often look alike, so they mustn't tell two families apart.
pub fn strict_key(name: Str) -> Text {
  var letters = ""
  for character in name.chars {
    if is_significant(character) { letters.push_char(character) }
  }

  unicode.name_key(letters)
}

fn is_significant(character: Char) -> Bool {
  // Unicode counts this apostrophe as a letter.
  unicode.is_word_char(character)
    and character != 'ʼ'
    and not unicode.is_default_ignorable(character)
}
