test "no letter, in any script, makes another name by being put in capitals or in lower case" {
  var splitting = List<Char>()
  for code in 0..0x20000 {  // No later character has a case.
    letter = Char.of(code) else continue
    if not unicode.is_letter(letter) { continue }
    name = "a{letter}a"
    if [unicode.upper(name), unicode.lower(name)].any(it => key(it) != key(name)) {
      splitting.push(letter)
    }
  }

  expect splitting == []
}

const turkish_lower = "abcçdefgğhıiîjklmnoöprsştuüvyz"
const turkish_upper = "ABCÇDEFGĞHIİÎJKLMNOÖPRSŞTUÜVYZ"

test "a name is the same in Turkish capitals" (picks: List<u8>) {
  spellings = [turkish_lower, turkish_upper].map(alphabet => {
    letters = unicode.graphemes(alphabet).list()
    picks.map(pick => letters[Int(pick) % letters.size]).join("")
  })

  expect key(spellings[0]) == key(spellings[1])
}

test "every accent but the dot on an i makes another name" {
  letters = "i í ì î ï ī į ị c ç ċ e ė g ğ ġ s ş u ü z ż iz iż".words().list()
  expect Set.of(letters.map(it => key(it))).size == letters.size
}
