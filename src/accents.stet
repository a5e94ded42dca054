// Takes the accents off French words, since drafters add them to Latin and drop them from capitals.

const accented_letters: List<(Text, Text)> = [
  ("a", "àâä"),
  ("c", "ç"),
  ("e", "éèêë"),
  ("i", "îï"),
  ("o", "ôö"),
  ("u", "ùûü"),
]

// By the second byte of a letter from À to ÿ, in either case.
const bare_letters = List.filled_by(256, byte => {
  accented_letters.first_where(((_, all)) => all.bytes.has(u8(byte) | 0x20)).map(one => one.0[0])
})

// A letter that had one comes back small. An accent may also be a character of its own.
pub fn without_accents(text: [u8]) -> List<u8> {
  var bare = List<u8>(), at: Size = 0
  while at < text.size {
    if text[at..] is [0xc3, second, ..] and bare_letters[second] is some(letter) {
      bare.push(letter)
      at += 2
    } else if text[at..] is [0xcc, _, ..] and bare.last() is some(last) and last.is_letter() {
      at += 2
    } else {
      bare.push(text[at])
      at += 1
    }
  }

  bare
}
