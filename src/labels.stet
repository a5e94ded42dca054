// Articles' numbers, such as 1er, 8 and 8 bis. They're called labels, to tell them from positions.
import ./accents { without_accents }
import ./buffer { Buffer }

// The Latin suffixes, in order. Rank 0 is a label with no suffix.
pub const suffixes: List<Text> = [
  "", "bis", "ter", "quater", "quinquies", "sexies", "septies", "octies", "nonies", "decies",
  "undecies", "duodecies", "terdecies", "quaterdecies", "quindecies", "sexdecies", "septdecies",
  "octodecies", "novodecies", "vicies", "unvicies", "duovicies", "tervicies", "quatervicies",
  "quinvicies", "sexvicies", "septvicies", "octovicies", "novovicies", "tricies",
]

pub type Rank = u8 where it < 30

// Other spellings that are read, but never written.
pub const other_spellings: List<(Text, Rank)> = [("novies", 8), ("sedecies", 15)]

// Whether a word is a suffix but for its accents, or ends as the higher ones do.
pub fn resembles_suffix(word: [u8]) -> Bool {
  bare = without_accents(word)
  suffixes[1..].any(suffix => bare.equals_no_case_ascii(suffix))
    or other_spellings.any(((suffix, _)) => bare.equals_no_case_ascii(suffix))
    or ["decies", "vicies", "tricies", "agies"].any(tens => bare.ends_with_no_case_ascii(tens))
}

// As in "quinquiès" and "séxies". Most words are ruled out by how they end.
pub inline fn is_accented_suffix(word: [u8]) -> Bool {
  claim not result or word is [.., 'i' | 'I', 'e' | 'E', _] | [.., 0x80..=0xbf, _]

  word is [.., 'i' | 'I', 'e' | 'E', _] | [.., 0x80..=0xbf, _]
    and not word.is_ascii()
    and resembles_suffix(word)
}

// Labels are ordered as articles are: 8, 8 bis, 8 ter, 9.
pub data Label { number: Int, rank: Rank = 0 }

Label is Ordered

// A number of its own for each label, in the same order. Claims use it where a label might
// overflow.
pub spec fn Label.key(self) -> Int { 32 * @number + @rank }

pub spec fn are_rising(labels: [Label]) -> Bool {
  every later in 0..labels.size {
    every earlier in 0..later { labels[earlier] < labels[later] }
  }
}

// `space` goes between the number and its suffix.
pub fn Label.write(self, space: Str, edit output: Text) {
  output.add_int(@number)
  if @number == 1 { output.add("er") }
  if @rank > 0 {
    output.add(space)
    output.add(suffixes[@rank])
  }
}

// How the label that has this key is written.
pub spec fn spelled(key: Int, space: [u8]) -> [u8] {
  (number, rank) = (key.floor_div(32), key.floor_mod(32))
  digits = if number == 1 { "1er".bytes } else { signed_decimal(number) }
  if 0 < rank < suffixes.size { digits + space + suffixes[rank].bytes } else { digits }
}

pub inline fn Label.write_bytes(self, space: [u8], edit output: Buffer) {
  claim output.held() == (old output).held() + spelled(@key(), space)

  output.add_number(@number)
  if @number == 1 { output.extend("er") }
  if @rank > 0 {
    output.extend(space)
    output.extend(suffixes[@rank])
  }
}

Label is Shown {
  fn text(self) -> Text {
    var text = ""
    @write(" ", edit text)
    text
  }
}

// Reads a label that stands by itself, as in a list of moves.
pub fn parse(text: Str) -> Label? {
  if text.parse_digits(10) is some(number) { return Label { number } }
  written = text.trim().lower_ascii()
  if written.strip_prefix("1er") is some(rest) { return with_suffix(1, rest) }
  if written.strip_prefix("premier") is some(rest) { return with_suffix(1, rest) }

  digits_end = written.bytes.find_where(byte => not byte.is_digit()) else written.size
  with_suffix(try written[..digits_end].parse_digits(10), written[digits_end..])
}

fn with_suffix(number: Int, rest: Str) -> Label? {
  suffix = rest.trim()
  if suffixes.find_where(known => known == suffix) is some(rank) {
    return Label { number, rank: u8(rank) }
  }

  (_, rank) = try other_spellings.first_where(((spelling, _)) => spelling == suffix)
  Label { number, rank }
}
