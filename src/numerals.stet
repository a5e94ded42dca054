// Reads the numeral of a title, such as the "II bis" of "Chapitre II bis". None is ever revised.
import ./accents { without_accents }
import ./lexer { Lexer, Token }
import ./odd_numbers
import ./wording

const roman_parts: List<Text> = [
  "M", "CM", "D", "CD", "C", "XC", "L", "XL", "X", "IX", "V", "IV", "I",
]

// A numeral that looks like an abbreviation, as "L." and "LIV." do, is read with its period.
pub fn is_roman(word: [u8]) -> Bool {
  var rest = word
  for part in roman_parts {
    while rest.strip_prefix(part) is some(shorter) { rest = shorter }
  }

  (rest is [] | ['.'] and rest.size < word.size) or word.equals_no_case_ascii("Ier")
}

const numeral_words =
  wording.title_spellings(["ier", "ire", "première", "second", "seconde", "unique", "préliminaire"])

const ordinal_endings: List<Text> = ["er", "ᵉʳ", "re", "ʳᵉ", "ère", "e", "ᵉ", "ème"]

const number_signs = wording.title_spellings(["n°", "nº", "nᵒ", "no", "n<sup>o</sup>", "numéro"])

// Passes over any "n°" before a numeral.
pub fn token_after_name(lexer: Lexer, name_end: Size) -> Token {
  for sign in number_signs {
    next = lexer.token_after(lexer.phrase_end(lexer.spaces_end(name_end), sign) else continue)
    if numeral_end(lexer, next) is not none { return next }
  }

  lexer.token_after(name_end)
}

// Returns where the numeral ends, if this token starts one such as "II" or "1re".
pub fn numeral_end(lexer: Lexer, token: Token) -> Size? {
  spelling = lexer.text[token.start..token.end]
  is_numeral = token.role is :number | :figure | :first | :initials
    or is_roman(spelling)
    or without_accents(spelling).ends_with_no_case_ascii("ieme")
    or numeral_words.any(word => lexer.phrase_end(token.start, word) == token.end)
  if not is_numeral { return none }
  if lexer.text[token.end..] is ['-', '0'..='9', ..] { return lexer.token_at(token.end + 1).end }
  for ending in ordinal_endings {
    if lexer.phrase_end(token.end, ending) is some(end) { return end }
  }

  token.end
}

// A numeral's parts may be the start of its title instead, so it may end before them, after one
// suffix, or after them all, as in "II bis A", "I-A" and "I<sup>er</sup>".
pub fn numeral_ends(lexer: Lexer, bare_end: Size) -> [Size; 3] {
  next = lexer.token_after(bare_end)
  end = if next.role is :suffix | :initials { next.end } else { bare_end }

  // The L of "Article L 12" is no numeral.
  [bare_end, end, if next.role is :number { end } else { odd_numbers.number_end(lexer, end) }]
}
