// Finds where a number ends if it isn't written as a plain label, as in "**12**", "8 (bis)",
// "8ᵇⁱˢ" and "8 A". None of those is ever rewritten.
import ./interruptions
import ./labels
import ./lexer { Lexer, Token, is_small_letter }
import ./marks
import ./rare_spaces { rare_space_end }
import ./sentences { gap_start }

// False only if `suffix_end` finds none at the token that is `start..end`.
pub inline fn may_be_suffix(text: [u8], start: Int, end: Int) -> Bool {
  text.get(start)
      is some('*' | '_' | '(' | '[' | ']' | '<' | '"' | '&' | '^' | '~' | '`' | 0xc2 | 0xca..=0xf0)
    or text.get(end - 1) is some('A'..='Z')
}

// Returns where a suffix ends, with its marks, if this token starts one that a label can't hold.
pub fn suffix_end(lexer: Lexer, token: Token) -> Size? {
  claim may_be_suffix(lexer.text, token.start, token.end) or result is none

  if not may_be_suffix(lexer.text, token.start, token.end) { return none }
  if is_lettered_suffix(lexer.text[token.start..token.end]) { return token.end }
  start = token.start
  var at = start
  while marks.pre_suffix_end(lexer, at) is some(end) { at = lexer.gap_end(end) }
  end = try (raised_end(lexer.text, at) else if at > start { letters_end(lexer, at) } else { none })
  if lexer.text[start] != '(' { return marks.closing_end(lexer, end) }
  marks.bracket_end(lexer, end, "(", ")") else end
}

// A lone letter only counts inside a tag, since "(a)" is a point and "(V)" says that it's in force.
fn letters_end(lexer: Lexer, start: Size) -> Size? {
  word = lexer.token_at(start)
  is_in_tag = word.role is :initials | :unit
    and lexer.text[..gap_start(lexer.text, start)].ends_with(">")
    and lexer.text[word.end..].first_items(interruptions.reach_bytes).contains("</")
  if is_in_tag or is_suffix_word(lexer, word) { word.end } else { lexer.phrase_end(start, "er") }
}

// The lexer's guess at a suffix that it doesn't know takes in words such as "pharmacies".
fn is_suffix_word(lexer: Lexer, word: Token) -> Bool {
  spelling = lexer.text[word.start..word.end]
  word.role is :suffix
    or is_lettered_suffix(spelling)
    or (word.role is :latin and labels.resembles_suffix(spelling))
}

// As in "8 bisA".
fn is_lettered_suffix(word: [u8]) -> Bool {
  if word is not [.., 'A'..='Z'] { return false }
  last_small = word.find_last_where(letter => letter is 'a'..='z') else return false
  labels.suffixes.any(suffix => word[..last_small + 1].equals_no_case_ascii(suffix))
}

// Returns where the superscript letters at `start` end, if there are any.
fn raised_end(text: [u8], start: Size) -> Size? {
  var at = start
  while text.decode_char(at) is some((letter, size)) and is_raised(letter) { at += size }
  if at > start { at } else { none }
}

// Fonts seldom have the raised q of "quater", so U+146B stands in for it.
fn is_raised(letter: Char) -> Bool {
  Int(letter) is 0xaa | 0x2b0..=0x2b8 | 0x2e0..=0x2e4 | 0x146b | 0x1d2c..=0x1d61 | 0x1d9b..=0x1dbf
    or Int(letter) is 0x2071 | 0x207f | 0x2c7d | 0xa7f2..=0xa7f4 | 0x107a5
}

// Passes over all that belongs to the number before `from`, and over the marks that close it.
pub fn number_end(lexer: Lexer, from: Size) -> Size {
  var at = marks.closing_end(lexer, from)
  while part_end(lexer, at) is some(end) { at = marks.closing_end(lexer, end) }
  at
}

fn part_end(lexer: Lexer, from: Size) -> Size? {
  first = lexer.token_at(lexer.spaces_end(from))
  if suffix_end(lexer, first) is some(end) { return end }
  token = marks.inner_token(lexer, first)
  spelling = lexer.text[token.start..token.end]
  if token.start == from and (token.role is :dash or spelling is ['/']) {
    joined = lexer.token_at(token.end)
    return if joined.role is :initials | :suffix | :number { joined.end } else { none }
  }

  is_word = lexer.is_letter_at(token.start)
  is_part = match token.role {
    :ordinary | :aside | :unit | :initials if is_word and token.start == from => true  // 8abc
    :initials if spelling is ['a' | 'y'] =>  // not "a pour objet"
      not is_small_letter(lexer.text[lexer.spaces_end(token.end)..])
    :initials | :unit => is_word and spelling.size <= 2  // 8 A, 8 AB and 8 E
    :number =>                                           // 8 bis 1
      lexer.is_letter_before(from)
        and not lexer.text[..from].ends_with("1er")
        and lexer.after(token).role is not :unit | :aside
    else => is_suffix_word(lexer, token)
  }

  if is_part { token.end } else { none }
}
