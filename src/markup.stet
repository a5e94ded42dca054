// Finds where a number starts and ends if it isn't written as a plain label, as in "**12**",
// "8 (bis)", "8ᵇⁱˢ" and "8 A". None of those is ever rewritten.
import ./interruptions
import ./labels
import ./lexer { Lexer, Token, is_small_letter }
import ./rare_spaces { rare_space_end }
import ./search { Method }
import ./sentences { gap_start }

// Returns the token behind any marks that open a number, or else this one.
pub inline fn inner_token(lexer: Lexer, token: Token) -> Token {
  claim may_open(lexer.text, token.start) or result == token

  if not may_open(lexer.text, token.start) { return token }
  lexer.token_at(opening_end(lexer.text, token.start))
}

pub inline fn may_open(text: [u8], start: Int) -> Bool {
  text.get(start) is some('*' | '_' | '[' | 0xc2)
}

// Passes over Markdown's emphasis, a link's bracket, or a guillemet.
pub fn opening_end(text: [u8], start: Size) -> Size {
  var at = start
  loop {
    match text[at..] {
      ['*', ' ', ..] if gap_start(text, at) < at => return at  // a bullet, or a product
      ['*' | '_', ..] => at += 1
      ['[', ..] if is_link(text[at..]) => at += 1
      [0xc2, 0xab, ..] => {
        at = Method.plain.spaces_end(text, at + 2)
        if text[at..].starts_with("\r\n") { at += 2 } else if text.get(at) == '\n' { at += 1 }
      }
      else => return at
    }

    at = Method.plain.spaces_end(text, at)
  }
}

// A link has a target, unlike the footnote's call "[1]".
fn is_link(text: [u8]) -> Bool {
  text.first_items(interruptions.reach_bytes).cut(']').1 is some(['(' | '[', ..])
}

// Passes over the marks that close something at `from`.
pub fn closing_end(lexer: Lexer, from: Size) -> Size {
  var at = from
  while closing_mark_end(lexer, at) is some(end) { at = end }
  at
}

fn closing_mark_end(lexer: Lexer, at: Size) -> Size? {
  match lexer.text[at..] {
    [']', '(', ..] => interruptions.closing_end(lexer, at + 2, "(", ")")
    [']', '[', ..] => interruptions.closing_end(lexer, at + 2, "[", "]")
    ['<', '/', ..] => tag_end(lexer, at)
    ['*' | '_' | '^' | '~' | '`' | ']', ..] => at + 1
    else => lexer.phrase_end(lexer.gap_end(at), "»")
  }
}

fn tag_end(lexer: Lexer, start: Size) -> Size? {
  interruptions.closing_end(lexer, start + 1, "<", ">")
}

// Other tags, such as <p> and <td>, end a phrase.
const inline_tags: List<Text> = [
  "a", "abbr", "b", "cite", "code", "del", "em", "font", "i", "ins", "kbd", "mark", "q", "s",
  "samp", "small", "span", "strong", "sub", "sup", "tt", "u", "var",
]

// Passes over a tag that opens or closes inside a sentence.
pub fn inline_tag_end(lexer: Lexer, start: Size) -> Size? {
  if lexer.text.get(start) != '<' { return none }
  name_start = start + 1 + Int(lexer.text.get(start + 1) == '/')
  if not inline_tags.any(name => lexer.phrase_end(name_start, name) is not none) { return none }
  tag_end(lexer, start)
}

// Passes over a raised call such as "<sup>1</sup>", whose number is no article's.
pub fn footnote_end(lexer: Lexer, start: Size) -> Size? {
  inside = try lexer.phrase_end(start, "<sup")
  for at in inside..min(inside + interruptions.reach_bytes, lexer.text.size) {
    if lexer.phrase_end(at, "</sup>") is some(end) { return end }
  }

  none
}

// False only if `suffix_end` finds none at the token that is `start..end`.
pub inline fn may_be_suffix(text: [u8], start: Int, end: Int) -> Bool {
  text.get(start)
      is some('*' | '_' | '(' | '[' | ']' | '<' | '"' | '&' | '^' | '~' | '`' | 0xc2 | 0xca..=0xf0)
    or text.get(end - 1) is some('A'..='Z')
}

// Returns where a suffix ends, with its marks, if this token starts one that a label can't hold.
pub fn suffix_end(lexer: Lexer, token: Token) -> Size? {
  claim may_be_suffix(lexer.text, token.start, token.end) or result is none

  if not may_be_suffix(lexer.text, token.start, token.end) { return none }
  if is_lettered_suffix(lexer.text[token.start..token.end]) { return token.end }
  start = token.start
  var at = start
  while any_mark_end(lexer, at) is some(end) { at = lexer.gap_end(end) }
  end = try (raised_end(lexer.text, at) else if at > start { letters_end(lexer, at) } else { none })
  if lexer.text[start] != '(' { return closing_end(lexer, end) }
  interruptions.closing_end(lexer, end, "(", ")") else end
}

fn any_mark_end(lexer: Lexer, at: Size) -> Size? {
  match lexer.text[at..] {
    ['(' | '[' | '^' | '~' | '`', ..] => at + 1
    ['<', '/' | 'a'..='z' | 'A'..='Z', ..] => tag_end(lexer, at)
    ['&', ..] => rare_space_end(lexer, at)
    [0xc2, 0xab, ..] => at + 2
    [0xe2, 0x80, 0x9c, ..] => at + 3
    [']', ..] => closing_mark_end(lexer, at)
    else => interruptions.mark_end(lexer, at)
  }
}

// A lone letter only counts inside a tag, since "(a)" is a point and "(V)" says that it's in force.
fn letters_end(lexer: Lexer, start: Size) -> Size? {
  word = lexer.token_at(start)
  is_in_tag = word.role is :initials | :unit
    and lexer.text[..gap_start(lexer.text, start)].ends_with(">")
    and lexer.text[word.end..].first_items(interruptions.reach_bytes).contains("</")
  if is_in_tag or is_suffix_word(lexer, word) { word.end } else { lexer.phrase_end(start, "er") }
}

// The lexer's guess at a suffix that it doesn't know takes in words such as "pharmacies".
fn is_suffix_word(lexer: Lexer, word: Token) -> Bool {
  spelling = lexer.text[word.start..word.end]
  word.role is :suffix
    or is_lettered_suffix(spelling)
    or (word.role is :latin and labels.resembles_suffix(spelling))
}

// As in "8 bisA".
fn is_lettered_suffix(word: [u8]) -> Bool {
  if word is not [.., 'A'..='Z'] { return false }
  last_small = word.find_last_where(letter => letter is 'a'..='z') else return false
  labels.suffixes.any(suffix => word[..last_small + 1].equals_no_case_ascii(suffix))
}

// Returns where the superscript letters at `start` end, if there are any.
fn raised_end(text: [u8], start: Size) -> Size? {
  var at = start
  while text.decode_char(at) is some((letter, size)) and is_raised(letter) { at += size }
  if at > start { at } else { none }
}

// Fonts seldom have the raised q of "quater", so U+146B stands in for it.
fn is_raised(letter: Char) -> Bool {
  Int(letter) is 0xaa | 0x2b0..=0x2b8 | 0x2e0..=0x2e4 | 0x146b | 0x1d2c..=0x1d61 | 0x1d9b..=0x1dbf
    or Int(letter) is 0x2071 | 0x207f | 0x2c7d | 0xa7f2..=0xa7f4 | 0x107a5
}

// Passes over all that belongs to the number before `from`, and over the marks that close it.
pub fn number_end(lexer: Lexer, from: Size) -> Size {
  var at = closing_end(lexer, from)
  while part_end(lexer, at) is some(end) { at = closing_end(lexer, end) }
  at
}

fn part_end(lexer: Lexer, from: Size) -> Size? {
  first = lexer.token_at(lexer.spaces_end(from))
  if suffix_end(lexer, first) is some(end) { return end }
  token = inner_token(lexer, first)
  spelling = lexer.text[token.start..token.end]
  if token.start == from and (token.role is :dash or spelling is ['/']) {
    joined = lexer.token_at(token.end)
    return if joined.role is :initials | :suffix | :number { joined.end } else { none }
  }

  is_word = lexer.is_letter_at(token.start)
  is_part = match token.role {
    :ordinary | :aside | :unit | :initials if is_word and token.start == from => true  // 8abc
    :initials if spelling is ['a' | 'y'] =>  // not "a pour objet"
      not is_small_letter(lexer.text[lexer.spaces_end(token.end)..])
    :initials | :unit => is_word and spelling.size <= 2  // 8 A, 8 AB and 8 E
    :number =>                                           // 8 bis 1
      lexer.is_letter_before(from)
        and not lexer.text[..from].ends_with("1er")
        and lexer.after(token).role is not :unit | :aside
    else => is_suffix_word(lexer, token)
  }

  if is_part { token.end } else { none }
}
