// Tells where a sentence ends, and whether it has named another document before a keyword.
import masks
import ./lexer { Lexer, Token }
import ./search { case_bit }
import ./wording

// How far back a citation such as "loi n° 2020-1721 du 29 décembre 2020, art. 12" may start.
pub const citation_bytes = 120

// Returns where the spaces and line breaks before `end` start.
pub inline fn gap_start(text: [u8], end: Size) -> Size {
  claim if end <= text.size and text[..end] is [.., '\''] | [.., 0x99] { result == end }
  claim if end <= text.size and text[..end] is [.., 'a'..='z', ' '] { result == end - 1 }

  var at = end
  loop {
    match text[..at] {
      [.., ' ' | '\t' | '\r' | '\n'] => at -= 1
      [.., 0xc2, 0xa0] => at -= 2
      [.., 0xe2, 0x80, 0xaf | 0x89 | 0x87] => at -= 3
      else => return at
    }
  }
}

// Whether the sentence that goes on after `end` has named another document, near enough to count.
// Only spaces stand between `end` and the keyword at `start`.
pub fn follows_name(lexer: Lexer, from: Size, end: Size, start: Size) -> Bool {
  if lexer.method is :masks and answer_from_nearest(lexer, from, end, start) is some(answer) {
    return answer
  }

  plain_follows_name(lexer, from, end)
}

// Goes back to the nearest name, and reads only the tokens around it. Returns none if it can't be
// sure that those are the tokens that `plain_follows_name` would read.
simd fn answer_from_nearest(lexer: Lexer, from: Size, end: Size, start: Size) -> Bool? {
  first = max(end - citation_bytes, from)
  var to = end
  while to > first {
    block_start = try Size.of(to - 32)
    var places = try possible_names(lexer, try Size.of(block_start - 1))
    while places != 0 {
      last = places.bit_width() - 1
      places ^= u32(1) << last
      if block_start + last < first { return false }
      name = lexer.token_at(block_start + last)
      if name.role is not :document or lexer.is_letter_before(name.start) { continue }
      if try counts_as_name(lexer, first, name) { return is_in_sentence(lexer, name, end, start) }
    }

    to = block_start
  }

  false
}

// Has a bit for each of the 32 bytes after `before` where a document's name may start.
inline fn possible_names(lexer: Lexer, before: Size) -> u32? {
  block = try lexer.window_at(before, 40)
  var starts = masks.bitmask_x32(k => {
    ((block[k] | case_bit) -% 'a' >= 26) & (block[k + 1] != ' ') & (block[k + 1] -% '0' > 9)
  })

  var found: u32 = 0
  while starts != 0 {
    k = starts.trailing_zeros()
    found |= u32(lexer.wording.name_openings.may_match(block.load_le64(k + 1))) << k
    starts &= starts - 1
  }

  found
}

// Returns the first place in `from..end` where a name or "présent" stands, in a wording that has
// been recast for an annex or a commentary.
pub simd fn next_name(lexer: Lexer, from: Size, end: Size) -> Size? {
  var at = from
  while at < end {
    // Where there's no mask, every byte is tried.
    mask = if at > 0 { possible_names(lexer, at - 1) } else { none }
    var places = mask else 1
    while places != 0 {
      start = at + places.trailing_zeros()
      if start >= end { return none }
      if not lexer.is_letter_before(start) and lexer.token_at(start).role.is_name() { return start }
      places &= places - 1
    }

    at += if mask is none { 1 } else { 32 }
  }

  none
}

// Returns the nearest place before `at` where a token surely starts, or else `first`.
pub inline fn token_start_before(lexer: Lexer, first: Size, at: Size) -> Size {
  var start = max(at - 1, first)
  while start > first and not is_surely_token(lexer, start) { start -= 1 }
  start
}

// Whether a name is a token of its own, and doesn't come after "présent".
fn counts_as_name(lexer: Lexer, first: Size, name: Token) -> Bool? {
  var at = name.start - 1
  while at >= first and not is_surely_token(lexer, at) { at -= 1 }
  if at < first { return none }

  var token = lexer.token_at(at)
  while token.end <= name.start {
    if lexer.gap_end(token.end) == name.start { return token.role is not :own | :present }
    token = lexer.after(token)
  }

  false
}

// Whether a token starts here however far back the reading began, because no phrase can run past.
inline fn is_surely_token(lexer: Lexer, at: Size) -> Bool {
  lexer.text[at].is_letter()
    and not lexer.is_letter_before(at)
    and not lexer.wording.inner_openings.may_match(lexer.head_at(at))
}

const sentence_enders = ascii_set(".?!\r\n")

// Whether the sentence goes on from the name to the keyword at `start`.
fn is_in_sentence(lexer: Lexer, name: Token, end: Size, start: Size) -> Bool {
  if is_surely_token(lexer, start)
      and lexer.text[name.end..start].find_in(sentence_enders) is none {
    return true
  }

  var token = name
  while token.start < end {
    token = lexer.after(token)
    if ends_sentence(lexer, token) { return false }
  }

  true
}

fn plain_follows_name(lexer: Lexer, from: Size, end: Size) -> Bool {
  first = max(end - citation_bytes, from)

  // The limit may cut "présent code" in two, so a name is confirmed by reading from further back.
  names_document(lexer, first, first, end)
    and (first == from or names_document(lexer, max(first - citation_bytes, from), first, end))
}

// Reads from `from`, and counts the names that start in `first..end`.
fn names_document(lexer: Lexer, from: Size, first: Size, end: Size) -> Bool {
  var is_named = false, previous = wording.Role.stop, token = lexer.token_after(from)
  while token.start < end {
    if token.role is :document
        and token.start >= first
        and previous is not :own | :present
        and not lexer.is_letter_before(token.start) {
      is_named = true
    } else if is_named and ends_sentence(lexer, token) {
      is_named = false
    }

    previous = token.role
    token = lexer.after(token)
  }

  is_named and not ends_sentence(lexer, token)
}

pub fn ends_sentence(lexer: Lexer, token: Token) -> Bool {
  match lexer.text[token.start..token.end] {
    [] | ['?' | '!'] => true
    ['\r' | '\n'] => lexer.text[..gap_start(lexer.text, token.start)] is not [.., ',' | ':']
    ['.'] => is_full_stop(lexer, token.end)
    else => false
  }
}

// As in "les œuvres d'art."
pub inline fn is_art_itself(lexer: Lexer, keyword: Token) -> Bool {
  before = lexer.text[..keyword.start]
  keyword.role is :abbreviation and (before.ends_with("d'") or before.ends_with("d’"))
}

// Whether the period that ends at `end` is the last of its line or comes before a capital, unlike
// those of "v. art. 12", "p. 5", "rur., Livre II" and "J.O".
fn is_full_stop(lexer: Lexer, end: Size) -> Bool {
  var at = end
  while lexer.text[at..] is not [] | ['\n', ..] {
    if lexer.text[at..] is ['A'..='Z', ..] | [0xc3, 0x80..=0x9e, ..] { return at > end }
    if lexer.is_letter_at(at) or lexer.text[at] is '0'..='9' | ',' | ';' | ':' { return false }
    at += 1
  }

  true
}
