// The searches that a scan is built from: for keyword candidates, digit spans and spaces. Each has
// a version that tests a block at a time with SIMD masks, and a plain one that it has to agree
// with.
import masks

pub type Method = masks | plain

// The first two bytes of a keyword, each with `case_bit` set.
pub data Opening { first: u8, second: u8 }

// Setting this bit makes a capital small, whether it's ASCII or the second byte of one such as É.
pub const case_bit: u8 = 0x20

// Lists the keyword candidates in `from..to`, in order. A candidate is a place where an opening
// stands, and doesn't come straight after an ASCII letter.
pub fn Method.candidates(
  self,
  text: [u8],
  from: Size,
  to: Size,
  openings: [Opening],
) -> List<Size> {
  require from <= to <= text.size

  match self {
    :masks => masked_candidates(text, from, to, openings)
    :plain => plain_candidates(text, from, to, openings)
  }
}

// Returns where the digits that start at `from` end.
pub inline fn Method.digits_end(self, text: [u8], from: Size) -> Size {
  require from <= text.size

  match self {
    :masks => masked_digits_end(text, from)
    :plain => plain_digits_end(text, from)
  }
}

// Returns where the spaces that start at `from` end. They include tabs, no-break spaces (U+00A0),
// narrow no-break spaces (U+202F) and thin spaces (U+2009), but not line breaks.
pub inline fn Method.spaces_end(self, text: [u8], from: Size) -> Size {
  require from <= text.size

  match self {
    :masks => masked_spaces_end(text, from)
    :plain => plain_spaces_end(text, from)
  }
}

fn plain_candidates(text: [u8], from: Size, to: Size, openings: [Opening]) -> List<Size> {
  require from <= to <= text.size

  var found = List<Size>()
  for at in from..to {
    if is_candidate(text, at, openings) { found.push(at) }
  }

  found
}

fn is_candidate(text: [u8], at: Size, openings: [Opening]) -> Bool {
  require at < text.size

  if at + 1 == text.size or (at > 0 and text[at - 1].is_letter()) { return false }
  openings.has(Opening { first: text[at] | case_bit, second: text[at + 1] | case_bit })
}

fn plain_digits_end(text: [u8], from: Size) -> Size {
  require from <= text.size

  var at = from
  while at < text.size and text[at].is_digit() { at += 1 }
  at
}

fn plain_spaces_end(text: [u8], from: Size) -> Size {
  require from <= text.size

  var at = from
  loop {
    match text[at..] {
      [' ' | '\t', ..] => at += 1
      [0xc2, 0xa0, ..] => at += 2
      [0xe2, 0x80, 0xaf | 0x89, ..] => at += 3
      else => return at
    }
  }
}

simd fn masked_candidates(text: [u8], from: Size, to: Size, openings: [Opening]) -> List<Size> {
  require from <= to <= text.size
  tested claim same as plain_candidates

  // A block looks one byte back and one ahead, so the text's two ends are left to the plain search.
  var at = if from == 0 { min(1, to) } else { from }
  var found = plain_candidates(text, from, at, openings)
  while at < to and at + 65 <= text.size {
    var mask = candidate_mask(text, at, openings)
    while mask != 0 {
      candidate = at + masks.first_set_bit(mask)
      if candidate < to { found.push(candidate) }
      mask = masks.clear_first_set_bit(mask)
    }

    at = min(at + 64, to)
  }

  if at < to { found.append(plain_candidates(text, at, to, openings)) }
  found
}

inline fn candidate_mask(text: [u8], at: Size, openings: [Opening]) -> u64 {
  require at >= 1, at + 65 <= text.size

  var openers: u64 = 0
  for opening in openings {
    openers |= masks.bitmask_x64(k => {
      ((text[at + k] | case_bit) == opening.first)
        & ((text[at + k + 1] | case_bit) == opening.second)
    })
  }

  after_letter = masks.bitmask_x64(k => (text[at + k - 1] | case_bit) -% 'a' < 26)
  openers & ~after_letter
}

fn masked_digits_end(text: [u8], from: Size) -> Size {
  require from <= text.size
  tested claim same as plain_digits_end

  var at = from
  while at + 16 <= text.size {
    others = masks.bitmask_x16(k => text[at + k] -% '0' > 9)
    if others != 0 { return at + masks.first_set_bit(others) }
    at += 16
  }

  plain_digits_end(text, at)
}

fn masked_spaces_end(text: [u8], from: Size) -> Size {
  require from <= text.size
  tested claim same as plain_spaces_end

  var at = from
  while at + 18 <= text.size {
    length = masks.first_set_bit(~space_mask(text, at))
    if length < 16 { return at + length }
    at += length
  }

  plain_spaces_end(text, at)
}

// Has a bit for every byte of each space that starts in the 16 bytes from `at`.
inline fn space_mask(text: [u8], at: Size) -> u64 {
  require at + 18 <= text.size

  one: u64 = masks.bitmask_x16(k => (text[at + k] == ' ') | (text[at + k] == '\t'))
  two: u64 = masks.bitmask_x16(k => (text[at + k] == 0xc2) & (text[at + k + 1] == 0xa0))
  three: u64 = masks.bitmask_x16(k => {
    (text[at + k] == 0xe2)
      & (text[at + k + 1] == 0x80)
      & ((text[at + k + 2] == 0xaf) | (text[at + k + 2] == 0x89))
  })

  one | two | (two << 1) | three | (three << 1) | (three << 2)
}
