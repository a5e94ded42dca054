// The searches that a scan is built from: for keyword candidates, digit spans and spaces. Each has
// a version that tests a block at a time with SIMD masks, and a plain one that it has to agree
// with.
import masks

pub type Method = masks | plain

// The first two bytes of a keyword, each with `case_bit` set.
pub data Opening { first: u8, second: u8 }

// Setting this bit makes a capital small, whether it's ASCII or the second byte of one such as É.
pub const case_bit: u8 = 0x20

// Lists the keyword candidates in `from..to`, in order. A candidate is a place where an opening
// stands, and doesn't come straight after an ASCII letter.
pub fn Method.candidates(
  self,
  text: [u8],
  from: Size,
  to: Size,
  openings: [Opening],
) -> List<Size> {
  require from <= to <= text.size

  match self {
    :masks => masked_candidates(text, from, to, openings)
    :plain => plain_candidates(text, from, to, openings)
  }
}

// Lists the line feeds from `from` on.
pub fn Method.line_ends(self, text: [u8], from: Size) -> List<Size> {
  require from <= text.size

  match self {
    :masks => masked_line_ends(text, from)
    :plain => plain_line_ends(text, from)
  }
}

// Returns where the digits that start at `from` end.
pub inline fn Method.digits_end(self, text: [u8], from: Size) -> Size {
  require from <= text.size

  match self {
    :masks => masked_digits_end(text, from)
    :plain => plain_digits_end(text, from)
  }
}

// Returns where the spaces that start at `from` end. They include tabs, no-break spaces (U+00A0),
// narrow no-break spaces (U+202F) and thin spaces (U+2009), but not line breaks.
pub inline fn Method.spaces_end(self, text: [u8], from: Size) -> Size {
  require from <= text.size

  match self {
    :masks => masked_spaces_end(text, from)
    :plain => plain_spaces_end(text, from)
  }
}

fn plain_candidates(text: [u8], from: Size, to: Size, openings: [Opening]) -> List<Size> {
  require from <= to <= text.size
  claim result == candidates_in(text, from, to, openings)

  var found = List<Size>()
  for at in from..to {
    if is_candidate(text, at, openings) { found.push(at) }
  }

  found
}

fn is_candidate(text: [u8], at: Size, openings: [Opening]) -> Bool {
  require at < text.size

  if at + 1 == text.size or (at > 0 and text[at - 1].is_letter()) { return false }
  openings.has(Opening { first: text[at] | case_bit, second: text[at + 1] | case_bit })
}

fn plain_line_ends(text: [u8], from: Size) -> List<Size> {
  require from <= text.size

  var found = List<Size>()
  for at in from..text.size {
    if text[at] == '\n' { found.push(at) }
  }

  found
}

fn plain_digits_end(text: [u8], from: Size) -> Size {
  require from <= text.size

  var at = from
  while at < text.size and text[at].is_digit() { at += 1 }
  at
}

fn plain_spaces_end(text: [u8], from: Size) -> Size {
  require from <= text.size
  claim result == end_of_spaces(text, from)

  var at = from
  loop {
    match text[at..] {
      [' ' | '\t', ..] => at += 1
      [0xc2, 0xa0, ..] => at += 2
      [0xe2, 0x80, 0xaf | 0x89, ..] => at += 3
      else => return at
    }
  }
}

simd fn masked_candidates(text: [u8], from: Size, to: Size, openings: [Opening]) -> List<Size> {
  require from <= to <= text.size
  tested claim same as plain_candidates

  // A block looks one byte back and one ahead, so the text's two ends are left to the plain search.
  start = if from == 0 { min(1, to) } else { from }
  var found = plain_candidates(text, from, start, openings)
  found.reserve((to - from) / 128)
  count = max(min((to - start).ceil_div(64), (text.size - 1 - start) / 64), 0)
  end = add_set_bits(start, count, edit found, at => candidate_mask(text, at, openings))
  while found.last() is some(last) and last >= to { found.pop() }
  if end < to { found.append(plain_candidates(text, end, to, openings)) }
  found
}

inline fn candidate_mask(text: [u8], at: Size, openings: [Opening]) -> u64 {
  require at >= 1, at + 65 <= text.size
  claim every k in 0..64 { has_bit(result, k) == is_candidate(text, at + k, openings) }

  var openers: u64 = 0
  for index, opening in openings {
    invariant every k in 0..64 {
      has_bit(openers, k) == openings[..index].has(Opening {
        first: text[at + k] | case_bit,
        second: text[at + k + 1] | case_bit,
      })
    }

    openers |= masks.bitmask_x64(k => {
      ((text[at + k] | case_bit) == opening.first)
        & ((text[at + k + 1] | case_bit) == opening.second)
    })
  }

  after_letter = masks.bitmask_x64(k => (text[at + k - 1] | case_bit) -% 'a' < 26)
  openers & ~after_letter
}

simd fn masked_line_ends(text: [u8], from: Size) -> List<Size> {
  require from <= text.size
  tested claim same as plain_line_ends

  var found = List<Size>()
  end = add_set_bits(from, (text.size - from) / 64, edit found, at => {
    block = text[at..at + 64]
    masks.bitmask_x64(k => block[k] == '\n')
  })

  found.append(plain_line_ends(text, end))
  found
}

const group_size = 64

// Adds the position of each bit in the masks of `count` blocks, and returns where those end. How
// many bits a block has can't be predicted, so no branch depends on it.
inline fn add_set_bits(
  from: Size,
  count: Size,
  edit found: List<Size>,
  mask_at: fn(Size) -> u64,
) -> Size {
  var bits = [u64(0); group_size], starts = [Size(0); group_size]
  for first in 0..count by group_size {
    var kept = 0, total = 0
    for block in first..min(first + group_size, count) {
      at = from + 64 * block
      mask = mask_at(at)
      (bits[kept], starts[kept]) = (mask, at)
      kept += Int(mask != 0)
      total += mask.count_ones()
    }

    var next = 0
    for _ in 0..total {
      mask = bits[next]
      found.push(starts[next] + masks.first_set_bit(mask))
      bits[next] = masks.clear_first_set_bit(mask)
      next += Int(bits[next] == 0)
    }
  }

  from + 64 * count
}

fn masked_digits_end(text: [u8], from: Size) -> Size {
  require from <= text.size
  claim same as plain_digits_end

  var at = from
  while at + 16 <= text.size {
    others = masks.bitmask_x16(k => text[at + k] -% '0' > 9)
    if others != 0 { return at + masks.first_set_bit(others) }
    at += 16
  }

  plain_digits_end(text, at)
}

fn masked_spaces_end(text: [u8], from: Size) -> Size {
  require from <= text.size
  claim same as plain_spaces_end

  var at = from
  while at + 18 <= text.size {
    invariant end_of_spaces(text, at) == end_of_spaces(text, from)

    length = masks.first_set_bit(~space_mask(text, at))
    proof run_is_whole_spaces(text, at, 0, length)
    if length < 16 { return at + length }
    at += length
  }

  plain_spaces_end(text, at)
}

// Has a bit for every byte of each space that starts in the 16 bytes from `at`.
inline fn space_mask(text: [u8], at: Size) -> u64 {
  require at + 18 <= text.size
  claim every k in 0..64 { has_bit(result, k) == is_in_space(text, at, k) }

  one: u64 = masks.bitmask_x16(k => (text[at + k] == ' ') | (text[at + k] == '\t'))
  two: u64 = masks.bitmask_x16(k => (text[at + k] == 0xc2) & (text[at + k + 1] == 0xa0))
  three: u64 = masks.bitmask_x16(k => {
    (text[at + k] == 0xe2)
      & (text[at + k + 1] == 0x80)
      & ((text[at + k + 2] == 0xaf) | (text[at + k + 2] == 0x89))
  })

  one | two | (two << 1) | three | (three << 1) | (three << 2)
}

// The rest of this file is only for the proofs that the masks agree with the plain searches.

spec fn candidates_in(text: [u8], from: Int, to: Int, openings: [Opening]) -> [Int] {
  decreases to - from

  if to <= from or to <= 0 or to > text.size { return [] }
  before = candidates_in(text, from, to - 1, openings)
  if is_candidate(text, to - 1, openings) { before + [to - 1] } else { before }
}

// The size of the space that starts at `at`, or 0.
spec fn space_size(text: [u8], at: Int) -> Int {
  if at < 0 or at >= text.size { return 0 }
  if text[at] is ' ' | '\t' { return 1 }
  if at + 1 < text.size and text[at] == 0xc2 and text[at + 1] == 0xa0 { return 2 }
  if at + 2 < text.size
      and text[at] == 0xe2
      and text[at + 1] == 0x80
      and text[at + 2] is 0xaf | 0x89 {
    3
  } else {
    0
  }
}

spec fn end_of_spaces(text: [u8], at: Int) -> Int {
  decreases text.size - at

  if space_size(text, at) == 0 { at } else { end_of_spaces(text, at + space_size(text, at)) }
}

// Whether byte k of the block at `at` belongs to a space that starts in the block.
spec fn is_in_space(text: [u8], at: Int, k: Int) -> Bool {
  (0 <= k < 16 and space_size(text, at + k) >= 1) or continues_space(text, at, k)
}

spec fn continues_space(text: [u8], at: Int, k: Int) -> Bool {
  (1 <= k < 17 and space_size(text, at + k - 1) >= 2)
    or (2 <= k < 18 and space_size(text, at + k - 2) == 3)
}

// No space starts inside another, so an unbroken run of the mask's bits is a run of whole spaces.
proof fn run_is_whole_spaces(text: [u8], at: Int, k: Int, length: Int) {
  require 0 <= k <= length, not continues_space(text, at, k), not is_in_space(text, at, length)
  require every i in 0..length { is_in_space(text, at, i) }
  claim end_of_spaces(text, at + k) == end_of_spaces(text, at + length)
  decreases length - k

  if k < length {
    run_is_whole_spaces(text, at, k + space_size(text, at + k), length)
  }
}
