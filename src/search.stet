// The searches that a scan is built from: for keyword candidates, digit spans and spaces. Each has
// a version that tests a block at a time with SIMD masks, and a plain one that it has to agree
// with.
import masks

pub type Method = masks | plain

// The first two bytes of a keyword, each with `case_bit` set.
pub data Opening { first: u8, second: u8 }

// Setting this bit makes a capital small, whether it's ASCII or the second byte of one such as É.
pub const case_bit: u8 = 0x20

// Lists the keyword candidates in `from..to`, in order. A candidate is a place where an opening
// stands, and doesn't come straight after an ASCII letter.
pub fn Method.candidates(
  self,
  text: [u8],
  from: Size,
  to: Size,
  openings: [Opening],
) -> List<Size> {
  require from <= to <= text.size

  match self {
    :masks => masked_candidates(text, from, to, openings)
    :plain => plain_candidates(text, from, to, openings)
  }
}

// Lists the line feeds from `from` on.
pub fn Method.line_ends(self, text: [u8], from: Size) -> List<Size> {
  require from <= text.size

  match self {
    :masks => masked_line_ends(text, from)
    :plain => plain_line_ends(text, from)
  }
}

// Returns where the digits that start at `from` end.
pub inline fn Method.digits_end(self, text: [u8], from: Size) -> Size {
  require from <= text.size
  claim result == end_of_digits(text, from)

  match self {
    :masks => masked_digits_end(text, from)
    :plain => plain_digits_end(text, from)
  }
}

// Returns where the spaces that start at `from` end. They include tabs, no-break spaces (U+00A0),
// narrow ones (U+202F), figure spaces (U+2007) and thin spaces (U+2009), but not line breaks.
pub inline fn Method.spaces_end(self, text: [u8], from: Size) -> Size {
  require from <= text.size
  claim result == end_of_spaces(text, from)

  match self {
    :masks => masked_spaces_end(text, from)
    :plain => plain_spaces_end(text, from)
  }
}

// What a search lists.
type Target = candidate([Opening]) | line_end

fn plain_candidates(text: [u8], from: Size, to: Size, openings: [Opening]) -> List<Size> {
  require from <= to <= text.size

  plain_hits(text, from, to, :candidate(openings))
}

fn plain_line_ends(text: [u8], from: Size) -> List<Size> {
  require from <= text.size

  plain_hits(text, from, text.size, :line_end)
}

inline fn plain_hits(text: [u8], from: Size, to: Size, target: Target) -> List<Size> {
  require from <= to <= text.size
  claim result == hits_in(text, from, to, target)

  var found = List<Size>()
  for at in from..to {
    if is_hit(text, at, target) { found.push(at) }
  }

  found
}

inline fn is_hit(text: [u8], at: Size, target: Target) -> Bool {
  require at < text.size

  match target {
    :candidate(openings) => is_candidate(text, at, openings)
    :line_end => text[at] == '\n'
  }
}

fn is_candidate(text: [u8], at: Size, openings: [Opening]) -> Bool {
  require at < text.size

  if at + 1 == text.size or (at > 0 and text[at - 1].is_letter()) { return false }
  openings.has(Opening { first: text[at] | case_bit, second: text[at + 1] | case_bit })
}

fn plain_digits_end(text: [u8], from: Size) -> Size {
  require from <= text.size

  var at = from
  while at < text.size and text[at].is_digit() { at += 1 }
  at
}

fn plain_spaces_end(text: [u8], from: Size) -> Size {
  require from <= text.size
  claim result == end_of_spaces(text, from)

  var at = from
  loop {
    match text[at..] {
      [' ' | '\t', ..] => at += 1
      [0xc2, 0xa0, ..] => at += 2
      [0xe2, 0x80, 0xaf | 0x89 | 0x87, ..] => at += 3
      else => return at
    }
  }
}

simd fn masked_candidates(text: [u8], from: Size, to: Size, openings: [Opening]) -> List<Size> {
  require from <= to <= text.size
  claim same as plain_candidates

  masked_hits(text, from, to, :candidate(openings))
}

simd fn masked_line_ends(text: [u8], from: Size) -> List<Size> {
  require from <= text.size
  claim same as plain_line_ends

  masked_hits(text, from, text.size, :line_end)
}

// How many blocks are tested before any of their hits are listed.
const group_size = 64

inline fn masked_hits(text: [u8], from: Size, to: Size, target: Target) -> List<Size> {
  require from <= to <= text.size
  claim result == hits_in(text, from, to, target)

  // A block looks one byte back and one ahead, so the text's two ends are left to the plain search.
  var at: Size = if from == 0 { min(1, to) } else { from }
  var found = plain_hits(text, from, at, target)
  found.reserve((to - from) / 128)
  while at + 65 <= to {
    // Each group leaves the list as a plain search would have it.
    invariant from <= at <= to, at >= 1 or at == to, found == hits_in(text, from, at, target)

    count = min((to - 1 - at) / 64, group_size)
    add_group(text, from, at, count, target, edit found)
    at += 64 * count
  }

  proof stretches_join(text, from, at, to, target)
  found.append(plain_hits(text, at, to, target))
  found
}

// How many hits a block has can't be predicted, so no branch depends on it. The masks that have any
// are kept, and then one loop takes a bit at a time from them all.
inline fn add_group(
  text: [u8],
  from: Size,
  start: Size,
  count: Size,
  target: Target,
  edit found: List<Size>,
) {
  require start >= 1, count <= group_size, start + 64 * count < text.size
  proved require from <= start, found == hits_in(text, from, start, target)
  claim found == hits_in(text, from, start + 64 * count, target)

  var bits = [u64(0); group_size], starts = [Size(0); group_size], kept: Size = 0
  for block in 0..count {
    invariant every i in 0..kept { is_kept(text, target, start, starts, i, bits[i]) }
    invariant every i in 0..kept { starts[i] + 64 <= start + 64 * block }
    invariant has_no_hit(text, end_of(start, starts, kept), start + 64 * block, target)

    at = start + 64 * block
    mask = hit_mask(text, at, target)
    (bits[kept], starts[kept]) = (mask, at)
    kept += Int(mask != 0)
  }

  var next: Size = 0
  spec var done = start
  while next < kept {
    invariant next <= kept, start <= done <= start + 64 * count
    invariant found == hits_in(text, from, done, target)
    invariant every i in next + 1..kept { is_kept(text, target, start, starts, i, bits[i]) }
    invariant if next < kept {
      bits[next] != 0 and done <= starts[next] + 64 and has_no_hit(text, done, starts[next], target)
    } else {
      has_no_hit(text, done, start + 64 * count, target)
    }

    invariant if next < kept {
      every k in 0..64 {
        has_bit(bits[next], k)
          == (starts[next] + k >= done and is_hit(text, starts[next] + k, target))
      }
    }

    hit = starts[next] + masks.first_set_bit(bits[next])
    proof none_between(text, from, done, hit, target)
    found.push(hit)
    spec done = hit + 1
    rest = masks.clear_first_set_bit(bits[next])
    prove if rest == 0 {
      every at in done..starts[next] + 64 { not is_hit(text, at, target) }
    }

    bits[next] = rest
    next += Int(rest == 0)
  }
}

inline fn hit_mask(text: [u8], at: Size, target: Target) -> u64 {
  require at >= 1, at + 65 <= text.size
  claim every k in 0..64 { has_bit(result, k) == is_hit(text, at + k, target) }

  match target {
    :candidate(openings) => candidate_mask(text, at, openings)
    :line_end => masks.bitmask_x64(k => text[at + k] == '\n')
  }
}

inline fn candidate_mask(text: [u8], at: Size, openings: [Opening]) -> u64 {
  require at >= 1, at + 65 <= text.size
  claim every k in 0..64 { has_bit(result, k) == is_candidate(text, at + k, openings) }

  var openers: u64 = 0
  for index, opening in openings {
    invariant every k in 0..64 {
      has_bit(openers, k) == openings[..index].has(Opening {
        first: text[at + k] | case_bit,
        second: text[at + k + 1] | case_bit,
      })
    }

    openers |= masks.bitmask_x64(k => {
      ((text[at + k] | case_bit) == opening.first)
        & ((text[at + k + 1] | case_bit) == opening.second)
    })
  }

  after_letter = masks.bitmask_x64(k => (text[at + k - 1] | case_bit) -% 'a' < 26)
  openers & ~after_letter
}

fn masked_digits_end(text: [u8], from: Size) -> Size {
  require from <= text.size
  claim same as plain_digits_end

  var at = from
  while at + 16 <= text.size {
    others = masks.bitmask_x16(k => text[at + k] -% '0' > 9)
    if others != 0 { return at + masks.first_set_bit(others) }
    at += 16
  }

  plain_digits_end(text, at)
}

fn masked_spaces_end(text: [u8], from: Size) -> Size {
  require from <= text.size
  claim same as plain_spaces_end

  var at = from
  while at + 18 <= text.size {
    length = masks.first_set_bit(~space_mask(text, at))
    proof run_is_whole_spaces(text, at, 0, length)
    if length < 16 { return at + length }
    at += length
  }

  plain_spaces_end(text, at)
}

// Has a bit for every byte of each space that starts in the 16 bytes from `at`.
inline fn space_mask(text: [u8], at: Size) -> u64 {
  require at + 18 <= text.size
  claim every k in 0..64 { has_bit(result, k) == is_in_space(text, at, k) }

  one: u64 = masks.bitmask_x16(k => (text[at + k] == ' ') | (text[at + k] == '\t'))
  two: u64 = masks.bitmask_x16(k => (text[at + k] == 0xc2) & (text[at + k + 1] == 0xa0))
  three: u64 = masks.bitmask_x16(k => {
    (text[at + k] == 0xe2)
      & (text[at + k + 1] == 0x80)
      & ((text[at + k + 2] == 0xaf) | (text[at + k + 2] == 0x89) | (text[at + k + 2] == 0x87))
  })

  one | two | (two << 1) | three | (three << 1) | (three << 2)
}

// The rest of this file is only for the proofs that the masks agree with the plain searches.

spec fn hits_in(text: [u8], from: Int, to: Int, target: Target) -> [Int] {
  decreases to - from

  if to <= from or to <= 0 or to > text.size { return [] }
  before = hits_in(text, from, to - 1, target)
  if is_hit(text, to - 1, target) { before + [to - 1] } else { before }
}

spec fn has_no_hit(text: [u8], from: Int, to: Int, target: Target) -> Bool {
  0 <= from and to <= text.size and every at in from..to { not is_hit(text, at, target) }
}

// Where the first `count` kept blocks of the group at `start` end.
spec fn end_of(start: Int, starts: [Size], count: Int) -> Int {
  if 0 < count <= starts.size { starts[count - 1] + 64 } else { start }
}

// Whether kept block i is the next that has hits, and `mask` shows them.
spec fn is_kept(text: [u8], target: Target, start: Int, starts: [Size], i: Int, mask: u64) -> Bool {
  0 <= i < starts.size
    and mask != 0
    and start <= end_of(start, starts, i) <= starts[i]
    and starts[i] + 64 <= text.size
    and has_no_hit(text, end_of(start, starts, i), starts[i], target)
    and every k in 0..64 { has_bit(mask, k) == is_hit(text, starts[i] + k, target) }
}

proof fn none_between(text: [u8], from: Int, a: Int, b: Int, target: Target) {
  require 0 <= from <= a <= b, has_no_hit(text, a, b, target)
  claim hits_in(text, from, b, target) == hits_in(text, from, a, target)
  decreases b - a

  if a < b { none_between(text, from, a, b - 1, target) }
}

proof fn stretches_join(text: [u8], a: Int, b: Int, c: Int, target: Target) {
  require 0 <= a <= b <= c <= text.size
  claim hits_in(text, a, c, target) == hits_in(text, a, b, target) + hits_in(text, b, c, target)
  decreases c - b

  if b < c { stretches_join(text, a, b, c - 1, target) }
}

// The size of the space that starts at `at`, or 0.
pub spec fn space_size(text: [u8], at: Int) -> Int {
  if at < 0 or at >= text.size { return 0 }
  if text[at] is ' ' | '\t' { return 1 }
  if at + 1 < text.size and text[at] == 0xc2 and text[at + 1] == 0xa0 { return 2 }
  if at + 2 < text.size
      and text[at] == 0xe2
      and text[at + 1] == 0x80
      and text[at + 2] is 0xaf | 0x89 | 0x87 {
    3
  } else {
    0
  }
}

pub spec fn end_of_digits(text: [u8], at: Int) -> Int {
  claim at <= result <= max(at, text.size)
  claim every digit in at..result { 0 <= digit < text.size and text[digit] is '0'..='9' }
  claim not (0 <= result < text.size and text[result] is '0'..='9')
  decreases text.size - at

  if 0 <= at < text.size and text[at] is '0'..='9' { end_of_digits(text, at + 1) } else { at }
}

pub spec fn end_of_spaces(text: [u8], at: Int) -> Int {
  claim at <= result <= max(at, text.size), space_size(text, result) == 0
  decreases text.size - at

  if space_size(text, at) == 0 { at } else { end_of_spaces(text, at + space_size(text, at)) }
}

// Whether byte k of the block at `at` belongs to a space that starts in the block.
spec fn is_in_space(text: [u8], at: Int, k: Int) -> Bool {
  (0 <= k < 16 and space_size(text, at + k) >= 1) or continues_space(text, at, k)
}

spec fn continues_space(text: [u8], at: Int, k: Int) -> Bool {
  (1 <= k < 17 and space_size(text, at + k - 1) >= 2)
    or (2 <= k < 18 and space_size(text, at + k - 2) == 3)
}

// No space starts inside another, so an unbroken run of the mask's bits is a run of whole spaces.
proof fn run_is_whole_spaces(text: [u8], at: Int, k: Int, length: Int) {
  require 0 <= k <= length, not continues_space(text, at, k), not is_in_space(text, at, length)
  require every i in 0..length { is_in_space(text, at, i) }
  claim end_of_spaces(text, at + k) == end_of_spaces(text, at + length)
  decreases length - k

  if k < length {
    run_is_whole_spaces(text, at, k + space_size(text, at + k), length)
  }
}
