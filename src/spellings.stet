// What follows from a phrase's standing in a text, whatever the phrase is. The shortcuts of the
// fast scan rest on these lemmas.
import ./reading {
  byte_at, curly_apostrophe_at, end_of_gap, end_of_part, end_of_word, has_whole_characters,
  letter_at, letter_before, small_at, stands_at,
}
import ./search { space_size }

// A spelling is in small letters, with straight apostrophes and a plain space for each gap.
pub spec fn is_regular(spelling: [u8]) -> Bool {
  has_whole_characters(spelling)
    and not is_continuation_byte(spelling, 0)
    and every at in 0..spelling.size {
      small_at(spelling, at) == spelling[at] and is_plain_at(spelling, at)
    }
}

pub spec fn is_plain_at(spelling: [u8], at: Int) -> Bool {
  match byte_at(spelling, at) {
    ' ' => 0 < at < spelling.size - 1 and spelling[at + 1] != ' '
    '\r' | '\n' => false
    else => space_size(spelling, at) == 0 and not curly_apostrophe_at(spelling, at)
  }
}

// Whether these bytes of a spelling can only be written in one way, but for their case.
pub spec fn is_fixed(spelling: [u8], from: Int, to: Int) -> Bool {
  0 <= from <= to <= spelling.size and every at in from..to { spelling[at] is not ' ' | '\'' }
}

// Whether the text at `start` has the first `count` bytes of a spelling, but for their case.
pub spec fn spells(text: [u8], start: Int, spelling: [u8], count: Int) -> Bool {
  0 <= start
    and start + count <= text.size
    and count <= spelling.size
    and every k in 0..count { small_at(text, start + k) == spelling[k] }
}

pub proof fn start_stands(text: [u8], start: Int, spelling: [u8], count: Int, more: Int) {
  require 0 <= count <= more, end_of_part(text, start, spelling, more) is not none
  claim end_of_part(text, start, spelling, count) is not none
  decreases more - count

  if count < more { start_stands(text, start, spelling, count, more - 1) }
}

// Fixed bytes stand one for one.
pub proof fn fixed_bytes_stand(
  text: [u8],
  start: Int,
  spelling: [u8],
  from: Int,
  to: Int,
  at: Int,
) {
  require stands_at(text, start, spelling), is_fixed(spelling, from, to)
  require end_of_part(text, start, spelling, from) == at
  claim end_of_part(text, start, spelling, to) == at + (to - from)
  claim every k in from..to {
    at + (k - from) < text.size and small_at(text, at + (k - from)) == spelling[k]
  }

  decreases to - from

  if from < to {
    fixed_bytes_stand(text, start, spelling, from, to - 1, at)
    start_stands(text, start, spelling, to, spelling.size)
  }
}

// The text at `at` tells what byte `index` of a spelling is, and whether a letter starts there.
pub proof fn next_byte(text: [u8], start: Int, spelling: [u8], index: Int, at: Int) {
  require is_regular(spelling), stands_at(text, start, spelling), 0 <= index < spelling.size
  require end_of_part(text, start, spelling, index) == at
  claim end_of_part(text, start, spelling, index + 1) is not none, 0 <= at < text.size
  claim spelling[index]
    == if end_of_gap(text, at) > at {
      ' '
    } else if curly_apostrophe_at(text, at) {
      '\''
    } else {
      small_at(text, at)
    }

  claim letter_at(spelling, index) == letter_at(text, at)

  start_stands(text, start, spelling, index + 1, spelling.size)
  width = if spelling[index] >= 0xe0 { 3 } else if spelling[index] >= 0xc0 { 2 } else { 0 }
  fixed_bytes_stand(text, start, spelling, index, index + width, at)
}

// Of two phrases that stand at one place, one starts with the other.
pub proof fn start_alike(text: [u8], start: Int, one: [u8], other: [u8], count: Int) {
  require is_regular(one), stands_at(text, start, one), 0 <= count <= one.size
  require is_regular(other), stands_at(text, start, other), count <= other.size
  claim every k in 0..count { one[k] == other[k] }
  claim end_of_part(text, start, one, count) == end_of_part(text, start, other, count)
  decreases count

  if count > 0 {
    start_alike(text, start, one, other, count - 1)
    at = end_of_part(text, start, one, count - 1) else 0
    next_byte(text, start, one, count - 1, at)
    next_byte(text, start, other, count - 1, at)
  }
}

// A phrase's first word is the text's word there.
pub proof fn first_word_stands(text: [u8], start: Int, spelling: [u8]) {
  require is_regular(spelling), spelling.size > 0, stands_at(text, start, spelling)

  spec size = end_of_word(spelling, 0)
  claim end_of_word(text, start) == start + size, spells(text, start, spelling, size)
  claim end_of_part(text, start, spelling, size) == start + size

  word_goes_on(text, start, spelling, 0)
  fixed_bytes_stand(text, start, spelling, 0, size, start)
}

proof fn word_goes_on(text: [u8], start: Int, spelling: [u8], index: Int) {
  require is_regular(spelling), spelling.size > 0, stands_at(text, start, spelling)
  require is_fixed(spelling, 0, index), index == 0 or letter_before(spelling, index)
  claim end_of_word(text, start + index) == start + end_of_word(spelling, index)
  claim is_fixed(spelling, 0, end_of_word(spelling, index))
  decreases spelling.size - index

  fixed_bytes_stand(text, start, spelling, 0, index, start)
  if index < spelling.size {
    next_byte(text, start, spelling, index, start + index)
    if letter_at(spelling, index) {
      word_goes_on(text, start, spelling, index + if spelling[index] < 0x80 { 1 } else { 2 })
    }
  }
}

// A text that spells out a phrase has no wider gap inside it.
pub proof fn spelled_part_stands(text: [u8], start: Int, spelling: [u8], count: Int) {
  require is_regular(spelling),
    spells(text, start, spelling, spelling.size),
    0 <= count <= spelling.size
  claim end_of_part(text, start, spelling, count) == start + count
  decreases count

  if count > 0 { spelled_part_stands(text, start, spelling, count - 1) }
}
