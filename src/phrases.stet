// A phrase of the wording, with the masks that compare it with a text eight bytes at a time.
part proofs/phrases

import masks
import ./labels { Rank }
import ./reading {
  byte_at, end_of_gap, end_of_part, end_of_word, has_whole_characters, is_block_at, lane, letter_at,
  shows, small_at, stands_at,
}
import ./search { case_bit }
import ./spellings {
  first_word_stands, fixed_bytes_stand, is_fixed, is_plain_at, is_regular, next_byte, spells,
}
import ./wording { Role }

pub type Phrase {
  pub readonly spelling: List<u8>,  // in small letters, with plain spaces and straight apostrophes
  pub readonly role: Role,
  pub readonly rank: Rank,

  // Whether it may match where `is_spelled_out` is false, as it does with another kind of space.
  pub readonly has_other_forms: Bool,

  pub readonly word_size: u8,  // of its first word, or 16 if that may be longer
  pub readonly slot: u16,      // the hash of that word
  first_bytes: ProofOnly<u64>,

  head: Pattern,  // what any match starts with
  sequel: Pattern,  // what follows any match's first word, and the spaces after that
  pub readonly exact: [Pattern; 2],  // the first 16 bytes of the spelling
}
  claim is_regular(@spelling), @word_size == min(end_of_word(@spelling, 0), 16)
  claim shows(@first_bytes, @spelling, 0), @slot == slot_of(@first_bytes, @word_size)
  claim @has_other_forms or (is_fixed(@spelling, 0, @spelling.size) and @spelling.size <= 16)
  claim @head.admits(@spelling, 0), @sequel.admits(@spelling, after_word(@spelling, @word_size))
  claim @exact[0].is_exactly(@spelling, 0), @exact[1].is_exactly(@spelling, 8)

// Where the spelling goes on after its first word, and after any space.
pub inline fn Phrase.sequel_start(self) -> Size {
  claim result == after_word(@spelling, @word_size)

  skip_space(@spelling, @word_size)
}

inline fn skip_space(spelling: [u8], at: Size) -> Size { at + Int(spelling.get(at) == ' ') }

pub spec fn after_word(spelling: [u8], size: Int) -> Int {
  if byte_at(spelling, size) == ' ' { size + 1 } else { size }
}

// Eight bytes match if they equal `bytes` once the bits of `ignored` are set.
pub data Pattern { bytes: u64, ignored: u64 }

pub inline fn Pattern.matches(self, bytes: u64) -> Bool {
  claim result == @accepts(bytes)

  (bytes | @ignored) == @bytes
}

pub spec fn Pattern.accepts(self, bytes: u64) -> Bool {
  every k in 0..8 { lane(bytes, k) | lane(@ignored, k) == lane(@bytes, k) }
}

const case_bits = u64(case_bit) * 0x0101_0101_0101_0101

fn pattern_of(part: [u8], loose_bits: u64) -> Pattern {
  claim every k in 0..8 {
    lane(result.ignored, k) == (if k < part.size { lane(loose_bits, k) } else { 0xff })
      and lane(result.bytes, k) == byte_at(part, k) | lane(result.ignored, k)
  }

  ignored = if part.size >= 8 {
    loose_bits
  } else {
    loose_bits | (u64.max_value() <<% (8 * part.size))
  }

  Pattern { bytes: part.load_le64_padded() | ignored, ignored }
}

// The bytes before the first space or apostrophe, which may be written in several ways.
fn fixed_part(spelling: [u8]) -> [u8] {
  spelling[..(spelling.find_where(byte => byte is ' ' | '\'') else spelling.size)]
}

// Lets through any way of writing a spelling from `from` on.
fn loose_pattern(spelling: [u8], from: Size) -> Pattern {
  claim result.admits(spelling, from)

  pattern_of(fixed_part(spelling[from..]), case_bits)
}

fn exact_pattern(spelling: [u8], from: Size) -> Pattern {
  claim result.is_exactly(spelling, from)

  part = spelling[min(from, spelling.size)..]
  ignored =
    List.filled_by(part.size, k => if has_capital(spelling, from + k) { case_bit } else { 0 })
  pattern_of(part, ignored.load_le64_padded())
}

// The text has to be trimmed, with one plain space for each gap.
pub fn Phrase.new(text: Str, role: Role, rank: Rank = 0) -> Phrase {
  claim result.role == role, result.rank == rank

  spelling = spelling_of(text)
  size = first_word_size(spelling)
  first_bytes = head_at(spelling, 0)
  Phrase {
    role,
    rank,
    has_other_forms: fixed_part(spelling).size < spelling.size or spelling.size > 16,
    word_size: u8(size),
    slot: u16(slot_of(first_bytes, size)),
    first_bytes: proof_only(first_bytes),
    head: loose_pattern(spelling, 0),
    sequel: loose_pattern(spelling, skip_space(spelling, size)),
    exact: [exact_pattern(spelling, 0), exact_pattern(spelling, 8)],
    spelling,
  }
}

fn spelling_of(text: Str) -> List<u8> {
  claim is_regular(result)

  straight = text.replace("’", "'")
  spelling = List.filled_by(straight.size, at => small_byte(straight, at))
  proof reading.utf8_has_whole_characters(straight, 0)
  for at in 0..spelling.size {
    if not is_plain(spelling, at) { panic("a phrase's spaces were made plain") }
  }

  spelling
}

fn is_plain(spelling: [u8], at: Size) -> Bool {
  require at < spelling.size
  claim result == is_plain_at(spelling, at)

  match spelling[at..] {
    [' ', next, ..] => at > 0 and next != ' '
    [' ' | '\t' | '\r' | '\n', ..]
      | [0xc2, 0xa0, ..]
      | [0xe2, 0x80, 0x87 | 0x89 | 0x99 | 0xaf, ..] => false
    else => true
  }
}

fn has_capital(spelling: [u8], at: Size) -> Bool {
  spelling[at] is 'a'..='z' or (spelling[at] is 0xa0..=0xbe and at > 0 and spelling[at - 1] == 0xc3)
}

// Returns the byte at `at` as it would be in small letters, for ASCII and for À to Þ.
pub inline fn small_byte(text: [u8], at: Size) -> u8 {
  require at < text.size
  claim result == small_at(text, at)

  byte = text[at]
  is_capital = byte is 'A'..='Z' or (byte is 0x80..=0x9e and at > 0 and text[at - 1] == 0xc3)
  if is_capital { byte | case_bit } else { byte }
}

// Returns the eight bytes from `start`.
pub fn head_at(text: [u8], start: Size) -> u64 {
  claim shows(result, text, start)

  text[start..].load_le64_padded()
}

pub fn Phrase.is_word(self, spelling: [u8], role: Role) -> Bool {
  @spelling == spelling and @role == role and @rank == 0
}

// Rules out nearly all the phrases that don't stand at a place, by one comparison.
pub inline fn Phrase.may_match(self, head: u64) -> Bool { @head.matches(head) }

// Does the same among the phrases that share a first word, given the head of the next token.
pub inline fn Phrase.may_go_on(self, next_head: u64) -> Bool { @sequel.matches(next_head) }

// Whether a block starts with the spelling itself, in either case.
pub inline fn Phrase.is_spelled_out(self, block: [u8]) -> Bool {
  require block.size == block_size

  @exact[0].matches(block.load_le64(0))
    & @exact[1].matches(block.load_le64(8))
    & (@spelling.size <= 16)
}

// The masks read this many bytes from the start of a token.
pub const block_size = 18

// Returns the size of the word that a block starts with, or 16 if it may be longer. The letters are
// those of `Lexer.is_letter_at`.
pub inline fn word_size(block: [u8]) -> Size {
  require block.size == block_size
  claim is_word_size(block, result)

  ascii: u64 = masks.bitmask_x16(k => (block[k] | case_bit) -% 'a' < 26)
  accented: u64 = masks.bitmask_x16(k => {
    ((block[k] == 0xc3) & ((block[k + 1] | case_bit) != 0xb7))
      | ((block[k] | 1) == 0xc5)
      | (block[k] == 0xcc)
  })

  letters = ascii | accented | (accented << 1)
  min(masks.first_set_bit(~letters), 16)
}

pub spec fn is_word_size(block: [u8], size: Int) -> Bool {
  block.size == block_size
    and 0 <= size <= 16
    and (every k in 0..size { is_in_letter(block, k) })
    and (size == 16 or not is_in_letter(block, size))
}

pub spec fn is_in_letter(block: [u8], k: Int) -> Bool {
  letter_at(block, k) or (byte_at(block, k - 1) >= 0x80 and letter_at(block, k - 1))
}

fn first_word_size(spelling: [u8]) -> Size {
  proved require has_whole_characters(spelling)
  claim result == min(end_of_word(spelling, 0), 16)

  padded = concat([spelling, [u8(0); block_size]])
  size = word_size(padded[..block_size])
  proof word_in_block(spelling, 0, padded[..block_size], size, 0)
  prove not is_in_letter(padded[..block_size], spelling.size)
  size
}

pub const slot_count = 4096

// Hashes a token's first word in any case, or its first byte if that isn't a letter.
pub inline fn slot_of(head: u64, size: Size) -> Size {
  Size((key_of(head, size) *% 0x9e37_79b9_7f4a_7c15) >> 52)
}

inline fn key_of(head: u64, size: Size) -> u64 {
  ((head | case_bits) <<% (64 - 8 * size.clamp(1, 8))) +% u64(size)
}

// A filter on the first three bytes of many spellings. It keeps five bits of each, which leaves out
// the case.
pub type Prefixes { thirds: [u32; 1024] }  // by the first two bytes, with a bit for each third

pub fn Prefixes.new(spellings: [Text] = []) -> Prefixes {
  var prefixes = Prefixes { thirds: [0; 1024] }
  for spelling in spellings { prefixes.add(spelling) }
  prefixes
}

pub fn Prefixes.add(edit self, spelling: [u8]) {
  fixed = fixed_part(spelling).first_items(3).map(byte => Int(byte & 31))
  thirds = if fixed is [_, _, third] { u32(1) << third } else { u32.max_value() }
  (from, count) = match fixed {
    [] => (0, 1024)
    [first] => (first * 32, 32)
    [first, second, ..] => (first * 32 + second, 1)
  }

  for at in from..from + count { @thirds[at] |= thirds }
}

// False only if none of the spellings stands at the place that has this head.
pub inline fn Prefixes.may_match(self, head: u64) -> Bool {
  (@thirds[Int(((head & 31) << 5) | ((head >> 8) & 31))] >> Int((head >> 16) & 31)) & 1 != 0
}

// Whether a spelling starts with three bytes that have no other forms, and pass the filter.
pub spec fn Prefixes.lets_through(self, spelling: [u8]) -> Bool {
  [a, b, c, ..] = spelling else return false
  [a, b, c].all(byte => byte is not ' ' | '\'')
    and @may_match(u64(a) | (u64(b) << 8) | (u64(c) << 16))
}
