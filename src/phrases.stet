// A phrase of the wording, with the masks that compare it with a text eight bytes at a time.
import masks
import ./labels { Rank }
import ./search { case_bit }
import ./wording { Role }

pub type Phrase {
  pub readonly spelling: List<u8>,  // in small letters, with plain spaces and straight apostrophes
  pub readonly role: Role,
  pub readonly rank: Rank,

  // Whether it may match where `is_spelled_out` is false, as it does with another kind of space.
  pub readonly has_other_forms: Bool,

  head: Pattern,  // what any match starts with
  sequel: Pattern,  // what follows any match's first word, and the spaces after that
  pub readonly exact: [Pattern; 2],  // the first 16 bytes of the spelling
}

// Eight bytes match if they equal `bytes` once the bits of `ignored` are set.
pub data Pattern { bytes: u64, ignored: u64 }

pub inline fn Pattern.matches(self, bytes: u64) -> Bool { (bytes | @ignored) == @bytes }

const case_bits = u64(case_bit) * 0x0101_0101_0101_0101

fn pattern_of(part: [u8], loose_bits: u64) -> Pattern {
  ignored = if part.size >= 8 {
    loose_bits
  } else {
    loose_bits | (u64.max_value() <<% (8 * part.size))
  }

  Pattern { bytes: part.load_le64_padded() | ignored, ignored }
}

// The bytes before the first space or apostrophe, which may be written in several ways.
fn fixed_part(spelling: [u8]) -> [u8] {
  spelling[..(spelling.find_where(byte => byte is ' ' | '\'') else spelling.size)]
}

pub fn Phrase.new(text: Str, role: Role, rank: Rank = 0) -> Phrase {
  straight = text.replace("’", "'")
  spelling = List.filled_by(straight.size, at => small_byte(straight, at))
  ignored =
    List.filled_by(spelling.size, at => if has_capital(spelling, at) { case_bit } else { 0 })
  middle = min(spelling.size, 8)
  Phrase {
    role,
    rank,
    has_other_forms: fixed_part(spelling).size < spelling.size or spelling.size > 16,
    head: pattern_of(fixed_part(spelling), case_bits),
    sequel: pattern_of(fixed_part(spelling[first_word_size(spelling)..].trim_start()), case_bits),
    exact: [
      pattern_of(spelling, ignored.load_le64_padded()),
      pattern_of(spelling[middle..], ignored[middle..].load_le64_padded()),
    ],
    spelling,
  }
}

fn has_capital(spelling: [u8], at: Size) -> Bool {
  spelling[at] is 'a'..='z' or (spelling[at] is 0xa0..=0xbe and at > 0 and spelling[at - 1] == 0xc3)
}

// Returns the byte at `at` as it would be in small letters, for ASCII and for À to Þ.
pub inline fn small_byte(text: [u8], at: Size) -> u8 {
  require at < text.size

  byte = text[at]
  is_capital = byte is 'A'..='Z' or (byte is 0x80..=0x9e and at > 0 and text[at - 1] == 0xc3)
  if is_capital { byte | case_bit } else { byte }
}

// Returns the eight bytes from `start`.
pub fn head_at(text: [u8], start: Size) -> u64 { text[start..].load_le64_padded() }

// Rules out nearly all the phrases that don't stand at a place, by one comparison.
pub inline fn Phrase.may_match(self, head: u64) -> Bool { @head.matches(head) }

// Does the same among the phrases that share a first word, given the head of the next token.
pub inline fn Phrase.may_go_on(self, next_head: u64) -> Bool { @sequel.matches(next_head) }

// Whether a block starts with the spelling itself, in either case.
pub inline fn Phrase.is_spelled_out(self, block: [u8]) -> Bool {
  require block.size == block_size

  @exact[0].matches(block.load_le64(0))
    & @exact[1].matches(block.load_le64(8))
    & (@spelling.size <= 16)
}

// The masks read this many bytes from the start of a token.
pub const block_size = 18

// Returns the size of the word that a block starts with, or 16 if it may be longer. The letters are
// those of `Lexer.is_letter_at`.
pub inline fn word_size(block: [u8]) -> Size {
  require block.size == block_size

  ascii: u64 = masks.bitmask_x16(k => (block[k] | case_bit) -% 'a' < 26)
  accented: u64 = masks.bitmask_x16(k => {
    ((block[k] == 0xc3) & ((block[k + 1] | case_bit) != 0xb7))
      | ((block[k] | 1) == 0xc5)
      | (block[k] == 0xcc)
  })

  min(masks.first_set_bit(~(ascii | accented | (accented << 1))), 16)
}

pub fn first_word_size(spelling: [u8]) -> Size {
  word_size(concat([spelling, [u8(0); block_size]])[..block_size])
}

pub const slot_count = 4096

// Hashes a token's first word in any case, or its first byte if that isn't a letter.
pub inline fn slot_of(head: u64, size: Size) -> Size {
  key = ((head | case_bits) <<% (64 - 8 * size.clamp(1, 8))) +% u64(size)
  Size((key *% 0x9e37_79b9_7f4a_7c15) >> 52)
}

pub fn Phrase.slot(self) -> Size { slot_of(head_at(@spelling, 0), first_word_size(@spelling)) }

// A filter on the first three bytes of many spellings. It keeps five bits of each, which leaves out
// the case.
pub type Prefixes { thirds: [u32; 1024] }  // by the first two bytes, with a bit for each third

pub fn Prefixes.new(spellings: [Text] = []) -> Prefixes {
  var prefixes = Prefixes { thirds: [0; 1024] }
  for spelling in spellings { prefixes.add(spelling) }
  prefixes
}

pub fn Prefixes.add(edit self, spelling: [u8]) {
  fixed = fixed_part(spelling).first_items(3).map(byte => Int(byte & 31))
  thirds = if fixed is [_, _, third] { u32(1) << third } else { u32.max_value() }
  (from, count) = match fixed {
    [] => (0, 1024)
    [first] => (first * 32, 32)
    [first, second, ..] => (first * 32 + second, 1)
  }

  for at in from..from + count { @thirds[at] |= thirds }
}

// False only if none of the spellings stands at the place that has this head.
pub inline fn Prefixes.may_match(self, head: u64) -> Bool {
  (@thirds[Int(((head & 31) << 5) | ((head >> 8) & 31))] >> Int((head >> 16) & 31)) & 1 != 0
}
