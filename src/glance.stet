// Reads the usual token from one block of text: a number, a mark, or a word that doesn't go on into
// a longer phrase. Masks find where it ends, and where the spaces after it do.
import masks
import ./labels { Rank }
import ./phrases { Pattern, Phrase, block_size }
import ./wording { Role }

// `next` is past some or all of the spaces that follow.
pub data Glance { role: Role, rank: Rank = 0, size: u8, next: u8 }

pub type Glancer {
  kinds: [Kind; 256],             // by a token's first byte
  slots: List<u32>,               // by the hash of a word, its place in `words`
  words: List<Word> = [Word {}],  // The first stands for all that start no phrase.
}

type Kind = word | number | mark(Role) | unsure

// What's known of the phrases that have one first word.
data Word {
  first_word: List<u8> = [],
  followers: u64 = 0,  // has the `follower_bit` of each byte that may come next in a longer phrase

  // The phrase that's just that word, if there is one.
  size: u8 = 0,
  role: Role = :ordinary,
  rank: Rank = 0,
  exact: [Pattern; 2] = [Pattern { bytes: 0, ignored: 0 }; 2],
}

// Tells apart letters, digits and the usual marks, in either case.
inline fn follower_bit(byte: u8) -> u64 { u64(1) << (((byte & 0x40) >> 1) | (byte & 31)) }

const gap_bits = [u8(' '), '\t', '\r', '\n', 0xc2, 0xe2].map(byte => follower_bit(byte))

pub fn Glancer.new() -> Glancer {
  var kinds = [Kind.unsure; 256]
  for byte in 0..256 {
    kinds[byte] = match u8(byte) {
      '0'..='9' => :number
      'a'..='z' | 'A'..='Z' | 0xc3 => :word
      ',' => :mark(:comma)
      '(' => :mark(:open_round)
      ')' => :mark(:close_round)
      '-' => :mark(:dash)
      '.' | ';' | ':' => :mark(:stop)
      else => :unsure
    }
  }

  Glancer { kinds, slots: List.filled(phrases.slot_count, u32(0)) }
}

pub fn Glancer.put(edit self, phrase: Phrase) {
  spelling = phrase.spelling
  size = Int(phrase.word_size)
  if size == 0 {
    if @kinds[spelling[0]] is :mark(_) { @kinds[spelling[0]] = :unsure }
    return
  }

  if @slots[phrase.slot] == 0 {
    @slots[phrase.slot] = u32(@words.size)
    @words.push(Word { first_word: copy spelling[..size] })
  }

  edit word = @words[@slots[phrase.slot]]
  if word.first_word != spelling[..size] or size == 16 {
    word.followers = u64.max_value()  // Two words share the slot.
  } else if size == spelling.size {
    (word.size, word.role, word.rank, word.exact) =
      (u8(size), phrase.role, phrase.rank, phrase.exact)
  } else {
    // A space or an apostrophe may be written in another way, which starts as one of the gaps does.
    word.followers |= follower_bit(spelling[phrase.sequel_start()])
    for bit in gap_bits { word.followers |= bit }
  }
}

// Returns none if there may be more to the token than the block shows.
pub simd fn Glancer.token_in(self, block: [u8]) -> Glance? {
  require block.size == block_size

  one: u32 = masks.bitmask_x16(k => block[k] == ' ')
  two: u32 = masks.bitmask_x16(k => (block[k] == 0xc2) & (block[k + 1] == 0xa0))
  solid = ~(one | two | (two << 1))
  match @kinds[block[0]] {
    :word => @word_in(block, solid)
    :number => number_in(block, solid)
    :mark(role) => Glance { role, size: 1, next: u8(skip_spaces(solid, 1)) }
    :unsure => none
  }
}

// `solid` has a bit for each byte that isn't known to be part of a space.
inline fn skip_spaces(solid: u32, from: Size) -> Size {
  require from <= 16

  min(from + (solid >> from).trailing_zeros(), block_size - 1)
}

inline fn Glancer.word_in(self, block: [u8], solid: u32) -> Glance? {
  require block.size == block_size

  size = phrases.word_size(block)
  if size is 0 | 16 { return none }
  next = skip_spaces(solid, size)
  (head, rest) = (block.load_le64(0), block.load_le64(8))
  word = @words[@slots[phrases.slot_of(head, size)]]
  if word.followers & follower_bit(block[next]) != 0 { return none }
  if (word.size == size) & word.exact[0].matches(head) & word.exact[1].matches(rest) {
    return Glance { role: word.role, rank: word.rank, size: u8(size), next: u8(next) }
  }

  // A word with a small letter is ordinary, unless it's only that or ends as a Latin suffix does.
  has_small = block[0] >= 'a' or (size > 1 and block[1] >= 'a')
  if size > 1 and has_small and (size < 4 or (block.load_le16(size - 3) | 0x2020) != ie) {
    return Glance { role: :ordinary, size: u8(size), next: u8(next) }
  }

  none
}

const ie = "ie".bytes.load_le16(0)

inline fn number_in(block: [u8], solid: u32) -> Glance? {
  require block.size == block_size

  digits: u32 = masks.bitmask_x16(k => block[k] -% '0' <= 9)
  size = (~digits).trailing_zeros()
  if size >= 15 { return none }
  next = skip_spaces(solid, size)

  // More digits may make a figure, after a mark or any spaces.
  is_joined = ((digits >> (size + 1)) & 1 != 0) & (block[size] -% ',' <= '/' - ',')
  if is_joined | may_continue_number[block[next]] { return none }
  Glance { role: :number, size: u8(size), next: u8(next) }
}

pub const may_continue_number =
  List.filled_by(256, byte => byte is '0'..='9' | ' ' | '\t' | 0xc2 | 0xe2)
