// Reads the usual token from one block of text: a number, a mark, or a word that doesn't go on into
// a longer phrase. Masks find where it ends, and where the spaces after it do.
part proofs/glance

import masks
import ./labels { Rank }
import ./phrases { Pattern, Phrase, block_size }
import ./reading {
  Seen, byte_at, end_of_gap, end_of_word, has_whole_characters, is_block_at, letter_at, load_shows,
  stands_at, token_of,
}
import ./search { end_of_spaces, space_size }
import ./wording { Role, Wording }

// `next` is past some or all of the spaces that follow.
pub data Glance { role: Role, rank: Rank = 0, size: u8, next: u8 }

pub type Glancer {
  kinds: [Kind; 256],             // by a token's first byte
  slots: List<u32>,               // by the hash of a word, its place in `words`
  words: List<Word> = [Word {}],  // The first stands for all that start no phrase.
}
  claim every byte in 0..256 { @kinds[byte] is :unsure or @kinds[byte] == kind_of(u8(byte)) }
  claim @slots.size == phrases.slot_count, @words.size > 0, @words[0].size == 0

  // No two slots share a word, other than the first.
  claim every slot, place in @slots {
    place < @words.size and every other in 0..slot { place == 0 or @slots[other] != place }
  }

type Kind = word | number | mark(Role) | unsure

// What's known of the phrases that have one first word.
data Word {
  first_word: List<u8> = [],
  followers: u64 = 0,  // has the `follower_bit` of each byte that may come next in a longer phrase

  // The phrase that's just that word, if there is one.
  size: u8 = 0,
  role: Role = :ordinary,
  rank: Rank = 0,
  exact: [Pattern; 2] = [Pattern { bytes: 0, ignored: 0 }; 2],
}

spec fn Word.may_go_on_with(self, byte: u8) -> Bool { @followers & follower_bit(byte) != 0 }

spec fn may_start_gap(byte: u8) -> Bool { byte is ' ' | '\t' | '\r' | '\n' | 0xc2 | 0xe2 }

// Whether a word has the phrase that starts with it, or else makes a glance give up there.
spec fn Word.knows(self, phrase: Phrase) -> Bool {
  if @followers == u64.max_value() { return true }
  (spelling, size) = (phrase.spelling, phrase.word_size)
  size < 16
    and size <= spelling.size
    and @first_word == spelling[..size]
    and if size == spelling.size {
      @size == size and @role == phrase.role and @rank == phrase.rank and @exact == phrase.exact
    } else {
      @may_go_on_with(byte_at(spelling, phrases.after_word(spelling, size)))
        and @followers & gap_bits == gap_bits
    }
}

pub spec fn Glancer.knows(self, phrase: Phrase) -> Bool {
  if phrase.word_size == 0 { return @kinds[byte_at(phrase.spelling, 0)] is not :mark(_) }
  phrase.slot < @slots.size and @slots[phrase.slot] != 0 and @word_for(phrase.slot).knows(phrase)
}

spec fn Glancer.word_for(self, slot: Int) -> Word { @words[@slots.get(slot) else 0] }

// Whether it may give a phrase for a word that has this hash.
pub spec fn Glancer.has_word_in(self, slot: Int) -> Bool { @word_for(slot).size > 0 }

pub spec fn is_one_word(phrase: Phrase) -> Bool { 0 < phrase.word_size == phrase.spelling.size }

// Tells apart letters, digits and the usual marks, in either case.
inline fn follower_bit(byte: u8) -> u64 { u64(1) << (((byte & 0x40) >> 1) | (byte & 31)) }

const gap_bits = follower_bit(' ')
  | follower_bit('\t')
  | follower_bit('\r')
  | follower_bit('\n')
  | follower_bit(0xc2)
  | follower_bit(0xe2)

pub fn Glancer.new() -> Glancer {
  claim every slot: Int { not result.has_word_in(slot) }

  var kinds = [Kind.unsure; 256]
  for byte in 0..256 { kinds[byte] = kind_of(u8(byte)) }
  Glancer { kinds, slots: List.filled(phrases.slot_count, u32(0)) }
}

fn kind_of(byte: u8) -> Kind {
  match byte {
    '0'..='9' => :number
    'a'..='z' | 'A'..='Z' | 0xc3 => :word
    ',' => :mark(:comma)
    '(' => :mark(:open_round)
    ')' => :mark(:close_round)
    '-' => :mark(:dash)
    '.' | ';' | ':' => :mark(:stop)
    else => :unsure
  }
}

// The phrase takes the place of any that has its spelling.
pub fn Glancer.put(edit self, phrase: Phrase) {
  claim @knows(phrase)
  claim every other: Phrase {
    if (old self).knows(other) and other.spelling != phrase.spelling { @knows(other) }
  }

  claim every slot: Int {
    if @has_word_in(slot) {
      (old self).has_word_in(slot) or (slot == phrase.slot and is_one_word(phrase))
    }
  }

  spelling = phrase.spelling
  size = Int(phrase.word_size)
  if size == 0 {
    if @kinds[spelling[0]] is :mark(_) { @kinds[spelling[0]] = :unsure }
    return
  }

  if @slots[phrase.slot] == 0 {
    @slots[phrase.slot] = u32(@words.size)
    @words.push(Word { first_word: copy spelling[..size] })
  }

  @words[@slots[phrase.slot]].put(phrase)
}

fn Word.put(edit self, phrase: Phrase) {
  claim @knows(phrase), @size == old @size or is_one_word(phrase) or phrase.spelling.size == 0
  claim every other: Phrase {
    if (old self).knows(other) and other.spelling != phrase.spelling { @knows(other) }
  }

  (spelling, size) = (phrase.spelling, Int(phrase.word_size))
  if @first_word != spelling[..size] or size == 16 {
    @followers = u64.max_value()  // Two words share the slot.
  } else if size == spelling.size {
    (@size, @role, @rank, @exact) = (u8(size), phrase.role, phrase.rank, phrase.exact)
  } else {
    // A space or an apostrophe may be written in another way, which starts as one of the gaps does.
    @followers |= follower_bit(spelling[phrase.sequel_start()]) | gap_bits
  }
}

// Returns none if there may be more to the token than the block shows.
pub simd fn Glancer.token_in(self, block: [u8]) -> Glance? {
  require block.size == block_size
  claim if result is some(glance) { @allows(block, glance) }

  one: u32 = masks.bitmask_x16(k => block[k] == ' ')
  two: u32 = masks.bitmask_x16(k => (block[k] == 0xc2) & (block[k + 1] == 0xa0))
  solid = ~(one | two | (two << 1))

  // A run of clear bits in `solid` is a run of spaces.
  prove every from in 0..17 { are_usual_spaces(block, from, skip_spaces(solid, from)) } by {
    run_is_spaces(block, solid, 16, from, skip_spaces(solid, from))
  }

  match @kinds[block[0]] {
    :word => @word_in(block, solid)
    :number => number_in(block, solid)
    :mark(role) => Glance { role, size: 1, next: u8(skip_spaces(solid, 1)) }
    :unsure => none
  }
}

// `solid` has a bit for each byte that isn't known to be part of a space.
inline fn skip_spaces(solid: u32, from: Size) -> Size {
  require from <= 16
  claim from <= result < block_size, every k in from..result { not has_bit(solid, k) }
  claim result == block_size - 1 or has_bit(solid, result)

  min(from + (solid >> from).trailing_zeros(), block_size - 1)
}

inline fn Glancer.word_in(self, block: [u8], solid: u32) -> Glance? {
  require block.size == block_size
  claim if result is some(glance) {
    0 < glance.size
      and @allows_word(block, glance)
      and glance.next == skip_spaces(solid, glance.size)
  }

  size = phrases.word_size(block)
  if size is 0 | 16 { return none }
  next = skip_spaces(solid, size)
  (head, rest) = (block.load_le64(0), block.load_le64(8))
  word = @words[@slots[phrases.slot_of(head, size)]]
  if word.followers & follower_bit(block[next]) != 0 { return none }
  if (word.size == size) & word.exact[0].matches(head) & word.exact[1].matches(rest) {
    return Glance { role: word.role, rank: word.rank, size: u8(size), next: u8(next) }
  }

  // A word with a small letter is ordinary, unless it's only that or ends as a Latin suffix does,
  // with or without an accent.
  has_small = block[0] >= 'a' or (size > 1 and block[1] >= 'a')
  if size > 1
      and has_small
      and block[size - 2] is not 0x80..=0xbf
      and (size < 3 or (block.load_le16(size - 3) | 0x2020) != ie) {
    return Glance { role: :ordinary, size: u8(size), next: u8(next) }
  }

  none
}

const ie = "ie".bytes.load_le16(0)

inline fn number_in(block: [u8], solid: u32) -> Glance? {
  require block.size == block_size
  proved require block[0].is_digit()
  claim if result is some(glance) {
    glance.size < 15
      and allows_number(block, glance)
      and glance.next == skip_spaces(solid, glance.size)
  }

  digits: u32 = masks.bitmask_x16(k => block[k] -% '0' <= 9)
  size = (~digits).trailing_zeros()
  if size >= 15 { return none }
  next = skip_spaces(solid, size)

  // More digits may make a figure, after a mark or any spaces.
  is_joined = ((digits >> (size + 1)) & 1 != 0) & (block[size] -% ',' <= '/' - ',')
  if is_joined | may_continue_number[block[next]] { return none }
  Glance { role: :number, size: u8(size), next: u8(next) }
}

pub const may_continue_number =
  List.filled_by(256, byte => byte is '0'..='9' | ' ' | '\t' | 0xc2 | 0xe2)
