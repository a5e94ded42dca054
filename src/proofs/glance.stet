// Why a glance gives the token that a plain reading does.
part of glance

import ../spellings
import ../lexer

// What the masks have found in a block, if they give this glance.
pub spec fn Glancer.allows(self, block: [u8], glance: Glance) -> Bool {
  block.size == block_size
    and 0 < glance.size <= glance.next < block_size
    and are_usual_spaces(block, glance.size, glance.next)
    and match @kinds[block[0]] {
      :word => @allows_word(block, glance)
      :number => allows_number(block, glance)
      :mark(role) => glance.role == role and glance.rank == 0 and glance.size == 1
      :unsure => false
    }
}

spec fn Glancer.allows_word(self, block: [u8], glance: Glance) -> Bool {
  if block.size != block_size or glance.size >= 16 or glance.next >= block_size { return false }
  (size, head, rest) = (Int(glance.size), block.load_le64(0), block.load_le64(8))
  word = @word_for(phrases.slot_of(head, size))
  phrases.is_word_size(block, size)
    and not word.may_go_on_with(block[glance.next])
    and if word.size == size and word.exact[0].accepts(head) and word.exact[1].accepts(rest) {
      glance.role == word.role and glance.rank == word.rank
    } else {
      glance.role is :ordinary
        and glance.rank == 0
        and size > 1
        and (block[0] >= 'a' or block[1] >= 'a')
        and block[size - 2] is not 0x80..=0xbf
        and (size < 3 or block[size - 3] is not 'i' | 'I' or block[size - 2] is not 'e' | 'E')
    }
}

spec fn allows_number(block: [u8], glance: Glance) -> Bool {
  glance.role is :number and glance.rank == 0 and is_lone_number(block, glance.size, glance.next)
}

// Whether a block starts with `size` digits that aren't part of a figure. Its spaces end at `next`.
pub spec fn is_lone_number(block: [u8], size: Int, next: Int) -> Bool {
  0 < size <= next < block.size
    and size + 1 < block.size
    and (every k in 0..size { block[k] is '0'..='9' })
    and block[size] is not '0'..='9'
    and not (block[size] is ','..='/' and block[size + 1] is '0'..='9')
    and block[next] is not '0'..='9' | ' ' | '\t' | 0xc2 | 0xe2
}

pub proof fn lone_number_is_token(
  text: [u8],
  words: Wording,
  start: Int,
  block: [u8],
  size: Int,
  next: Int,
) {
  require is_block_at(block, text, start), start + next <= text.size
  require is_lone_number(block, size, next), are_usual_spaces(block, size, next)
  claim token_of(text, words, start) == Seen { role: :number, start, end: start + size }
  claim end_of_spaces(text, start + size) == start + next

  usual_spaces_are_spaces(text, start, block, size, next)
}

pub spec fn no_break_space_at(block: [u8], k: Int) -> Bool {
  byte_at(block, k) == 0xc2 and byte_at(block, k + 1) == 0xa0
}

// Whether these bytes are of plain and no-break spaces, and don't end inside one.
pub spec fn are_usual_spaces(block: [u8], from: Int, to: Int) -> Bool {
  0 <= from <= to <= block.size
    and (from == to or not no_break_space_at(block, to - 1))
    and every k in from..to {
      block[k] == ' ' or no_break_space_at(block, k) or no_break_space_at(block, k - 1)
    }
}

// Whether byte k isn't part of a usual space that starts in the first `width` bytes.
pub spec fn is_solid(block: [u8], k: Int, width: Int) -> Bool {
  not ((k < width and (byte_at(block, k) == ' ' or no_break_space_at(block, k)))
    or (k <= width and no_break_space_at(block, k - 1)))
}

pub proof fn run_is_spaces(block: [u8], solid: u64, width: Int, from: Int, to: Int) {
  require 0 <= from <= to <= width + 1 < block.size,
    every k in 0..width + 2 { has_bit(solid, k) == is_solid(block, k, width) }
  require (every k in from..to { not has_bit(solid, k) }), to == width + 1 or has_bit(solid, to)
  claim are_usual_spaces(block, from, to)
}

pub proof fn usual_spaces_are_spaces(text: [u8], start: Int, block: [u8], from: Int, to: Int) {
  require is_block_at(block, text, start), start + to <= text.size
  require are_usual_spaces(block, from, to), byte_at(block, from - 1) != 0xc2
  claim end_of_spaces(text, start + from) == end_of_spaces(text, start + to)
  decreases to - from

  if from < to {
    width = if block[from] == ' ' { 1 } else { 2 }
    usual_spaces_are_spaces(text, start, block, from + width, to)
  }
}

pub proof fn glance_is_token(text: [u8], words: Wording, start: Int, block: [u8], glance: Glance) {
  require has_whole_characters(text),
    is_block_at(block, text, start),
    start + glance.next <= text.size
  require words.glancer.allows(block, glance)
  claim token_of(text, words, start) == glance.seen_at(start), end_of_gap(text, start) == start
  claim end_of_spaces(text, start + glance.size) == end_of_spaces(text, start + glance.next)

  prove block[0] == text[start], space_size(text, start) == 0

  match words.glancer.kinds[block[0]] {
    :word => word_is_token(text, words, start, block, glance)
    :number => lone_number_is_token(text, words, start, block, glance.size, glance.next)
    else => {
      usual_spaces_are_spaces(text, start, block, 1, glance.next)
      prove every phrase in words.bucket_for(text[start]) { false } by {
        prove words.glancer.knows(phrase), phrase.word_size == 0
      }
    }
  }
}

pub spec fn Glance.seen_at(self, start: Int) -> Seen {
  Seen { role: @role, start, end: start + @size, rank: @rank }
}

proof fn word_is_token(text: [u8], words: Wording, start: Int, block: [u8], glance: Glance) {
  require has_whole_characters(text),
    is_block_at(block, text, start),
    start + glance.next <= text.size
  require words.glancer.allows_word(block, glance), 0 < glance.size <= glance.next
  require are_usual_spaces(block, glance.size, glance.next)
  claim token_of(text, words, start) == glance.seen_at(start)
  claim end_of_spaces(text, start + glance.size) == end_of_spaces(text, start + glance.next)

  (size, head, rest) = (Int(glance.size), block.load_le64(0), block.load_le64(8))
  slot = phrases.slot_of(head, size)
  word = words.glancer.word_for(slot)
  load_shows(block, text, start, 0)
  load_shows(block, text, start, 8)
  phrases.word_in_block(text, start, block, size, 0)
  prove end_of_word(text, start) == start + size, letter_at(text, start)
  prove phrases.is_in_letter(block, size - 1), block[size - 1] == text[start + size - 1]
  if size > 1 { prove block[size - 2] == text[start + size - 2] }
  usual_spaces_are_spaces(text, start, block, size, glance.next)

  // Any phrase that stands here is just this word.
  is_exact = word.size == size and word.exact[0].accepts(head) and word.exact[1].accepts(rest)
  prove every phrase in words.bucket_for(text[start]) {
    if stands_at(text, start, phrase.spelling) {
      phrase.spelling.size == size
        and is_exact
        and word.role == phrase.role
        and word.rank == phrase.rank
    }
  } by {
    spellings.first_word_stands(text, start, phrase.spelling)
    phrases.slot_matches(phrase, text, start, head)
    prove words.glancer.knows(phrase), word.knows(phrase)
    if size < phrase.spelling.size {
      longer_phrase_is_noted(phrase, word, text, start, block, glance.next)
    }

    phrases.exact_matches(phrase, text, start, head, rest)
  }

  if is_exact {
    prove words.glancer.has_word_in(slot)
    if words.listed_in(slot).first_where(one => is_one_word(one)) is some(phrase) {
      prove words.glancer.knows(phrase), word.knows(phrase), phrase.spelling.size == size
      phrases.exact_matches(phrase, text, start, head, rest)
      spellings.spelled_part_stands(text, start, phrase.spelling, size)
      prove stands_at(text, start, phrase.spelling)
      phrases.slot_tells_first_byte(phrase, text, start, head)
      lexer.longest_wins(phrase, text, words, start)
    }
  } else {
    prove block[0] == text[start], block[1] == text[start + 1]
    if size >= 3 { prove block[size - 3] == text[start + size - 3] }
    prove reading.word_of(text, start, start + size) == glance.seen_at(start)
  }
}

proof fn longer_phrase_is_noted(
  phrase: Phrase,
  word: Word,
  text: [u8],
  start: Int,
  block: [u8],
  next: Int,
) {
  require stands_at(text, start, phrase.spelling),
    word.knows(phrase),
    is_block_at(block, text, start)
  require phrase.word_size < 16, phrase.word_size < phrase.spelling.size, 0 <= next < block.size
  require end_of_spaces(text, start + phrase.word_size) == end_of_spaces(text, start + next)
  claim word.may_go_on_with(block[next])

  phrases.sequel_stands(phrase, text, start)
  at = end_of_gap(text, start + phrase.word_size)
  spellings.next_byte(text, start, phrase.spelling, phrase.sequel_start(), at)
  prove block[next] == text[start + next]
  if not may_start_gap(block[next]) {
    prove follower_bit(reading.small_at(text, at)) == follower_bit(text[at])
  }
}
