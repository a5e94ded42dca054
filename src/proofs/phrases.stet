// Why a phrase's masks accept every place where it stands.
part of phrases

// The pattern lets through whatever bytes `from..` of a spelling may be written as.
spec fn Pattern.admits(self, spelling: [u8], from: Int) -> Bool {
  every k in 0..8 {
    (lane(@ignored, k) == 0xff and lane(@bytes, k) == 0xff)
      or (is_fixed(spelling, from, from + k + 1)
        and lane(@ignored, k) == case_bit
        and lane(@bytes, k) == spelling[from + k] | case_bit)
  }
}

// The pattern lets through just bytes `from..` of a spelling, in either case.
spec fn Pattern.is_exactly(self, spelling: [u8], from: Int) -> Bool {
  every k in 0..8 {
    ignored = if from + k >= spelling.size { 0xff } else { case_bit_at(spelling, from + k) }
    lane(@ignored, k) == ignored and lane(@bytes, k) == byte_at(spelling, from + k) | ignored
  }
}

// The bit that tells a small letter from its capital, if the byte has one.
spec fn case_bit_at(spelling: [u8], at: Int) -> u8 {
  byte = byte_at(spelling, at)
  if byte is 'a'..='z' or (byte is 0xa0..=0xbe and byte_at(spelling, at - 1) == 0xc3) {
    case_bit
  } else {
    0
  }
}

proof fn small_keeps_other_bits(text: [u8], at: Int) {
  claim small_at(text, at) | case_bit == byte_at(text, at) | case_bit
}

// `at` is where the spelling's bytes from `from` on stand.
proof fn admitted(
  pattern: Pattern,
  text: [u8],
  start: Int,
  spelling: [u8],
  from: Int,
  at: Int,
  head: u64,
) {
  require pattern.admits(spelling, from), stands_at(text, start, spelling), shows(head, text, at)
  require end_of_part(text, start, spelling, from) == at, 0 <= at
  claim pattern.accepts(head)

  prove every k in 0..8 {
    lane(head, k) | lane(pattern.ignored, k) == lane(pattern.bytes, k)
  } by {
    if is_fixed(spelling, from, from + k + 1) {
      fixed_bytes_stand(text, start, spelling, from, from + k + 1, at)
      small_keeps_other_bits(text, at + k)
    }
  }
}

pub proof fn head_matches(phrase: Phrase, text: [u8], start: Int, head: u64) {
  require stands_at(text, start, phrase.spelling), shows(head, text, start)
  claim phrase.may_match(head)

  admitted(phrase.head, text, start, phrase.spelling, 0, start, head)
}

// What follows a phrase's first word stands after the gap that follows the text's word.
pub proof fn sequel_stands(phrase: Phrase, text: [u8], start: Int) {
  require stands_at(text, start, phrase.spelling),
    phrase.word_size < 16,
    phrase.word_size < phrase.spelling.size
  claim phrase.sequel_start() < phrase.spelling.size
  claim end_of_part(text, start, phrase.spelling, phrase.sequel_start())
    == end_of_gap(text, start + phrase.word_size)

  first_word_stands(text, start, phrase.spelling)
  next_byte(text, start, phrase.spelling, phrase.word_size, start + phrase.word_size)
}

pub proof fn sequel_matches(phrase: Phrase, text: [u8], start: Int, head: u64) {
  require stands_at(text, start, phrase.spelling), phrase.word_size < 16
  require shows(head, text, end_of_gap(text, start + phrase.word_size))
  claim phrase.may_go_on(head)

  if phrase.word_size < phrase.spelling.size {
    sequel_stands(phrase, text, start)
    at = end_of_gap(text, start + phrase.word_size)
    admitted(phrase.sequel, text, start, phrase.spelling, phrase.sequel_start(), at, head)
  }
}

// The exact patterns accept a block just if the text spells the phrase out.
pub proof fn exact_matches(phrase: Phrase, text: [u8], start: Int, head: u64, rest: u64) {
  require 0 < phrase.spelling.size <= 16, 0 <= start, start + phrase.spelling.size <= text.size
  require shows(head, text, start), phrase.spelling.size <= 8 or shows(rest, text, start + 8)
  claim (phrase.exact[0].accepts(head) and phrase.exact[1].accepts(rest))
    == spells(text, start, phrase.spelling, phrase.spelling.size)
  claim phrase.spelling.size > 8 or phrase.exact[1].accepts(rest)

  spelling = phrase.spelling
  prove phrase.exact[0].accepts(head)
    == every k in 0..min(spelling.size, 8) { agrees(text, start, spelling, k) }
  prove phrase.exact[1].accepts(rest)
      == every k in 8..spelling.size { agrees(text, start, spelling, k) } by {
    prove every k in 8..spelling.size {
      agrees(text, start, spelling, k)
        == (lane(rest, k - 8) | lane(phrase.exact[1].ignored, k - 8)
          == lane(phrase.exact[1].bytes, k - 8))
    }

    prove every k in 0..8 {
      (8 + k >= spelling.size or agrees(text, start, spelling, 8 + k))
        == (lane(rest, k) | lane(phrase.exact[1].ignored, k) == lane(phrase.exact[1].bytes, k))
    }
  }

  prove every k in 0..spelling.size {
    if k == 0
        or agrees(text, start, spelling, k - 1)
        or small_at(text, start + k - 1) == spelling[k - 1] {
      agrees(text, start, spelling, k) == (small_at(text, start + k) == spelling[k])
    }
  } by {
    agrees_if_small(text, start, spelling, k)
  }
}

spec fn agrees(text: [u8], start: Int, spelling: [u8], k: Int) -> Bool {
  opaque
  byte_at(text, start + k) | case_bit_at(spelling, k)
    == byte_at(spelling, k) | case_bit_at(spelling, k)
}

proof fn agrees_if_small(text: [u8], start: Int, spelling: [u8], k: Int) {
  require is_regular(spelling), 0 <= k < spelling.size
  claim if k == 0
      or agrees(text, start, spelling, k - 1)
      or small_at(text, start + k - 1) == spelling[k - 1] {
    agrees(text, start, spelling, k) == (small_at(text, start + k) == spelling[k])
  }
}

// A phrase is in the slot of the word that the text has where it stands.
pub proof fn slot_matches(phrase: Phrase, text: [u8], start: Int, head: u64) {
  require stands_at(text, start, phrase.spelling),
    phrase.spelling.size > 0,
    shows(head, text, start)
  require small_at(text, start) == phrase.spelling[0]
  claim phrase.word_size == min(end_of_word(text, start) - start, 16)
  claim phrase.slot == slot_of(head, phrase.word_size)

  first_word_stands(text, start, phrase.spelling)
  prove every k in 0..max(min(phrase.word_size, 8), 1) {
    lane(head, k) | case_bit == lane(phrase.first_bytes, k) | case_bit
  } by {
    small_keeps_other_bits(text, start + k)
  }

  same_word_same_key(head, phrase.first_bytes, phrase.word_size)
}

proof fn same_word_same_key(one: u64, other: u64, size: Size) {
  require size <= 16
  require every k in 0..8 {
    if k == 0 or k < size { lane(one, k) | case_bit == lane(other, k) | case_bit }
  }

  claim key_of(one, size) == key_of(other, size) by bits
}

// The word that the masks find in a block is the text's, as far as both go.
pub proof fn word_in_block(text: [u8], start: Int, block: [u8], size: Int, done: Int) {
  require has_whole_characters(text), is_block_at(block, text, start), is_word_size(block, size)
  require 0 <= done, start + done <= text.size, done <= size
  require done == 0 or not (block[done - 1] >= 0x80 and letter_at(block, done - 1))
  claim min(end_of_word(text, start + done) - start, 16) == min(size, text.size - start)
  decreases 16 - done

  if done < 16 and start + done < text.size {
    if letter_at(block, done) {
      next = done + if block[done] < 0x80 { 1 } else { 2 }
      if next <= 16 { word_in_block(text, start, block, size, next) }
    }
  }
}

pub proof fn same_spelling_same_slot(one: Phrase, other: Phrase) {
  require one.spelling == other.spelling, one.spelling.size > 0
  claim one.slot == other.slot

  same_word_same_key(one.first_bytes, other.first_bytes, one.word_size)
}

// A phrase that starts with an apostrophe isn't sought where a curly one stands.
pub proof fn slot_tells_first_byte(phrase: Phrase, text: [u8], start: Int, head: u64) {
  require stands_at(text, start, phrase.spelling),
    phrase.spelling.size > 0,
    shows(head, text, start)
  require phrase.slot == slot_of(head, phrase.word_size)
  claim phrase.spelling[0] == text[start].lower_ascii()

  next_byte(text, start, phrase.spelling, 0, start)
  if reading.curly_apostrophe_at(text, start) {
    prove phrase.word_size == 0, lane(head, 0) == 0xe2, lane(phrase.first_bytes, 0) == '\''
    same_word_same_key(head, 0xe2, 0)
    same_word_same_key(phrase.first_bytes, 0x27, 0)
  }
}

pub proof fn prefix_matches(prefixes: Prefixes, spelling: [u8], text: [u8], start: Int, head: u64) {
  require prefixes.lets_through(spelling),
    stands_at(text, start, spelling),
    shows(head, text, start)
  claim prefixes.may_match(head)

  fixed_bytes_stand(text, start, spelling, 0, 3, start)
  prove every k in 0..3 { lane(head, k) & 31 == spelling[k] & 31 }
}
