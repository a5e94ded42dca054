// Why each way of reading a token gives the one that `reading` defines.
part of lexer

proof fn spaces_are_cut_whole(text: [u8], whole: [u8], from: Int) {
  require has_whole_characters(text), text.is_prefix_of(whole), 0 <= from <= text.size
  claim min(end_of_spaces(whole, from), text.size) == end_of_spaces(text, from)
  decreases text.size - from

  if from < text.size {
    if space_size(text, from) > 0 {
      spaces_are_cut_whole(text, whole, from + space_size(text, from))
    }
  }
}

spec fn none_stands(listed: [Phrase], text: [u8], start: Int) -> Bool {
  every phrase in listed { not stands_at(text, start, phrase.spelling) }
}

spec fn phrase_token(phrase: Phrase, text: [u8], start: Int) -> Seen {
  end = end_of_phrase(text, start, phrase.spelling) else start
  Seen { role: phrase.role, start, end, rank: phrase.rank }
}

// Whether the same phrases stand here as of those that a plain scan tries.
spec fn are_candidates(listed: [Phrase], text: [u8], words: Wording, start: Int) -> Bool {
  bucket = words.bucket_for(byte_at(text, start))
  wording.is_longest_first(listed)
    and (every phrase in listed { phrase.spelling.size > 0 })
    and (every phrase in listed {
      if stands_at(text, start, phrase.spelling) { bucket.has(phrase) }
    })
    and every phrase in bucket {
      if stands_at(text, start, phrase.spelling) { listed.has(phrase) }
    }
}

proof fn slot_has_candidates(text: [u8], words: Wording, start: Int, head: u64, size: Size) {
  require 0 <= start < text.size,
    shows(head, text, start),
    size < 16,
    end_of_word(text, start) == start + size

  spec listed = words.listed_in(phrases.slot_of(head, size))
  claim are_candidates(listed, text, words, start)

  bucket = words.bucket_for(text[start])
  prove every phrase in listed {
    if stands_at(text, start, phrase.spelling) { bucket.has(phrase) }
  } by {
    spellings.first_word_stands(text, start, phrase.spelling)
    phrases.slot_tells_first_byte(phrase, text, start, head)
  }

  prove every phrase in bucket {
    if stands_at(text, start, phrase.spelling) { listed.has(phrase) }
  } by {
    phrases.slot_matches(phrase, text, start, head)
  }
}

// The longest phrase that stands at a place is the token there. No other of its size can stand.
pub proof fn longest_wins(phrase: Phrase, text: [u8], words: Wording, start: Int) {
  require 0 <= start < text.size, not text[start].is_digit()
  require words.bucket_for(text[start]).has(phrase), stands_at(text, start, phrase.spelling)
  require every other in words.bucket_for(text[start]) {
    if stands_at(text, start, other.spelling) { other.spelling.size <= phrase.spelling.size }
  }

  claim token_of(text, words, start) == phrase_token(phrase, text, start)

  bucket = words.bucket_for(text[start])
  if bucket.find_where(one => stands_at(text, start, one.spelling)) is some(index) {
    prove bucket[index].spelling.size == phrase.spelling.size
    start_alike(text, start, phrase.spelling, bucket[index].spelling, phrase.spelling.size)
    prove bucket[index].spelling == phrase.spelling
  }
}

proof fn first_candidate_wins(
  listed: [Phrase],
  text: [u8],
  words: Wording,
  start: Int,
  index: Int,
) {
  require 0 <= start < text.size,
    not text[start].is_digit(),
    are_candidates(listed, text, words, start)
  require 0 <= index < listed.size, none_stands(listed[..index], text, start)
  require stands_at(text, start, listed[index].spelling)
  claim token_of(text, words, start) == phrase_token(listed[index], text, start)

  longest_wins(listed[index], text, words, start)
}

// A phrase that's spelled out stands, and one that has no other forms can't stand otherwise.
proof fn spelled_out_or_other(phrase: Phrase, text: [u8], start: Int, block: [u8]) {
  require block.size == block_size, is_block_at(block, text, start), phrase.spelling.size > 0

  spec size = phrase.spelling.size
  spec is_spelled_out = phrase.is_spelled_out(block) and start + size <= text.size
  claim if is_spelled_out {
    end_of_part(text, start, phrase.spelling, size) == start + size
  }

  claim if stands_at(text, start, phrase.spelling) { is_spelled_out or phrase.has_other_forms }

  load_shows(block, text, start, 0)
  if size <= 16 and start + size <= text.size {
    phrases.exact_matches(phrase, text, start, block.load_le64(0), block.load_le64(8))
    if is_spelled_out { spelled_part_stands(text, start, phrase.spelling, size) }
  }

  if stands_at(text, start, phrase.spelling) and not phrase.has_other_forms {
    fixed_bytes_stand(text, start, phrase.spelling, 0, size, start)
  }
}

proof fn glance_is_right(lexer: Lexer, start: Int, block: [u8], glance: Glance) {
  require is_block_at(block, lexer.text, start), start + glance.next <= lexer.text.size
  require lexer.wording.glancer.allows(block, glance)
  claim if lexer.is_whole() {
    token_of(lexer.text, lexer.wording, start) == glance.seen_at(start)
      and end_of_gap(lexer.text, start) == start
      and end_of_spaces(lexer.text, start + glance.size)
        == end_of_spaces(lexer.text, start + glance.next)
  }

  if lexer.is_whole() {
    glance_is_token(lexer.text, lexer.wording, start, block, glance)
  }
}

proof fn number_has_value(lexer: Lexer, number: Token, window: [u8]) {
  require window.size == 8,
    number.start > lexer.text.size or is_block_at(window, lexer.text, number.start)
  require 0 < number.end - number.start <= 8

  spec word = window.load_le64(0)
  spec size = number.end - number.start
  claim if lexer.has_read(number) and number.role is :number {
    (every k in 0..size { reading.lane(word, k) is '0'..='9' })
      and lexer.text[number.start..number.end].parse_digits(10)
        == value_of_digits(digits.bytes_of(word)[..size], 10)
  }

  if lexer.has_read(number) and number.role is :number {
    prove number.end == end_of_digits(lexer.text, number.start)
    load_shows(window, lexer.text, number.start, 0)
    shown_digits_parse(word, lexer.text, number.start, size)
  }
}
