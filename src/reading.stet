// How a text is read, a byte at a time. All of this is for claims, which hold both scans to it.
import ./labels { Rank }
import ./search { end_of_digits, end_of_spaces }
import ./wording { Role, Wording }

// The byte at a place, or 0 outside the text.
pub spec fn byte_at(text: [u8], at: Int) -> u8 { text.get(at) else 0 }

pub spec fn lane(word: u64, k: Int) -> u8 {
  if 0 <= k < 8 { u8.wrap(word >> (8 * k)) } else { 0 }
}

// Whether a word has the eight bytes from `start`, as far as the text goes.
pub spec fn shows(word: u64, text: [u8], start: Int) -> Bool {
  0 <= start and every k in 0..8 {
    if start + k < text.size { lane(word, k) == text[start + k] }
  }
}

// Likewise for a block of any size.
pub spec fn is_block_at(block: [u8], text: [u8], start: Int) -> Bool {
  0 <= start <= text.size and every k in 0..block.size {
    if start + k < text.size { block[k] == text[start + k] }
  }
}

pub proof fn load_shows(block: [u8], text: [u8], start: Int, at: Int) {
  require is_block_at(block, text, start), 0 <= at, at + 8 <= block.size
  claim shows(block.load_le64(at), text, start + at)
}

// Whether no character is cut short. That's so of UTF-8, even if it starts inside a character.
pub spec fn has_whole_characters(text: [u8]) -> Bool {
  every at in 0..text.size {
    (text[at] < 0xc0 or is_continuation_byte(text, at + 1))
      and (text[at] < 0xe0 or is_continuation_byte(text, at + 2))
  }
}

pub proof fn utf8_has_whole_characters(text: [u8], from: Int) {
  require is_utf8(text), 0 <= from <= text.size
  claim has_whole_characters(text[from..])
}

pub spec fn letter_at(text: [u8], at: Int) -> Bool {
  match byte_at(text, at) {
    'a'..='z' | 'A'..='Z' => true
    0xc3 => at + 1 < text.size and text[at + 1] is not 0x97 | 0xb7
    0xc4 | 0xc5 | 0xcc => at + 1 < text.size
    else => false
  }
}

pub spec fn letter_before(text: [u8], at: Int) -> Bool {
  letter_at(text, if byte_at(text, at - 1) < 0x80 { at - 1 } else { at - 2 })
}

pub spec fn end_of_word(text: [u8], at: Int) -> Int {
  claim at <= result <= max(at, text.size), not letter_at(text, result)
  decreases text.size - at

  if not letter_at(text, at) { return at }
  end_of_word(text, at + if text[at] < 0x80 { 1 } else { 2 })
}

// Spaces, with at most one line break among them.
pub spec fn end_of_gap(text: [u8], from: Int) -> Int {
  claim from <= result <= max(from, text.size)

  at = end_of_spaces(text, from)
  if byte_at(text, at) == '\n' { return end_of_spaces(text, at + 1) }
  if byte_at(text, at) == '\r' and byte_at(text, at + 1) == '\n' {
    end_of_spaces(text, at + 2)
  } else {
    at
  }
}

// The byte at a place, as it would be in small letters.
pub spec fn small_at(text: [u8], at: Int) -> u8 {
  byte = byte_at(text, at)
  is_capital = byte is 'A'..='Z' or (byte is 0x80..=0x9e and byte_at(text, at - 1) == 0xc3)
  if is_capital { byte + 0x20 } else { byte }
}

pub spec fn curly_apostrophe_at(text: [u8], at: Int) -> Bool {
  byte_at(text, at) == 0xe2 and byte_at(text, at + 1) == 0x80 and byte_at(text, at + 2) == 0x99
}

// Where the first `count` bytes of a spelling end, if they stand at `start`.
pub spec fn end_of_part(text: [u8], start: Int, spelling: [u8], count: Int) -> Int? {
  claim if result is some(end) and count > 0 { start + count <= end <= text.size }
  decreases count

  if count <= 0 { return start }
  at = try end_of_part(text, start, spelling, count - 1)
  wanted = byte_at(spelling, count - 1)
  if at >= text.size { return none }
  if wanted == ' ' {
    return if end_of_gap(text, at) > at { end_of_gap(text, at) } else { none }
  }

  if small_at(text, at) == wanted { return at + 1 }
  if wanted == '\'' and curly_apostrophe_at(text, at) { at + 3 } else { none }
}

// A phrase stands in any case, with any gaps and either apostrophe, but can't end inside a word.
pub spec fn end_of_phrase(text: [u8], start: Int, spelling: [u8]) -> Int? {
  end = try end_of_part(text, start, spelling, spelling.size)
  if letter_at(text, end) and letter_before(text, end) { none } else { end }
}

pub spec fn stands_at(text: [u8], start: Int, spelling: [u8]) -> Bool {
  0 <= start and end_of_phrase(text, start, spelling) is not none
}

// A token, without what the fast scan notes about the spaces after it.
pub spec data Seen { role: Role, start: Int, end: Int, rank: Rank = 0 }

// Where no digit stands, it's the longest phrase that does, or else a word or a mark.
pub spec fn token_of(text: [u8], wording: Wording, start: Int) -> Seen {
  claim result.start == start
  claim if 0 <= start < text.size { start < result.end <= text.size } else { result.end == start }

  if start < 0 or start >= text.size { return Seen { role: :stop, start, end: start } }
  if text[start] is '0'..='9' { return numeral_of(text, start) }
  phrases = wording.bucket_for(text[start])
  if phrases.find_where(phrase => stands_at(text, start, phrase.spelling)) is some(index) {
    end = end_of_phrase(text, start, phrases[index].spelling) else start
    return Seen { role: phrases[index].role, start, end, rank: phrases[index].rank }
  }

  if letter_at(text, start) {
    word_of(text, start, end_of_word(text, start))
  } else {
    mark_of(text, start)
  }
}

pub spec fn token_following(text: [u8], wording: Wording, end: Int) -> Seen {
  token_of(text, wording, end_of_gap(text, end))
}

pub spec fn numeral_of(text: [u8], start: Int) -> Seen {
  digits_end = end_of_digits(text, start)
  end = end_of_figure(text, digits_end)
  Seen { role: if end == digits_end { :number } else { :figure }, start, end }
}

pub spec fn end_of_figure(text: [u8], at: Int) -> Int {
  claim at <= result <= max(at, text.size)
  decreases text.size - at

  if end_of_group(text, at) is some(end) { end_of_figure(text, end) } else { at }
}

// More digits may follow a mark, and three more may follow spaces.
pub spec fn end_of_group(text: [u8], at: Int) -> Int? {
  claim if result is some(end) { at < end <= text.size }

  if byte_at(text, at) is ',' | '-' | '.' | '/' and byte_at(text, at + 1) is '0'..='9' {
    return end_of_digits(text, at + 1)
  }

  group = end_of_spaces(text, at)
  if end_of_digits(text, group) == group + 3 { group + 3 } else { none }
}

// A word that's no phrase.
pub spec fn word_of(text: [u8], start: Int, end: Int) -> Seen {
  if end == start + 1 and byte_at(text, start) is 'L' | 'R' | 'D' and byte_at(text, end) == '.' {
    return Seen { role: :initials, start, end: end + 1 }
  }

  role: Role = if byte_at(text, end) == '\'' or curly_apostrophe_at(text, end) {
    :ordinary
  } else if ends_in(text, start, end, "cies")
      or ends_in(text, start, end, "agies")
      or is_accented_suffix(text, start, end) {
    :latin
  } else if end == start + 1 or every at in start..end { byte_at(text, at) is 'A'..='Z' } {
    :initials
  } else {
    :ordinary
  }

  Seen { role, start, end }
}

pub spec fn is_accented_suffix(text: [u8], start: Int, end: Int) -> Bool {
  0 <= start <= end <= text.size <= Size.max_items() and labels.is_accented_suffix(text[start..end])
}

pub spec fn ends_in(text: [u8], start: Int, end: Int, ending: [u8]) -> Bool {
  from = end - ending.size
  start <= from and every k in 0..ending.size { byte_at(text, from + k).lower_ascii() == ending[k] }
}

pub spec fn mark_of(text: [u8], start: Int) -> Seen {
  is_long_dash = byte_at(text, start) == 0xe2
    and byte_at(text, start + 1) == 0x80
    and byte_at(text, start + 2) is 0x90..=0x94
  if is_long_dash { return Seen { role: :dash, start, end: start + 3 } }
  role: Role = match byte_at(text, start) {
    ',' => :comma
    '(' => :open_round
    ')' => :close_round
    '[' => :open_square
    '-' => :dash
    else => :stop
  }

  Seen { role, start, end: start + 1 }
}
