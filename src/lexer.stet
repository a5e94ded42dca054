// Reads tokens and labels at any position in a UTF-8 text. Only the few tokens around each keyword
// are ever read.
part proofs/lexer

import ./digits { short_value, shown_digits_parse }
import ./list_reading { Prose, SeenLabel }
import ./glance { Glance, glance_is_token }
import ./labels { Label, Rank }
import ./search { Method, case_bit, end_of_digits, end_of_spaces, space_size }
import ./phrases { Phrase, block_size, small_byte }
import ./reading {
  Seen, byte_at, end_of_figure, end_of_gap, end_of_group, end_of_part, end_of_phrase, end_of_word,
  has_whole_characters, is_block_at, letter_at, letter_before, load_shows, mark_of, numeral_of,
  shows, stands_at, token_of, word_of,
}
import ./spellings { fixed_bytes_stand, spelled_part_stands, start_alike }
import ./wording { Role, Wording }

pub type Lexer {
  pub readonly text: [u8],
  pub readonly wording: read Wording,
  pub readonly method: Method,
  whole: [u8],     // `text` and what follows it, so that a mask can be used up to its end
  maskable: [u8],  // the same, or nothing for a plain scan
}
  claim @text.is_prefix_of(@whole), @maskable.size == 0 or @maskable == @whole

// The claims on how a text is read are for one that isn't cut inside a character.
pub spec fn Lexer.is_whole(self) -> Bool { has_whole_characters(@text) }

pub fn Lexer.new(text: [u8], wording: Wording, method: Method) -> Lexer {
  Lexer { text, wording, method, whole: text, maskable: if method is :masks { text } else { [] } }
}

pub data Token {
  role: Role,
  start: Size,
  end: Size,
  rank: Rank = 0,
  next: Size = 0,  // past some or all of the spaces after it, if a glance saw them
}

pub spec fn Token.seen(self) -> Seen { Seen { role: @role, start: @start, end: @end, rank: @rank } }

// Whether it's the token that a plain reading gives at `start`, with only spaces before its `next`.
pub spec fn Lexer.reads(self, token: Token, start: Int) -> Bool {
  token.seen() == token_of(@text, @wording, start)
    and @has_fair_next(token)
    and (token.next == 0 or token.next >= token.end)
}

pub spec fn Lexer.has_fair_next(self, token: Token) -> Bool {
  token.next <= token.end or end_of_spaces(@text, token.end) == end_of_spaces(@text, token.next)
}

// A label, and where it stands in the text.
pub data Written { label: Label, start: Size, end: Size }

pub spec fn Written.seen(self) -> SeenLabel {
  SeenLabel { key: @label.key(), start: @start, end: @end }
}

pub spec fn Lexer.prose(self) -> Prose { Prose { text: @text, wording: @wording } }

// Whether a token was read from this text, and the text is whole.
pub spec fn Lexer.has_read(self, token: Token) -> Bool {
  @is_whole() and token.start <= @text.size and @reads(token, token.start)
}

pub spec fn Lexer.is_after(self, token: Token, end: Int) -> Bool {
  0 <= end <= @text.size and @reads(token, end_of_gap(@text, end))
}

// Whether this is the label that's expected, or none as expected, with the token after it.
pub spec fn Lexer.is_label(self, found: (Written, Token)?, expected: SeenLabel?) -> Bool {
  (written, next) = found else return expected is none
  expected == written.seen() and @is_after(next, written.end)
}

// Returns a lexer that sees nothing from `end` on, which can't be inside a character.
pub fn Lexer.up_to(self, end: Size) -> Lexer {
  Lexer {
    text: @text[..end],
    wording: @wording,
    method: @method,
    whole: @whole,
    maskable: @maskable,
  }
}

// Returns the next token, after any spaces and at most one line break.
pub inline fn Lexer.token_after(self, from: Size) -> Token {
  claim if @is_whole() and from <= @text.size { @reads(result, end_of_gap(@text, from)) }

  @token_at(@gap_end(from))
}

// Returns `@token_after(token.end)`. A glance gives up at any space, so if it reads a token at
// `next`, that's the one.
pub inline fn Lexer.after(self, token: Token) -> Token {
  claim if @is_whole() and token.end <= @text.size and @has_fair_next(token) {
    @reads(result, end_of_gap(@text, token.end))
  }

  @glance_at(max(token.next, token.end)) else @token_after(token.end)
}

pub inline fn Lexer.token_at(self, start: Size) -> Token {
  claim if @is_whole() { @reads(result, start) }

  @glance_at(start) else @read_token(start)
}

// Returns bytes for masks to test, if there are so many. Some may be past the text's end.
pub inline fn Lexer.window_at(self, start: Size, size: Size) -> [u8]? {
  claim if result is some(window) {
    window.size == size and (start > @text.size or is_block_at(window, @text, start))
  }

  if start + size <= @maskable.size { @maskable[start..start + size] } else { none }
}

inline fn Lexer.glance_at(self, start: Size) -> Token? {
  claim if @is_whole() and result is some(token) {
    @reads(token, start) and end_of_gap(@text, start) == start
  }

  block = try @window_at(start, block_size)
  glance = try @wording.glancer.token_in(block)
  next = start + glance.next
  if next > @text.size { return none }
  proof glance_is_right(self, start, block, glance)
  Token { role: glance.role, start, end: start + glance.size, rank: glance.rank, next }
}

simd fn Lexer.read_token(self, start: Size) -> Token {
  claim result.next == 0, if @is_whole() { result.seen() == token_of(@text, @wording, start) }

  byte = @text.get(start) else return Token { role: :stop, start, end: start }
  if byte.is_digit() { return @numeral_at(start) }
  if @method is :plain or start + block_size > @whole.size { return @plain_token_at(start) }

  // Only the phrases with the same first word are tried, and most words start none.
  block = @whole[start..start + block_size]
  size = phrases.word_size(block)
  if size == 16 or start + size > @text.size { return @plain_token_at(start) }
  head = block.load_le64(0)
  proof load_shows(block, @text, start, 0)
  prove if @is_whole() { end_of_word(@text, start) == start + size } by {
    phrases.word_in_block(@text, start, block, size, 0)
  }

  candidates = @wording.phrases_in(phrases.slot_of(head, size))
  prove if @is_whole() { are_candidates(candidates, @text, @wording, start) } by {
    slot_has_candidates(@text, @wording, start, head, size)
  }

  if not candidates.is_empty() {
    next_head = @head_at(@gap_end(start + size))
    for index, phrase in candidates {
      invariant if @is_whole() { none_stands(candidates[..index], @text, start) }

      prove if @is_whole() and stands_at(@text, start, phrase.spelling) {
        phrase.may_go_on(next_head)
      } by {
        spellings.first_word_stands(@text, start, phrase.spelling)
        phrases.sequel_matches(phrase, @text, start, next_head)
      }

      if phrase.may_go_on(next_head) and @match_end(start, block, phrase) is some(end) {
        prove if @is_whole() {
          token_of(@text, @wording, start) == phrase_token(phrase, @text, start)
        } by {
          first_candidate_wins(candidates, @text, @wording, start, index)
        }

        return Token { role: phrase.role, start, end, rank: phrase.rank }
      }
    }
  }

  if size > 0 { @unknown_word(start, start + size) } else { @punctuation_at(start) }
}

inline fn Lexer.match_end(self, start: Size, block: [u8], phrase: Phrase) -> Size? {
  require block.size == block_size
  proved require is_block_at(block, @text, start), phrase.spelling.size > 0
  claim if @is_whole() { result == end_of_phrase(@text, start, phrase.spelling) }

  proof spelled_out_or_other(phrase, @text, start, block)
  end = start + phrase.spelling.size
  if phrase.is_spelled_out(block) and end <= @text.size {
    if @is_inside_word(end) { none } else { end }
  } else if phrase.has_other_forms {
    @phrase_end(start, phrase.spelling)
  } else {
    none
  }
}

// Tries each phrase that has the right first byte, a byte at a time.
fn Lexer.plain_token_at(self, start: Size) -> Token {
  proved require start < @text.size, not @text[start].is_digit()
  claim result.next == 0, if @is_whole() { result.seen() == token_of(@text, @wording, start) }

  head = phrases.head_at(@text, start)
  candidates = @wording.phrases_from(@text[start])
  for index, phrase in candidates {
    invariant if @is_whole() { none_stands(candidates[..index], @text, start) }

    prove if stands_at(@text, start, phrase.spelling) { phrase.may_match(head) } by {
      phrases.head_matches(phrase, @text, start, head)
    }

    if phrase.may_match(head) and @phrase_end(start, phrase.spelling) is some(end) {
      return Token { role: phrase.role, start, end, rank: phrase.rank }
    }
  }

  var end = start
  while @is_letter_at(end) {
    invariant start <= end, end_of_word(@text, end) == end_of_word(@text, start)

    end += if @text[end] < 0x80 { 1 } else { 2 }
  }

  if end > start { @unknown_word(start, end) } else { @punctuation_at(start) }
}

inline fn Lexer.punctuation_at(self, start: Size) -> Token {
  claim result.next == 0, result.seen() == mark_of(@text, start)

  (role, size): (Role, Size) = match @text[start..] {
    [',', ..] => (:comma, 1)
    ['(', ..] => (:open_round, 1)
    [')', ..] => (:close_round, 1)
    ['[', ..] => (:open_square, 1)
    ['-', ..] => (:dash, 1)
    [0xe2, 0x80, 0x90..=0x94, ..] => (:dash, 3)
    else => (:stop, 1)
  }

  Token { role, start, end: start + size }
}

// Reads the label that starts with this token, whatever may follow it. Also returns the next token.
pub inline fn Lexer.label_from(self, token: Token) -> (Written, Token)? {
  claim if @has_read(token) { @is_label(result, @prose().label(token.seen())) }

  number = match token.role {
    :number => try @value_of(token)
    :first => 1
    else => return none
  }

  var end = @ordinal_end(token), rank: Rank = 0
  prove if @has_read(token) { @has_fair_next(Token { ..token, end }) }

  var next = @after(Token { ..token, end })
  if next.role is :suffix { (rank, end, next) = (next.rank, next.end, @after(next)) }

  (Written { label: Label { number, rank }, start: token.start, end }, next)
}

inline fn Lexer.value_of(self, number: Token) -> Int? {
  claim if @has_read(number) and number.role is :number {
    result == @text[number.start..number.end].parse_digits(10)
  }

  size = number.end - number.start
  if 0 < size <= 8 and @window_at(number.start, 8) is some(window) {
    proof number_has_value(self, number, window)
    return short_value(window.load_le64(0), size)
  }

  @text[number.start..number.end].parse_digits(10)
}

// Returns where the "er" of "1er" or "1 er" ends, or else where the token does.
pub inline fn Lexer.ordinal_end(self, token: Token) -> Size {
  claim if @is_whole() { result == @prose().ordinal_end(token.seen()) }

  if @text[token.start..token.end] is not ['1'] { return token.end }
  start = @gap_end(token.end)
  @phrase_end(start, "er") else @phrase_end(start, "ᵉʳ") else token.end
}

// Returns the eight bytes from `start`, for a filter. Some may be past the text's end.
pub inline fn Lexer.head_at(self, start: Size) -> u64 {
  claim shows(result, @text, start)

  if start + 8 <= @whole.size { @whole.load_le64(start) } else { phrases.head_at(@whole, start) }
}

pub inline fn Lexer.spaces_end(self, from: Size) -> Size {
  claim if @is_whole() and from <= @text.size { result == end_of_spaces(@text, from) }

  prove if @is_whole() and from <= @text.size {
    min(end_of_spaces(@whole, from), @text.size) == end_of_spaces(@text, from)
  } by {
    spaces_are_cut_whole(@text, @whole, from)
  }

  min(@method.spaces_end(@whole, from), @text.size)
}

pub inline fn Lexer.digits_end(self, from: Size) -> Size {
  claim if from <= @text.size { result == end_of_digits(@text, from) }

  min(@method.digits_end(@whole, from), @text.size)
}

// A reference may be wrapped onto the next line, but a blank line ends it.
pub inline fn Lexer.gap_end(self, from: Size) -> Size {
  claim if @is_whole() and from <= @text.size { result == end_of_gap(@text, from) }

  if from + 2 <= @text.size {
    at = from + Int(@text[from] == ' ')
    if not may_start_gap[@text[at]] { return at }
  }

  @long_gap_end(from)
}

const may_start_gap = List.filled_by(256, byte => byte is ' ' | '\t' | '\r' | '\n' | 0xc2 | 0xe2)

fn Lexer.long_gap_end(self, from: Size) -> Size {
  at = @spaces_end(from)
  match @text[at..] {
    ['\n', ..] => @spaces_end(at + 1)
    ['\r', '\n', ..] => @spaces_end(at + 2)
    else => at
  }
}

// Returns where the phrase ends, if it stands at `start` and doesn't end inside a word.
pub fn Lexer.phrase_end(self, start: Size, spelling: [u8]) -> Size? {
  claim if @is_whole() and start <= @text.size { result == end_of_phrase(@text, start, spelling) }

  var at = start
  for index, wanted in spelling {
    invariant if @is_whole() and start <= @text.size {
      at <= @text.size and end_of_part(@text, start, spelling, index) == at
    }

    prove if end_of_phrase(@text, start, spelling) is not none {
      end_of_part(@text, start, spelling, index + 1) is not none
    }

    if at == @text.size { return none }
    if wanted == ' ' {
      end = @gap_end(at)
      if end == at { return none }
      at = end
    } else if small_byte(@text, at) == wanted {
      at += 1
    } else if wanted == '\'' and @text[at..].starts_with("’") {
      at += "’".size
    } else {
      return none
    }
  }

  if @is_inside_word(at) { none } else { at }
}

pub fn Lexer.is_among(self, token: Token, known: [Phrase]) -> Bool {
  head = @head_at(token.start)
  known.any(one => one.may_match(head) and @phrase_end(token.start, one.spelling) == token.end)
}

inline fn Lexer.is_inside_word(self, at: Size) -> Bool {
  @is_letter_at(at) and @is_letter_before(at)
}

// Digits that are joined to more digits, as in 12-1, 5,5 or 1 000, make a figure.
fn Lexer.numeral_at(self, start: Size) -> Token {
  proved require start <= @text.size
  claim result.next == 0, if @is_whole() { result.seen() == numeral_of(@text, start) }

  var end = @digits_end(start), role = Role.number
  while @next_group_end(end) is some(group_end) {
    invariant if @is_whole() {
      digits_end = end_of_digits(@text, start)
      digits_end <= end <= @text.size
        and end_of_figure(@text, end) == end_of_figure(@text, digits_end)
        and role == if end == digits_end { Role.number } else { Role.figure }
    }

    (end, role) = (group_end, :figure)
  }

  Token { role, start, end }
}

fn Lexer.next_group_end(self, at: Size) -> Size? {
  claim if @is_whole() { result == end_of_group(@text, at) }

  if @text[at..] is ['-' | '.' | ',' | '/', '0'..='9', ..] { return @digits_end(at + 1) }

  if not @is_digit_at(@gap_end(at)) { return none }
  group = @spaces_end(at)
  if not @is_digit_at(group) { return none }
  end = @digits_end(group)
  if end - group == 3 { end } else { none }
}

inline fn Lexer.unknown_word(self, start: Size, end: Size) -> Token {
  claim result.next == 0, result.seen() == word_of(@text, start, end)

  word = @text[start..end]
  rest = @text[end..]

  // The parts of many codes are numbered as L. 12, R. 12 and D. 12.
  if word is ['L' | 'R' | 'D'] and rest.starts_with(".") {
    return Token { role: :initials, start, end: end + 1 }
  }

  role: Role = if rest.starts_with("'") or rest.starts_with("’") {
    :ordinary
  } else if has_latin_ending(word) or labels.is_accented_suffix(word) {
    :latin
  } else if word.size == 1 or word.all(letter => letter is 'A'..='Z') {
    :initials
  } else {
    :ordinary
  }

  Token { role, start, end }
}

inline fn has_latin_ending(word: [u8]) -> Bool {
  word is [.., 'i' | 'I', 'e' | 'E', _]
    and (word.ends_with_no_case_ascii("cies") or word.ends_with_no_case_ascii("agies"))
}

pub inline fn Lexer.is_digit_at(self, at: Size) -> Bool { at < @text.size and @text[at].is_digit() }

pub inline fn Lexer.is_letter_at(self, at: Size) -> Bool {
  claim at <= @text.size, result == letter_at(@text, at)

  starts_with_letter(@text[at..])
}

pub inline fn Lexer.is_letter_before(self, at: Size) -> Bool {
  claim at <= @text.size, result == letter_before(@text, at)

  ends_with_letter(@text[..at])
}

// The letters are those of ASCII, U+00C0 to U+017F apart from × and ÷, and combining accents.
pub inline fn starts_with_letter(text: [u8]) -> Bool {
  claim result == letter_at(text, 0)

  match text {
    [first, ..] if first < 0x80 => is_ascii_letter(first)
    [0xc3, second, ..] => second is not 0x97 | 0xb7
    [0xc4 | 0xc5 | 0xcc, _, ..] => true
    else => false
  }
}

pub inline fn ends_with_letter(text: [u8]) -> Bool {
  match text {
    [.., last] if last < 0x80 => is_ascii_letter(last)
    [.., _, _] => starts_with_letter(text.last_items(2))
    else => false
  }
}

pub fn is_small_letter(text: [u8]) -> Bool { text is ['a'..='z', ..] | [0xc3, 0x9f..=0xbf, ..] }

inline fn is_ascii_letter(byte: u8) -> Bool { (byte | case_bit) -% 'a' < 26 }
