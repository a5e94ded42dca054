// Reads tokens and labels at any position in a UTF-8 text. Only the few tokens around each keyword
// are ever read.
import ./labels { Label, Rank }
import ./search { Method }
import ./wording { Role, Wording, head_at, small_byte }

pub data Lexer { text: [u8], wording: read Wording, method: Method }

pub data Token { role: Role, start: Size, end: Size, rank: Rank = 0 }

// A label, and where it stands in the text.
pub data Written { label: Label, start: Size, end: Size }

// Returns a lexer that sees nothing from `end` on.
pub fn Lexer.up_to(self, end: Size) -> Lexer {
  Lexer { text: @text[..end], wording: @wording, method: @method }
}

// Returns the next token, after any spaces and at most one line break.
pub fn Lexer.token_after(self, from: Size) -> Token { @token_at(@gap_end(from)) }

pub fn Lexer.token_at(self, start: Size) -> Token {
  byte = @text.get(start) else return Token { role: :stop, start, end: start }
  if byte.is_digit() { return @numeral_at(start) }
  head = head_at(@text, start)
  for phrase in @wording.phrases_from(byte) {
    if phrase.may_match(head) and @phrase_end(start, phrase.spelling) is some(end) {
      return Token { role: phrase.role, start, end, rank: phrase.rank }
    }
  }

  if @is_letter_at(start) { return @unknown_word_at(start) }
  (role, size): (Role, Size) = match @text[start..] {
    [',', ..] => (:comma, 1)
    ['(', ..] => (:open_round, 1)
    [')', ..] => (:close_round, 1)
    ['[', ..] => (:open_square, 1)
    ['-', ..] => (:dash, 1)
    [0xe2, 0x80, 0x90..=0x94, ..] => (:dash, 3)
    else => (:stop, 1)
  }

  Token { role, start, end: start + size }
}

// Reads the label that starts with this token, whatever may follow it.
pub fn Lexer.label_from(self, token: Token) -> Written? {
  number = match token.role {
    :number => try @text[token.start..token.end].parse_digits(10)
    :first => 1
    else => return none
  }

  number_end = @ordinal_end(token)
  next = @token_after(number_end)
  (rank, end) = if next.role is :suffix { (next.rank, next.end) } else { (u8(0), number_end) }
  Written { label: Label { number, rank }, start: token.start, end }
}

// Returns where the "er" of "1er" ends, or else where the token does.
pub fn Lexer.ordinal_end(self, token: Token) -> Size {
  if @text[token.start..token.end] is not ['1'] { return token.end }
  @phrase_end(token.end, "er") else @phrase_end(token.end, "ᵉʳ") else token.end
}

pub fn Lexer.spaces_end(self, from: Size) -> Size { @method.spaces_end(@text, from) }

// A reference may be wrapped onto the next line, but a blank line ends it.
fn Lexer.gap_end(self, from: Size) -> Size {
  at = @spaces_end(from)
  match @text[at..] {
    ['\n', ..] => @spaces_end(at + 1)
    ['\r', '\n', ..] => @spaces_end(at + 2)
    else => at
  }
}

// Returns where the phrase ends, if it stands at `start` and doesn't end inside a word.
pub fn Lexer.phrase_end(self, start: Size, spelling: [u8]) -> Size? {
  var at = start
  for wanted in spelling {
    if at == @text.size { return none }
    if wanted == ' ' {
      end = @gap_end(at)
      if end == at { return none }
      at = end
    } else if small_byte(@text, at) == wanted {
      at += 1
    } else if wanted == '\'' and @text[at..].starts_with("’") {
      at += "’".size
    } else {
      return none
    }
  }

  if @is_letter_at(at) and @is_letter_before(at) { none } else { at }
}

// Digits that are joined to more digits, as in 12-1, 5,5 or 1 000, make a figure.
fn Lexer.numeral_at(self, start: Size) -> Token {
  var end = @method.digits_end(@text, start), role = Role.number
  while @next_group_end(end) is some(group_end) { (end, role) = (group_end, :figure) }
  Token { role, start, end }
}

fn Lexer.next_group_end(self, at: Size) -> Size? {
  if @text[at..] is ['-' | '.' | ',' | '/', '0'..='9', ..] {
    return @method.digits_end(@text, at + 1)
  }

  group = @spaces_end(at)
  if not @is_digit_at(group) { return none }
  end = @method.digits_end(@text, group)
  if end - group == 3 { end } else { none }
}

fn Lexer.unknown_word_at(self, start: Size) -> Token {
  var end = start
  while @is_letter_at(end) {
    end += if @text[end] < 0x80 { 1 } else { 2 }
  }

  word = @text[start..end]
  rest = @text[end..]

  // The parts of many codes are numbered as L. 12, R. 12 and D. 12.
  if word is ['L' | 'R' | 'D'] and rest.starts_with(".") {
    return Token { role: :initials, start, end: end + 1 }
  }

  role: Role = if rest.starts_with("'") or rest.starts_with("’") {
    :ordinary
  } else if word.ends_with_no_case_ascii("cies") or word.ends_with_no_case_ascii("agies") {
    :latin
  } else if word.size == 1 or word.all(letter => letter is 'A'..='Z') {
    :initials
  } else {
    :ordinary
  }

  Token { role, start, end }
}

pub fn Lexer.is_digit_at(self, at: Size) -> Bool { at < @text.size and @text[at].is_digit() }

// The letters are those of ASCII, U+00C0 to U+017F apart from × and ÷, and combining accents.
pub fn Lexer.is_letter_at(self, at: Size) -> Bool {
  match @text[at..] {
    ['a'..='z' | 'A'..='Z', ..] => true
    [0xc3, second, ..] => second is not 0x97 | 0xb7
    [0xc4 | 0xc5 | 0xcc, _, ..] => true
    else => false
  }
}

pub fn Lexer.is_letter_before(self, at: Size) -> Bool {
  if at == 0 { return false }
  if @text[at - 1] < 0x80 { @text[at - 1].is_letter() } else { at >= 2 and @is_letter_at(at - 2) }
}
