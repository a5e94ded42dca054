// Why the masks give the keyword and the list that tokens do.
part of usual

spec fn Spans.describe(self, window: [u8]) -> Bool {
  window.size == window_size
    and (every k in 0..64 { has_bit(@digits, k) == (k < 32 and window[k] is '0'..='9') })
    and every k in 0..34 { has_bit(@solid, k) == is_solid(window, k, 32) }
}

// Whether digits stand at `digits`, with only spaces from `end` up to them.
spec fn leads_to_digits(text: [u8], end: Int, digits: Int) -> Bool {
  end_of_spaces(text, end) == digits and byte_at(text, digits) is '0'..='9'
}

proof fn spaces_lead_to_digits(text: [u8], start: Int, window: [u8], end: Int, digits: Int) {
  require is_block_at(window, text, start), start + digits < text.size, digits < window.size
  require are_usual_spaces(window, end, digits),
    byte_at(window, end - 1) != 0xc2,
    window[digits] is '0'..='9'
  claim leads_to_digits(text, start + end, start + digits),
    end_of_gap(text, start + end) == start + digits

  usual_spaces_are_spaces(text, start, window, end, digits)
}

// A phrase that digits follow is the token, since a longer one would have to have a digit.
proof fn digits_end_phrase(phrase: Phrase, text: [u8], words: Wording, start: Int, digits: Int) {
  require words.suits_usual_lists(),
    words.has(phrase),
    spells(text, start, phrase.spelling, phrase.spelling.size)

  spec end = start + phrase.spelling.size

  require leads_to_digits(text, end, digits)

  claim token_of(text, words, start) == Seen { role: phrase.role, start, end, rank: phrase.rank }

  spelled_part_stands(text, start, phrase.spelling, phrase.spelling.size)
  prove every other in words.bucket_for(text[start]) {
    if stands_at(text, start, other.spelling) { other.spelling.size <= phrase.spelling.size }
  } by {
    if other.spelling.size > phrase.spelling.size {
      longer_has_digit(text, start, phrase.spelling, other.spelling, digits)
    }
  }

  longest_wins(phrase, text, words, start)
}

proof fn longer_has_digit(text: [u8], start: Int, short: [u8], long: [u8], digits: Int) {
  require is_regular(short),
    stands_at(text, start, short),
    is_regular(long),
    stands_at(text, start, long)
  require short.size < long.size, end_of_part(text, start, short, short.size) == start + short.size
  require leads_to_digits(text, start + short.size, digits)
  claim any byte in long { byte is '0'..='9' }

  start_alike(text, start, short, long, short.size)
  next_byte(text, start, long, short.size, start + short.size)
  if digits > start + short.size { next_byte(text, start, long, short.size + 1, digits) }
}

proof fn keyword_is_token(
  lexer: Lexer,
  start: Int,
  window: [u8],
  keyword: ShortKeyword,
  next: Int,
) {
  require lexer.wording.short_keywords.has(keyword), window.size == window_size
  require is_block_at(window, lexer.text, start), start + next < lexer.text.size, next < window.size
  require keyword.pattern.accepts(window.load_le64(0)), are_usual_spaces(window, keyword.size, next)
  require window[next] is '0'..='9'
  claim token_of(lexer.text, lexer.wording, start)
    == Seen { role: keyword.role, start, end: start + keyword.size }
  claim leads_to_digits(lexer.text, start + keyword.size, start + next), keyword.role.is_keyword()

  (text, words) = (lexer.text, lexer.wording)
  load_shows(window, text, start, 0)
  prove every bucket in words.all_buckets() {
    every phrase in bucket {
      if keyword.is_for(phrase) {
        token_of(text, words, start)
            == Seen { role: keyword.role, start, end: start + keyword.size }
          and leads_to_digits(text, start + keyword.size, start + next)
      }
    }
  } by {
    phrases.exact_matches(phrase, text, start, window.load_le64(0), 0)
    prove reading.small_at(text, start + keyword.size - 1) == phrase.spelling[keyword.size - 1]
    prove window[keyword.size - 1] == text[start + keyword.size - 1]
    spaces_lead_to_digits(text, start, window, keyword.size, next)
    digits_end_phrase(phrase, text, words, start, start + next)
  }
}

// What `joint_in` finds in a window.
spec fn is_joint(window: [u8], at: Int, role: Role, end: Int, after: Int) -> Bool {
  spelling: [u8] = if role is :comma {
    ",".bytes
  } else if role is :also {
    "et".bytes
  } else {
    "à".bytes
  }

  role is :comma | :also | :through
    and end == at + spelling.size
    and appears_at(window, spelling, at)
    and are_usual_spaces(window, end, after)
    and byte_at(window, after) is '0'..='9'
}

proof fn joint_is_token(
  text: [u8],
  words: Wording,
  start: Int,
  window: [u8],
  at: Int,
  role: Role,
  end: Int,
  after: Int,
) {
  require words.suits_usual_lists(), is_block_at(window, text, start), start + after < text.size
  require is_joint(window, at, role, end, after)
  claim token_of(text, words, start + at) == Seen { role, start: start + at, end: start + end }
  claim end_of_spaces(text, start + end) == start + after,
    end_of_gap(text, start + at) == start + at

  spaces_lead_to_digits(text, start, window, end, after)
  prove text[start + at] == window[at], text[start + end - 1] == window[end - 1]
  prove space_size(text, start + at) == 0
  if role is not :comma {
    spelling = if role is :also { "et".bytes } else { "à".bytes }
    if words.bucket_for(spelling[0]).first_where(one => one.is_word(spelling, role))
        is some(phrase) {
      prove spells(text, start + at, phrase.spelling, 2)
      digits_end_phrase(phrase, text, words, start + at, start + after)
    }
  }
}

// Whether a label and the token after it are what tokens give at `start`. It has no "er".
spec fn is_label_at(lexer: Lexer, start: Int, written: Written, next: Token) -> Bool {
  token = token_of(lexer.text, lexer.wording, start)
  token.role is :number
    and lexer.is_label((written, next), lexer.prose().label(token))
    and (written.label.rank > 0 or written.end == token.end)
}

proof fn number_is_label(
  lexer: Lexer,
  start: Int,
  window: [u8],
  size: Int,
  next: Int,
  number: Int,
) {
  require is_block_at(window, lexer.text, start),
    start + next <= lexer.text.size,
    window.size == window_size
  require is_lone_number(window, size, next),
    are_usual_spaces(window, size, next),
    size <= 8,
    number != 1
  require if every k in 0..size { reading.lane(window.load_le64(0), k) is '0'..='9' } {
    number == value_of_digits(digits.bytes_of(window.load_le64(0))[..size], 10)
  }

  spec token = Seen { role: :number, start, end: start + size }
  claim token_of(lexer.text, lexer.wording, start) == token,
    end_of_spaces(lexer.text, start + size) == start + next
  claim lexer.text[start..start + size].parse_digits(10) == number,
    lexer.prose().ordinal_end(token) == token.end

  lone_number_is_token(lexer.text, lexer.wording, start, window, size, next)
  load_shows(window, lexer.text, start, 0)

  digits.shown_digits_parse(window.load_le64(0), lexer.text, start, size)
}

// The items that a list will have in the end, given those that it has and the label to be read
// next.
spec fn outcome(
  prose: Prose,
  items: [Item],
  joint: Joint,
  at: Int,
  is_range_end: Bool,
  takes_many: Bool,
) -> [SeenItem] {
  token = token_of(prose.text, prose.wording, at)
  if not is_range_end or items.size == 0 {
    return seen(items) + prose.list(joint, token, takes_many)
  }

  range = prose.ended_by(items[items.size - 1].seen(), token)
  seen(items[..items.size - 1]) + [range] + prose.rest(range.end)
}

// The same, once that label has been added.
spec fn outcome_after(
  prose: Prose,
  items: [Item],
  is_range_end: Bool,
  takes_many: Bool,
) -> [SeenItem] {
  last = items.last() else return []
  if not takes_many { return seen(items) }
  next = prose.after(last.end)
  if is_range_end or next.role is not :through { return seen(items) + prose.rest(last.end) }
  outcome(prose, items, :leading, end_of_gap(prose.text, next.end), true, true)
}

proof fn label_is_added(
  lexer: Lexer,
  before: [Item],
  items: [Item],
  joint: Joint,
  at: Size,
  is_range_end: Bool,
  takes_many: Bool,
  written: Written,
  sequel: Token,
) {
  require is_label_at(lexer, at, written, sequel), sequel.role is not :unit
  require if is_range_end {
    takes_many
      and before.size > 0
      and items
        == before[..before.size - 1]
          + [Item { ..before[before.size - 1], last: written, end: written.end }]
  } else {
    items == before + [Item { joint, start: at, end: written.end, first: written, last: written }]
  }

  claim outcome_after(lexer.prose(), items, is_range_end, takes_many)
    == outcome(lexer.prose(), before, joint, at, is_range_end, takes_many)

  prove lexer.prose().later_label(token_of(lexer.text, lexer.wording, at)) == written.seen()
  prove seen(items) == seen(items[..items.size - 1]) + [items[items.size - 1].seen()]
  prove items[..items.size - 1] == if is_range_end { before[..before.size - 1] } else { before }
}
