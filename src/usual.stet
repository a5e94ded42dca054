// Reads the usual start of a reference without a token for each part: a short keyword, and short
// numbers with ",", "et" or "à" between them. Masks find the digit spans and the spaces. It gives
// up at anything else, which is left to `lists.read_list`.
//
// A word is known here by the digit that follows it, since no longer phrase could go on from there.
// So a wording in which a phrase has a digit has no short keywords, and none of this is used.
part proofs/usual

import masks
import ./digits { short_value }
import ./glance {
  are_usual_spaces, is_lone_number, is_solid, lone_number_is_token, may_continue_number,
  run_is_spaces, usual_spaces_are_spaces,
}
import ./labels { Label }
import ./lexer { Lexer, Token, Written, longest_wins }
import ./list_reading { Prose, SeenItem }
import ./lists { Item, Joint, adds, seen }
import ./phrases { Phrase }
import ./reading {
  Seen, byte_at, end_of_gap, end_of_part, is_block_at, load_shows, stands_at, token_of,
}
import ./search { end_of_spaces, space_size }
import ./spellings { is_regular, next_byte, spelled_part_stands, spells, start_alike }
import ./wording { Role, ShortKeyword, Wording }

// The masks cover 32 bytes, and a word may be loaded from the last of those.
const window_size = 40

// A bit for each byte of a window that's a digit, and for each that isn't part of a space.
data Spans { digits: u64, solid: u64 }

inline fn spans_in(window: [u8]) -> Spans {
  require window.size == window_size
  claim result.describe(window)

  one: u64 = masks.bitmask_x32(k => window[k] == ' ')
  two: u64 = masks.bitmask_x32(k => (window[k] == 0xc2) & (window[k + 1] == 0xa0))
  Spans { digits: masks.bitmask_x32(k => window[k] -% '0' <= 9), solid: ~(one | two | (two << 1)) }
}

inline fn Spans.is_digit(self, at: Size) -> Bool {
  claim result == has_bit(@digits, at)

  (@digits >> at) & 1 != 0
}

inline fn Spans.spaces_end(self, from: Size) -> Size {
  proved require from <= 32, has_bit(@solid, 33)
  claim from <= result <= 33,
    has_bit(@solid, result),
    every k in from..result { not has_bit(@solid, k) }

  from + (@solid >> from).trailing_zeros()
}

// Returns the keyword at `start` if digits follow it. They're at its `next`.
pub inline fn keyword_at(lexer: Lexer, start: Size) -> Token? {
  claim if result is some(keyword) { is_usual_keyword(lexer, keyword, start) }

  window = try lexer.window_at(start, window_size)
  head = window.load_le64(0)
  keyword = try lexer.wording.short_keywords.first_where(one => one.pattern.matches(head))
  spans = spans_in(window)
  next = spans.spaces_end(keyword.size)
  if not spans.is_digit(next) or start + next >= lexer.text.size { return none }
  proof run_is_spaces(window, spans.solid, 32, keyword.size, next)
  proof keyword_is_token(lexer, start, window, keyword, next)
  Token { role: keyword.role, start, end: start + keyword.size, next: start + next }
}

// Whether it's the token that a plain reading gives, and a keyword with digits at its `next`.
pub spec fn is_usual_keyword(lexer: Lexer, keyword: Token, start: Int) -> Bool {
  lexer.reads(keyword, start)
    and keyword.role.is_keyword()
    and leads_to_digits(lexer.text, keyword.end, keyword.next)
    and lexer.wording.suits_usual_lists()
}

// Adds the items after a keyword from `keyword_at`, and returns the token after them. If it gives
// up, it may have added some.
pub inline fn read_list(lexer: Lexer, keyword: Token, edit items: List<Item>) -> Token? {
  proved require is_usual_keyword(lexer, keyword, keyword.start)
  spec prose = lexer.prose()
  spec expected = prose.list(:leading, prose.after(keyword.end), keyword.role is not :singular)
  claim (old items).is_prefix_of(items)
  claim if lexer.is_whole() and result is not none {
    adds(lexer, old items, items, expected, result)
  }

  takes_many = keyword.role is not :singular
  var joint = Joint.leading, at: Size = keyword.next, is_range_end = false
  loop {
    invariant (old items).is_prefix_of(items),
      not is_range_end or (takes_many and items.size > (old items).size)
    invariant if lexer.is_whole() {
      outcome(prose, items, joint, at, is_range_end, takes_many) == seen(old items) + expected
    }

    spec before = items
    (written, sequel) = try label_at(lexer, at, takes_many)
    if is_range_end {
      edit item = items[items.size - 1]
      (item.last, item.end) = (written, written.end)
    } else {
      items.push(Item { joint, start: at, end: written.end, first: written, last: written })
    }

    prove items.size > (old items).size, items[items.size - 1].end == written.end
    prove if lexer.is_whole() and sequel.role is not :unit {
      outcome_after(prose, items, is_range_end, takes_many) == seen(old items) + expected
    } by {
      label_is_added(lexer, before, items, joint, at, is_range_end, takes_many, written, sequel)
    }

    prove if lexer.is_whole()
        and sequel.next > 0
        and byte_at(lexer.text, sequel.next) is '0'..='9' {
      end_of_gap(lexer.text, sequel.end) == sequel.next
        and prose.after(sequel.end).role is :number | :figure
    }

    match sequel.role {
      :through if is_range_end => return none
      :through | :comma | :also
          if sequel.next > 0 and lexer.is_digit_at(sequel.next) and takes_many => {
        is_range_end = sequel.role is :through
        joint = if sequel.role is :comma { :comma } else { :also }
        at = sequel.next
      }
      :through | :unit => return none
      :comma | :also | :otherwise if takes_many => return lists.read_rest(lexer, sequel, edit items)
      else => return sequel
    }
  }
}

// Reads the label whose digits are at `start`, and the token after it.
inline fn label_at(lexer: Lexer, start: Size, takes_many: Bool) -> (Written, Token)? {
  proved require lexer.wording.suits_usual_lists()
  claim if lexer.is_whole() and result is some((written, next)) {
    is_label_at(lexer, start, written, next)
  }

  window = try lexer.window_at(start, window_size)
  spans = spans_in(window)
  size = (~spans.digits).trailing_zeros()
  if size is not 1..=8 { return none }
  next = spans.spaces_end(size)
  if next > 16 or start + next > lexer.text.size { return none }

  // It may be part of a figure, or the 1 of "1er".
  number = short_value(window.load_le64(0), size)
  is_joined = spans.is_digit(size + 1) & (window[size] -% ',' <= '/' - ',')
  if is_joined | may_continue_number[window[next]] | (number == 1) { return none }

  proof run_is_spaces(window, spans.solid, 32, size, next)
  prove every k in 0..size { has_bit(spans.digits, k) }, not has_bit(spans.digits, size)
  proof number_is_label(lexer, start, window, size, next, number)
  var written = Written { label: Label { number }, start, end: start + size }
  if takes_many and joint_in(window, spans, next) is some((role, end, after)) {
    if start + after >= lexer.text.size { return none }
    proof joint_is_token(lexer.text, lexer.wording, start, window, next, role, end, after)
    return (written, Token { role, start: start + next, end: start + end, next: start + after })
  }

  token = lexer.after(Token { role: :number, start, end: written.end, next: start + next })
  if token.role is not :suffix { return (written, token) }
  (written.label.rank, written.end) = (token.rank, token.end)
  (written, lexer.after(token))
}

const et = "et".bytes.load_le16(0)
const a_grave = "à".bytes.load_le16(0)

// Returns the joint at `at` if digits follow it, where it ends, and where they start.
inline fn joint_in(window: [u8], spans: Spans, at: Size) -> (Role, Size, Size)? {
  require window.size == window_size, at <= 16
  proved require spans.describe(window)
  claim if result is some((role, end, after)) { is_joint(window, at, role, end, after) }

  pair = window.load_le16(at)
  is_comma = window[at] == ','
  end = at + 2 - Int(is_comma)
  after = spans.spaces_end(end)
  if not ((is_comma | (pair == et) | (pair == a_grave)) & spans.is_digit(after)) { return none }
  (if is_comma { :comma } else if pair == et { :also } else { :through }, end, after)
}
