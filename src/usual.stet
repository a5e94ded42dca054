// Reads the usual start of a reference without a token for each part: a short keyword, and short
// numbers with ",", "et" or "à" between them. Masks find the digit spans and the spaces. It gives
// up at anything else, which is left to `lists.read_list`.
//
// A word is known here by the digit that follows it, since no longer phrase could go on from there.
// So a wording in which a phrase has a digit has no short keywords, and none of this is used.
import masks
import ./digits { short_value }
import ./glance { may_continue_number }
import ./labels { Label }
import ./lexer { Lexer, Token, Written }
import ./lists { Item, Joint }
import ./wording { Role }

// The masks cover 32 bytes, and a word may be loaded from the last of those.
const window_size = 40

// A bit for each byte of a window that's a digit, and for each that isn't part of a space.
data Spans { digits: u64, solid: u64 }

inline fn spans_in(window: [u8]) -> Spans {
  require window.size == window_size

  one: u64 = masks.bitmask_x32(k => window[k] == ' ')
  two: u64 = masks.bitmask_x32(k => (window[k] == 0xc2) & (window[k + 1] == 0xa0))
  Spans { digits: masks.bitmask_x32(k => window[k] -% '0' <= 9), solid: ~(one | two | (two << 1)) }
}

inline fn Spans.is_digit(self, at: Size) -> Bool { (@digits >> at) & 1 != 0 }

inline fn Spans.spaces_end(self, from: Size) -> Size { from + (@solid >> from).trailing_zeros() }

// Returns the keyword at `start` if digits follow it. They're at its `next`.
pub inline fn keyword_at(lexer: Lexer, start: Size) -> Token? {
  window = try lexer.window_at(start, window_size)
  head = window.load_le64(0)
  keyword = try lexer.wording.short_keywords.first_where(one => one.pattern.matches(head))
  spans = spans_in(window)
  next = spans.spaces_end(keyword.size)
  if not spans.is_digit(next) or start + next >= lexer.text.size { return none }
  Token { role: keyword.role, start, end: start + keyword.size, next: start + next }
}

// Adds the items after a keyword from `keyword_at`, and returns the token after them. If it gives
// up, it may have added some.
pub inline fn read_list(lexer: Lexer, keyword: Token, edit items: List<Item>) -> Token? {
  takes_many = keyword.role is not :singular
  var joint = Joint.leading, at: Size = keyword.next, is_range_end = false
  loop {
    (written, sequel) = try label_at(lexer, at, takes_many)
    if is_range_end {
      edit item = items[items.size - 1]
      (item.last, item.end) = (written, written.end)
    } else {
      items.push(Item { joint, start: at, end: written.end, first: written, last: written })
    }

    match sequel.role {
      :through if is_range_end => return none
      :through | :comma | :also
          if sequel.next > 0 and lexer.is_digit_at(sequel.next) and takes_many => {
        is_range_end = sequel.role is :through
        joint = if sequel.role is :comma { :comma } else { :also }
        at = sequel.next
      }
      :through | :unit => return none
      :comma | :also | :otherwise if takes_many => return lists.read_rest(lexer, sequel, edit items)
      else => return sequel
    }
  }
}

// Reads the label whose digits are at `start`, and the token after it.
inline fn label_at(lexer: Lexer, start: Size, takes_many: Bool) -> (Written, Token)? {
  window = try lexer.window_at(start, window_size)
  spans = spans_in(window)
  size = (~spans.digits).trailing_zeros()
  if size is not 1..=8 { return none }
  next = spans.spaces_end(size)
  if next > 16 or start + next > lexer.text.size { return none }

  // It may be part of a figure, or the 1 of "1er".
  number = short_value(window.load_le64(0), size)
  is_joined = spans.is_digit(size + 1) & (window[size] -% ',' <= '/' - ',')
  if is_joined | may_continue_number[window[next]] | (number == 1) { return none }

  var written = Written { label: Label { number }, start, end: start + size }
  if takes_many and joint_in(window, spans, next) is some((role, end, after)) {
    if start + after >= lexer.text.size { return none }
    return (written, Token { role, start: start + next, end: start + end, next: start + after })
  }

  token = lexer.after(Token { role: :number, start, end: written.end, next: start + next })
  if token.role is not :suffix { return (written, token) }
  (written.label.rank, written.end) = (token.rank, token.end)
  (written, lexer.after(token))
}

const et = "et".bytes.load_le16(0)
const a_grave = "à".bytes.load_le16(0)

// Returns the joint at `at` if digits follow it, where it ends, and where they start.
inline fn joint_in(window: [u8], spans: Spans, at: Size) -> (Role, Size, Size)? {
  require window.size == window_size, at <= 16

  pair = window.load_le16(at)
  is_comma = window[at] == ','
  end = at + 2 - Int(is_comma)
  after = spans.spaces_end(end)
  if not ((is_comma | (pair == et) | (pair == a_grave)) & spans.is_digit(after)) { return none }
  (if is_comma { :comma } else if pair == et { :also } else { :through }, end, after)
}
