// Reads the list of labels and ranges that follows a keyword, such as "8 bis, 12 à 15 et 20".
import ./lexer { Lexer, Token, Written }
import ./list_reading { SeenItem }
import ./wording { Role }

// What joins an item to the one before: nothing, a comma, "et", or another word such as "ou".
pub type Joint = leading | comma | also | otherwise

pub data Item {
  joint: Joint,
  start: Size,
  end: Size,
  first: Written,
  last: Written,            // the same as `first`, unless it's a range
  is_struck: Bool = false,  // An earlier revision wrote it, as "[14 supprimé]".
}

pub fn Item.is_range(self) -> Bool { @first.start != @last.start }

pub spec fn Item.seen(self) -> SeenItem {
  SeenItem {
    joint: @joint,
    start: @start,
    end: @end,
    first: @first.seen(),
    last: @last.seen(),
    is_struck: @is_struck,
  }
}

pub spec fn seen(items: [Item]) -> [SeenItem] { items.map(item => item.seen()) }

// Whether the items that were added are those expected, and `next` is the token after them.
pub spec fn adds(
  lexer: Lexer,
  before: [Item],
  now: [Item],
  expected: [SeenItem],
  next: Token?,
) -> Bool {
  token = next else return expected.size == 0 and now == before
  before.is_prefix_of(now)
    and seen(now) == seen(before) + expected
    and expected.size > 0
    and lexer.is_after(token, now[now.size - 1].end)
}

spec fn is_item(lexer: Lexer, found: (Item, Token)?, expected: SeenItem?) -> Bool {
  (item, next) = found else return expected is none
  expected == item.seen() and lexer.is_after(next, item.end)
}

// Adds as many items as can be read from `first` on, and returns the token after the last of them.
// A singular keyword takes only one label, so that "de l'article 12 à 500 euros" isn't a range.
pub fn read_list(lexer: Lexer, keyword: Role, first: Token, edit items: List<Item>) -> Token? {
  claim if lexer.has_read(first) {
    adds(
      lexer,
      old items,
      items,
      lexer.prose().list(:leading, first.seen(), keyword is not :singular),
      result,
    )
  }

  takes_many = keyword is not :singular
  (item, next) = try read_item(lexer, :leading, first, takes_many)
  items.push(item)
  if takes_many { read_rest(lexer, next, edit items) } else { next }
}

// Does the same from the token after an item.
pub fn read_rest(lexer: Lexer, first: Token, edit items: List<Item>) -> Token {
  spec end = (old items).last()?.end else 0
  spec is_next = (old items).size > 0 and lexer.is_whole() and lexer.is_after(first, end)
  claim (old items).is_prefix_of(items)
  claim if is_next {
    seen(items) == seen(old items) + lexer.prose().rest(end)
      and lexer.is_after(result, items[items.size - 1].end)
  }

  var after = first
  loop {
    invariant (old items).is_prefix_of(items)
    invariant if is_next {
      done = items[items.size - 1].end
      seen(items) + lexer.prose().rest(done) == seen(old items) + lexer.prose().rest(end)
        and lexer.is_after(after, done)
    }

    (joint, token) = read_joint(lexer, after) else return after
    (item, next) = read_item(lexer, joint, token, true) else return after
    items.push(item)
    after = next
  }
}

// Each of these also returns the token after what it has read.
pub inline fn read_joint(lexer: Lexer, first: Token) -> (Joint, Token)? {
  claim if lexer.has_read(first) {
    expected = lexer.prose().joint(first.seen())
    if result is some((joint, token)) {
      expected == (joint, token.seen()) and lexer.has_read(token)
    } else {
      expected is none
    }
  }

  var token = first
  if token.role is :comma {
    token = lexer.after(token)
    if token.role is not :also | :otherwise { return (:comma, token) }
  }

  match token.role {
    :also => (:also, lexer.after(token))
    :otherwise => (:otherwise, lexer.after(token))
    else => none
  }
}

inline fn read_item(
  lexer: Lexer,
  joint: Joint,
  token: Token,
  may_be_range: Bool,
) -> (Item, Token)? {
  claim if lexer.has_read(token) {
    is_item(lexer, result, lexer.prose().item(joint, token.seen(), may_be_range))
  }

  if token.role is :open_square { return read_struck_item(lexer, joint, token) }
  read_live_item(lexer, joint, token, may_be_range)
}

pub fn read_struck_item(lexer: Lexer, joint: Joint, bracket: Token) -> (Item, Token)? {
  (inside, closing) = try read_live_item(lexer, joint, lexer.after(bracket), true)
  if closing.role is not :struck { return none }
  item = Item { ..inside, start: bracket.start, end: closing.end, is_struck: true }
  (item, lexer.after(closing))
}

inline fn read_live_item(
  lexer: Lexer,
  joint: Joint,
  token: Token,
  may_be_range: Bool,
) -> (Item, Token)? {
  claim if lexer.has_read(token) {
    is_item(lexer, result, lexer.prose().live_item(joint, token.seen(), may_be_range))
  }

  (first, after) = try if joint is :leading {
    lexer.label_from(token)
  } else {
    later_label(lexer, token)
  }

  (last, next) = if may_be_range and after.role is :through {
    later_label(lexer, lexer.after(after)) else (first, after)
  } else {
    (first, after)
  }

  (Item { joint, start: first.start, end: last.end, first, last }, next)
}

// Only the first number after a keyword is sure to be meant as a label. A later one may be a
// quantity or an ordinal, as in "30 jours", "2°" and "1er alinéa".
inline fn later_label(lexer: Lexer, token: Token) -> (Written, Token)? {
  claim if lexer.has_read(token) {
    lexer.is_label(result, lexer.prose().later_label(token.seen()))
  }

  if token.role is not :number { return none }
  (written, next) = try lexer.label_from(token)
  is_ordinal = written.label.rank == 0 and written.end > token.end
  if next.role is :unit or (is_ordinal and next.role is :aside) { none } else { (written, next) }
}
