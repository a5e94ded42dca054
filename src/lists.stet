// Reads the list of labels and ranges that follows a keyword, such as "8 bis, 12 à 15 et 20".
import ./lexer { Lexer, Token, Written }
import ./wording { Role }

// What joins an item to the one before: nothing, a comma, "et", or another word such as "ou".
pub type Joint = leading | comma | also | otherwise

pub data Item {
  joint: Joint,
  start: Size,
  end: Size,
  first: Written,
  last: Written,            // the same as `first`, unless it's a range
  is_struck: Bool = false,  // An earlier revision wrote it, as "[14 supprimé]".
}

pub fn Item.is_range(self) -> Bool { @first.start != @last.start }

// Adds as many items as can be read from `first` on, and returns the token after the last of them.
// A singular keyword takes only one label, so that "de l'article 12 à 500 euros" isn't a range.
pub fn read_list(lexer: Lexer, keyword: Role, first: Token, edit items: List<Item>) -> Token? {
  takes_many = keyword is not :singular
  (item, next) = try read_item(lexer, :leading, first, takes_many)
  items.push(item)
  if takes_many { read_rest(lexer, next, edit items) } else { next }
}

// Does the same from the token after an item.
pub fn read_rest(lexer: Lexer, first: Token, edit items: List<Item>) -> Token {
  var after = first
  loop {
    (joint, token) = read_joint(lexer, after) else return after
    (item, next) = read_item(lexer, joint, token, true) else return after
    items.push(item)
    after = next
  }
}

// Each of these also returns the token after what it has read.
inline fn read_joint(lexer: Lexer, first: Token) -> (Joint, Token)? {
  var token = first
  if token.role is :comma {
    token = lexer.after(token)
    if token.role is not :also | :otherwise { return (:comma, token) }
  }

  match token.role {
    :also => (:also, lexer.after(token))
    :otherwise => (:otherwise, lexer.after(token))
    else => none
  }
}

inline fn read_item(
  lexer: Lexer,
  joint: Joint,
  token: Token,
  may_be_range: Bool,
) -> (Item, Token)? {
  if token.role is :open_square { return read_struck_item(lexer, joint, token) }
  read_live_item(lexer, joint, token, may_be_range)
}

fn read_struck_item(lexer: Lexer, joint: Joint, bracket: Token) -> (Item, Token)? {
  (inside, closing) = try read_live_item(lexer, joint, lexer.after(bracket), true)
  if closing.role is not :struck { return none }
  item = Item { ..inside, start: bracket.start, end: closing.end, is_struck: true }
  (item, lexer.after(closing))
}

inline fn read_live_item(
  lexer: Lexer,
  joint: Joint,
  token: Token,
  may_be_range: Bool,
) -> (Item, Token)? {
  (first, after) = try if joint is :leading {
    lexer.label_from(token)
  } else {
    later_label(lexer, token)
  }

  (last, next) = if may_be_range and after.role is :through {
    later_label(lexer, lexer.after(after)) else (first, after)
  } else {
    (first, after)
  }

  (Item { joint, start: first.start, end: last.end, first, last }, next)
}

// Only the first number after a keyword is sure to be meant as a label. A later one may be a
// quantity or an ordinal, as in "30 jours", "2°" and "1er alinéa".
inline fn later_label(lexer: Lexer, token: Token) -> (Written, Token)? {
  if token.role is not :number { return none }
  (written, next) = try lexer.label_from(token)
  is_ordinal = written.label.rank == 0 and written.end > token.end
  if next.role is :unit or (is_ordinal and next.role is :aside) { none } else { (written, next) }
}
