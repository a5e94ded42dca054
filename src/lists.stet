// Reads the list of labels and ranges that follows a keyword, such as "8 bis, 12 à 15 et 20".
import ./lexer { Lexer, Token, Written }
import ./wording { Role }

// What joins an item to the one before: nothing, a comma, "et", or another word such as "ou".
pub type Joint = leading | comma | also | otherwise

pub data Item {
  joint: Joint,
  start: Size,
  end: Size,
  first: Written,
  last: Written,            // the same as `first`, unless it's a range
  is_struck: Bool = false,  // An earlier revision wrote it, as "[14 supprimé]".
}

pub fn Item.is_range(self) -> Bool { @first.start != @last.start }

// Returns as many items as can be read, from `token` on. A singular keyword takes only one label,
// so that "de l'article 12 à 500 euros" isn't a range.
pub fn read_list(lexer: Lexer, keyword: Role, token: Token) -> List<Item> {
  takes_many = keyword is not :singular
  var item = read_item(lexer, :leading, token, takes_many) else return []
  var items: List<Item> = [item]
  while takes_many {
    (joint, next) = read_joint(lexer, item.end) else break
    item = read_item(lexer, joint, next, takes_many) else break
    items.push(item)
  }

  items
}

// Also returns the token after the joint.
fn read_joint(lexer: Lexer, from: Size) -> (Joint, Token)? {
  var token = lexer.token_after(from)
  if token.role is :comma {
    token = lexer.token_after(token.end)
    if token.role is not :also | :otherwise { return (:comma, token) }
  }

  match token.role {
    :also => (:also, lexer.token_after(token.end))
    :otherwise => (:otherwise, lexer.token_after(token.end))
    else => none
  }
}

fn read_item(lexer: Lexer, joint: Joint, token: Token, may_be_range: Bool) -> Item? {
  if token.role is :open_square {
    inside = try read_live_item(lexer, joint, lexer.token_after(token.end), true)
    closing = lexer.token_after(inside.end)
    if closing.role is not :struck { return none }
    return Item { ..inside, start: token.start, end: closing.end, is_struck: true }
  }

  read_live_item(lexer, joint, token, may_be_range)
}

fn read_live_item(lexer: Lexer, joint: Joint, token: Token, may_be_range: Bool) -> Item? {
  first = try if joint is :leading { lexer.label_from(token) } else { later_label(lexer, token) }
  var last = first
  if may_be_range {
    next = lexer.token_after(first.end)
    if next.role is :through {
      last = later_label(lexer, lexer.token_after(next.end)) else first
    }
  }

  Item { joint, start: first.start, end: last.end, first, last }
}

// Only the first number after a keyword is sure to be meant as a label. A later one may be a
// quantity or an ordinal, as in "30 jours", "2°" and "1er alinéa".
fn later_label(lexer: Lexer, token: Token) -> Written? {
  if token.role is not :number { return none }
  written = try lexer.label_from(token)
  follower = lexer.token_after(written.end).role
  is_ordinal = written.label.rank == 0 and written.end > token.end
  if follower is :unit or (is_ordinal and follower is :aside) { none } else { written }
}
