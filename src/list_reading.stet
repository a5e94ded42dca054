// How a list of labels is read from plain tokens. All of this is for claims, which hold both scans
// to it.
import ./lists { Joint }
import ./reading { Seen, byte_at, end_of_gap, end_of_phrase, token_following }
import ./wording { Wording }

// A text, and the wording that it's read under.
pub spec data Prose { text: [u8], wording: Wording }

pub spec data SeenLabel { key: Int, start: Int, end: Int }

pub spec data SeenItem {
  joint: Joint,
  start: Int,
  end: Int,
  first: SeenLabel,
  last: SeenLabel,
  is_struck: Bool = false,
}

pub spec fn Prose.after(self, end: Int) -> Seen { token_following(@text, @wording, end) }

pub spec fn Prose.ordinal_end(self, token: Seen) -> Int {
  claim token.end <= result <= max(token.end, @text.size)

  if token.end != token.start + 1 or byte_at(@text, token.start) != '1' { return token.end }
  start = end_of_gap(@text, token.end)
  end_of_phrase(@text, start, "er") else end_of_phrase(@text, start, "ᵉʳ") else token.end
}

pub spec fn Prose.label(self, token: Seen) -> SeenLabel? {
  claim if result is some(label) {
    label.start == token.start < token.end <= label.end <= @text.size
  }

  if not 0 <= token.start < token.end <= @text.size { return none }
  number = match token.role {
    :number => try @text[token.start..token.end].parse_digits(10)
    :first => 1
    else => return none
  }

  end = @ordinal_end(token)
  next = @after(end)
  if next.role is :suffix {
    SeenLabel { key: 32 * number + next.rank, start: token.start, end: next.end }
  } else {
    SeenLabel { key: 32 * number, start: token.start, end }
  }
}

// After the first, a number may be a quantity or an ordinal.
pub spec fn Prose.later_label(self, token: Seen) -> SeenLabel? {
  if token.role is not :number { return none }
  label = try @label(token)
  is_ordinal = label.key.floor_mod(32) == 0 and label.end > token.end
  follower = @after(label.end).role
  if follower is :unit or (is_ordinal and follower is :aside) { none } else { label }
}

pub spec fn Prose.live_item(self, joint: Joint, token: Seen, may_be_range: Bool) -> SeenItem? {
  first = try if joint is :leading { @label(token) } else { @later_label(token) }
  item = SeenItem { joint, start: first.start, end: first.end, first, last: first }
  next = @after(first.end)
  if may_be_range and next.role is :through { @ended_by(item, @after(next.end)) } else { item }
}

// Makes an item a range, if this token starts a label.
pub spec fn Prose.ended_by(self, item: SeenItem, token: Seen) -> SeenItem {
  if @later_label(token) is some(last) { SeenItem { ..item, last, end: last.end } } else { item }
}

pub spec fn Prose.item(self, joint: Joint, token: Seen, may_be_range: Bool) -> SeenItem? {
  claim if result is some(item) and token.start <= token.end {
    token.start == item.start < item.end <= @text.size and item.is_in_order()
  }

  if token.role is not :open_square { return @live_item(joint, token, may_be_range) }
  inside = try @live_item(joint, @after(token.end), true)
  closing = @after(inside.end)
  if closing.role is not :struck { return none }
  SeenItem { ..inside, start: token.start, end: closing.end, is_struck: true }
}

pub spec fn SeenItem.is_in_order(self) -> Bool {
  @is_struck
    or (@start == @first.start < @first.end
      and @last.end == @end
      and (@last == @first or @first.end <= @last.start < @last.end))
}

// The joint that starts with this token, and the token after it.
pub spec fn Prose.joint(self, first: Seen) -> (Joint, Seen)? {
  token = if first.role is :comma { @after(first.end) } else { first }
  match token.role {
    :also => (Joint.also, @after(token.end))
    :otherwise => (Joint.otherwise, @after(token.end))
    else => if first.role is :comma { (Joint.comma, token) } else { none }
  }
}

// The items after one that ends at `end`.
pub spec fn Prose.rest(self, end: Int) -> [SeenItem] {
  claim stand_in_order(result, end, @text.size)
  decreases @text.size - end

  (joint, token) = @joint(@after(end)) else return []
  item = @item(joint, token, true) else return []
  [item] + @rest(item.end)
}

// The items from this token on. Unless the keyword takes many, there's one label at most.
pub spec fn Prose.list(self, joint: Joint, token: Seen, takes_many: Bool) -> [SeenItem] {
  item = @item(joint, token, takes_many) else return []
  if takes_many { [item] + @rest(item.end) } else { [item] }
}

pub spec fn stand_in_order(items: [SeenItem], from: Int, to: Int) -> Bool {
  every index, item in items {
    from <= item.start < item.end <= to
      and item.is_in_order()
      and (index == 0 or items[index - 1].end <= item.start)
  }
}
