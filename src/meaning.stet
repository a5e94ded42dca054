// What it means for a reference to be rewritten as it should be. All of this is for claims.
import ./concordance { Followed, Span }
import ./labels { Label, spelled }
import ./lexer { Written }
import ./list_reading { Prose }
import ./lists { Item }
import ./plan { Plan }
import ./reading { Seen, byte_at, letter_at }

// An item names each old article from its first label to its last.
pub spec fn names(item: Item, label: Label) -> Bool {
  if item.is_range() {
    item.first.label <= label <= item.last.label
  } else {
    label == item.first.label
  }
}

// Whether its ends are articles, and rise.
pub spec fn is_resolved(plan: Plan, item: Item) -> Bool {
  plan.old_labels().has(item.first.label)
    and (not item.is_range()
      or (plan.old_labels().has(item.last.label) and item.first.label < item.last.label))
}

pub spec fn names_removed(plan: Plan, item: Item) -> Bool {
  any at in 0..plan.old_labels().size {
    names(item, plan.old_labels()[at]) and plan.concordance.new_of(at) is none
  }
}

// Whether none of an item's articles would be written after its last one. They go in their new
// order, and then the removed ones in their old order.
pub spec fn keeps_its_end(plan: Plan, item: Item) -> Bool {
  was = plan.old_labels()
  end_label = if item.is_range() { item.last.label } else { item.first.label }
  every last in 0..was.size {
    if was[last] == end_label and plan.concordance.new_of(last) is some(end) {
      every at in 0..was.size {
        if names(item, was[at]) {
          plan.concordance.new_of(at) is some(position) and position <= end
        }
      }
    }
  }
}

// Whether some parts name just what an item did. Each part is read by the labels at its ends, as a
// reader would. A kept one has new labels, and a removed one has old ones.
pub spec fn name_the_same(plan: Plan, item: Item, parts: Followed) -> Bool {
  was = plan.old_labels()
  (every span in parts.kept { span.first <= span.last < plan.new_count() })
    and (every span in parts.removed { span.first <= span.last < was.size })
    and (every position in 0..plan.new_count() {
      (any span in parts.kept {
        plan.new_key(span.first) <= plan.new_key(position) <= plan.new_key(span.last)
      })
        == any at in 0..was.size {
          names(item, was[at]) and plan.concordance.new_of(at) == position
        }
    })
    and every at in 0..was.size {
      (any span in parts.removed { was[span.first] <= was[at] <= was[span.last] })
        == (names(item, was[at]) and plan.concordance.new_of(at) is none)
    }
}

// A reference's list in the old text. `space` goes before each new suffix.
pub spec data OldList { text: [u8], items: [Item], space: [u8] }

// Whether the items stand in the text one after another, from `from` on.
pub spec fn OldList.is_in_order(self, from: Int) -> Bool {
  every index, item in @items {
    from <= @start_of(index) <= item.start <= item.end <= @text.size
      and (item.is_struck
        or (item.start == item.first.start <= item.first.end
          and (if item.is_range() {
            item.first.end <= item.last.start <= item.last.end == item.end
          } else {
            item.first.end == item.end
          })))
  }
}

// That's so of any list that a scan reads.
pub proof fn read_list_is_in_order(list: OldList, prose: Prose, first: Seen, takes_many: Bool) {
  require list.text == prose.text, 0 <= first.start <= first.end
  require lists.seen(list.items) == prose.list(:leading, first, takes_many)
  claim list.is_in_order(first.start)
}

// Where the item before this one ends, or else where the list starts.
pub spec fn OldList.start_of(self, index: Int) -> Int {
  if 0 < index <= @items.size { @items[index - 1].end } else { @items.first()?.start else 0 }
}

pub spec fn OldList.cut(self, from: Int, to: Int) -> [u8] {
  if 0 <= from <= to <= @text.size { @text[from..to] } else { [] }
}

// Whether `words` are the first `count` items, each rewritten as it should be.
pub spec fn OldList.becomes(self, plan: Plan, count: Int, words: [u8]) -> Bool {
  decreases count

  if count <= 0 { return words.size == 0 }
  any split in 0..words.size + 1 {
    @becomes(plan, count - 1, words[..split]) and @item_becomes(plan, count - 1, words[split..])
  }
}

// The words start with the joint before the item. One that was struck earlier is left as it is.
pub spec fn OldList.item_becomes(self, plan: Plan, index: Int, words: [u8]) -> Bool {
  item = @items.get(index) else return false
  if item.is_struck { return words == @cut(@start_of(index), item.end) }
  any parts: Followed {
    name_the_same(plan, item, parts) and words == @words_for(plan, index, parts)
  }
}

pub spec fn OldList.words_for(self, plan: Plan, index: Int, parts: Followed) -> [u8] {
  item = @items.get(index) else return []
  joint = @cut(@start_of(index), item.start)
  if parts.removed.size == 0 and parts.kept.size == 1 {
    span = parts.kept[0]
    first = joint + @relabeled(item.first, plan.new_key(span.first))
    if span.first == span.last { return first }
    return first
      + @cut(item.first.end, item.last.start)
      + @relabeled(item.last, plan.new_key(span.last))
  }

  all = kept_words(plan, parts.kept, @space) + struck_words(plan, parts.removed, @space)
  next = @items.get(index + 1)?.joint
  last_joint = if next is some(:comma | :also) { ", ".bytes } else { " et ".bytes }
  (if item.joint is :also and next is none and all.size > 1 { ", ".bytes } else { joint })
    + punctuated(all, all.size, last_joint)
    + if parts.removed.size == 0 and parts.kept.last() is some(span) {
      gap_after(plan.new_key(span.last), @text, item.end)
    } else {
      []
    }
}

// A label that doesn't change keeps its spelling.
pub spec fn OldList.relabeled(self, was: Written, key: Int) -> [u8] {
  if key == was.label.key() {
    @cut(was.start, was.end)
  } else {
    spelled(key, @space) + gap_after(key, @text, was.end)
  }
}

// A new label is kept apart from what stands at `end`, if they'd make one word or one figure.
pub spec fn gap_after(key: Int, text: [u8], end: Int) -> [u8] {
  ends_with_letter = key.floor_mod(32) > 0 or key.floor_div(32) == 1
  makes_figure = byte_at(text, end) is ',' | '-' | '.' | '/' and byte_at(text, end + 1) is '0'..='9'
  runs_on = if ends_with_letter { letter_at(text, end) } else { makes_figure }
  if runs_on { " ".bytes } else { [] }
}

pub spec fn kept_words(plan: Plan, spans: [Span], space: [u8]) -> [[u8]] {
  span = spans.last() else return []
  (first, last) =
    (spelled(plan.new_key(span.first), space), spelled(plan.new_key(span.last), space))
  before = kept_words(plan, spans[..spans.size - 1], space)
  if span.last <= span.first { return before + [first] }
  if span.last == span.first + 1 {
    before + [first] + [last]
  } else {
    before + [first + " à ".bytes + last]
  }
}

pub spec fn struck_words(plan: Plan, spans: [Span], space: [u8]) -> [[u8]] {
  claim result.size == spans.size

  span = spans.last() else return []
  first = "[".bytes + spelled(plan.old_key(span.first), space)
  struck = if span.last > span.first {
    first + " à ".bytes + spelled(plan.old_key(span.last), space) + " supprimés]".bytes
  } else {
    first + " supprimé]".bytes
  }

  struck_words(plan, spans[..spans.size - 1], space) + [struck]
}

// The first parts of a list that has `count` in all, each with the joint after it.
pub spec fn punctuated(parts: [[u8]], count: Int, last_joint: [u8]) -> [u8] {
  last = parts.last() else return []
  punctuated(parts[..parts.size - 1], count, last_joint)
    + last
    + joint_before(count - parts.size, last_joint)
}

pub spec fn joint_before(left: Int, last_joint: [u8]) -> [u8] {
  if left <= 0 { [] } else if left == 1 { last_joint } else { ", ".bytes }
}
