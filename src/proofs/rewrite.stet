// The steps from positions, which a concordance speaks of, to labels and words.
part of rewrite

spec fn is_span_of(plan: Plan, item: Item, range: Span) -> Bool {
  was = plan.old_labels()
  range.first <= range.last < was.size
    and was[range.first] == item.first.label
    and if item.is_range() {
      range.first < range.last and was[range.last] == item.last.label
    } else {
      range.first == range.last
    }
}

// What `Concordance.follow` claims.
spec fn is_followed(plan: Plan, range: Span, parts: Followed) -> Bool {
  concordance = plan.concordance
  (every span in parts.kept { span.first <= span.last })
    and (every position: Int {
      if covers(parts.kept, position) { concordance.comes_from(position, range) }
    })
    and (every span in parts.removed { concordance.lost_all(span, range) })
    and every at in range.first..range.last + 1 {
      if concordance.new_of(at) is some(position) {
        covers(parts.kept, position)
      } else {
        covers(parts.removed, at)
      }
    }
}

// Labels rise in both rulebooks, so a span of labels holds the same articles as one of positions.
proof fn positions_are_labels(plan: Plan, item: Item, range: Span, parts: Followed) {
  require is_span_of(plan, item, range), is_followed(plan, range, parts)
  claim name_the_same(plan, item, parts)
  claim (parts.removed.size > 0) == names_removed(plan, item)

  was = plan.old_labels()
  prove every at in 0..was.size { names(item, was[at]) == (range.first <= at <= range.last) }
  prove every at in 0..was.size {
    if plan.concordance.new_of(at) is some(position) { 0 <= position < plan.new_count() }
  } by {
    labels_agree(plan, at)
  }

  prove every span in parts.kept { span.last < plan.new_count() } by {
    prove covers(parts.kept, span.last)
  }

  prove every later in 0..plan.new_count() {
    every earlier in 0..later { plan.new_key(earlier) < plan.new_key(later) }
  } by {
    new_labels_rise(plan, earlier, later)
  }

  prove every position in 0..plan.new_count() {
    covers(parts.kept, position) == any span in parts.kept {
      plan.new_key(span.first) <= plan.new_key(position) <= plan.new_key(span.last)
    }
  }

  prove every at in 0..was.size {
    covers(parts.removed, at)
      == any span in parts.removed { was[span.first] <= was[at] <= was[span.last] }
  }

  if parts.removed.size > 0 {
    prove plan.concordance.new_of(parts.removed[0].first) is none
  }
}

spec fn whole(plan: Plan, range: Span) -> Followed {
  first = Size.of(plan.concordance.new_of(range.first) else 0) else 0
  last = Size.of(plan.concordance.new_of(range.last) else 0) else 0
  Followed { kept: [Span { first, last }], removed: [] }
}

// The ends' own changes give the labels that following the range would.
proof fn whole_is_followed(plan: Plan, range: Span) {
  require range.first <= range.last < plan.old_labels().size
  require plan.change_of(range.first).fate is not :removed
  require if plan.concordance.new_of(range.first) is some(first) {
    every at in range.first..range.last + 1 {
      plan.concordance.new_of(at) == first + (at - range.first)
    }
  }

  spec span = whole(plan, range).kept[0]
  claim is_followed(plan, range, whole(plan, range)),
    span.last - span.first == range.last - range.first
  claim plan.new_key(span.first)
    == plan.change_of(range.first).key_for(plan.old_labels()[range.first])
  claim plan.new_key(span.last) == plan.change_of(range.last).key_for(plan.old_labels()[range.last])

  labels_agree(plan, range.first)
  labels_agree(plan, range.last)
  prove every position in span.first..span.last + 1 {
    plan.concordance.comes_from(position, range)
  } by {
    prove plan.concordance.new_of(range.first + (position - span.first)) == position
  }
}

proof fn one_span_has_two_ends(plan: Plan, item: Item, range: Span, parts: Followed) {
  require is_span_of(plan, item, range), is_followed(plan, range, parts)
  require item.is_range() or plan.change_of(range.first).fate is :removed
  require parts.removed.size == 0, parts.kept.size == 1
  claim item.is_range(), parts.kept[0].first < parts.kept[0].last

  if range.first < range.last {
    no_position_is_shared(plan.concordance, range.first, range.last)
  }
}

spec fn has_item(now: [u8], before: [u8], list: OldList, plan: Plan, index: Int) -> Bool {
  before.is_prefix_of(now) and list.item_becomes(plan, index, now[before.size..])
}

// Whether one more item has been written since the copier and the output were as given.
spec fn Copier.has_rewritten(
  self,
  output: Buffer,
  was: Copier,
  old_output: Buffer,
  items: [Item],
  index: Int,
  plan: Plan,
) -> Bool {
  list = old_list(was.text, items)
  (start, end) = (list.start_of(index), list.start_of(index + 1))
  @text == was.text
    and old_output.held().is_prefix_of(output.held())
    and if list.is_in_order(0) and was.done <= start {
      @done <= end and has_item(@made(output, end), was.made(old_output, start), list, plan, index)
    }
}

proof fn item_is_rewritten(before: [u8], list: OldList, plan: Plan, index: Int, parts: Followed) {
  require 0 <= index < list.items.size, not list.items[index].is_struck
  require name_the_same(plan, list.items[index], parts)
  claim has_item(before + list.words_for(plan, index, parts), before, list, plan, index)
}

proof fn list_goes_on(now: [u8], before: [u8], lead: [u8], list: OldList, plan: Plan, index: Int) {
  require 0 <= index,
    has_list(before, lead, list, plan, index),
    has_item(now, before, list, plan, index)
  claim has_list(now, lead, list, plan, index + 1)
}

proof fn kept_count(plan: Plan, spans: [Span], space: [u8]) {
  claim kept_words(plan, spans, space).size == spans.size + spans.count(is_pair)

  if spans.size > 0 { kept_count(plan, spans[..spans.size - 1], space) }
}

// Whether the output has gained just the `written` parts of a list of `count`.
spec fn Parts.has_written(self, written: [[u8]], count: Int, before: [u8], now: [u8]) -> Bool {
  @left == count - written.size and now == before + punctuated(written, count, @last_joint.bytes)
}
