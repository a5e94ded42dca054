// Writes one reference to the rulebook anew, so that it names the same articles under a plan.
part proofs/rewrite

import ./buffer { Buffer }
import ./concordance { Followed, Span, covers, no_position_is_shared }
import ./context { Doubt }
import ./labels { Label, spelled }
import ./lexer { Written, starts_with_letter }
import ./lists { Item }
import ./meaning {
  OldList, gap_after, is_resolved, joint_before, keeps_its_end, kept_words, name_the_same, names,
  names_removed, punctuated, struck_words,
}
import ./plan { Plan, labels_agree, new_labels_rise }
import ./references { Reference }
import ./wording

// Why a drafter has to look at a reference.
pub type Flag =
  | doubtful(Doubt)
  | unknown(Label)
  | backward(Label, Label)
  | removed  // It names an article that this revision removes,
  | struck   // or that an earlier one did.

pub fn Flag.note(self) -> Text {
  match self {
    :doubtful(doubt) => doubt.reason
    :unknown(label) => "there's no article {label}"
    :backward(first, last) => "the range from {first} to {last} doesn't rise"
    :removed => "it names a removed article"
    :struck => "it names an article that was removed earlier"
  }
}

// Copies an old text to an output, in as few pieces as what changes in it allows.
pub type Copier {
  pub readonly text: [u8],
  pub readonly done: Size = 0,
  pub end: Size = 0,  // of what's still to be copied before a jump
}

pub fn Copier.new(text: [u8]) -> Copier { Copier { text } }

// What the output will hold once the text is copied up to `end`.
pub spec fn Copier.made(self, output: Buffer, end: Int) -> [u8] {
  if @done <= end <= @text.size { output.held() + @text[@done..end] } else { output.held() }
}

pub inline fn Copier.copy_to(edit self, end: Size, edit output: Buffer) {
  claim old @done <= end <= @text.size, @done == end, @text == old @text
  claim output.held() == (old self).made(old output, end)

  output.extend_from(@text, @done, end)
  @done = end
}

pub fn Copier.flush(edit self, edit output: Buffer) { @copy_to(@end, edit output) }

pub fn Copier.jump_to(edit self, start: Size, edit output: Buffer) {
  @flush(edit output)
  (@done, @end) = (start, start)
}

// Writes a label in place of `from..to`, with the kind of space that comes before `first_label`.
pub inline fn Copier.put_label(
  edit self,
  from: Size,
  to: Size,
  label: Label,
  first_label: Size,
  edit output: Buffer,
) {
  claim old @done <= from <= @text.size, @done == to, @text == old @text
  claim output.held()
    == (old self).made(old output, from)
      + spelled(label.key(), space_at(@text, first_label))
      + gap_after(label.key(), @text, to)

  @copy_to(from, edit output)
  label.write_bytes(if label.rank > 0 { space_before(@text, first_label) } else { "" }, edit output)
  @done = to
  @end_label(label, edit output)
}

// Following an item takes lookups in turn, each of which may miss the cache. Starting each for many
// items at once overlaps their waits.
pub fn prefetch(plan: Plan, items: [Item]) {
  index = plan.old_index
  for item in items { index.prefetch(item.first.label) }
  for item in items {
    at = index.estimate(item.first.label) else continue
    index.labels.prefetch(at)
    plan.concordance.cuts.prefetch(at)
  }
}

// Takes the copier as far as the reference's last change, if it has one. If any part can't be
// resolved, no number is changed, and a marker keeps later revisions from trusting them.
pub inline fn write(
  edit copier: Copier,
  reference: Reference,
  items: [Item],
  plan: Plan,
  edit output: Buffer,
) -> Flag? {
  spec list = old_list((old copier).text, items)
  spec is_clear = can_resolve(reference, items, plan)

  // Each item of a clear reference names the same articles as before, and its removed ones are
  // struck. Nothing before the list is changed.
  claim if is_clear and items.size > 0 and list.is_in_order(old copier.done) {
    lead = (old copier).made(old output, list.start_of(0))
    now = copier.made(output, list.start_of(items.size))
    has_list(now, lead, list, plan, items.size)
      or (reference.limits.needs_comma_after_1er
        and now.ends_with(",")
        and has_list(now[..now.size - 1], lead, list, plan, items.size))
  }

  // It's flagged just if it names a removed article.
  claim if is_clear { result == flag_for(plan, items) }

  // Any other is flagged and marked, and none of its numbers is touched.
  claim if not is_clear {
    result is some(:doubtful(_) | :unknown(_) | :backward(_, _))
      and copier.done == reference.keyword_end
      and output.held()
        == (old copier).made(old output, reference.keyword_end)
          + if reference.is_marked { [] } else { spaced_marker.bytes }
  }

  (done, size) = (copier.done, output.size)
  flag = write_list(edit copier, reference, items, plan, edit output) catch Flag(problem) {
    output.truncate(size)
    copier.done = done
    copier.copy_to(reference.keyword_end, edit output)
    if not reference.is_marked { output.extend(spaced_marker) }
    return problem
  }

  // "3, 12 alinéa 2" mustn't become "3, 1er alinéa 2", which would be read as a part of article 3.
  if reference.limits.needs_comma_after_1er
      and items.size > 1
      and copier.done == items[items.size - 1].end
      and output.bytes().trim_end().ends_with("1er") {
    output.push(',')
  }

  flag
}

const spaced_marker: Text = " " + wording.marker

inline fn write_list(
  edit copier: Copier,
  reference: Reference,
  items: [Item],
  plan: Plan,
  edit output: Buffer,
) -> Flag? {
  spec list = old_list((old copier).text, items)
  spec is_in_order = items.size > 0 and list.is_in_order((old copier).done)
  spec lead = (old copier).made(old output, list.start_of(0))
  claim copier.text == old copier.text, (old output).held().is_prefix_of(output.held())
  claim succeeds == can_resolve(reference, items, plan)
  claim if fails Flag(problem) { problem is :doubtful(_) | :unknown(_) | :backward(_, _) }
  claim if succeeds and is_in_order {
    has_list(copier.made(output, list.start_of(items.size)), lead, list, plan, items.size)
  }

  claim if succeeds { result == flag_for(plan, items) }

  if reference.verdict is :doubtful(doubt) { fail Flag.doubtful(doubt) }
  var flag: Flag? = none
  for index, item in items {
    invariant if is_in_order {
      copier.done <= list.start_of(index)
        and has_list(copier.made(output, list.start_of(index)), lead, list, plan, index)
    }

    spec before = copier.made(output, list.start_of(index))
    if item.is_struck {
      flag = flag else :struck
    } else if copier.write_item(items, index, plan, old_span(plan, item), edit output) {
      flag = :removed
    }

    spec now = copier.made(output, item.end)
    prove if is_in_order { has_list(now, lead, list, plan, index + 1) } by {
      list_goes_on(now, before, lead, list, plan, index)
    }
  }

  // In "10 à 15 et 30, alinéa 2", the paragraph would no longer be article 15's.
  if reference.limits.must_keep_last_article
      and items.last() is some(last)
      and not last.is_struck
      and not last_stays_last(plan, last) {
    fail Flag.doubtful(:vague)
  }

  flag
}

fn last_stays_last(plan: Plan, item: Item) -> Bool {
  claim succeeds == is_resolved(plan, item), if succeeds { result == keeps_its_end(plan, item) }

  plan.concordance.keeps_end(old_span(plan, item))
}

inline fn old_span(plan: Plan, item: Item) -> Span {
  claim succeeds == is_resolved(plan, item), if succeeds { is_span_of(plan, item, result) }
  claim if fails Flag(problem) { problem is :unknown(_) | :backward(_, _) }

  first = plan.old_index.find(item.first.label) else fail Flag.unknown(item.first.label)
  if not item.is_range() { return Span { first, last: first } }
  last = plan.old_index.find(item.last.label) else fail Flag.unknown(item.last.label)
  if first >= last { fail Flag.backward(item.first.label, item.last.label) }
  Span { first, last }
}

// Returns whether the item names a removed article.
inline fn Copier.write_item(
  edit self,
  items: [Item],
  index: Size,
  plan: Plan,
  range: Span,
  edit output: Buffer,
) -> Bool {
  proved require index < items.size,
    not items[index].is_struck,
    is_span_of(plan, items[index], range)
  claim result == names_removed(plan, items[index])
  claim @has_rewritten(output, old self, old output, items, index, plan)

  item = items[index]
  change = plan.change_at(range.first)
  if change.fate is :removed or (item.is_range() and not plan.concordance.stays_whole(range)) {
    return @follow_item(items, index, plan, range, edit output)
  }

  spec list = old_list(@text, items)
  spec parts = whole(plan, range)
  proof whole_is_followed(plan, range)
  proof positions_are_labels(plan, item, range, parts)
  @relabel(item.first, change.relabel(item.first.label), items[0].start, edit output)
  if item.is_range() {
    last = plan.change_at(range.last).relabel(item.last.label)
    @relabel(item.last, last, items[0].start, edit output)
  }

  prove if list.is_in_order(0) and old @done <= list.start_of(index) {
    @made(output, item.end)
      == (old self).made(old output, list.start_of(index)) + list.words_for(plan, index, parts)
  }

  proof item_is_rewritten(
    (old self).made(old output, list.start_of(index)),
    list,
    plan,
    index,
    parts,
  )
  false
}

// An item that keeps its shape also keeps its spaces, and the spelling of any unchanged label.
inline fn Copier.relabel(
  edit self,
  was: Written,
  label: Label,
  first_label: Size,
  edit output: Buffer,
) {
  claim @text == old @text, (old output).held().is_prefix_of(output.held())
  claim if old @done <= was.start <= was.end <= @text.size {
    @done <= was.end
      and @made(output, was.end)
        == (old self).made(old output, was.start)
          + if label == was.label {
            @text[was.start..was.end]
          } else {
            spelled(label.key(), space_at(@text, first_label))
              + gap_after(label.key(), @text, was.end)
          }
  }

  if label != was.label {
    @put_label(was.start, was.end, label, first_label, edit output)
  }
}

// "12à15" mustn't become "8 terà15", which would be read as article 8, nor "8 bis,9" become "7,9".
inline fn Copier.end_label(self, label: Label, edit output: Buffer) {
  claim output.held() == (old output).held() + gap_after(label.key(), @text, @done)

  rest = @text[@done..]
  runs_on = if label.rank > 0 or label.number == 1 {
    starts_with_letter(rest)
  } else {
    rest is [',' | '-' | '.' | '/', '0'..='9', ..]
  }

  if runs_on { output.push(' ') }
}

// Writes a removed article, or a range that doesn't stay whole. Returns whether one is removed.
fn Copier.follow_item(
  edit self,
  items: [Item],
  index: Size,
  plan: Plan,
  range: Span,
  edit output: Buffer,
) -> Bool {
  proved require index < items.size,
    not items[index].is_struck,
    is_span_of(plan, items[index], range)
  proved require items[index].is_range() or plan.change_of(range.first).fate is :removed
  claim result == names_removed(plan, items[index])
  claim @has_rewritten(output, old self, old output, items, index, plan)

  (item, next) = (items[index], items.get(index + 1)?.joint)
  followed = plan.concordance.follow(range)
  spec list = old_list(@text, items)
  spec before = @made(output, list.start_of(index))
  spec is_in_order = list.is_in_order(0) and @done <= list.start_of(index)
  proof positions_are_labels(plan, item, range, followed)
  proof item_is_rewritten(before, list, plan, index, followed)
  if followed.removed.is_empty() and followed.kept is [span] {
    proof one_span_has_two_ends(plan, item, range, followed)
    @relabel(item.first, plan.new_label(span.first), items[0].start, edit output)
    @relabel(item.last, plan.new_label(span.last), items[0].start, edit output)
    prove if is_in_order {
      @made(output, item.end) == before + list.words_for(plan, index, followed)
    }

    return false
  }

  // "5 et 12 à 15" becomes "5, 12, 13 et 20", with only its last "et".
  count = followed.kept.size + followed.kept.count(is_pair) + followed.removed.size
  proof kept_count(plan, followed.kept, list.space)
  if item.joint is :also and next is none and count > 1 {
    @copy_to(items[index - 1].end, edit output)
    output.extend(", ")
  } else {
    @copy_to(item.start, edit output)
  }

  // The parts end with "et", unless the list that they're in carries on with a comma or its own.
  last_joint = if next is some(:comma | :also) { ", " } else { " et " }
  var parts = Parts { left: count, last_joint, space: space_before(@text, items[0].start) }
  parts.write_all(followed, plan, edit output)
  @done = item.end
  if followed.removed.is_empty() and followed.kept.last() is some(span) {
    @end_label(plan.new_label(span.last), edit output)
  }

  prove if is_in_order {
    @made(output, item.end) == before + list.words_for(plan, index, followed)
  }

  not followed.removed.is_empty()
}

// Two neighbors are listed, and not written as a range.
fn is_pair(span: Span) -> Bool { span.last == span.first + 1 }

// The parts that an item has broken into.
type Parts { left: Int, last_joint: Str, space: Str }

// Removed articles go last, in brackets and under their old labels, which others may now have.
fn Parts.write_all(edit self, followed: Followed, plan: Plan, edit output: Buffer) {
  proved require every span in followed.removed { span.first <= span.last }
  claim output.held()
    == (old output).held() + punctuated(
      kept_words(plan, followed.kept, old @space)
        + struck_words(plan, followed.removed, old @space),
      old @left,
      old @last_joint,
    )

  for index, span in followed.kept {
    invariant @space == old @space, @last_joint == old @last_joint
    invariant @has_written(
      kept_words(plan, followed.kept[..index], @space),
      old @left,
      (old output).held(),
      output.held(),
    )

    plan.new_label(span.first).write_bytes(@space, edit output)
    if span.last > span.first {
      if is_pair(span) { @end_part(edit output) } else { output.extend(" à ") }
      plan.new_label(span.last).write_bytes(@space, edit output)
    }

    @end_part(edit output)
  }

  for index, span in followed.removed {
    invariant @space == old @space, @last_joint == old @last_joint
    invariant @has_written(
      kept_words(plan, followed.kept, @space)
        + struck_words(plan, followed.removed[..index], @space),
      old @left,
      (old output).held(),
      output.held(),
    )

    output.push('[')
    plan.old_label(span.first).write_bytes(@space, edit output)
    if span.last > span.first {
      output.extend(" à ")
      plan.old_label(span.last).write_bytes(@space, edit output)
    }

    output.extend(if span.first == span.last { " supprimé]" } else { " supprimés]" })
    @end_part(edit output)
  }
}

fn Parts.end_part(edit self, edit output: Buffer) {
  claim @left == old @left - 1, @space == old @space, @last_joint == old @last_joint
  claim output.held() == (old output).held() + joint_before(@left, @last_joint)

  @left -= 1
  if @left > 0 {
    output.extend(if @left == 1 { @last_joint } else { ", " })
  }
}

// A new suffix is set off by a no-break space if the label at `start` is.
pub fn space_before(text: [u8], start: Size) -> Str {
  claim result.bytes == space_at(text, start)

  match text[..start] {
    [.., 0xc2, 0xa0] => "\u{a0}"
    [.., 0xe2, 0x80, 0xaf] => "\u{202f}"
    [.., 0xe2, 0x80, 0x87] => "\u{2007}"
    else => " "
  }
}

pub spec fn space_at(text: [u8], start: Int) -> [u8] {
  if appears_at(text, "\u{a0}", start - 2) { return "\u{a0}".bytes }
  if appears_at(text, "\u{2007}", start - 3) { return "\u{2007}".bytes }
  if appears_at(text, "\u{202f}", start - 3) { "\u{202f}".bytes } else { " ".bytes }
}

spec fn old_list(text: [u8], items: [Item]) -> OldList {
  OldList { text, items, space: space_at(text, items.first()?.start else 0) }
}

// Whether `now` is `lead` and then the first `count` items, rewritten.
spec fn has_list(now: [u8], lead: [u8], list: OldList, plan: Plan, count: Int) -> Bool {
  lead.is_prefix_of(now) and list.becomes(plan, count, now[lead.size..])
}

spec fn can_resolve(reference: Reference, items: [Item], plan: Plan) -> Bool {
  reference.verdict is not :doubtful(_)
    and (every item in items { item.is_struck or is_resolved(plan, item) })
    and if reference.limits.must_keep_last_article and items.last() is some(last) {
      last.is_struck or keeps_its_end(plan, last)
    }
}

pub spec fn needs_flag(reference: Reference, items: [Item], plan: Plan) -> Bool {
  not can_resolve(reference, items, plan) or flag_for(plan, items) is not none
}

spec fn flag_for(plan: Plan, items: [Item]) -> Flag? {
  if any item in items { not item.is_struck and names_removed(plan, item) } { return Flag.removed }
  if any item in items { item.is_struck } { Flag.struck } else { none }
}
