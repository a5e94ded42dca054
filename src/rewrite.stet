// Writes one reference to the rulebook anew, so that it names the same articles under a plan.
import ./buffer { Buffer }
import ./concordance { Followed, Span }
import ./context { Doubt }
import ./labels { Label }
import ./lexer { Written }
import ./lists { Item }
import ./plan { Plan }
import ./references { Reference }
import ./wording

// Why a drafter has to look at a reference.
pub type Flag =
  | doubtful(Doubt)
  | unknown(Label)
  | backward(Label, Label)
  | removed  // It names an article that this revision removes,
  | struck   // or that an earlier one did.

pub fn Flag.note(self) -> Text {
  match self {
    :doubtful(doubt) => doubt.reason
    :unknown(label) => "there's no article {label}"
    :backward(first, last) => "the range from {first} to {last} doesn't rise"
    :removed => "it names a removed article"
    :struck => "it names an article that was removed earlier"
  }
}

// Copies an old text to an output, in as few pieces as what changes in it allows.
pub type Copier {
  pub readonly text: [u8],
  pub readonly done: Size = 0,
  pub end: Size = 0,  // of what's still to be copied before a jump
}

pub fn Copier.new(text: [u8]) -> Copier { Copier { text } }

pub inline fn Copier.copy_to(edit self, end: Size, edit output: Buffer) {
  output.extend_from(@text, @done, end)
  @done = end
}

pub fn Copier.flush(edit self, edit output: Buffer) { @copy_to(@end, edit output) }

pub fn Copier.jump_to(edit self, start: Size, edit output: Buffer) {
  @flush(edit output)
  (@done, @end) = (start, start)
}

// Writes a label in place of `from..to`, with the kind of space that comes before `first_label`.
pub inline fn Copier.put_label(
  edit self,
  from: Size,
  to: Size,
  label: Label,
  first_label: Size,
  edit output: Buffer,
) {
  @copy_to(from, edit output)
  label.write_bytes(if label.rank > 0 { space_before(@text, first_label) } else { "" }, edit output)
  @done = to
}

// Following an item takes lookups in turn, each of which may miss the cache. Starting each for many
// items at once overlaps their waits.
pub fn prefetch(plan: Plan, items: [Item]) {
  index = plan.old_index
  for item in items { index.prefetch(item.first.label) }
  for item in items {
    at = index.estimate(item.first.label) else continue
    index.labels.prefetch(at)
    plan.concordance.cuts.prefetch(at)
  }
}

// Takes the copier as far as the reference's last change, if it has one. If any part can't be
// resolved, no number is changed, and a marker keeps later revisions from trusting them.
pub inline fn write(
  edit copier: Copier,
  reference: Reference,
  items: [Item],
  plan: Plan,
  edit output: Buffer,
) -> Flag? {
  (done, size) = (copier.done, output.size)
  flag = write_list(edit copier, reference, items, plan, edit output) catch Flag(problem) {
    output.truncate(size)
    copier.done = done
    copier.copy_to(reference.keyword_end, edit output)
    if not reference.is_marked { output.extend(spaced_marker) }
    return problem
  }

  flag
}

const spaced_marker: Text = " " + wording.marker

inline fn write_list(
  edit copier: Copier,
  reference: Reference,
  items: [Item],
  plan: Plan,
  edit output: Buffer,
) -> Flag? {
  if reference.verdict is :doubtful(doubt) { fail Flag.doubtful(doubt) }
  var flag: Flag? = none
  for index, item in items {
    if item.is_struck {
      flag = flag else :struck
      continue
    }

    range = old_span(plan, item)
    change = plan.change_at(range.first)
    if change.fate is not :removed
        and (not item.is_range() or plan.concordance.stays_whole(range)) {
      copier.relabel(item.first, change.relabel(item.first.label), items[0].start, edit output)
      if item.is_range() {
        last = plan.change_at(range.last).relabel(item.last.label)
        copier.relabel(item.last, last, items[0].start, edit output)
      }
    } else if copier.follow_item(items, index, plan, range, edit output) {
      flag = :removed
    }
  }

  flag
}

inline fn old_span(plan: Plan, item: Item) -> Span {
  first = plan.old_index.find(item.first.label) else fail Flag.unknown(item.first.label)
  if not item.is_range() { return Span { first, last: first } }
  last = plan.old_index.find(item.last.label) else fail Flag.unknown(item.last.label)
  if first >= last { fail Flag.backward(item.first.label, item.last.label) }
  Span { first, last }
}

// An item that keeps its shape also keeps its spaces, and the spelling of any unchanged label.
inline fn Copier.relabel(
  edit self,
  was: Written,
  label: Label,
  first_label: Size,
  edit output: Buffer,
) {
  if label != was.label {
    @put_label(was.start, was.end, label, first_label, edit output)
  }
}

// Writes a removed article, or a range that doesn't stay whole. Returns whether one is removed.
fn Copier.follow_item(
  edit self,
  items: [Item],
  index: Size,
  plan: Plan,
  range: Span,
  edit output: Buffer,
) -> Bool {
  (item, next) = (items[index], items.get(index + 1)?.joint)
  followed = plan.concordance.follow(range)
  if followed.removed.is_empty() and followed.kept is [span] {
    @relabel(item.first, plan.new_label(span.first), items[0].start, edit output)
    @relabel(item.last, plan.new_label(span.last), items[0].start, edit output)
    return false
  }

  // "5 et 12 à 15" becomes "5, 12, 13 et 20", with only its last "et".
  count = followed.kept.size + followed.kept.count(is_pair) + followed.removed.size
  if item.joint is :also and next is none and count > 1 {
    @copy_to(items[index - 1].end, edit output)
    output.extend(", ")
  } else {
    @copy_to(item.start, edit output)
  }

  // The parts end with "et", unless the list that they're in carries on with a comma or its own.
  last_joint = if next is some(:comma | :also) { ", " } else { " et " }
  var parts = Parts { left: count, last_joint, space: space_before(@text, items[0].start) }
  parts.write_all(followed, plan, edit output)
  @done = item.end
  not followed.removed.is_empty()
}

// Two neighbors are listed, and not written as a range.
fn is_pair(span: Span) -> Bool { span.last == span.first + 1 }

// The parts that an item has broken into.
type Parts { left: Int, last_joint: Str, space: Str }

// Removed articles go last, in brackets and under their old labels, which others may now have.
fn Parts.write_all(edit self, followed: Followed, plan: Plan, edit output: Buffer) {
  for span in followed.kept {
    plan.new_label(span.first).write_bytes(@space, edit output)
    if span.last > span.first {
      if is_pair(span) { @end_part(edit output) } else { output.extend(" à ") }
      plan.new_label(span.last).write_bytes(@space, edit output)
    }

    @end_part(edit output)
  }

  for span in followed.removed {
    output.push('[')
    plan.old_label(span.first).write_bytes(@space, edit output)
    if span.last > span.first {
      output.extend(" à ")
      plan.old_label(span.last).write_bytes(@space, edit output)
    }

    output.extend(if span.first == span.last { " supprimé]" } else { " supprimés]" })
    @end_part(edit output)
  }
}

fn Parts.end_part(edit self, edit output: Buffer) {
  @left -= 1
  if @left > 0 {
    output.extend(if @left == 1 { @last_joint } else { ", " })
  }
}

// A new suffix is set off by a no-break space if the label at `start` is.
pub fn space_before(text: [u8], start: Size) -> Str {
  match text[..start] {
    [.., 0xc2, 0xa0] => "\u{a0}"
    [.., 0xe2, 0x80, 0xaf] => "\u{202f}"
    else => " "
  }
}
