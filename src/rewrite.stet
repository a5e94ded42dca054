// Writes one reference to the rulebook anew, so that it names the same articles under a plan.
import ./concordance { Followed, Span }
import ./context { Doubt }
import ./labels { Label }
import ./lexer { Written }
import ./lists { Item }
import ./packed { Labels }
import ./plan { Plan }
import ./references { Reference }
import ./wording

// Why a drafter has to look at a reference.
pub type Flag =
  | doubtful(Doubt)
  | unknown(Label)
  | backward(Label, Label)
  | removed  // It names an article that this revision removes,
  | struck   // or that an earlier one did.

pub fn Flag.note(self) -> Text {
  match self {
    :doubtful(doubt) => doubt.reason
    :unknown(label) => "there's no article {label}"
    :backward(first, last) => "the range from {first} to {last} doesn't rise"
    :removed => "it names a removed article"
    :struck => "it names an article that was removed earlier"
  }
}

// Appends what replaces the reference, from its keyword's end to its last item. If any part can't
// be resolved, no number is changed, and a marker keeps later revisions from trusting them.
pub inline fn write(
  text: [u8],
  reference: Reference,
  items: [Item],
  plan: Plan,
  edit output: List<u8>,
) -> Flag? {
  list_start = output.size
  flag = write_list(text, reference, items, plan, edit output) catch Flag(problem) {
    output.truncate(list_start)
    if not reference.is_marked { output.extend(spaced_marker) }
    output.extend(text[reference.keyword_end..reference.end])
    return problem
  }

  flag
}

const spaced_marker: Text = " " + wording.marker

inline fn write_list(
  text: [u8],
  reference: Reference,
  items: [Item],
  plan: Plan,
  edit output: List<u8>,
) -> Flag? {
  if reference.verdict is :doubtful(doubt) { fail Flag.doubtful(doubt) }
  var flag: Flag? = none
  var copier = Copier { text, done: reference.keyword_end, first_label: items[0].start }
  for index, item in items {
    if item.is_struck {
      flag = flag else :struck
      continue
    }

    range = old_span(plan, item)
    if plan.concordance.follow_whole(range) is some(first) {
      copier.relabel_item(item, plan, first, first + (range.last - range.first), edit output)
    } else if copier.follow_item(items, index, plan, range, edit output) {
      flag = :removed
    }
  }

  copier.copy_to(reference.end, edit output)
  flag
}

inline fn old_span(plan: Plan, item: Item) -> Span {
  first = plan.old_index.find(item.first.label) else fail Flag.unknown(item.first.label)
  if not item.is_range() { return Span { first, last: first } }
  last = plan.old_index.find(item.last.label) else fail Flag.unknown(item.last.label)
  if first >= last { fail Flag.backward(item.first.label, item.last.label) }
  Span { first, last }
}

// Copies the old text between the things that change.
type Copier { text: [u8], done: Size, first_label: Size }

inline fn Copier.copy_to(edit self, end: Size, edit output: List<u8>) {
  if @done < end { output.extend(@text[@done..end]) }
  @done = end
}

// An item that keeps its shape also keeps its spaces, and the spelling of any unchanged label.
inline fn Copier.relabel_item(
  edit self,
  item: Item,
  plan: Plan,
  first: Size,
  last: Size,
  edit output: List<u8>,
) {
  @relabel(item.first, plan.new_labels.at(first), edit output)
  if item.is_range() { @relabel(item.last, plan.new_labels.at(last), edit output) }
}

inline fn Copier.relabel(edit self, was: Written, label: Label, edit output: List<u8>) {
  if label == was.label { return }
  @copy_to(was.start, edit output)
  label.write_bytes(
    if label.rank > 0 { space_before(@text, @first_label) } else { "" },
    edit output,
  )
  @done = was.end
}

// Writes an item whose articles may no longer be side by side. Returns whether one is removed.
fn Copier.follow_item(
  edit self,
  items: [Item],
  index: Size,
  plan: Plan,
  range: Span,
  edit output: List<u8>,
) -> Bool {
  (item, next) = (items[index], items.get(index + 1)?.joint)
  followed = plan.concordance.follow(range)
  if followed.removed.is_empty() and followed.kept is [span] {
    @relabel_item(item, plan, span.first, span.last, edit output)
    return false
  }

  // "5 et 12 à 15" becomes "5, 12, 13 et 20", with only its last "et".
  count = followed.kept.size + followed.kept.count(is_pair) + followed.removed.size
  if item.joint is :also and next is none and count > 1 {
    @copy_to(items[index - 1].end, edit output)
    output.extend(", ")
  } else {
    @copy_to(item.start, edit output)
  }

  // The parts end with "et", unless the list that they're in carries on with a comma or its own.
  last_joint = if next is some(:comma | :also) { ", " } else { " et " }
  var parts = Parts { left: count, last_joint, space: space_before(@text, @first_label) }
  parts.write_all(followed, plan, edit output)
  @done = item.end
  not followed.removed.is_empty()
}

// Two neighbors are listed, and not written as a range.
fn is_pair(span: Span) -> Bool { span.last == span.first + 1 }

// The parts that an item has broken into.
type Parts { left: Int, last_joint: Str, space: Str }

// Removed articles go last, in brackets and under their old labels, which others may now have.
fn Parts.write_all(edit self, followed: Followed, plan: Plan, edit output: List<u8>) {
  for span in followed.kept {
    if is_pair(span) {
      @spell(plan.new_labels, span.first, span.first, edit output)
      @end_part(edit output)
    }

    @spell(
      plan.new_labels,
      if is_pair(span) { span.last } else { span.first },
      span.last,
      edit output,
    )
    @end_part(edit output)
  }

  for span in followed.removed {
    output.push('[')
    @spell(plan.old_index.labels, span.first, span.last, edit output)
    output.extend(if span.first == span.last { " supprimé]" } else { " supprimés]" })
    @end_part(edit output)
  }
}

fn Parts.spell(self, all_labels: Labels, first: Size, last: Size, edit output: List<u8>) {
  all_labels.at(first).write_bytes(@space, edit output)
  if last > first {
    output.extend(" à ")
    all_labels.at(last).write_bytes(@space, edit output)
  }
}

fn Parts.end_part(edit self, edit output: List<u8>) {
  @left -= 1
  if @left > 0 {
    output.extend(if @left == 1 { @last_joint } else { ", " })
  }
}

// A new suffix is set off by a no-break space if the label at `start` is.
pub fn space_before(text: [u8], start: Size) -> Str {
  match text[..start] {
    [.., 0xc2, 0xa0] => "\u{a0}"
    [.., 0xe2, 0x80, 0xaf] => "\u{202f}"
    else => " "
  }
}
