// The plain version of rewriting a reference, which follows a range an article at a time.
import ./concordance { Followed, Span }
import ./labels { Label }
import ./lexer { Written }
import ./lists { Item, Joint }
import ./plain_plan { PlainPlan }
import ./references { Reference }
import ./rewrite { Flag }
import ./wording

// Appends what replaces the reference, from its keyword to its last item. If any part can't be
// resolved, no number is changed, and a marker keeps later revisions from trusting them.
pub fn write(
  text: Str,
  reference: Reference,
  items: [Item],
  plan: PlainPlan,
  edit output: Text,
) -> Flag? {
  output.add(text[reference.start..reference.keyword_end])
  list_start = output.size
  flag = write_list(text, reference, items, plan, edit output) catch Flag(problem) {
    output.truncate(list_start)
    if not reference.is_marked { output.add(" {wording.marker}") }
    output.add(text[reference.keyword_end..reference.end])
    return problem
  }

  if reference.limits.needs_comma_after_1er
      and items.size > 1
      and output.trim_end().ends_with("1er") {
    output.add(",")
  }

  flag
}

fn write_list(
  text: Str,
  reference: Reference,
  items: [Item],
  plan: PlainPlan,
  edit output: Text,
) -> Flag? {
  if reference.verdict is :doubtful(doubt) { fail Flag.doubtful(doubt) }
  space = space_before(text, items[0].start)
  var flag: Flag? = none, done = reference.keyword_end
  for index, item in items {
    joint = text[done..item.start]
    done = item.end
    if item.is_struck {
      output.add(joint)
      output.add(text[item.start..item.end])
      flag = flag else :struck
      continue
    }

    range = old_span(plan, item)
    followed = follow(plan, range)
    if reference.limits.must_keep_last_article
        and index == items.size - 1
        and last_of(followed, plan) != range.last {
      fail Flag.doubtful(:vague)
    }

    if followed.removed.is_empty() and followed.kept is [span] {
      output.add(joint)
      write_in_place(
        text,
        item,
        plan.new_labels[span.first],
        plan.new_labels[span.last],
        space,
        edit output,
      )
      continue
    }

    if not followed.removed.is_empty() { flag = :removed }
    parts = parts_of(followed, plan, space)
    next = items.get(index + 1)?.joint

    // "5 et 12 à 15" becomes "5, 12, 13 et 20", with only its last "et".
    output.add(if item.joint is :also and next is none and parts.size > 1 { ", " } else { joint })
    write_parts(parts, next, edit output)
    keep_apart(text, item.end, edit output)
  }

  flag
}

// The old position of the article that's written last.
fn last_of(followed: Followed, plan: PlainPlan) -> Size? {
  followed.removed.last()?.last else plan.old_of[try followed.kept.last()?.last]
}

fn old_span(plan: PlainPlan, item: Item) -> Span {
  first = plan.old_labels.find(item.first.label) else fail Flag.unknown(item.first.label)
  if not item.is_range() { return Span { first, last: first } }
  last = plan.old_labels.find(item.last.label) else fail Flag.unknown(item.last.label)
  if first >= last { fail Flag.backward(item.first.label, item.last.label) }
  Span { first, last }
}

// An item that keeps its shape also keeps its spaces, and the spelling of any unchanged label.
fn write_in_place(text: Str, item: Item, first: Label, last: Label, space: Str, edit output: Text) {
  write_label(text, item.first, first, space, edit output)
  if item.is_range() {
    output.add(text[item.first.end..item.last.start])
    write_label(text, item.last, last, space, edit output)
  }
}

pub fn write_label(text: Str, was: Written, label: Label, space: Str, edit output: Text) {
  if label == was.label {
    output.add(text[was.start..was.end])
  } else {
    label.write(space, edit output)
    keep_apart(text, was.end, edit output)
  }
}

fn keep_apart(text: Str, end: Size, edit output: Text) {
  rest = text.bytes[end..]
  is_one_word = lexer.ends_with_letter(output) and lexer.starts_with_letter(rest)
  is_one_figure = output.bytes is [.., '0'..='9'] and rest is [','..='/', '0'..='9', ..]
  if is_one_word or is_one_figure { output.add(" ") }
}

// Removed articles go last, in brackets and under their old labels, which others may now have.
fn parts_of(followed: Followed, plan: PlainPlan, space: Str) -> List<Text> {
  var parts = List<Text>()
  for span in followed.kept {
    if span.last == span.first + 1 {
      for at in span.first..=span.last { parts.push(spelled(plan.new_labels, at, at, space)) }
    } else {
      parts.push(spelled(plan.new_labels, span.first, span.last, space))
    }
  }

  for span in followed.removed {
    word = if span.first == span.last { "supprimé" } else { "supprimés" }
    parts.push("[{spelled(plan.old_labels, span.first, span.last, space)} {word}]")
  }

  parts
}

fn spelled(all_labels: [Label], first: Size, last: Size, space: Str) -> Text {
  var text = ""
  all_labels[first].write(space, edit text)
  if last > first {
    text.add(" à ")
    all_labels[last].write(space, edit text)
  }

  text
}

// The parts end with "et", unless the list that they're in carries on with a comma or its own.
fn write_parts(parts: [Text], next: Joint?, edit output: Text) {
  last_joint = if next is some(:comma | :also) { ", " } else { " et " }
  for index, part in parts {
    if index > 0 {
      output.add(if index == parts.size - 1 { last_joint } else { ", " })
    }

    output.add(part)
  }
}

// A new suffix is set off by a no-break space if the label at `start` is.
pub fn space_before(text: Str, start: Size) -> Str {
  match text.bytes[..start] {
    [.., 0xc2, 0xa0] => "\u{a0}"
    [.., 0xe2, 0x80, 0xaf] => "\u{202f}"
    [.., 0xe2, 0x80, 0x87] => "\u{2007}"
    else => " "
  }
}

fn follow(plan: PlainPlan, range: Span) -> Followed {
  var kept = List<Size>(), removed = List<Size>()
  for at in range.first..=range.last {
    if plan.old_of.find(Size(at)) is some(position) {
      kept.push(position)
    } else {
      removed.push(at)
    }
  }

  Followed { kept: spans_of(kept.sorted()), removed: spans_of(removed) }
}

fn spans_of(rising: [Size]) -> List<Span> {
  var spans = List<Span>()
  for at in rising {
    if spans.last()?.last == at - 1 {
      spans[spans.size - 1].last = at
    } else {
      spans.push(Span { first: at, last: at })
    }
  }

  spans
}
