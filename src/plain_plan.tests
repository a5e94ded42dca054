// The plain version of a plan, which sorts every article by its new label.
import ./labels { Label }
import ./moves { BadMove, Block, Move }
import ./plan { Fate }

pub data PlainPlan {
  old_labels: List<Label>,
  new_labels: List<Label>,
  fates: List<Fate>,
  old_of: List<Size?>,
}

// An article's part in the plan. `line` is that of the move that names it, or 0 if none does.
data Entry { label: Label, source: Size?, fate: Fate = :stays, line: Int = 0 }

// `old_labels` have to be rising.
pub fn PlainPlan.new(take old_labels: List<Label>, all_moves: [Move]) -> PlainPlan {
  var entries = List.filled_by(old_labels.size, at => Entry { label: old_labels[at], source: at })
  for move in all_moves {
    match move.action {
      :insert(label) => entries.push(Entry { label, source: none, fate: :moves, line: move.line })
      :remove(block) => assign(edit entries, old_labels, block, block.first, :removed, move.line)
      :move(block, to) => assign(edit entries, old_labels, block, to, :moves, move.line)
      :renumber(block, to) => assign(edit entries, old_labels, block, to, :stays, move.line)
    }
  }

  fates = entries[..old_labels.size].map(entry => entry.fate)
  var kept = entries.filter(entry => entry.fate is not :removed)
  kept.sort_by(entry => entry.label)
  check_no_label_is_shared(kept)
  check_order(entries.filter(entry => entry.fate is :stays))

  new_labels = kept.map(entry => entry.label)
  PlainPlan { old_labels, new_labels, fates, old_of: kept.map(entry => entry.source) }
}

fn position_in(rising: [Label], label: Label) -> Size? {
  at = rising.partition_point(known => known < label)
  if at < rising.size and rising[at] == label { at } else { none }
}

// The block's first article gets the label `to`, and the others' numbers shift by as much.
fn assign(
  edit entries: [Entry],
  old_labels: [Label],
  block: Block,
  to: Label,
  fate: Fate,
  line: Int,
) {
  first = position_in(old_labels, block.first)
    else fail BadMove { line, reason: "there's no article {block.first}" }
  last = position_in(old_labels, block.last)
    else fail BadMove { line, reason: "there's no article {block.last}" }
  for at in first..=last {
    label = old_labels[at]
    if entries[at].line != 0 {
      fail BadMove { line, reason: "line {entries[at].line} already deals with article {label}" }
    }

    number = to.number.checked_add(label.number - block.first.number)
      else fail BadMove { line, reason: "the new number of article {label} is too large" }
    rank = if at == first { to.rank } else { label.rank }
    entries[at] = Entry { label: Label { number, rank }, source: at, fate, line }
  }
}

fn check_no_label_is_shared(sorted: [Entry]) {
  for i in 1..sorted.size {
    (one, other) = (sorted[i - 1], sorted[i])
    if one.label == other.label {
      reason = "there would be two articles {one.label}"
      fail BadMove { line: max(one.line, other.line), reason }
    }
  }
}

// The articles that stay where they are have to be in order under their new labels.
fn check_order(staying: [Entry]) {
  for i in 1..staying.size {
    (above, below) = (staying[i - 1], staying[i])
    if above.label > below.label {
      reason = "article {above.label} would stand above article {below.label}; use move for that"
      fail BadMove { line: max(above.line, below.line), reason }
    }
  }
}
