// Works out the new rulebook's articles from a list of moves. The moves all happen at once, so each
// names old articles by their old labels, and their order doesn't matter.
import ./concordance { Concordance, Position }
import ./label_index { LabelIndex }
import ./labels { Label }
import ./moves { BadMove, Block, Move }
import ./packed { Labels }

pub type Fate = stays | moves | removed

pub type Plan {
  pub readonly old_index: LabelIndex,
  pub readonly new_labels: Labels,  // rising
  pub readonly fates: List<Fate>,   // by old position
  pub readonly concordance: Concordance,
}

// An article's part in the plan. `line` is that of the move that names it, or 0 if none does.
data Entry { label: Label, source: Position?, line: Int = 0 }

// Old articles from `first` up to `end`, that one move deals with. The first gets the label `to`,
// and the others' numbers shift by as much.
data Run { first: Size, end: Size, to: Label, fate: Fate, line: Int }

// `old_labels` have to be rising, and there has to be one.
pub fn Plan.new(take old_labels: Labels, all_moves: [Move]) -> Plan {
  old_index = LabelIndex(old_labels)
  old_count = old_index.labels.size()
  (runs, insertions) = runs_of(old_index, all_moves)
  var fates = List.filled(old_count, Fate.stays), arrivals = List<Entry>()
  for run in runs {
    fates[run.first..run.end].fill(run.fate)
    if run.fate is :moves {
      run.each_entry(old_index.labels, entry => arrivals.push(entry))
    }
  }

  arrivals.extend(insertions)
  arrivals.sort_by(entry => entry.label)

  // The articles that stay should be in order already, so only the arrivals are sorted.
  var merged = Merged {}, next = 0
  merged.labels.reserve(old_count + insertions.size)
  merged.old_of.reserve_exact(old_count + insertions.size)
  for run in runs {
    if run.fate is not :stays { continue }
    run.each_entry(old_index.labels, entry => {
      while next < arrivals.size and arrivals[next].label < entry.label {
        merged.push(arrivals[next])
        next += 1
      }

      merged.push(entry)
    })
  }

  for entry in arrivals[next..] { merged.push(entry) }
  if not merged.is_rising { refuse(old_index.labels, runs, insertions) }
  concordance = Concordance(take merged.old_of, old_count)
  Plan { old_index, new_labels: take merged.labels, fates, concordance }
}

pub inline fn Plan.old_label(self, at: Size) -> Label { @old_index.labels.at(at) }

type Merged {
  labels: Labels = Labels(),
  old_of: List<Position?> = [],
  last: Label = Label { number: -1 },
  is_rising: Bool = true,
}

inline fn Merged.push(edit self, entry: Entry) {
  if entry.label <= @last { @is_rising = false }
  @last = entry.label
  @labels.push(entry.label)
  @old_of.push(entry.source)
}

inline fn Run.each_entry(self, old_labels: Labels, visit: fn(Entry)) {
  first_number = old_labels.at(@first).number
  for at in @first..@end {
    was = old_labels.at(at)
    rank = if at == @first { @to.rank } else { was.rank }
    label = Label { number: @to.number + (was.number - first_number), rank }
    visit(Entry { label, source: Position(at), line: @line })
  }
}

// Returns runs that cover the old articles in order, and the inserted articles.
fn runs_of(old_index: LabelIndex, all_moves: [Move]) -> (List<Run>, List<Entry>) {
  old_labels = old_index.labels
  var named = Named { is_taken: List.filled(old_labels.size(), false) }, insertions = List<Entry>()
  for move in all_moves {
    match move.action {
      :insert(label) => insertions.push(Entry { label, source: none, line: move.line })
      :remove(block) => named.add(old_index, block, block.first, :removed, move.line)
      :move(block, to) => named.add(old_index, block, to, :moves, move.line)
      :renumber(block, to) => named.add(old_index, block, to, :stays, move.line)
    }
  }

  named.runs.sort_by_int(run => run.first)
  var runs = List<Run>(), done: Size = 0
  for run in named.runs {
    if done < run.first { runs.push(untouched(old_labels, done, run.first)) }
    runs.push(run)
    done = run.end
  }

  if done < old_labels.size() { runs.push(untouched(old_labels, done, old_labels.size())) }
  (runs, insertions)
}

fn untouched(old_labels: Labels, first: Size, end: Size) -> Run {
  Run { first, end, to: old_labels.at(first), fate: :stays, line: 0 }
}

// The articles that the moves so far have named.
type Named { is_taken: List<Bool>, runs: List<Run> = [] }

fn Named.add(edit self, old_index: LabelIndex, block: Block, to: Label, fate: Fate, line: Int) {
  first = old_index.find(block.first)
    else fail BadMove { line, reason: "there's no article {block.first}" }
  last = old_index.find(block.last)
    else fail BadMove { line, reason: "there's no article {block.last}" }
  for at in first..=last {
    label = old_index.labels.at(at)
    if @is_taken[at] {
      earlier = @runs.first_where(run => run.first <= at < run.end) else panic("a run took it")
      fail BadMove { line, reason: "line {earlier.line} already deals with article {label}" }
    }

    if to.number.checked_add(label.number - block.first.number) is none {
      fail BadMove { line, reason: "the new number of article {label} is too large" }
    }

    @is_taken[at] = true
  }

  @runs.push(Run { first, end: last + 1, to, fate, line })
}

// Fails with the reason why the new labels don't rise.
fn refuse(old_labels: Labels, runs: [Run], insertions: [Entry]) {
  var kept = List<Entry>(), staying = List<Entry>()
  for run in runs {
    if run.fate is not :removed { run.each_entry(old_labels, entry => kept.push(entry)) }
    if run.fate is :stays { run.each_entry(old_labels, entry => staying.push(entry)) }
  }

  kept.extend(insertions)
  kept.sort_by(entry => entry.label)
  check_no_label_is_shared(kept)
  check_order(staying)
  panic("labels that don't rise are shared or out of order")
}

fn check_no_label_is_shared(sorted: [Entry]) {
  for i in 1..sorted.size {
    (one, other) = (sorted[i - 1], sorted[i])
    if one.label == other.label {
      reason = "there would be two articles {one.label}"
      fail BadMove { line: max(one.line, other.line), reason }
    }
  }
}

// The articles that stay where they are have to be in order under their new labels.
fn check_order(staying: [Entry]) {
  for i in 1..staying.size {
    (above, below) = (staying[i - 1], staying[i])
    if above.label > below.label {
      reason = "article {above.label} would stand above article {below.label}; use move for that"
      fail BadMove { line: max(above.line, below.line), reason }
    }
  }
}
