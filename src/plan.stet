// Works out the new rulebook's articles from a list of moves. The moves all happen at once, so each
// names old articles by their old labels, and their order doesn't matter.
import ./concordance { Concordance }
import ./cuts { Cuts, Position }
import ./label_index { LabelIndex }
import ./labels { Label, Rank, are_rising }
import ./moves { BadMove, Block, Move }
import ./packed { Labels }

pub type Fate = stays | moves | removed

// Its size goes by the number of moves, apart from the old labels.
pub type Plan {
  pub readonly old_index: LabelIndex,
  pub readonly concordance: Concordance,
  pub readonly changes: List<Change>,  // by the concordance's segments
  pub readonly order: List<Placed>,    // the new rulebook, whose labels rise
  new_cuts: Cuts,                      // with a segment for each of `order`
}

pub type Placed = segment(Position) | inserted(Label)

// What happens to some old articles. Only one that's by itself gets a new rank.
pub data Change { fate: Fate, shift: Int = 0, rank: Rank? = none }

pub inline fn Change.relabel(self, was: Label) -> Label {
  Label { number: was.number + @shift, rank: @rank else was.rank }
}

pub inline fn Plan.old_label(self, at: Size) -> Label { @old_index.labels.at(at) }

pub inline fn Plan.change_at(self, at: Size) -> Change {
  @changes[@concordance.cuts.segment_of(at)]
}

pub fn Plan.new_label(self, position: Size) -> Label {
  index = @new_cuts.segment_of(position)
  match @order[index] {
    :inserted(label) => label
    :segment(segment) => {
      at = Int(@concordance.cuts.starts[segment]) + (position - @new_cuts.starts[index])
      @changes[segment].relabel(@old_label(at))
    }
  }
}

// Old articles from `first` up to `end`. `line` is that of the move that names them, or 0.
data Run { first: Position, end: Position, change: Change, line: Int = 0 }

// An article's part in the plan: its new label, and its old position in one of the runs.
data Entry { label: Label, source: Source?, line: Int }
data Source { run: Position, at: Position }

// There has to be at least one old label.
pub fn Plan.new(take old_labels: Labels, all_moves: [Move]) -> Plan {
  proved require are_rising(old_labels.all)

  old_index = LabelIndex(old_labels)
  (runs, insertions) = runs_of(old_index, all_moves)
  merged = merge(old_index.labels, runs, insertions)
  if not merged.is_rising { refuse(old_index.labels, runs, insertions) }

  // Each segment is a part of a run that nothing has come into, or a run that's removed.
  var starts = merged.parts.filter_map(part => part.source?.at)
  for run in runs {
    if run.change.fate is :removed { starts.push(run.first) }
  }

  starts.sort_by_int(start => start)
  starts.push(Position(old_index.labels.size()))
  cuts = Cuts(starts)
  var changes = List.filled(cuts.count(), Change { fate: :removed })
  var order = List<Placed>(), new_starts: List<Position> = [0]
  for part in merged.parts {
    new_starts.push(new_starts[new_starts.size - 1] + part.count)
    if part.source is some(source) {
      segment = cuts.segment_of(source.at)
      changes[segment] = runs[source.run].change
      order.push(:segment(Position(segment)))
    } else {
      order.push(:inserted(part.last))
    }
  }

  segments = order.map(placed => if placed is :segment(segment) { segment } else { none })
  concordance = Concordance(cuts, segments)
  Plan { old_index, concordance, changes, order, new_cuts: Cuts(new_starts) }
}

// The new rulebook, in parts that are side by side in the old one too.
type Merged { parts: List<Part> = [], is_rising: Bool = true }

data Part { source: Source?, count: Position, last: Label }

// The articles that stay should be in order already, so only those that arrive among them are
// sorted.
fn merge(old_labels: Labels, runs: [Run], insertions: [Entry]) -> Merged {
  var arrivals = entries_of(old_labels, runs, fate => fate is :moves) + insertions
  arrivals.sort_by(entry => entry.label)
  var merged = Merged {}, next = 0
  for index, run in runs {
    var at: Size = run.first
    while run.change.fate is :stays and at < run.end {
      first = run.change.relabel(old_labels.at(at))
      while next < arrivals.size and arrivals[next].label < first {
        merged.add_entry(arrivals[next])
        next += 1
      }

      end = if arrivals.get(next) is some(arrival) {
        first_above(old_labels, run, at + 1, arrival.label)
      } else {
        run.end
      }

      source = Source { run: Position(index), at: Position(at) }
      last = run.change.relabel(old_labels.at(end - 1))
      merged.add(first, Part { source, count: Position(end - at), last })
      at = end
    }
  }

  for entry in arrivals[next..] { merged.add_entry(entry) }
  merged
}

// Returns the run's first position from `from` on whose new label is above this one, or else its
// end.
fn first_above(old_labels: Labels, run: Run, from: Size, label: Label) -> Size {
  var low = from, high: Size = run.end
  while low < high {
    middle = (low + high) / 2
    if run.change.relabel(old_labels.at(middle)) > label { high = middle } else { low = middle + 1 }
  }

  low
}

fn Merged.add_entry(edit self, entry: Entry) {
  @add(entry.label, Part { source: entry.source, count: 1, last: entry.label })
}

// `first` is the label of the part's first article.
fn Merged.add(edit self, first: Label, part: Part) {
  edit above = @parts.last() else return @parts.push(part)
  if first <= above.last { @is_rising = false }
  if above.source is some(source)
      and part.source == Source { ..source, at: source.at + above.count } {
    (above.count, above.last) = (above.count + part.count, part.last)
  } else {
    @parts.push(part)
  }
}

fn entries_of(old_labels: Labels, runs: [Run], is_wanted: fn(Fate) -> Bool) -> List<Entry> {
  var entries = List<Entry>()
  for index, run in runs {
    if not is_wanted(run.change.fate) { continue }
    for at in run.first..run.end {
      source = Source { run: Position(index), at: Position(at) }
      entries.push(Entry { label: run.change.relabel(old_labels.at(at)), source, line: run.line })
    }
  }

  entries
}

// Returns runs that cover the old articles in order, and the inserted articles.
fn runs_of(old_index: LabelIndex, all_moves: [Move]) -> (List<Run>, List<Entry>) {
  count = Position(old_index.labels.size())
  var named = Named { is_taken: List.filled(count, u8(0)) }, insertions = List<Entry>()
  for move in all_moves {
    match move.action {
      :insert(label) => insertions.push(Entry { label, source: none, line: move.line })
      :remove(block) => named.add(old_index, block, block.first, :removed, move.line)
      :move(block, to) => named.add(old_index, block, to, :moves, move.line)
      :renumber(block, to) => named.add(old_index, block, to, :stays, move.line)
    }
  }

  named.runs.sort_by_int(run => run.first)
  untouched = Change { fate: :stays }
  var runs = List<Run>(), done: Position = 0
  for run in named.runs {
    if done < run.first {
      runs.push(Run { first: done, end: run.first, change: untouched })
    }

    runs.push(run)
    done = run.end
  }

  if done < count {
    runs.push(Run { first: done, end: count, change: untouched })
  }

  (runs, insertions)
}

// The articles that the moves so far have named, each with a 1.
type Named { is_taken: List<u8>, runs: List<Run> = [] }

// The block's first article gets the label `to`, and the others' numbers shift by as much.
fn Named.add(edit self, old_index: LabelIndex, block: Block, to: Label, fate: Fate, line: Int) {
  first = old_index.find(block.first)
    else fail BadMove { line, reason: "there's no article {block.first}" }
  last = old_index.find(block.last)
    else fail BadMove { line, reason: "there's no article {block.last}" }
  shift = to.number - block.first.number
  if @is_taken[first..last + 1].has(1) or block.last.number.checked_add(shift) is none {
    for at in first..=last { @check(old_index.labels.at(at), at, shift, line) }
  }

  @is_taken[first..last + 1].fill(1)
  var run = Run {
    first: Position(first),
    end: Position(last + 1),
    change: Change { fate, shift },
    line,
  }

  if to.rank != block.first.rank {
    @runs.push(Run { ..run, end: run.first + 1, change: Change { fate, shift, rank: to.rank } })
    run.first += 1
  }

  if run.first < run.end { @runs.push(run) }
}

fn Named.check(self, label: Label, at: Size, shift: Int, line: Int) {
  if @is_taken[at] == 1 {
    earlier = @runs.first_where(run => run.first <= at < run.end) else panic("a run took it")
    fail BadMove { line, reason: "line {earlier.line} already deals with article {label}" }
  }

  if label.number.checked_add(shift) is none {
    fail BadMove { line, reason: "the new number of article {label} is too large" }
  }
}

// Fails with the reason why the new labels don't rise.
fn refuse(old_labels: Labels, runs: [Run], insertions: [Entry]) {
  kept = entries_of(old_labels, runs, fate => fate is not :removed) + insertions
  check_no_label_is_shared(kept.sorted_by(entry => entry.label))
  check_order(entries_of(old_labels, runs, fate => fate is :stays))
  panic("labels that don't rise are shared or out of order")
}

fn check_no_label_is_shared(sorted: [Entry]) {
  for i in 1..sorted.size {
    (one, other) = (sorted[i - 1], sorted[i])
    if one.label == other.label {
      reason = "there would be two articles {one.label}"
      fail BadMove { line: max(one.line, other.line), reason }
    }
  }
}

// The articles that stay where they are have to be in order under their new labels.
fn check_order(staying: [Entry]) {
  for i in 1..staying.size {
    (above, below) = (staying[i - 1], staying[i])
    if above.label > below.label {
      reason = "article {above.label} would stand above article {below.label}; use move for that"
      fail BadMove { line: max(above.line, below.line), reason }
    }
  }
}
