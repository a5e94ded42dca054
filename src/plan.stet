// Works out the new rulebook's articles from a list of moves. The moves all happen at once, so each
// names old articles by their old labels, and their order doesn't matter.
part proofs/plan

import ./concordance { Concordance, size_above }
import ./cuts { Cuts, Position, segment_at, segments_hold_their_positions }
import ./label_index { LabelIndex }
import ./labels { Label, Rank, are_rising }
import ./moves { BadMove, Block, Move, any_inserts }
import ./packed { Labels }

pub type Fate = stays | moves | removed

// Its size goes by the number of moves, apart from the old labels.
pub type Plan {
  pub readonly old_index: LabelIndex,
  pub readonly concordance: Concordance,
  pub readonly changes: List<Change>,  // by the concordance's segments
  pub readonly order: List<Placed>,    // the new rulebook, whose labels rise
  new_cuts: Cuts,                      // with a segment for each of `order`
}
  claim @concordance.cuts.end() == @old_index.labels.all.size
  claim @changes.size == @concordance.targets.size, @new_cuts.starts.size == @order.size + 1

  // The changes, the concordance and the order agree on what's removed and on where the rest goes.
  claim every segment, change in @changes {
    (change.fate is :removed) == (@concordance.targets[segment] is none)
      and (change.fate is :removed or lists(@order, segment))
  }

  claim every index, placed in @order {
    is_at(placed, @concordance, @changes, @new_cuts.starts[index], @new_cuts.starts[index + 1])
  }

  // The labels rise from each place in the order to the next.
  claim every later in 0..@order.size {
    every earlier in 0..later {
      end_keys(@order[earlier], @old_index.labels.all, @concordance.cuts.starts, @changes).1
        < end_keys(@order[later], @old_index.labels.all, @concordance.cuts.starts, @changes).0
    }
  }

pub type Placed = segment(Position) | inserted(Label)

// What happens to some old articles. Only one that's by itself gets a new rank.
pub data Change { fate: Fate, shift: Int = 0, rank: Rank? = none }

pub spec fn Change.key_for(self, was: Label) -> Int {
  32 * (was.number + @shift) + (@rank else was.rank)
}

pub inline fn Change.relabel(self, was: Label) -> Label {
  claim result.key() == @key_for(was)

  Label { number: was.number + @shift, rank: @rank else was.rank }
}

pub spec fn Plan.old_labels(self) -> [Label] { @old_index.labels.all }

pub spec fn Plan.old_key(self, at: Int) -> Int { @old_labels().get(at)?.key() else 0 }

pub spec fn Plan.change_of(self, at: Int) -> Change {
  @changes.get(segment_at(@concordance.cuts.starts, at)) else Change { fate: :removed }
}

pub spec fn Plan.new_count(self) -> Int { @new_cuts.starts.last() else 0 }

// The key of the label at a position in the new rulebook.
pub spec fn Plan.new_key(self, position: Int) -> Int {
  index = segment_at(@new_cuts.starts, position)
  match @order.get(index) {
    some(:inserted(label)) => label.key()
    some(:segment(segment)) => {
      at = @concordance.cuts.starts[segment] + (position - @new_cuts.starts[index])
      key_under(@changes[segment], @old_labels(), at)
    }
    none => 0
  }
}

// An article's change gives it the very label that its new position has. It has no new position
// just if its change removes it.
pub proof fn labels_agree(plan: Plan, at: Int) {
  require 0 <= at < plan.old_labels().size
  claim (plan.concordance.new_of(at) is none) == (plan.change_of(at).fate is :removed)
  claim if plan.concordance.new_of(at) is some(position) {
    0 <= position < plan.new_count()
      and plan.new_key(position) == plan.change_of(at).key_for(plan.old_labels()[at])
  }

  segments_hold_their_positions(plan.concordance.cuts.starts)
  segments_hold_their_positions(plan.new_cuts.starts)
}

// Each new position holds an old article, or else one that's inserted, under its own label.
pub proof fn no_position_is_empty(plan: Plan, position: Int) {
  require 0 <= position < plan.new_count()
  claim (any at in 0..plan.old_labels().size { plan.concordance.new_of(at) == position })
    or any placed in plan.order {
      placed is :inserted(label) and label.key() == plan.new_key(position)
    }

  segments_hold_their_positions(plan.new_cuts.starts)
  index = segment_at(plan.new_cuts.starts, position)
  if plan.order[index] is :segment(segment) {
    at = plan.concordance.cuts.starts[segment] + (position - plan.new_cuts.starts[index])
    prove plan.concordance.new_of(at) == position
  }
}

// An inserted article has a position that no old one has, so no reference can come to name it.
pub proof fn insertion_has_own_position(plan: Plan, index: Int, label: Label) {
  require 0 <= index < plan.order.size, plan.order[index] == :inserted(label)
  claim any position in 0..plan.new_count() {
    plan.new_key(position) == label.key()
      and every at in 0..plan.old_labels().size { plan.concordance.new_of(at) != position }
  }

  segments_hold_their_positions(plan.concordance.cuts.starts)
  segments_hold_their_positions(plan.new_cuts.starts)
  position = Int(plan.new_cuts.starts[index])
  prove plan.new_key(position) == label.key()
  prove every at in 0..plan.old_labels().size { plan.concordance.new_of(at) != position }
}

// The new labels rise, so no two articles have the same one.
pub proof fn new_labels_rise(plan: Plan, earlier: Int, later: Int) {
  require 0 <= earlier < later < plan.new_count()
  claim plan.new_key(earlier) < plan.new_key(later)

  segments_hold_their_positions(plan.new_cuts.starts)
  prove every position in [earlier, later] {
    placed = plan.order[segment_at(plan.new_cuts.starts, position)]
    (first, last) = end_keys(placed, plan.old_labels(), plan.concordance.cuts.starts, plan.changes)
    first <= plan.new_key(position) <= last
  }
}

pub inline fn Plan.old_label(self, at: Size) -> Label {
  claim at < @old_labels().size, result == @old_labels()[at]

  @old_index.labels.at(at)
}

pub inline fn Plan.change_at(self, at: Size) -> Change {
  claim result == @change_of(at)

  @changes[@concordance.cuts.segment_of(at)]
}

pub fn Plan.new_size(self) -> Size { @new_cuts.end() }

// Returns none for an article that's removed, or past the last.
pub fn Plan.new_position(self, at: Size) -> Size? {
  cuts = @concordance.cuts
  if at >= cuts.end() { return none }
  segment = cuts.segment_of(at)
  Int(try @concordance.targets[segment]) + (at - cuts.starts[segment])
}

pub fn Plan.new_label(self, position: Size) -> Label {
  claim position < @new_count(), result.key() == @new_key(position)

  index = @new_cuts.segment_of(position)
  match @order[index] {
    :inserted(label) => label
    :segment(segment) => {
      at = Int(@concordance.cuts.starts[segment]) + (position - @new_cuts.starts[index])
      @changes[segment].relabel(@old_label(at))
    }
  }
}

// Returns the position that has this label in the new rulebook.
pub fn Plan.find_new(self, label: Label) -> Size? {
  claim if result is some(position) {
    position < @new_count() and @new_key(position) == label.key()
  } else {
    every position in 0..@new_count() { @new_key(position) != label.key() }
  }

  prove every later in 0..@new_count() {
    every earlier in 0..later { @new_key(earlier) < @new_key(later) }
  } by {
    new_labels_rise(self, earlier, later)
  }

  var low: Size = 0, high = @new_size()
  while low < high {
    invariant every position in 0..@new_count() {
      if @new_key(position) == label.key() { low <= position < high }
    }

    middle = (low + high) / 2
    known = @new_label(middle)
    if known == label { return middle }
    if known < label { low = middle + 1 } else { high = middle }
  }

  none
}

// Old articles from `first` up to `end`. `line` is that of the move that names them, or 0.
data Run { first: Position, end: Position, change: Change, line: Int = 0 }

// An article's part in the plan: its new label, and its old position in one of the runs.
data Entry { label: Label, source: Source?, line: Int }
data Source { run: Position, at: Position }

// There has to be at least one old label.
pub fn Plan.new(take old_labels: Labels, all_moves: [Move]) -> Plan {
  proved require are_rising(old_labels.all)
  claim if succeeds { result.old_labels() == old old_labels.all }

  // Each old article gets the fate and the label that the moves ask for.
  claim if succeeds {
    every at, was in result.old_labels() { is_as_asked(all_moves, was, result.change_of(at)) }
  }

  // Just the articles that they insert are new.
  claim if succeeds {
    every label: Label {
      result.order.has(:inserted(label)) == any_inserts(all_moves, label)
    }
  }

  old_index = LabelIndex(old_labels)
  (runs, insertions) = runs_of(old_index, all_moves)
  merged = merge(old_index.labels, runs, insertions)
  if not merged.is_rising { refuse(old_index.labels, runs, insertions) }
  assemble(old_index, runs, merged.parts)
}

// An article that no move names stays as it is.
spec fn is_as_asked(all_moves: [Move], was: Label, change: Change) -> Bool {
  (every move in all_moves {
    if move.names(was) { obeys(change, was, move) }
  }) and (any_names(all_moves, was) or change == Change { fate: :stays })
}

spec fn any_names(all_moves: [Move], was: Label) -> Bool {
  any move in all_moves { move.names(was) }
}

spec fn obeys(change: Change, was: Label, move: Move) -> Bool {
  match move.action {
    :insert(_) => false
    :remove(_) => change.fate is :removed
    :move(block, to) => change.fate is :moves and change.key_for(was) == block.key_for(was, to)
    :renumber(block, to) => change.fate is :stays and change.key_for(was) == block.key_for(was, to)
  }
}

fn assemble(take old_index: LabelIndex, runs: [Run], parts: [Part]) -> Plan {
  proved require is_merge(parts, old_index.labels.all, runs)
  claim result.old_labels() == old old_index.labels.all
  claim every run in runs {
    every at in run.first..run.end { run.has_change(result.change_of(at)) }
  }

  claim every label: Label {
    result.order.has(:inserted(label)) == any_part_inserts(parts, label)
  }

  cuts = cuts_of(runs, parts, old_index.labels)
  var changes = List.filled(cuts.count(), Change { fate: :removed })
  var order = List<Placed>(), new_starts: List<Position> = [0]
  for index, one in parts {
    invariant order.size == index, new_starts.size == index + 1, new_starts[0] == 0
    invariant every done in 0..index {
      stands_for(order[done], parts[done], cuts.starts, changes, runs)
        and new_starts[done + 1] == new_starts[done] + parts[done].count
    }

    invariant every segment, change in changes { change.fate is :removed or lists(order, segment) }

    new_starts.push(new_starts[new_starts.size - 1] + one.count)
    if one.source is some(source) {
      segment = cuts.segment_of(source.at)
      proof part_is_segment(cuts.starts, parts, old_index.labels.all, runs, index, source, segment)
      changes[segment] = runs[source.run].change
      order.push(:segment(Position(segment)))
    } else {
      order.push(:inserted(one.last))
    }
  }

  segments = order.map(placed => if placed is :segment(segment) { segment } else { none })
  prove every index in 0..order.size + 1 {
    new_starts[index] == size_above(cuts.starts, segments, index)
  }

  proof segments_hold_their_positions(cuts.starts)
  prove every index, run in runs {
    every at in run.first..run.end { run.has_change(changes[segment_at(cuts.starts, at)]) }
  } by {
    change_is_kept(cuts.starts, parts, old_index.labels.all, runs, order, changes, index, at)
  }

  concordance = Concordance(cuts, segments)
  Plan { old_index, concordance, changes, order, new_cuts: Cuts(new_starts) }
}

// Each segment is a part of a run that nothing has come into, or a run that's removed.
fn cuts_of(runs: [Run], parts: [Part], old_labels: Labels) -> Cuts {
  proved require is_merge(parts, old_labels.all, runs)
  claim are_cuts(result.starts, parts, runs, old_labels.all.size)

  var starts = parts.filter_map(one => one.source?.at)
  for index, run in runs {
    invariant every start in starts { is_start(parts, runs, start) }
    invariant every at: Int {
      if is_start(parts, runs[..index], at) {
        any start in starts { start == at }
      }
    }

    if run.change.fate is :removed { starts.push(run.first) }
  }

  starts.sort_by_int(start => start)
  starts.push(Position(old_labels.size()))
  Cuts(starts)
}

// The new rulebook, in parts that are side by side in the old one too.
type Merged {
  parts: List<Part> = [],
  is_rising: Bool = true,
  was: ProofOnly<List<Label>>,
  runs: ProofOnly<List<Run>>,
}
  claim are_rising(@was), tile(@runs, @was.size), every one in @parts { one.fits(@was, @runs) }
  claim if @is_rising { parts_rise(@parts, @was, @runs) }

data Part { source: Source?, count: Position, last: Label }

// The articles that stay should be in order already, so only those that arrive among them are
// sorted.
fn merge(old_labels: Labels, runs: [Run], insertions: [Entry]) -> Merged {
  proved require are_rising(old_labels.all), tile(runs, old_labels.all.size)
  proved require every entry in insertions { entry.source is none }
  claim if result.is_rising { is_merge(result.parts, old_labels.all, runs) }
  claim every label: Label {
    any_part_inserts(result.parts, label) == any_entry_inserts(insertions, label)
  }

  var arrivals = entries_of(old_labels, runs, [:moves]) + insertions
  arrivals.sort_by(entry => entry.label)
  prove every run in runs {
    if run.change.fate is :moves {
      every at in run.first..run.end { any_entry_is(arrivals, at) }
    }
  }

  var merged = Merged { was: proof_only(old_labels.all), runs: proof_only(runs) }, next = 0
  for index, run in runs {
    invariant every done in 0..index { merged.has_staying(runs[done], runs[done].end) }

    var at: Size = run.first
    while run.change.fate is :stays and at < run.end {
      invariant run.first <= at, merged.has_staying(run, at)

      first = run.change.relabel(old_labels.at(at))
      while next < arrivals.size and arrivals[next].label < first {
        invariant merged.is_of(old_labels.all, runs), merged.has_arrivals(arrivals, next)
        invariant every done in 0..index { merged.has_staying(runs[done], runs[done].end) }
        invariant merged.has_staying(run, at)

        merged.add_entry(arrivals[next])
        next += 1
      }

      end = if arrivals.get(next) is some(arrival) {
        first_above(old_labels, run, at + 1, arrival.label)
      } else {
        run.end
      }

      source = Source { run: Position(index), at: Position(at) }
      last = run.change.relabel(old_labels.at(end - 1))
      merged.add(first, Part { source, count: Position(end - at), last })
      at = end
    }
  }

  for rest in next..arrivals.size {
    invariant merged.is_of(old_labels.all, runs), merged.has_arrivals(arrivals, rest)
    invariant every run in runs { merged.has_staying(run, run.end) }

    merged.add_entry(arrivals[rest])
  }

  merged
}

// Returns the run's first position from `from` on whose new label is above this one, or else its
// end.
fn first_above(old_labels: Labels, run: Run, from: Size, label: Label) -> Size {
  claim from <= result <= max(from, run.end)

  var low = from, high: Size = run.end
  while low < high {
    middle = (low + high) / 2
    if run.change.relabel(old_labels.at(middle)) > label { high = middle } else { low = middle + 1 }
  }

  low
}

fn Merged.add_entry(edit self, entry: Entry) {
  proved require entry.to_part().fits(@was, @runs)

  @add(entry.label, Part { source: entry.source, count: 1, last: entry.label })
}

// `first` is the label of the part's first article.
fn Merged.add(edit self, first: Label, part: Part) {
  proved require part.fits(@was, @runs), first.key() == part.first_key(@was, @runs)
  claim @was == old @was, @runs == old @runs
  claim every at: Int {
    if any_part_holds(old @parts, at) or part.holds(at) { any_part_holds(@parts, at) }
  }

  claim every label: Label {
    any_part_inserts(@parts, label) == (any_part_inserts(old @parts, label) or part.inserts(label))
  }

  edit above = @parts.last() else return @parts.push(part)
  if first <= above.last { @is_rising = false }
  if above.source is some(source)
      and part.source == Source { ..source, at: source.at + above.count } {
    (above.count, above.last) = (above.count + part.count, part.last)
  } else {
    @parts.push(part)
  }
}

fn entries_of(old_labels: Labels, runs: [Run], fates: [Fate]) -> List<Entry> {
  claim if not fates.has(:removed) {
    every entry in result {
      entry.source is not none and entry.to_part().fits(old_labels.all, runs)
    }
  }

  claim every run in runs {
    if fates.has(run.change.fate) {
      every at in run.first..run.end { any_entry_is(result, at) }
    }
  }

  var entries = List<Entry>()
  for index, run in runs {
    if not fates.has(run.change.fate) { continue }
    for at in run.first..run.end {
      source = Source { run: Position(index), at: Position(at) }
      entries.push(Entry { label: run.change.relabel(old_labels.at(at)), source, line: run.line })
    }
  }

  entries
}

// Returns runs that cover the old articles in order, and the inserted articles.
fn runs_of(old_index: LabelIndex, all_moves: [Move]) -> (List<Run>, List<Entry>) {
  claim if succeeds {
    tile(result.0, old_index.labels.all.size) and every entry in result.1 { entry.source is none }
  }

  claim if succeeds {
    every run in result.0 { run.is_as_asked(all_moves, old_index.labels.all) }
  }

  claim if succeeds {
    every label: Label {
      any_entry_inserts(result.1, label) == any_inserts(all_moves, label)
    }
  }

  count = Position(old_index.labels.size())
  var named = Named { is_taken: List.filled(count, u8(0)) }, insertions = List<Entry>()
  for index, move in all_moves {
    invariant every run in named.runs { run.is_as_asked(all_moves[..index], old_index.labels.all) }
    invariant every at, was in old_index.labels.all {
      (named.is_taken[at] == 1) == any_names(all_moves[..index], was)
    }

    match move.action {
      :insert(label) => insertions.push(Entry { label, source: none, line: move.line })
      :remove(block) => named.add(old_index, block, block.first, :removed, move.line)
      :move(block, to) => named.add(old_index, block, to, :moves, move.line)
      :renumber(block, to) => named.add(old_index, block, to, :stays, move.line)
    }
  }

  (with_gaps_filled(take named.runs, count), insertions)
}

fn with_gaps_filled(take named: List<Run>, count: Position) -> List<Run> {
  proved require are_disjoint(named), every run in named { run.fits(count) }
  claim tile(result, count)
  claim every run in result { (old named).has(run) or run.is_gap_in(old named) }

  named.sort_by_int(run => run.first)
  untouched = Change { fate: :stays }
  var runs = List<Run>(), done: Position = 0
  for index, run in named {
    invariant done <= count,
      tile(runs, done),
      every later in index..named.size { done <= named[later].first }

    invariant every earlier in 0..index { named[earlier].end <= done }

    if done < run.first {
      runs.push(Run { first: done, end: run.first, change: untouched })
    }

    runs.push(run)
    done = run.end
  }

  if done < count {
    runs.push(Run { first: done, end: count, change: untouched })
  }

  runs
}

// The articles that the moves so far have named, each with a 1.
type Named { is_taken: List<u8>, runs: List<Run> = [] }
  claim are_disjoint(@runs), every run in @runs { run.fits(@is_taken.size) }
  claim every at, mark in @is_taken { (mark == 1) == any_run_holds(@runs, at) }

// The block's first article gets the label `to`, and the others' numbers shift by as much.
fn Named.add(edit self, old_index: LabelIndex, block: Block, to: Label, fate: Fate, line: Int) {
  proved require @is_taken.size == old_index.labels.all.size
  claim @is_taken.size == old @is_taken.size
  claim if succeeds {
    every at, was in old_index.labels.all {
      was_taken = (old @is_taken)[at] == 1
      if block.has(was) {
        not was_taken and @is_taken[at] == 1
      } else {
        was_taken == (@is_taken[at] == 1)
      }
    }
  }

  claim if succeeds {
    every run in @runs {
      (old @runs).has(run) or run.is_for(block, to, fate, old_index.labels.all)
    }
  }

  first = old_index.find(block.first)
    else fail BadMove { line, reason: "there's no article {block.first}" }
  last = old_index.find(block.last)
    else fail BadMove { line, reason: "there's no article {block.last}" }
  shift = to.number - block.first.number
  if @is_taken[first..last + 1].has(1) or block.last.number.checked_add(shift) is none {
    for at in first..last + 1 {
      invariant every done in first..at { @is_taken[done] != 1 }

      @check(old_index.labels.at(at), at, shift, line)
    }
  }

  prove every earlier in @runs { earlier.end <= first or last < earlier.first } by {
    prove not (earlier.holds(max(first, earlier.first)) and max(first, earlier.first) <= last)
  }

  @is_taken[first..last + 1].fill(1)
  var run = Run {
    first: Position(first),
    end: Position(last + 1),
    change: Change { fate, shift },
    line,
  }

  if to.rank != block.first.rank {
    @runs.push(Run { ..run, end: run.first + 1, change: Change { fate, shift, rank: to.rank } })
    run.first += 1
  }

  if run.first < run.end { @runs.push(run) }
}

fn Named.check(self, label: Label, at: Size, shift: Int, line: Int) {
  if @is_taken[at] == 1 {
    earlier = @runs.first_where(run => run.first <= at < run.end) else panic("a run took it")
    fail BadMove { line, reason: "line {earlier.line} already deals with article {label}" }
  }

  if label.number.checked_add(shift) is none {
    fail BadMove { line, reason: "the new number of article {label} is too large" }
  }
}

// Fails with the reason why the new labels don't rise.
fn refuse(old_labels: Labels, runs: [Run], insertions: [Entry]) -> never {
  kept = entries_of(old_labels, runs, [:stays, :moves]) + insertions
  check_no_label_is_shared(kept.sorted_by(entry => entry.label))
  check_order(entries_of(old_labels, runs, [:stays]))
  panic("labels that don't rise are shared or out of order")
}

fn check_no_label_is_shared(sorted: [Entry]) {
  for i in 1..sorted.size {
    (one, other) = (sorted[i - 1], sorted[i])
    if one.label == other.label {
      reason = "there would be two articles {one.label}"
      fail BadMove { line: max(one.line, other.line), reason }
    }
  }
}

// The articles that stay where they are have to be in order under their new labels.
fn check_order(staying: [Entry]) {
  for i in 1..staying.size {
    (above, below) = (staying[i - 1], staying[i])
    if above.label > below.label {
      reason = "article {above.label} would stand above article {below.label}; use move for that"
      fail BadMove { line: max(above.line, below.line), reason }
    }
  }
}
