// What each stage of making a plan leaves true, and the lemmas that lead from one to the next.
part of plan

spec fn Run.holds(self, at: Int) -> Bool { @first <= at < @end }

spec fn Run.fits(self, count: Int) -> Bool {
  @first < @end <= count and (@change.rank is none or @end == @first + 1)
}

spec fn any_run_holds(runs: [Run], at: Int) -> Bool {
  any run in runs { run.holds(at) }
}

spec fn are_disjoint(runs: [Run]) -> Bool {
  every one in 0..runs.size {
    every other in 0..one {
      runs[one].end <= runs[other].first or runs[other].end <= runs[one].first
    }
  }
}

// Whether each of the first `count` old articles is in just one of the runs.
spec fn tile(runs: [Run], count: Int) -> Bool {
  (every run in runs { run.fits(count) })
    and are_disjoint(runs)
    and every at in 0..count { any_run_holds(runs, at) }
}

// The key of an old article's new label.
spec fn key_under(change: Change, was: [Label], at: Int) -> Int {
  if 0 <= at < was.size { change.key_for(was[at]) } else { 0 }
}

spec fn Entry.to_part(self) -> Part { Part { source: @source, count: 1, last: @label } }

spec fn Part.holds(self, at: Int) -> Bool {
  @source is some(source) and source.at <= at < source.at + @count
}

spec fn any_part_holds(parts: [Part], at: Int) -> Bool {
  any one in parts { one.holds(at) }
}

// Whether a part is one new article, or lies in a run that's kept and ends with the right label.
spec fn Part.fits(self, was: [Label], runs: [Run]) -> Bool {
  source = @source else return @count == 1
  run = runs.get(source.run) else return false
  run.change.fate is not :removed
    and run.first <= source.at < source.at + @count <= run.end
    and @last.key() == key_under(run.change, was, source.at + @count - 1)
}

spec fn Part.first_key(self, was: [Label], runs: [Run]) -> Int {
  if @source is some(source) and source.run < runs.size {
    key_under(runs[source.run].change, was, source.at)
  } else {
    @last.key()
  }
}

spec fn parts_rise(parts: [Part], was: [Label], runs: [Run]) -> Bool {
  every later in 0..parts.size {
    every earlier in 0..later {
      parts[earlier].last.key() < parts[later].first_key(was, runs)
    }
  }
}

spec fn any_entry_is(entries: [Entry], at: Int) -> Bool {
  any entry in entries { entry.source is some(source) and source.at == at }
}

// Whether the parts are a rising order of the articles that the runs keep.
spec fn is_merge(parts: [Part], was: [Label], runs: [Run]) -> Bool {
  are_rising(was)
    and tile(runs, was.size)
    and (every one in parts { one.fits(was, runs) })
    and parts_rise(parts, was, runs)
    and every run in runs {
      run.change.fate is :removed or every at in run.first..run.end { any_part_holds(parts, at) }
    }
}

// Whether a part or a removed run starts here.
spec fn is_start(parts: [Part], runs: [Run], at: Int) -> Bool {
  (any one in parts { one.source is some(source) and source.at == at })
    or any run in runs { run.change.fate is :removed and run.first == at }
}

// Whether the old articles are cut just where a part or a removed run starts.
spec fn are_cuts(starts: [Position], parts: [Part], runs: [Run], count: Int) -> Bool {
  starts.size > 0
    and starts[starts.size - 1] == count
    and (every later in 0..starts.size {
      every earlier in 0..later { starts[earlier] <= starts[later] }
    })
    and (every segment in 0..starts.size - 1 { is_start(parts, runs, starts[segment]) })
    and every at in 0..count {
      if is_start(parts, runs, at) {
        any start in starts { start == at }
      }
    }
}

proof fn part_is_segment(
  starts: [Position],
  parts: [Part],
  was: [Label],
  runs: [Run],
  index: Int,
  source: Source,
  segment: Int,
) {
  require is_merge(parts, was, runs), are_cuts(starts, parts, runs, was.size)
  require 0 <= index < parts.size, parts[index].source == source
  require 0 <= segment < starts.size - 1, starts[segment] <= source.at < starts[segment + 1]
  claim starts[segment] == source.at, starts[segment + 1] == source.at + parts[index].count

  end = source.at + parts[index].count
  prove is_start(parts, runs, source.at)

  // An article that was in two parts would have the same label twice, and the labels rise.
  prove every at in source.at + 1..end { not is_start(parts, runs, at) }

  prove if end < was.size { is_start(parts, runs, end) } by {
    prove every other in 0..parts.size {
      if parts[other].holds(end) { parts[other].source is some(next) and next.at == end }
    }
  }
}

// Whether a place in the order is that of a part.
spec fn stands_for(
  placed: Placed,
  one: Part,
  starts: [Position],
  changes: [Change],
  runs: [Run],
) -> Bool {
  match placed {
    :inserted(label) => one.source is none and one.last == label
    :segment(segment) => one.source is some(source)
      and segment < changes.size
      and segment + 1 < starts.size
      and source.run < runs.size
      and starts[segment] == source.at
      and starts[segment + 1] == source.at + one.count
      and changes[segment] == runs[source.run].change
  }
}

spec fn Run.has_change(self, change: Change) -> Bool {
  if @change.fate is :removed { change.fate is :removed } else { change == @change }
}

// An article's segment has the change of its run.
proof fn change_is_kept(
  starts: [Position],
  parts: [Part],
  was: [Label],
  runs: [Run],
  order: [Placed],
  changes: [Change],
  index: Int,
  at: Int,
) {
  require is_merge(parts, was, runs), 0 <= index < runs.size, runs[index].holds(at)
  require starts.size == changes.size + 1, starts[0] == 0, starts.is_sorted()
  require starts[changes.size] == was.size, order.size == parts.size
  require every i in 0..parts.size { stands_for(order[i], parts[i], starts, changes, runs) }
  require every segment, change in changes { change.fate is :removed or lists(order, segment) }
  claim runs[index].has_change(changes[segment_at(starts, at)])

  segments_hold_their_positions(starts)
}

// The keys of the first and the last label at a place in the order.
spec fn end_keys(
  placed: Placed,
  was: [Label],
  starts: [Position],
  changes: [Change],
) -> (Int, Int) {
  match placed {
    :inserted(label) => (label.key(), label.key())
    :segment(segment) => {
      if segment >= changes.size or segment + 1 >= starts.size { return (0, 0) }
      change = changes[segment]
      (key_under(change, was, starts[segment]), key_under(change, was, starts[segment + 1] - 1))
    }
  }
}

// Whether the concordance gives a place in the order the new positions `from..to`.
spec fn is_at(
  placed: Placed,
  concordance: Concordance,
  changes: [Change],
  from: Int,
  to: Int,
) -> Bool {
  :segment(segment) = placed else return to == from + 1
  starts = concordance.cuts.starts
  segment < concordance.targets.size
    and segment < changes.size
    and segment + 1 < starts.size
    and concordance.targets[segment] is some(target)
    and target == from
    and to - from == starts[segment + 1] - starts[segment] > 0
    and (changes[segment].rank is none or to == from + 1)
}

spec fn lists(order: [Placed], segment: Int) -> Bool {
  any placed in order { placed is :segment(listed) and listed == segment }
}

spec fn Merged.is_of(self, was: [Label], runs: [Run]) -> Bool { @was == was and @runs == runs }

// Whether it has the first `count` arrivals, and no new articles but theirs.
spec fn Merged.has_arrivals(self, arrivals: [Entry], count: Int) -> Bool {
  0 <= count <= arrivals.size
    and (every done in 0..count {
      if arrivals[done].source is some(source) { any_part_holds(@parts, source.at) }
    })
    and every label: Label {
      any_part_inserts(@parts, label) == any_entry_inserts(arrivals[..count], label)
    }
}

// Whether it has a run's articles up to `end`, if they stay.
spec fn Merged.has_staying(self, run: Run, end: Int) -> Bool {
  run.change.fate is not :stays or every at in run.first..end { any_part_holds(@parts, at) }
}

spec fn Part.inserts(self, label: Label) -> Bool { @source is none and @last == label }

spec fn any_part_inserts(parts: [Part], label: Label) -> Bool {
  any one in parts { one.inserts(label) }
}

spec fn any_entry_inserts(entries: [Entry], label: Label) -> Bool {
  any entry in entries { entry.source is none and entry.label == label }
}

spec fn Run.is_as_asked(self, all_moves: [Move], was: [Label]) -> Bool {
  @end <= was.size and every at in @first..@end { is_as_asked(all_moves, was[at], @change) }
}

// Whether a run does to each of its articles what one move asks.
spec fn Run.is_for(self, block: Block, to: Label, fate: Fate, was: [Label]) -> Bool {
  @change.fate == fate and @end <= was.size and every at in @first..@end {
    block.has(was[at]) and @change.key_for(was[at]) == block.key_for(was[at], to)
  }
}

spec fn Run.is_gap_in(self, named: [Run]) -> Bool {
  @change == Change { fate: :stays } and every at in @first..@end { not any_run_holds(named, at) }
}
