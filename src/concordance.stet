// Where each article goes. Articles are known here by their positions in the old rulebook and in
// the new one, so a range is just a span of positions.
import ./cuts { Cuts, Position, segment_at, segments_hold_their_positions }

// Both ends are included.
pub data Span { first: Size, last: Size }

// The old positions are cut into segments, each of which goes somewhere whole, or is removed.
pub type Concordance {
  pub readonly cuts: Cuts,
  pub readonly targets: List<Position?>,  // by segment, the new position of its first article

  // By segment: where the articles from there on end that stay side by side, or that are all
  // removed. With it, following a range takes a step for each break in it, and not each article.
  run_ends: List<Position>,
}
  claim @targets.size == @cuts.count(), @run_ends.size == @cuts.count()
  claim are_apart(@cuts.starts, @targets)
  claim every segment in 0..@targets.size { is_run(@cuts, @targets, segment, @run_ends[segment]) }

// No two articles have the same new position.
spec fn are_apart(starts: [Position], targets: [Position?]) -> Bool {
  every one in 0..targets.size {
    every other in 0..one {
      if targets[one] is some(a) and targets[other] is some(b) {
        a + (starts[one + 1] - starts[one]) <= b or b + (starts[other + 1] - starts[other]) <= a
      }
    }
  }
}

// An article's new position, or none if it's removed.
spec fn position_of(cuts: Cuts, targets: [Position?], at: Int) -> Int? {
  segment = segment_at(cuts.starts, at)
  if segment < 0 or segment >= targets.size or segment >= cuts.starts.size { return none }
  if targets[segment] is some(target) { Int(target) + (at - cuts.starts[segment]) } else { none }
}

pub spec fn Concordance.new_of(self, at: Int) -> Int? { position_of(@cuts, @targets, at) }

pub proof fn no_position_is_shared(concordance: Concordance, one: Int, other: Int) {
  require 0 <= one < other < concordance.cuts.end()
  claim concordance.new_of(one) is none or concordance.new_of(one) != concordance.new_of(other)

  segments_hold_their_positions(concordance.cuts.starts)
}

spec fn is_run(cuts: Cuts, targets: [Position?], segment: Int, end: Int) -> Bool {
  cuts.starts[segment + 1] <= end <= cuts.end() and every at in cuts.starts[segment]..end {
    if targets[segment] is some(target) {
      position_of(cuts, targets, at) == Int(target) + (at - cuts.starts[segment])
    } else {
      position_of(cuts, targets, at) is none
    }
  }
}

pub spec fn covers(spans: [Span], at: Int) -> Bool {
  any span in spans { span.first <= at <= span.last }
}

pub data Followed {
  kept: List<Span>,     // new positions, rising, in as few spans as possible
  removed: List<Span>,  // old positions
}

// `order` lists the new rulebook's segments, with none for each inserted article. No segment may be
// listed twice.
pub fn Concordance.new(take cuts: Cuts, order: [Position?]) -> Concordance {
  claim result.cuts == old cuts

  // It has the order that it was given: each listed segment starts where those above it end,
  claim every index, placed in order {
    if placed is some(segment) {
      segment < result.targets.size
        and result.targets[segment] is some(target)
        and target == size_above(result.cuts.starts, order, index)
    }
  }

  // and only the others are removed.
  claim every segment, target in result.targets {
    if target is not none {
      any placed in order { placed is some(listed) and listed == segment }
    }
  }

  var targets = List<Position?>(), next = 0
  targets.grow_to(cuts.count(), none)
  for index, placed in order {
    invariant next == size_above(cuts.starts, order, index)
    invariant every segment in 0..targets.size {
      if targets[segment] is some(target) {
        target + (cuts.starts[segment + 1] - cuts.starts[segment]) <= next
      }
    }

    if placed is some(segment) {
      if targets[segment] is not none { panic("an article has only one new position") }
      targets[segment] = Position(next)
      next += cuts.starts[Int(segment) + 1] - cuts.starts[segment]
    } else {
      next += 1
    }
  }

  run_ends = runs_in(cuts, targets)
  Concordance { cuts, targets, run_ends }
}

// How many articles the first `count` of an order hold.
pub spec fn size_above(starts: [Position], order: [Position?], count: Int) -> Int {
  decreases count

  if count <= 0 or count > order.size { return 0 }
  above = size_above(starts, order, count - 1)
  segment = order[count - 1] else return above + 1
  if segment + 1 < starts.size { above + (starts[segment + 1] - starts[segment]) } else { above }
}

fn runs_in(cuts: Cuts, targets: [Position?]) -> List<Position> {
  require targets.size == cuts.count()
  claim result.size == targets.size
  claim every segment in 0..targets.size { is_run(cuts, targets, segment, result[segment]) }

  var run_ends = List.filled(targets.size, Position(0))
  for segment in reverse 0..targets.size {
    // Going backward lets a segment take over the run of the next.
    invariant every later in segment..targets.size { is_run(cuts, targets, later, run_ends[later]) }

    (start, end) = (cuts.starts[segment], cuts.starts[segment + 1])
    goes_on = segment + 1 < targets.size and match (targets[segment], targets[segment + 1]) {
      (some(here), some(next)) => next == Int(here) + (end - start)
      (none, none) => true
      else => false
    }

    run_ends[segment] = if goes_on { run_ends[segment + 1] } else { end }
  }

  run_ends
}

// Whether a range's articles are all kept, side by side and in their order. Most ranges are, and
// this needs none of `follow`'s lists.
pub inline fn Concordance.stays_whole(self, range: Span) -> Bool {
  require range.first <= range.last < @cuts.end()
  claim if result {
    @new_of(range.first) is some(first)
      and every at in range.first..range.last + 1 { @new_of(at) == first + (at - range.first) }
  }

  segment = @cuts.segment_of(range.first)
  @targets[segment] is not none and range.last < @run_ends[segment]
}

// Returns what has become of the articles in a span of old positions.
pub fn Concordance.follow(self, range: Span) -> Followed {
  require range.first <= range.last < @cuts.end()

  // No article slips in: each new position that's named holds one of the range's articles.
  claim every position: Int {
    if covers(result.kept, position) { @comes_from(position, range) }
  }

  // Each span runs forward.
  claim every span in result.kept { span.first <= span.last }

  // Only removed articles of the range are reported as removed.
  claim every span in result.removed { @lost_all(span, range) }

  // None is lost: each is named at its new position, or else reported as removed.
  claim every at in range.first..range.last + 1 {
    if @new_of(at) is some(position) {
      covers(result.kept, position)
    } else {
      covers(result.removed, at)
    }
  }

  var kept = List<Span>(), removed = List<Span>(), at = range.first
  while at <= range.last {
    invariant every position: Int {
      if covers(kept, position) { @comes_from(position, range) }
    }

    invariant every done in range.first..at {
      if @new_of(done) is some(position) { covers(kept, position) } else { covers(removed, done) }
    }

    segment = @cuts.segment_of(at)
    last = min(Int(@run_ends[segment]) - 1, range.last)
    if @targets[segment] is some(target) {
      first = Int(target) + (at - @cuts.starts[segment])
      span = Span { first, last: first + (last - at) }
      prove every position in span.first..span.last + 1 { @comes_from(position, range) } by {
        prove @new_of(at + (position - first)) == position
      }

      kept.push(span)
    } else {
      removed.push(Span { first: at, last })
    }

    at = last + 1
  }

  Followed { kept: joined(kept), removed }
}

// Whether a range's last article is removed, or else none is and it still comes after the others.
pub fn Concordance.keeps_end(self, range: Span) -> Bool {
  require range.first <= range.last < @cuts.end()
  claim result
    == if @new_of(range.last) is some(end) {
      every at in range.first..range.last + 1 { @new_of(at) is some(position) and position <= end }
    } else {
      true
    }

  segment = @cuts.segment_of(range.last)
  target = @targets[segment] else return true
  end = Int(target) + (range.last - @cuts.starts[segment])
  followed = @follow(range)
  prove every span in followed.kept { @comes_from(span.last, range) }

  prove if followed.removed.size > 0 { @new_of(followed.removed[0].first) is none }
  followed.removed.is_empty() and followed.kept.all(span => span.last <= end)
}

pub spec fn Concordance.comes_from(self, position: Int, range: Span) -> Bool {
  any at in range.first..range.last + 1 { @new_of(at) == position }
}

pub spec fn Concordance.lost_all(self, span: Span, range: Span) -> Bool {
  range.first <= span.first <= span.last <= range.last
    and every at in span.first..span.last + 1 { @new_of(at) is none }
}

// Sorts spans, and joins those that touch or overlap.
pub fn joined(take spans: List<Span>) -> List<Span> {
  proved require every span in spans { span.first <= span.last }
  claim every span in result { span.first <= span.last }
  claim every at: Int { covers(result, at) == covers(old spans, at) }

  if spans.size <= 1 { return spans }
  spans.sort_by(span => span.first)
  var output = List<Span>(), current = spans[0]
  for next in 1..spans.size {
    invariant current.first <= spans[next - 1].first
    invariant every at: Int {
      (covers(output, at) or current.first <= at <= current.last) == covers(spans[..next], at)
    }

    span = spans[next]
    if span.first <= current.last + 1 {
      current.last = max(current.last, span.last)
    } else {
      output.push(current)
      current = span
    }
  }

  output.push(current)
  output
}
