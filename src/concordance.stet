// Where each article goes. Articles are known here by their positions in the old rulebook and in
// the new one, so a range is just a span of positions.

// The largest u32 is left out, so that a `Position?` takes only four bytes too.
pub type Position = u32 where it < 0xffff_ffff

// Both ends are included.
pub data Span { first: Size, last: Size }

pub type Concordance {
  pub readonly old_of: List<Position?>,  // by new position, and none for an inserted article
  pub readonly new_of: List<Position?>,  // by old position, and none for a removed article

  // By old position: the last of the articles from there on that stay side by side, or that are all
  // removed. With it, following a range takes a step for each break in it, and not each article.
  run_last: List<Position>,
}
  claim are_inverse(@old_of, @new_of), are_inverse(@new_of, @old_of)
  claim @run_last.size == @new_of.size
  claim every at in 0..@new_of.size { is_run(@new_of, at, @run_last[at]) }

spec fn are_inverse(there: [Position?], back: [Position?]) -> Bool {
  every from in 0..there.size {
    if there[from] is some(to) { to < back.size and back[to] is some(again) and again == from }
  }
}

spec fn is_run(new_of: [Position?], first: Int, last: Int) -> Bool {
  0 <= first <= last < new_of.size and every at in first..last + 1 {
    if new_of[first] is some(start) {
      new_of[at] is some(position) and position == start + (at - first)
    } else {
      new_of[at] is none
    }
  }
}

pub spec fn covers(spans: [Span], at: Int) -> Bool {
  any span in spans { span.first <= at <= span.last }
}

pub data Followed {
  kept: List<Span>,     // new positions, rising, in as few spans as possible
  removed: List<Span>,  // old positions
}

// No old position may be listed twice.
pub fn Concordance.new(take old_of: List<Position?>, old_count: Size) -> Concordance {
  claim result.old_of == old old_of and result.new_of.size == old_count

  var new_of = List<Position?>()
  new_of.grow_to(old_count, none)
  for position, source in old_of {
    if source is some(at) {
      if new_of[at] is not none { panic("an article has only one new position") }
      new_of[at] = Position(position)
    }
  }

  run_last = runs_in(new_of)
  Concordance { old_of, new_of, run_last }
}

fn runs_in(new_of: [Position?]) -> List<Position> {
  claim result.size == new_of.size
  claim every at in 0..new_of.size { is_run(new_of, at, result[at]) }

  var run_last = List.filled(new_of.size, Position(0))
  for at in reverse 0..new_of.size {
    goes_on = at + 1 < new_of.size and match (new_of[at], new_of[at + 1]) {
      (some(here), some(next)) => next == Int(here) + 1
      (none, none) => true
      else => false
    }

    run_last[at] = if goes_on { run_last[at + 1] } else { Position(at) }
  }

  run_last
}

pub inline fn Concordance.prefetch(self, at: Size) {
  @new_of.prefetch(at)
  @run_last.prefetch(at)
}

// Returns the new position of a range's first article, if the others all still follow it. Most
// ranges do stay whole, and this needs none of `follow`'s lists.
pub inline fn Concordance.follow_whole(self, range: Span) -> Size? {
  require range.first <= range.last < @new_of.size

  // The span from there holds all of the range's articles, and no other.
  claim if result is some(first) {
    every at in range.first..range.last + 1 {
      @new_of[at] is some(position) and position == first + (at - range.first)
    }
  }

  first = try @new_of[range.first]
  if range.first == range.last or range.last <= @run_last[range.first] { Size(first) } else { none }
}

// Returns what has become of the articles in a span of old positions.
pub fn Concordance.follow(self, range: Span) -> Followed {
  require range.first <= range.last < @new_of.size

  // No article slips in: each new position that's named holds one of the range's articles.
  claim every span in result.kept { @holds_only(span, range) }

  // Only removed articles of the range are reported as removed.
  claim every span in result.removed { @lost_all(span, range) }

  // None is lost: each is named at its new position, or else reported as removed.
  claim every at in range.first..range.last + 1 {
    if @new_of[at] is some(position) {
      covers(result.kept, position)
    } else {
      covers(result.removed, at)
    }
  }

  var kept = List<Span>(), removed = List<Span>(), at = range.first
  while at <= range.last {
    last = min(Int(@run_last[at]), range.last)
    if @new_of[at] is some(position) {
      span = Span { first: position, last: Int(position) + (last - at) }
      prove every there in span.first..span.last + 1 {
        @new_of[at + (there - position)] is some(again) and again == there
      }

      kept.push(span)
    } else {
      removed.push(Span { first: at, last })
    }

    at = last + 1
  }

  Followed { kept: joined(kept), removed }
}

pub spec fn Concordance.holds_only(self, span: Span, range: Span) -> Bool {
  span.first <= span.last < @old_of.size and every position in span.first..span.last + 1 {
    @old_of[position] is some(at) and range.first <= at <= range.last
  }
}

pub spec fn Concordance.lost_all(self, span: Span, range: Span) -> Bool {
  range.first <= span.first <= span.last <= range.last < @new_of.size
    and every at in span.first..span.last + 1 { @new_of[at] is none }
}

// Sorts spans, and joins those that touch.
fn joined(take spans: List<Span>) -> List<Span> {
  proved require every span in spans { span.first <= span.last }
  claim every span in result { span.first <= span.last }
  claim every at: Int { covers(result, at) == covers(old spans, at) }

  if spans.size <= 1 { return spans }
  spans.sort_by(span => span.first)
  var output = List<Span>(), current = spans[0]
  for next in 1..spans.size {
    invariant current.first <= current.last, every span in output { span.first <= span.last }
    invariant every at: Int {
      (covers(output, at) or current.first <= at <= current.last) == covers(spans[..next], at)
    }

    span = spans[next]
    if span.first == current.last + 1 {
      current.last = span.last
    } else {
      output.push(current)
      current = span
    }
  }

  output.push(current)
  output
}
