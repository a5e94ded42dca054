// Where each article goes. Articles are known here by their positions in the old rulebook and in
// the new one, so a range is just a span of positions.

// Both ends are included.
pub data Span { first: Size, last: Size }

pub type Concordance {
  pub readonly old_of: List<Size?>,  // by new position, and none for an inserted article
  pub readonly new_of: List<Size?>,  // by old position, and none for a removed article

  // By old position: the last of the articles from there on that stay side by side, or that are all
  // removed. With it, following a range takes a step for each break in it, and not each article.
  run_last: List<Size>,
}

pub data Followed {
  kept: List<Span>,     // new positions, rising, in as few spans as possible
  removed: List<Span>,  // old positions
}

// No old position may be listed twice.
pub fn Concordance.new(take old_of: List<Size?>, old_count: Size) -> Concordance {
  var new_of = List<Size?>()
  new_of.grow_to(old_count, none)
  for position, source in old_of {
    if source is some(at) {
      if new_of[at] is not none { panic("an article has only one new position") }
      new_of[at] = position
    }
  }

  run_last = runs_in(new_of)
  Concordance { old_of, new_of, run_last }
}

fn runs_in(new_of: [Size?]) -> List<Size> {
  var run_last = List.filled(new_of.size, Size(0))
  for at in reverse 0..new_of.size {
    goes_on = at + 1 < new_of.size and match (new_of[at], new_of[at + 1]) {
      (some(here), some(next)) => next == here + 1
      (none, none) => true
      else => false
    }

    run_last[at] = if goes_on { run_last[at + 1] } else { at }
  }

  run_last
}

// Returns what has become of the articles in a span of old positions.
pub fn Concordance.follow(self, range: Span) -> Followed {
  require range.first <= range.last < @new_of.size

  var kept = List<Span>(), removed = List<Span>(), at = range.first
  while at <= range.last {
    last = min(@run_last[at], range.last)
    if @new_of[at] is some(position) {
      kept.push(Span { first: position, last: position + (last - at) })
    } else {
      removed.push(Span { first: at, last })
    }

    at = last + 1
  }

  Followed { kept: joined(kept), removed }
}

// Sorts spans, and joins those that touch.
fn joined(take spans: List<Span>) -> List<Span> {
  if spans.size <= 1 { return spans }
  spans.sort_by(span => span.first)
  var output = List<Span>(), current = spans[0]
  for span in spans[1..] {
    if span.first == current.last + 1 {
      current.last = span.last
    } else {
      output.push(current)
      current = span
    }
  }

  output.push(current)
  output
}
