// Puts the revised text's contents in order, and divides them into batches that can each be written
// by themselves.
import ./outline { Outline }
import ./plan { Plan }

// `first..end` are old positions, or for inserted articles, places in the plan's order.
pub data Stretch { kind: Kind, first: Size, end: Size }

pub type Kind =
  | preamble  // what stands above the first article
  | in_place  // each position's title, if it has one, and its article unless that has gone
  | moved     // the articles alone
  | inserted

// A title belongs to the position below it, so there's one more position than there are articles.
// The articles that stay, and the titles, keep their places. Each of the others goes straight after
// the article that now comes before it.
pub fn batches(outline: Outline, plan: Plan, batch_bytes: Size) -> List<List<Stretch>> {
  var layout = Layout { batch_bytes }
  layout.add(Stretch { kind: :preamble, first: 0, end: 1 }, outline.place(0).at)
  starts = plan.concordance.cuts.starts
  var done: Size = 0
  for index, placed in plan.order {
    :segment(segment) = placed else {
      layout.add(Stretch { kind: :inserted, first: index, end: index + 1 }, heading_bytes)
      continue
    }

    (first, end) = (starts[segment], starts[Int(segment) + 1])
    if plan.changes[segment].fate is :stays {
      layout.add_old(outline, :in_place, done, end)
      done = end
    } else {
      layout.add_old(outline, :moved, first, end)
    }
  }

  count = outline.count()
  layout.add_old(outline, :in_place, done, count)
  layout.add(Stretch { kind: :in_place, first: count, end: count + 1 }, 0)
  layout.batches.push(take layout.batch)
  take layout.batches
}

// Returns where the old lines start that the next revision would refuse if they stayed as they are,
// because they'd stand just where the heading of their number is missing.
pub fn unclear_lines(outline: Outline, plan: Plan) -> List<Size> {
  var starts = List<Size>(), staying: Size = 0
  for suspect in outline.suspects {
    next = outline.first_from(suspect.start.at)
    staying = max(staying, next)
    while staying < outline.count() and plan.change_at(staying).fate is not :stays { staying += 1 }
    headings_above = if next == 0 {
      0
    } else if suspect.start.at < outline.article(next - 1).end.at {
      (plan.new_position(next - 1) else continue) + 1
    } else {
      plan.new_position(staying) else plan.new_size()  // Its title is above the next that stays.
    }

    guess = suspect.guess
    if (headings_above == 0 or guess.may_follow(plan.new_label(headings_above - 1)))
        and (headings_above == plan.new_size() or guess.label < plan.new_label(headings_above)) {
      starts.push(suspect.start.at)
    }
  }

  starts
}

// About the size of a new heading and its row.
const heading_bytes = 32

type Layout {
  batch_bytes: Size,
  batches: List<List<Stretch>> = [],
  batch: List<Stretch> = [],
  size: Int = 0,
}

// Adds old articles, and cuts them wherever a batch is full.
fn Layout.add_old(edit self, outline: Outline, kind: Kind, from: Size, to: Size) {
  var first = from
  while first < to {
    room = if @size < @batch_bytes { @batch_bytes - @size } else { @batch_bytes }
    start = outline.place(first).at
    var end = to
    if outline.place(to).at - start > room { end = outline.first_from(start + room) }
    @add(Stretch { kind, first, end }, outline.place(end).at - start)
    first = end
  }
}

fn Layout.add(edit self, stretch: Stretch, size: Size) {
  if @size >= @batch_bytes {
    @batches.push(@batch.take())
    @size = 0
  }

  @size += size
  if edit @batch.last() is some(last) and last.kind == stretch.kind and last.end == stretch.first {
    last.end = stretch.end
  } else {
    @batch.push(stretch)
  }
}
