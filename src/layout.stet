// Puts the revised text's contents in order, and divides them into batches that can each be written
// by themselves.
import ./outline { Outline }
import ./plan { Plan }

// `first..end` are old positions, or for inserted articles, places in the plan's order.
pub data Stretch { kind: Kind, first: Size, end: Size }

pub type Kind =
  | preamble  // what stands above the first article
  | in_place  // each position's title, if it has one, and its article unless that has gone
  | moved     // the articles alone
  | inserted

// A title belongs to the position below it, so there's one more position than there are articles.
// The articles that stay, and the titles, keep their places. Each of the others goes straight after
// the article that now comes before it.
pub fn batches(outline: Outline, plan: Plan, batch_bytes: Size) -> List<List<Stretch>> {
  var layout = Layout { batch_bytes }
  layout.add(Stretch { kind: :preamble, first: 0, end: 1 }, outline.place(0).at)
  starts = plan.concordance.cuts.starts
  var done: Size = 0
  for index, placed in plan.order {
    :segment(segment) = placed else {
      layout.add(Stretch { kind: :inserted, first: index, end: index + 1 }, heading_bytes)
      continue
    }

    (first, end) = (starts[segment], starts[Int(segment) + 1])
    if plan.changes[segment].fate is :stays {
      layout.add_old(outline, :in_place, done, end)
      done = end
    } else {
      layout.add_old(outline, :moved, first, end)
    }
  }

  count = outline.count()
  layout.add_old(outline, :in_place, done, count)
  layout.add(Stretch { kind: :in_place, first: count, end: count + 1 }, 0)
  layout.batches.push(take layout.batch)
  take layout.batches
}

// About the size of a new heading and its row.
const heading_bytes = 32

type Layout {
  batch_bytes: Size,
  batches: List<List<Stretch>> = [],
  batch: List<Stretch> = [],
  size: Int = 0,
}

// Adds old articles, and cuts them wherever a batch is full.
fn Layout.add_old(edit self, outline: Outline, kind: Kind, from: Size, to: Size) {
  var first = from
  while first < to {
    room = if @size < @batch_bytes { @batch_bytes - @size } else { @batch_bytes }
    start = outline.place(first).at
    var end = to
    if outline.place(to).at - start > room { end = outline.first_from(start + room) }
    @add(Stretch { kind, first, end }, outline.place(end).at - start)
    first = end
  }
}

fn Layout.add(edit self, stretch: Stretch, size: Size) {
  if @size >= @batch_bytes {
    @batches.push(@batch.take())
    @size = 0
  }

  @size += size
  if edit @batch.last() is some(last) and last.kind == stretch.kind and last.end == stretch.first {
    last.end = stretch.end
  } else {
    @batch.push(stretch)
  }
}
