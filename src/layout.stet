// Puts the revised text's contents in order, and divides them into batches that can each be written
// by themselves.
import ./outline { Outline }
import ./plan { Plan }

// `first..end` are old positions, or new ones for inserted articles.
pub data Stretch { kind: Kind, first: Size, end: Size }

pub type Kind =
  | preamble  // what stands above the first article
  | in_place  // each position's title, if it has one, and its article unless that has gone
  | moved     // the articles alone
  | inserted

// A title belongs to the position below it, so there's one more position than there are articles.
// The articles that stay, and the titles, keep their places. Each of the others goes straight after
// the article that now comes before it.
pub fn batches(outline: Outline, plan: Plan, batch_bytes: Size) -> List<List<Stretch>> {
  var layout = Layout { batch_bytes }
  layout.add(:preamble, 0, outline.place(0).at)
  layout.add_arrivals(outline, plan, 0)
  for at, fate in plan.fates {
    layout.add(:in_place, at, old_size(outline, at))
    if fate is :stays and plan.concordance.new_of[at] is some(position) {
      layout.add_arrivals(outline, plan, Int(position) + 1)
    }
  }

  layout.add(:in_place, outline.count(), 0)
  layout.end_batch()
  take layout.batches
}

inline fn old_size(outline: Outline, at: Size) -> Size {
  outline.place(at + 1).at - outline.place(at).at
}

// About the size of a new heading and its row.
const heading_bytes = 32

type Layout {
  batch_bytes: Size,
  batches: List<List<Stretch>> = [],
  batch: List<Stretch> = [],
  stretch: Stretch = Stretch { kind: :preamble, first: 0, end: 0 },  // not yet in `batch`
  size: Int = 0,
}

// Adds the moved and inserted articles from a new position on, up to the next one that stays.
inline fn Layout.add_arrivals(edit self, outline: Outline, plan: Plan, from: Size) {
  for position in from..plan.concordance.old_of.size {
    match plan.concordance.old_of[position] {
      some(at) if plan.fates[at] is :stays => return
      some(at) => @add(:moved, at, old_size(outline, at))
      none => @add(:inserted, position, heading_bytes)
    }
  }
}

inline fn Layout.add(edit self, kind: Kind, at: Size, size: Size) {
  if @size >= @batch_bytes { @end_batch() }
  if kind != @stretch.kind or at != @stretch.end {
    @end_stretch()
    @stretch = Stretch { kind, first: at, end: at }
  }

  @stretch.end += 1
  @size += size
}

fn Layout.end_stretch(edit self) {
  if @stretch.first < @stretch.end { @batch.push(@stretch) }
  @stretch.first = @stretch.end
}

fn Layout.end_batch(edit self) {
  @end_stretch()
  @batches.push(@batch.take())
  @size = 0
}
