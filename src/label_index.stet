// Finds a label's position among rising ones. The numbers are divided evenly into buckets, about
// one for each label, so in a rulebook with few gaps the first guess is right.
import ./cuts { Position }
import ./labels { Label }
import ./packed { Labels }

pub type LabelIndex {
  pub readonly labels: Labels,
  lowest: Int,
  highest: Int,
  shift: Shift,            // A bucket has `1 << shift` numbers.
  firsts: List<Position>,  // where each bucket starts, and then where the last one ends
}

type Shift = Int where 0 <= it < 64

// There has to be at least one label.
pub fn LabelIndex.new(take labels: Labels) -> LabelIndex {
  count = labels.size()
  (lowest, highest) = (labels.at(0).number, labels.at(count - 1).number)
  var shift: Shift = 0
  while (highest - lowest) >> shift >= 2 * count { shift += 1 }

  var firsts = List.filled(((highest - lowest) >> shift) + 2, Position(count))
  for at in reverse 0..count {
    firsts[(labels.at(at).number - lowest) >> shift] = Position(at)
  }

  for bucket in reverse 1..firsts.size {
    firsts[bucket - 1] = min(firsts[bucket - 1], firsts[bucket])
  }

  LabelIndex { labels, lowest, highest, shift, firsts }
}

pub inline fn LabelIndex.find(self, label: Label) -> Size? {
  bucket = try @bucket_of(label)
  guess = Int(@firsts[bucket]) + label.rank
  if guess < @labels.size() and @labels.at(guess) == label { guess } else { @search(bucket, label) }
}

pub inline fn LabelIndex.prefetch(self, label: Label) {
  @firsts.prefetch((label.number - @lowest) >> @shift)
}

// Returns a position near the label's, if it may have one.
pub inline fn LabelIndex.estimate(self, label: Label) -> Size? { @firsts[try @bucket_of(label)] }

fn LabelIndex.search(self, bucket: Size, label: Label) -> Size? {
  var low: Size = @firsts[bucket], high: Size = @firsts[bucket + 1]
  while low < high {
    middle = (low + high) / 2
    known = @labels.at(middle)
    if known == label { return middle }
    if known < label { low = middle + 1 } else { high = middle }
  }

  none
}

inline fn LabelIndex.bucket_of(self, label: Label) -> Size? {
  if @lowest <= label.number <= @highest { (label.number - @lowest) >> @shift } else { none }
}
