// Finds a label's position among rising ones. The numbers are divided evenly into buckets, about
// one for each label, so in a rulebook with few gaps the first guess is right.
import ./cuts { Position }
import ./labels { Label, are_rising }
import ./packed { Labels }

pub type LabelIndex {
  pub readonly labels: Labels,
  lowest: Int,
  highest: Int,
  shift: Shift,            // A bucket has `1 << shift` numbers.
  firsts: List<Position>,  // where each bucket starts, and then where the last one ends
}
  claim are_rising(@labels.all), @labels.all.size > 0
  claim @lowest == @labels.all[0].number, @highest == @labels.all[@labels.all.size - 1].number

  // Each label is inside its bucket.
  claim every bucket, first in @firsts {
    every at, label in @labels.all {
      (at < first) == ((label.number - @lowest) >> @shift < bucket)
    }
  }

type Shift = Int where 0 <= it < 64

// There has to be at least one label.
pub fn LabelIndex.new(take labels: Labels) -> LabelIndex {
  proved require are_rising(labels.all)
  claim result.labels.all == old labels.all

  count = labels.size()
  (lowest, highest) = (labels.at(0).number, labels.at(count - 1).number)
  var shift: Shift = 0
  while (highest - lowest) >> shift >= 2 * count { shift += 1 }

  var firsts = List.filled(((highest - lowest) >> shift) + 2, Position(count))
  spec buckets = labels.all.map(label => (label.number - lowest) >> shift)
  prove every later in 0..count {
    every earlier in 0..later { buckets[earlier] <= buckets[later] }
  }

  for at in reverse 0..count {
    invariant every bucket, first in firsts { is_first_in(buckets, at, bucket, first) }

    firsts[(labels.at(at).number - lowest) >> shift] = Position(at)
  }

  for bucket in reverse 1..firsts.size {
    invariant every done in bucket - 1..firsts.size {
      every at in 0..count { (at < firsts[done]) == (buckets[at] < done) }
    }

    firsts[bucket - 1] = min(firsts[bucket - 1], firsts[bucket])
  }

  LabelIndex { labels, lowest, highest, shift, firsts }
}

// Whether a bucket's first label from position `from` on is at `first`, or it has none.
spec fn is_first_in(buckets: [Int], from: Int, bucket: Int, first: Int) -> Bool {
  0 <= from <= first <= buckets.size
    and (first == buckets.size or buckets[first] == bucket)
    and every at in from..first { buckets[at] != bucket }
}

pub inline fn LabelIndex.find(self, label: Label) -> Size? {
  claim if result is some(at) {
    at < @labels.all.size and @labels.all[at] == label
  } else {
    not @labels.all.has(label)
  }

  bucket = try @bucket_of(label)
  guess = Int(@firsts[bucket]) + label.rank
  if guess < @labels.size() and @labels.at(guess) == label { guess } else { @search(bucket, label) }
}

pub inline fn LabelIndex.prefetch(self, label: Label) {
  @firsts.prefetch((label.number - @lowest) >> @shift)
}

// Returns a position near the label's, if it may have one.
pub inline fn LabelIndex.estimate(self, label: Label) -> Size? { @firsts[try @bucket_of(label)] }

fn LabelIndex.search(self, bucket: Size, label: Label) -> Size? {
  proved require bucket == (label.number - @lowest) >> @shift
  claim if result is some(at) {
    at < @labels.all.size and @labels.all[at] == label
  } else {
    not @labels.all.has(label)
  }

  var low: Size = @firsts[bucket], high: Size = @firsts[bucket + 1]
  while low < high {
    invariant every at, known in @labels.all {
      if known == label { low <= at < high }
    }

    middle = (low + high) / 2
    known = @labels.at(middle)
    if known == label { return middle }
    if known < label { low = middle + 1 } else { high = middle }
  }

  none
}

inline fn LabelIndex.bucket_of(self, label: Label) -> Size? {
  if @lowest <= label.number <= @highest { (label.number - @lowest) >> @shift } else { none }
}
