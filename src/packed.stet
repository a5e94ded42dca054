// Lists that take four bytes an item while their items are small, as nearly all are, and that can
// still hold any.
import ./labels { Label }

// `highs` stays empty until an item needs more than its low bits.
pub type Labels {
  lows: List<u32> = [],
  highs: List<Int> = [],
  pub readonly all: ProofOnly<List<Label>> = proof_only([]),  // as they were pushed
}
  claim @lows.size == @all.size, @highs.is_empty() or @highs.size == @all.size
  claim every position, label in @all {
    @lows[position] == low_of(label)
      and high_at(@highs, position) == label.number >> low_number_bits
  }

const rank_bits = 5
const low_number_bits = 32 - rank_bits

pub fn Labels.new(labels: [Label] = []) -> Labels {
  claim result.all == labels

  var packed = Labels {}
  for label in labels { packed.push(label) }
  packed
}

pub inline fn Labels.size(self) -> Size {
  claim result == @all.size

  @lows.size
}

pub inline fn Labels.push(edit self, label: Label) {
  claim @all == old @all + [label]

  push_high(edit @highs, @lows.size, label.number >> low_number_bits)
  @lows.push(low_of(label))
  @all = proof_only(@all + [label])
}

pub inline fn Labels.at(self, position: Size) -> Label {
  claim position < @all.size, result == @all[position]

  low = @lows[position]
  high = if @highs.is_empty() { 0 } else { @highs[position] }
  label_of(low, high)
}

inline fn low_of(label: Label) -> u32 { (u32.wrap(label.number) <<% rank_bits) | u32(label.rank) }

inline fn label_of(low: u32, high: Int) -> Label {
  Label {
    number: (high << low_number_bits) | Int(low >> rank_bits),
    rank: u8(low & ((1 << rank_bits) - 1)),
  }
}

spec fn high_at(highs: [Int], position: Int) -> Int { highs.get(position) else 0 }

pub inline fn Labels.prefetch(self, position: Int) { @lows.prefetch(position) }

// Numbers that aren't negative, such as offsets.
pub type Numbers { lows: List<u32> = [], highs: List<Int> = [] }

pub fn Numbers.new() -> Numbers { Numbers {} }

pub inline fn Numbers.push(edit self, number: Size) {
  push_high(edit @highs, @lows.size, number >> 32)
  @lows.push(u32.wrap(number))
}

pub inline fn Numbers.at(self, position: Size) -> Size {
  low: Int = @lows[position]
  if @highs.is_empty() { low } else { (@highs[position] << 32) | low }
}

inline fn push_high(edit highs: List<Int>, count: Size, high: Int) {
  if high != 0 or not highs.is_empty() {
    highs.grow_to(count, 0)
    highs.push(high)
  }
}
