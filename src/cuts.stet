// Positions from 0 up, cut into consecutive segments.

// No list of articles can be longer.
pub type Position = u32 where it < 0xffff_ffff

pub type Cuts {
  pub readonly starts: List<Position>,  // of each segment, and then where the last one ends
  hints: List<Position>,                // the segment of every fourth position
}
  claim @starts.size > 0, @starts[0] == 0, @starts.is_sorted()

pub fn Cuts.new(take starts: List<Position>) -> Cuts {
  require starts.size > 0, starts[0] == 0, starts.is_sorted()
  claim result.starts == old starts

  var hints = List<Position>()
  hints.reserve_exact(Int(starts[starts.size - 1]).ceil_div(4))
  for segment in 1..starts.size {
    hints.grow_to(Int(starts[segment]).ceil_div(4), Position(segment - 1))
  }

  Cuts { starts, hints }
}

pub inline fn Cuts.count(self) -> Size { @starts.size - 1 }

pub inline fn Cuts.end(self) -> Size { @starts[@starts.size - 1] }

pub inline fn Cuts.segment_of(self, at: Size) -> Size {
  claim result < @count(), @starts[result] <= at < @starts[result + 1]
  claim result == segment_at(@starts, at)

  var segment: Size = @hints[at / 4]
  if @starts[segment] > at { panic("a hint isn't past its positions") }
  while @starts[segment + 1] <= at { segment += 1 }
  segment
}

pub inline fn Cuts.prefetch(self, at: Size) { @hints.prefetch(at / 4) }

// The last segment that starts at this position or before it.
pub spec fn segment_at(starts: [Position], at: Int) -> Int {
  last_up_to(starts, starts.size - 1, at)
}

spec fn last_up_to(starts: [Position], index: Int, at: Int) -> Int {
  decreases index

  if index <= 0 or index >= starts.size { return 0 }
  if starts[index] <= at { index } else { last_up_to(starts, index - 1, at) }
}

pub proof fn segments_hold_their_positions(starts: [Position]) {
  require starts.size > 0, starts[0] == 0, starts.is_sorted()
  claim every at in 0..starts[starts.size - 1] {
    segment = segment_at(starts, at)
    0 <= segment < starts.size - 1 and starts[segment] <= at < starts[segment + 1]
  }

  claim every segment in 0..starts.size - 1 {
    every at in starts[segment]..starts[segment + 1] { segment_at(starts, at) == segment }
  }
}
