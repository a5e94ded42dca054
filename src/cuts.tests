test "each position is found in its segment" (sizes: List<u8>) {
  var starts: List<Position> = [0], expected = List<Size>()
  for segment, size in sizes {
    expected.grow_by(size % 10, segment)
    starts.push(Position(expected.size))
  }

  cuts = Cuts(starts)
  expect List.filled_by(cuts.end(), at => cuts.segment_of(at)) == expected
}
