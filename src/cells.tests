test "a cell is judged by its own bytes, whatever follows it" {
  mark = each("\n", "\r", "\t", "\u{b}")
  for place in 0..140 {
    (one, other) = ("x".repeat(place) + mark + "x".repeat(140 - place), "x".repeat(141))
    for to in 3..141 {
      cell = Cell { text: one, from: 3, to }
      is_inside = 3 <= place < to
      expect cell.has_separator() == (is_inside and mark != "\u{b}")
      expect cell.count_lines() == Int(is_inside and mark == "\n")
      expect cell.common_size(Cell(other)) == (if is_inside { place } else { to }) - 3
    }
  }
}
