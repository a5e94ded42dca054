import ./cells { Cell }

type Line = u32

data Row { change: Change, old_line: Line, new_line: Line, numbers: (Size, Size), ending: Text }

test "packed rows are printed as they were given" (given: List<Row>, lines_above: Line) {
  var rows = Rows(), expected = ""
  for Row { change, old_line, new_line, numbers, ending } in given {
    lines = Lines { old_line, new_line }
    (one, other) = (Label { number: numbers.0, rank: 29 }, Label { number: numbers.1 })
    (before, after) = (ending + "article {one}", "article {other}" + ending)
    flag: Flag? = if change is :flagged { :unknown(other) } else { none }
    if change is :rewritten | :flagged {
      common = min(before.common_prefix(after).size, numbers.0)
      rows.add_reference(lines, Cell(before), Cell(after), common, flag)
    } else {
      rows.add_article(change, lines, one, other)
    }

    new_cell = Int(new_line) + lines_above
    expected.add(match change {
      :inserted => "\t{new_cell}\tinserted\t\tarticle {other}\t\n"
      :removed => "{old_line}\t\tremoved\tarticle {one}\t\t\n"
      :moved | :renumbered => "{old_line}\t{new_cell}\t{change}\tarticle {one}\tarticle {other}\t\n"
      :rewritten | :flagged => {
        "{old_line}\t{new_cell}\t{change}\t{before}\t{after}\t{flag?.note() else ""}\n"
      }
    })
  }

  expect rows.finish().text(lines_above).bytes().utf8_lossy() == expected
}
