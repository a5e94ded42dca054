fn label(text: Str) -> Label {
  labels.parse(text) else panic("the test's label is well formed")
}

fn block(first: Str, last: Str) -> Block { Block { first: label(first), last: label(last) } }

fn reason_for(text: Str) -> Text {
  _ = parse(text) catch e { return "{e.line}: {e.reason}" }
  "accepted"
}

test "each kind of move is read" {
  text = "\u{feff}# 2027\r\ninsert 8\u{a0}bis\r\n\n remove 14 .. 16 # spent\nmove 13 to 20 bis\nrenumber 1er..9 ter to 2"
  expect parse(text) == [
    Move { line: 2, action: :insert(label("8 bis")) },
    Move { line: 4, action: :remove(block("14", "16")) },
    Move { line: 5, action: :move(block("13", "13"), label("20 bis")) },
    Move { line: 6, action: :renumber(block("1", "9 ter"), label("2")) },
  ]
}

test "a mistake is reported with its line" {
  expect reason_for("\ndelete 3") == "2: expected insert, move, renumber or remove"
  expect reason_for("move 3") == "1: expected \"move OLD to NEW\""
  expect reason_for("insert") == "1: \"\" isn't a number like 12 or 12 bis"
  expect reason_for("insert 3..4") == "1: \"3..4\" isn't a number like 12 or 12 bis"
  expect reason_for("remove 4..3") == "1: the range runs backward"
  expect reason_for("move 3..4 to 9 bis")
    == "1: a range keeps its suffixes, so 3 can't become 9 bis"
}

test "a long list keeps its lines' numbers, and its first mistake is the one reported" {
  text = "insert  3\n\n".repeat(1200)
  expect parse(text).map(move => move.line) == List.filled_by(1200, at => 2 * at + 1)
  expect reason_for("{text}move 3\n{text}delete 3") == "2401: expected \"move OLD to NEW\""
}
