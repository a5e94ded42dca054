import ./moves
import ./packed { Labels }
import ./samples { french }

// The old rulebook has articles 1 to 30, and 8 bis. The list has its new numbers already.
fn shortened(list: Str, moves_text: Str = "", words: Wording = french) -> Text {
  old_labels =
    (List.filled_by(30, i => Label { number: i + 1 }) + [Label { number: 8, rank: 1 }]).sorted()
  plan = Plan(Labels(old_labels), moves.parse(moves_text)) catch e { return e.reason }
  var output = Buffer()
  output.extend(list)
  shorten(edit output, 0, plan, words)
  output.bytes().utf8_lossy()
}

test "three or more consecutive numbers become the longest range" {
  expect shortened("20, 21 et 22") == "20 à 22"
  expect shortened("20 et 21, 22, et 23") == "20 à 23"
  expect shortened("20, 21, 22, 1er, 2, 3 et 30") == "20 à 22, 1er à 3 et 30"
  expect shortened("20, 21, 21, 22, 23, 23") == "20, 21, 21 à 23, 23"
  expect shortened("premier, 2 et 3") == "premier à 3"
}

test "a range joins in, and gets an ordinary à" {
  expect shortened("10 à 12 et 13") == "10 à 13"
  expect shortened("10 et 11 jusqu'à 12") == "10 à 12"
  expect shortened("10\u{a0}à\u{a0}12,\u{a0}13 et 14à16") == "10 à 16"
  expect shortened("7 à 9 et 10") == "7 à 10"
  expect shortened("10 à 14 et 15", "remove 12") == "10 à 15"
}

test "a list with no run, or with another joint, is left" {
  list = each(
    "12 et 13",
    "13, 12 et 11",
    "10\u{a0}à 12 et 20",
    "7, 8, 8 bis et 9",
    "8 bis à 10 et 11",
    "5 et 6 à 8 bis",
    "20, 21, 22 ou 30",
    "3 ainsi que 20, 21 et 22",
    "1 à 30 sauf 20, 21 et 22",
  )
  expect shortened(list) == list
}

test "a comma becomes et before a last range that takes in the last et" {
  expect shortened("3, 20, 21 et 22") == "3 et 20 à 22"
  expect shortened("3, 20 et 21, 22 à 24") == "3 et 20 à 24"
  expect shortened("1, 2, 3, 20, 21 et 22") == "1 à 3 et 20 à 22"
  expect shortened("3, 20, 21, 22") == "3, 20 à 22"
  expect shortened("3, 20, 21 et 22 et 30") == "3, 20 à 22 et 30"
  expect shortened("3, et 20, 21 et 22") == "3, et 20 à 22"
}

test "that et keeps the comma's spaces, and runs into nothing" {
  expect shortened("8 bis,20, 21 et 22") == "8 bis et 20 à 22"
  expect shortened("3 ,20, 21 et 22") == "3 et 20 à 22"
  expect shortened("3,\u{a0}20, 21 et 22") == "3 et\u{a0}20 à 22"
  expect shortened("3,\r\n  20, 21 et 22") == "3 et\r\n  20 à 22"
}

test "a run doesn't cross a line break" {
  expect shortened("20,\n21 et 22") == "20,\n21 et 22"
  expect shortened("10, 11, 12,\n13, 14 et 15") == "10 à 12 et\n13 à 15"
  expect shortened("9, 10 à\n12, 13, 14 et 15") == "9, 10 à\n12 et 13 à 15"
}

test "a run stops at an article of the new rulebook that the list doesn't name" {
  expect shortened("7, 8 et 9") == "7, 8 et 9"
  expect shortened("6 à 8 et 9") == "6 à 8 et 9"
  expect shortened("6, 7, 8, 9, 10 et 11") == "6 à 8 et 9 à 11"
  expect shortened("20, 21 et 22", each("insert 21 ter", "move 3 to 20 bis")) == "20, 21 et 22"
  expect shortened("7, 8 et 9", each("remove 8 bis", "move 8 bis to 9 bis")) == "7 à 9"
}

test "a run goes past an article that the list names anyway" {
  expect shortened("7, 8, 9 et 8 bis") == "7 à 9 et 8 bis"
  expect shortened("7, 8, 9 et 8 bis", "insert 8 ter") == "7, 8, 9 et 8 bis"
}

test "a list that the user's wording cuts short is left" {
  list = "1, 2, 3 et 4 ou 9"
  expect shortened(list, words: samples.with_lines(french, "ordinary: et 4")) == list
}

test "the largest number may end a run" {
  top = Int.max_value()
  expect shortened("{top - 2}, {top - 1}, {top} et 1", "move 28..30 to {top - 2}")
    == "{top - 2} à {top} et 1"
}
