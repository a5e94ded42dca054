expect parse("8") == Label { number: 8 }
expect parse("8 bis") == Label { number: 8, rank: 1 }
expect parse(" 8TER ") == Label { number: 8, rank: 2 }
expect parse("8 novies") == parse("8 nonies")
expect parse("8 sedecies") == parse("8 sexdecies")
expect parse("premier bis") == Label { number: 1, rank: 1 }
expect "{Label { number: 1, rank: 3 }}" == "1er quater"

test "what isn't a label is refused" {
  expect parse(each("", "bis", "-3", "8 A", "2er", "8 bis ter", "99999999999999999999")) is none
}

test "suffixes go by their Latin value, and not by the alphabet" {
  written = ["2", "8", "8 bis", "8 ter", "8 quater", "8 decies", "8 tricies", "9", "10"]
  labels = written.filter_map(text => parse(text))
  expect labels.size == written.size
  for i in 1..labels.size { expect labels[i - 1] < labels[i] }
}

test "a label reads back as it was written" (number: Size, rank: Rank) {
  label = Label { number, rank }
  expect parse("{label}") == label
}

// The claims on what's written take their suffixes from the same list as the code.
test "each suffix is the Latin one for its rank" {
  units = ["un", "duo", "ter", "quater", "quin", "sex", "sept", "octo", "novo"]
  first = ["", "bis", "ter", "quater", "quinquies", "sexies", "septies", "octies", "nonies"]
  expect suffixes.join(" ")
    == [
      first.join(" "),
      "decies",
      units.map(unit => unit + "decies").join(" "),
      "vicies",
      units.map(unit => unit + "vicies").join(" "),
      "tricies",
    ].join(" ")
}
