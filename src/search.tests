const openings = [Opening { first: 'a', second: 'r' }, Opening { first: 0xe2, second: 0xa7 }]

// What the searches look for, and the near misses on either side of each.
const pieces: List<Text> = [
  "art",
  "AR",
  "part",
  "a",
  "@",
  "z",
  "[",
  "\{",
  "`",
  "§",
  "\n",
  "0",
  "9",
  "/",
  ":",
  " ",
  "\t",
  "\u{a0}",
  "\u{202f}",
  "\u{2009}",
  "\u{2007}",
  "\u{a1}",
  "\u{2019}",
  "à",
]

test "each search finds what it should" {
  method = each(Method.all)
  padding = ".".repeat(each(0, 100))
  expect method.candidates("l'Article\npartie art{padding}", 0, 20 + padding.size, openings)
    == [2, 17]
  expect method.digits_end("x1209:{padding}", 1) == 5
  expect method.spaces_end("x \u{a0}\t\u{202f}\u{2009}\n{padding}", 1) == 11
  expect method.spaces_end("à{padding}", 1) == 1  // Its second byte is also a no-break space's.
}

test "a run of spaces or digits may cross any number of blocks" {
  for space in [" ", "\u{a0}", "\u{202f}"] {
    for count in 0..40 {
      for lead in ["", " ", "  "] {
        run = "{lead}{space.repeat(count)}"
        expect Method.masks.spaces_end(run, 0) == run.size
        expect Method.masks.spaces_end("{run}\u{2019}{" ".repeat(20)}", 0) == run.size
      }

      expect Method.masks.digits_end("{"7".repeat(count)}e{"7".repeat(20)}", 0) == count
    }
  }
}

test "a candidate is found at every offset in a block" {
  for offset in 0..135 {
    text = "{".".repeat(offset)}art part\n{".".repeat(70)}"
    expect Method.masks.candidates(text, 0, text.size, openings) == [offset]
  }
}

test "the masks agree with the plain searches" (choices: List<u8>, cut: u8) {
  text = choices.map(choice => pieces[Int(choice) % pieces.size]).join("").repeat(5).into_bytes()
  middle = Int(cut) % (text.size + 1)
  for (from, to) in [(0, middle), (middle, text.size)] {
    expect Method.masks.candidates(text, from, to, openings)
      == Method.plain.candidates(text, from, to, openings)
    expect Method.masks.line_ends(text, from) == Method.plain.line_ends(text, from)
  }

  for at in 0..=min(text.size, 64) {
    expect Method.masks.digits_end(text, at) == Method.plain.digits_end(text, at)
    expect Method.masks.spaces_end(text, at) == Method.plain.spaces_end(text, at)
  }
}

test "line ends are found however thick they lie, over several groups of blocks" {
  step = each(1, 7, 64, 65, 4097)
  text = List.filled_by(9000, at => if at % step == 0 { u8('\n') } else { u8('.') })
  expect Method.masks.line_ends(text, 0) == List.filled_by(9000.ceil_div(step), i => Size(i * step))
}
