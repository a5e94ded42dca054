// Runs the real main on a simulated machine. This file has the helpers, and tests the exit codes.
// The other tests of the whole command are in commands/, by subject.
import server/scenarios { CommandResult, check_all_or_nothing, read_file, run_command }

const header = "old line\tnew line\tchange\tbefore\tafter\tnote\n"

// The notes of flagged rows.
pub const odd_number = "a number isn't in a form that can be revised"
pub const unclear_list = "it isn't clear which of the numbers are articles"
pub const unclear_owner = "it isn't clear which document is meant"
pub const vague = "it doesn't name a definite set of current articles"
pub const marked_earlier = "an earlier revision marked it, so its numbers may be out of date"

pub const tax_code = """
  Code des taxes

  Article 8
  Voir l'article 15.

  Article 12
  Les chapeaux.

  Article 13
  Les gants.

  Article 14
  Les cannes.

  Article 15
  Les ombrelles.

  """

// The machine has the tax code, its names and a move, unless `files` replace them.
pub fn with_files(files: List<(Text, Text)>, scene: fn()) {
  scenarios.run(main, autostart: false, () => {
    scenarios.write_file("book.txt", tax_code)
    scenarios.write_file("moves.txt", "renumber 15 to 16\n")
    scenarios.write_file("words.txt", "own: code des taxes, CDT\n")
    scenarios.write_file("none", "")
    for (path, text) in files { scenarios.write_file(path, text) }
    scene()
  })
}

// The arguments for those files.
pub const revise_book = "book.txt moves.txt out.txt --wording words.txt"

// Checks the table's header, and leaves just its rows in `stdout`, with bars between their columns.
pub fn run_for_rows(arguments: Str) -> CommandResult {
  result = run_command(arguments)
  if result.exit_code > 1 { return result }
  first_row = if arguments.contains("--into") { "file\t{header}" } else { header }
  expect result.stdout.starts_with(first_row)
  CommandResult { ..result, stdout: result.stdout.trim_prefix(first_row).replace("\t", "|") }
}

// Does the same for a rulebook and its moves. The revised text is saved in out.txt.
pub fn run_book(rulebook: Str, moves_text: Str, options: Str = "") -> CommandResult {
  scenarios.write_file("book.txt", rulebook)
  scenarios.write_file("moves.txt", moves_text)
  run_for_rows("book.txt moves.txt out.txt{options}")
}

// The first article has the prose. `others` are the labels of the rest, with commas between them.
pub fn book_of(prose: Str, others: Str = "12", first: Str = "1") -> Text {
  "Article {first}\n{prose}\n" + others.split(',').map(one => "\nArticle {one}\nTexte.\n").join("")
}

pub const renumber_12 = "renumber 12 to 13\n"

// Article 13 is removed, and the next two take its place.
pub fn with_gap_closed(prose: Str, text: Str, scene: fn()) {
  rest = "Article 13\nLes gants.\n\nArticle 14\nLes cannes.\n\nArticle 15\nLes ombrelles.\n"
  files: List<(Text, Text)> = [
    ("book.txt", "Article 1\n{prose}\n\n{rest}"),
    ("moves.txt", "remove 13\nrenumber 14..15 to 13\n"),
    ("text.txt", text),
  ]

  with_files(files, scene)
}

// The rows of those moves, for prose of one line.
pub const gap_rows = """
  book.txt|4||removed|article 13||
  book.txt|7|4|renumbered|article 14|article 13|
  book.txt|10|7|renumbered|article 15|article 14|
  """

const book =
  "Article 1\nLes articles 1 à 3 visent l'article 2 du code civil.\nArticle 2\nArticle 3\n"

const small_files: List<(Text, Text)> = [
  ("book", book),
  ("insert", "insert 1 bis\n"),
  ("remove", "remove 2\n"),
  ("clash", "\ninsert 2\n"),
  ("words", "own: code civil\n"),
]

test "the command saves the text and prints the table, by either scan" with scenarios {
  with_files(small_files, () => {
    expect run_command("book insert out{each("", " --plain")}") == CommandResult {
      stdout: "{header}2\t2\trewritten\tarticles 1 à 3\tarticles 1er, 2 et 3\t\n\t3\tinserted\t\tarticle 1er bis\t\n",
      stderr: "1 reference: 1 rewritten, 0 flagged; skipped 1 to other documents\n",
    }

    expect read_file("out")
      == book.replace("1 à 3", "1er, 2 et 3").replace("Article 2", "Article 1er bis\nArticle 2")
  })
}

test "a flag gives exit code 1, and the text is still saved" with scenarios {
  with_files(small_files, () => {
    expect run_command("book remove out --wording words").exit_code == 1
    expect read_file("out")
      == "Article 1\nLes articles 1er, 3 et [2 supprimé] visent l'article [2 supprimé] du code civil.\nArticle 3\n"
  })
}

test "bad input gives exit code 2, and nothing is saved" with scenarios {
  (arguments, message) = each(
    ("missing none out", "missing: no such file or folder"),
    ("latin1 none out", "latin1: it isn't UTF-8 text"),
    ("words none out", "words: there's no heading such as \"Article 12\""),
    ("book clash out", "clash: line 2: there would be two articles 2"),
    ("book none out --wording insert", "insert: line 1: expected ROLE: PHRASE, PHRASE…"),
    ("book insert ./book", "book: OUT can't be one of the inputs"),
    ("book insert insert", "insert: OUT can't be one of the inputs"),
    ("book insert words --wording words", "words: OUT can't be one of the inputs"),
  )

  with_files(small_files, () => {
    scenarios.write_file("latin1", [0xe0])
    expect run_command(arguments) == CommandResult { exit_code: 2, stderr: "renumber: {message}\n" }
    expect read_file("out") is none
    expect read_file("book") == book
  })
}

test "a renumbering that passes another article is refused, with its line" with scenarios {
  rulebook = book_of("Voir l'article 3.", "3,4", first: "2")
  with_files([], () => {
    result = run_book(rulebook, "insert 2 bis\nrenumber 3 to 5\n")
    expect (result.exit_code, result.stdout, read_file("out.txt")) == (2, "", none)
    expect result.stderr.starts_with("renumber: moves.txt: line 2: ")
  })
}

test "a rulebook that can't be saved gives exit code 3, and no table" with scenarios {
  with_files(small_files, () => {
    result = run_command("book insert missing/out")
    expect (result.exit_code, result.stdout) == (3, "")
  })
}

test "whatever fails, the revised rulebook is whole or absent" with scenarios {
  with_files(small_files, () => check_all_or_nothing("book insert out"))
}
