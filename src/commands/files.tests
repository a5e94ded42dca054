// Runs the command on files that are large, that clash, that change or that can't be saved.
import sim
import server/scenarios { CommandResult, read_file, run_command }
import ../main { book_of, renumber_12, revise_book, run_book, tax_code, with_files }

// Too large to be held whole, so it's read in pieces.
fn large_book(prose: Str) -> Text { book_of("{prose}{"\nSans objet.".repeat(50_000)}") }

test "a large rulebook is revised in pieces" with scenarios {
  with_files([], () => {
    expect run_book(large_book("Voir l'article 12."), renumber_12).stdout
      == "2|2|rewritten|article 12|article 13|\n50004|50004|renumbered|article 12|article 13|\n"
    expect read_file("out.txt") == large_book("Voir l'article 12.").replace("12", "13")
  })
}

test "a rulebook is refused as not UTF-8, even after another fault" with scenarios {
  with_files([], () => {
    scenarios.write_file("book.txt", concat([large_book("Article 1"), [0xe0]]))
    expect run_command("book.txt words.txt out.txt")
      == CommandResult { exit_code: 2, stderr: "renumber: book.txt: it isn't UTF-8 text\n" }
  })
}

test "a rulebook that's rewritten during a run isn't mixed with its old text" with scenarios {
  set_time_limit(120s)
  (first, second) = (large_book("Voir l'article 12."), large_book("Les articles 1 et 12."))
  operation = each(1..=last_operation)
  with_files([], () => {
    scenarios.write_file("book.txt", first)
    scenarios.write_file("moves.txt", renumber_12)
    (result, rewrite) = sim.pause_at_file_operation(
      operation,
      1m,
      () => run_command("book.txt moves.txt out.txt"),
      _ => scenarios.write_file("book.txt", second),
    )

    if operation == last_operation { expect rewrite is none }
    expect result.exit_code == 0
    saved = read_file("out.txt") else ""
    expect saved == first.replace("12", "13") or saved == second.replace("12", "13")
  })
}

const last_operation = 45

const citing = "Voir l'article 15 du code des taxes.\n"

test "a run with texts that's refused saves nothing, and makes no folder" with scenarios {
  (arguments, message) = each(
    ("{revise_book} --annex a/texte.txt", "needs --into"),
    ("{revise_book} --into rev", "needs an --annex or a --commentary"),
    ("book.txt moves.txt out.txt --commentary notice.txt --into rev", "own:"),
    ("book.txt moves.txt out.txt --wording nameless --annex notice.txt --into rev", "own:"),
    ("{revise_book} --annex notice.txt --commentary missing --into rev", "missing: no such file"),
    ("{revise_book} --annex notice.txt --commentary a --into rev", "a: it's a folder"),
    ("{revise_book} --annex notice.txt --commentary latin1 --into rev", "latin1: it isn't UTF-8"),
    ("{revise_book} --commentary notice.txt --into .", "the input notice.txt"),
    ("{revise_book} --annex a/texte.txt --commentary b/texte.txt --into rev", "rev/texte.txt"),
    ("{revise_book} --annex a/words.txt --into .", "the input words.txt"),
    ("{revise_book} --annex a/out.txt --into .", "./out.txt: it clashes with OUT"),
    ("book.txt moves.txt notice.txt --wording words.txt --annex notice.txt --into rev", "notice"),
    (
      "book.txt moves.txt rev/../book.txt --wording words.txt --annex notice.txt --into rev",
      "book",
    ),
    ("book.txt notice.txt out.txt --wording words.txt --annex a/out.txt --into rev", "line 1"),
  )

  texts: List<Text> = ["notice.txt", "a/texte.txt", "b/texte.txt", "a/words.txt", "a/out.txt"]
  with_files(texts.map(path => (copy path, citing)), () => {
    scenarios.write_file("nameless", "own: présent code, CDT\ndocument: CDT\n")
    scenarios.write_file("latin1", concat([citing.repeat(20_000), [0xe0]]))
    before = disk_state()
    result = run_command(arguments)
    expect (result.exit_code, result.stdout) == (2, "")
    expect result.stderr.contains(message)
    expect disk_state() == before
  })
}

fn disk_state() -> (Map<Text, List<u8>>, Map<Text, Bool>) {
  var state = (Map<Text, List<u8>>(), Map<Text, Bool>())
  scenarios.main_host().edit_disk(disk => state = (copy disk.files, copy disk.folders))
  state
}

test "a commentary that can't be saved gives exit code 3, and no table" with scenarios {
  with_files([("notice.txt", citing), ("file", "kept"), ("rev/notice.txt/x", "kept")], () => {
    result = run_command("{revise_book} --commentary notice.txt --into {each("file", "rev")}")
    expect (result.exit_code, result.stdout) == (3, "")
    expect read_file("file") == "kept" and read_file("rev/notice.txt/x") == "kept"
  })
}

test "whatever fails, each output is whole or as it was" with scenarios {
  with_files([("a", citing), ("b", citing), ("rev/b", "old")], () => {
    var result: CommandResult? = none
    simulate(() => result = run_command("{revise_book} --annex a --commentary b --into rev"))
    revised = citing.replace("15", "16")
    outputs: List<(Text, Text?, Text)> = [
      ("out.txt", none, tax_code.replace("15", "16")),
      ("rev/a", none, revised),
      ("rev/b", "old", revised),
    ]

    for (path, was, whole) in outputs {
      now = read_file(path)
      expect if result?.exit_code == 0 { now == whole } else { now == whole or now == was }
      if result?.exit_code == 2 { expect now == was }
    }

    expect read_file("a") == citing and read_file("b") == citing
  })
}

test "a commentary that's rewritten during a run isn't mixed with its old text" with scenarios {
  set_time_limit(120s)
  filler = "Sans objet.\n".repeat(50_000)
  (first, second) = (citing + filler, filler + "Les articles 8 et 15.\n")
  operation = each(1..=last_text_operation)
  with_files([("notice", first)], () => {
    (result, rewrite) = sim.pause_at_file_operation(
      operation,
      1m,
      () => run_command("{revise_book} --commentary notice --into rev"),
      _ => scenarios.write_file("notice", second),
    )

    if operation == last_text_operation { expect rewrite is none }
    expect result.exit_code == 0
    saved = read_file("rev/notice") else ""
    expect saved == first.replace("15", "16") or saved == second.replace("15", "16")
  })
}

const last_text_operation = 130
