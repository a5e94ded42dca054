// These tests run the real main on a simulated machine.
import server/scenarios { CommandResult, check_all_or_nothing, read_file, run_command }

const book =
  "Article 1\nLes articles 1 à 3 visent l'article 2 du code civil.\nArticle 2\nArticle 3\n"

const header = "old line\tnew line\tchange\tbefore\tafter\tnote\n"

fn with_tool(scene: fn()) {
  scenarios.run(
    main,
    autostart: false,
    files: [
      ("book", book),
      ("none", ""),
      ("insert", "insert 1 bis\n"),
      ("remove", "remove 2\n"),
      ("clash", "\ninsert 2\n"),
      ("words", "own: code civil\n"),
      ("latin1", [0xe0]),
    ],
    scene,
  )
}

test "it saves the text and prints the table, by either scan" with scenarios {
  with_tool(() => {
    expect run_command("book insert out{each("", " --plain")}") == CommandResult {
      stdout: "{header}2\t2\trewritten\tarticles 1 à 3\tarticles 1er, 2 et 3\t\n\t3\tinserted\t\tarticle 1er bis\t\n",
      stderr: "1 reference: 1 rewritten, 0 flagged; skipped 1 to other documents\n",
    }

    expect read_file("out")
      == book.replace("1 à 3", "1er, 2 et 3").replace("Article 2", "Article 1er bis\nArticle 2")
  })
}

test "a flag gives exit code 1, and the text is still saved" with scenarios {
  with_tool(() => {
    expect run_command("book remove out --wording words").exit_code == 1
    expect read_file("out")
      == "Article 1\nLes articles 1er, 3 et [2 supprimé] visent l'article [2 supprimé] du code civil.\nArticle 3\n"
  })
}

test "bad input gives exit code 2, and nothing is saved" with scenarios {
  (arguments, message) = each(
    ("missing none out", "missing: no such file or folder"),
    ("latin1 none out", "latin1: it isn't UTF-8 text"),
    ("words none out", "words: there's no heading such as \"Article 12\""),
    ("book clash out", "clash: line 2: there would be two articles 2"),
    ("book none out --wording insert", "insert: line 1: expected ROLE: PHRASE, PHRASE…"),
    ("book insert ./book", "book: OUT can't be one of the inputs"),
    ("book insert insert", "insert: OUT can't be one of the inputs"),
    ("book insert words --wording words", "words: OUT can't be one of the inputs"),
  )

  with_tool(() => {
    expect run_command(arguments) == CommandResult { exit_code: 2, stderr: "renumber: {message}\n" }
    expect read_file("out") is none
    expect read_file("book") == book
  })
}

test "text that can't be saved gives exit code 3, and no table" with scenarios {
  with_tool(() => {
    result = run_command("book insert missing/out")
    expect (result.exit_code, result.stdout) == (3, "")
  })
}

test "whatever fails, the output is whole or absent" with scenarios {
  with_tool(() => check_all_or_nothing("book insert out"))
}
