// These tests run the real main on a simulated machine.
import sim
import server/scenarios { CommandResult, check_all_or_nothing, read_file, run_command }

pub const header = "old line\tnew line\tchange\tbefore\tafter\tnote\n"

// The notes of flagged rows.
pub const odd_number = "a number isn't in a form that can be revised"
pub const unclear_list = "it isn't clear which of the numbers are articles"
pub const unclear_owner = "it isn't clear which document is meant"
pub const vague = "it doesn't name a definite set of current articles"
pub const marked_earlier = "an earlier revision marked it, so its numbers may be out of date"

pub const tax_code = """
  Code des taxes

  Article 8
  Voir l'article 15.

  Article 12
  Les chapeaux.

  Article 13
  Les gants.

  Article 14
  Les cannes.

  Article 15
  Les ombrelles.

  """

// The machine has the tax code, its names and a move, unless `files` replace them.
pub fn with_files(files: List<(Text, Text)>, scene: fn()) {
  scenarios.run(main, autostart: false, () => {
    scenarios.write_file("book.txt", tax_code)
    scenarios.write_file("moves.txt", "renumber 15 to 16\n")
    scenarios.write_file("words.txt", "own: code des taxes, CDT\n")
    scenarios.write_file("none", "")
    for (path, text) in files { scenarios.write_file(path, text) }
    scene()
  })
}

// The arguments for those files.
pub const revise_book = "book.txt moves.txt out.txt --wording words.txt"

// Checks the table's header, and leaves just its rows in `stdout`, with bars between their columns.
pub fn run_for_rows(arguments: Str) -> CommandResult {
  result = run_command(arguments)
  if result.exit_code > 1 { return result }
  first_row = if arguments.contains("--into") { "file\t{header}" } else { header }
  expect result.stdout.starts_with(first_row)
  CommandResult { ..result, stdout: result.stdout.trim_prefix(first_row).replace("\t", "|") }
}

// Does the same for a rulebook and its moves. The revised text is saved in out.txt.
pub fn run_book(rulebook: Str, moves_text: Str, options: Str = "") -> CommandResult {
  scenarios.write_file("book.txt", rulebook)
  scenarios.write_file("moves.txt", moves_text)
  run_for_rows("book.txt moves.txt out.txt{options}")
}

// The first article has the prose. `others` are the labels of the rest, with commas between them.
pub fn book_of(prose: Str, others: Str = "12", first: Str = "1") -> Text {
  "Article {first}\n{prose}\n" + others.split(',').map(one => "\nArticle {one}\nTexte.\n").join("")
}

pub const renumber_12 = "renumber 12 to 13\n"

const book =
  "Article 1\nLes articles 1 à 3 visent l'article 2 du code civil.\nArticle 2\nArticle 3\n"

const small_files: List<(Text, Text)> = [
  ("book", book),
  ("insert", "insert 1 bis\n"),
  ("remove", "remove 2\n"),
  ("clash", "\ninsert 2\n"),
  ("words", "own: code civil\n"),
]

test "it saves the text and prints the table, by either scan" with scenarios {
  with_files(small_files, () => {
    expect run_command("book insert out{each("", " --plain")}") == CommandResult {
      stdout: "{header}2\t2\trewritten\tarticles 1 à 3\tarticles 1er, 2 et 3\t\n\t3\tinserted\t\tarticle 1er bis\t\n",
      stderr: "1 reference: 1 rewritten, 0 flagged; skipped 1 to other documents\n",
    }

    expect read_file("out")
      == book.replace("1 à 3", "1er, 2 et 3").replace("Article 2", "Article 1er bis\nArticle 2")
  })
}

test "a flag gives exit code 1, and the text is still saved" with scenarios {
  with_files(small_files, () => {
    expect run_command("book remove out --wording words").exit_code == 1
    expect read_file("out")
      == "Article 1\nLes articles 1er, 3 et [2 supprimé] visent l'article [2 supprimé] du code civil.\nArticle 3\n"
  })
}

test "bad input gives exit code 2, and nothing is saved" with scenarios {
  (arguments, message) = each(
    ("missing none out", "missing: no such file or folder"),
    ("latin1 none out", "latin1: it isn't UTF-8 text"),
    ("words none out", "words: there's no heading such as \"Article 12\""),
    ("book clash out", "clash: line 2: there would be two articles 2"),
    ("book none out --wording insert", "insert: line 1: expected ROLE: PHRASE, PHRASE…"),
    ("book insert ./book", "book: OUT can't be one of the inputs"),
    ("book insert insert", "insert: OUT can't be one of the inputs"),
    ("book insert words --wording words", "words: OUT can't be one of the inputs"),
  )

  with_files(small_files, () => {
    scenarios.write_file("latin1", [0xe0])
    expect run_command(arguments) == CommandResult { exit_code: 2, stderr: "renumber: {message}\n" }
    expect read_file("out") is none
    expect read_file("book") == book
  })
}

test "text that can't be saved gives exit code 3, and no table" with scenarios {
  with_files(small_files, () => {
    result = run_command("book insert missing/out")
    expect (result.exit_code, result.stdout) == (3, "")
  })
}

test "whatever fails, the output is whole or absent" with scenarios {
  with_files(small_files, () => check_all_or_nothing("book insert out"))
}

test "a bare keyword after another document's name is flagged" with scenarios {
  (before, keyword, after) = each(
    ("Modifié par LOI n°2020-1721 du 29 décembre 2020 - ", "art.", " (V)"),
    ("Le code civil (", "article", ") est réservé."),
    ("Source : CGI ", "art.", "."),
  )

  marked = "{keyword} [à vérifier] 12"
  with_files([], () => {
    result = run_book(book_of("{before}{keyword} 12{after}"), renumber_12)
    expect read_file("out.txt") == book_of("{before}{marked}{after}", "13")
    expect result == CommandResult {
      exit_code: 1,
      stdout: "2|2|flagged|{keyword} 12|{marked}|{unclear_owner}\n4|4|renumbered|article 12|article 13|\n",
      stderr: "1 reference: 0 rewritten, 1 flagged; skipped 0 to other documents\n",
    }
  })
}

test "a document from the wording file counts, though our own article is removed" with scenarios {
  with_files([("words.txt", "document: tarif douanier\n")], () => {
    prose = "Le tarif douanier (voir article 12) est réservé."
    result = run_book(book_of(prose), "remove 12\n", " --wording words.txt")
    expect read_file("out.txt")
      == "Article 1\nLe tarif douanier (voir article [à vérifier] 12) est réservé.\n\n"
    expect result.exit_code == 1
    expect result.stdout
      == "2|2|flagged|article 12|article [à vérifier] 12|{unclear_owner}\n4||removed|article 12||\n"
  })
}

test "our own references are revised, though a document is named before them" with scenarios {
  prose = """
    Sans préjudice du code civil, l'article 12 s'applique.
    Le présent code (art. 12) le prévoit.
    Le code civil est réservé. Voir art. 12.
    """
  with_files([], () => {
    result = run_book(book_of(prose), renumber_12)
    expect read_file("out.txt") == book_of(prose.replace("12", "13"), "13")
    expect result.exit_code == 0
    expect result.stdout == """
      2|2|rewritten|article 12|article 13|
      3|3|rewritten|art. 12|art. 13|
      4|4|rewritten|art. 12|art. 13|
      6|6|renumbered|article 12|article 13|

      """
  })
}

test "another document's lettered point is skipped" with scenarios {
  prose = each(
    "Sont exonérés les biens visés à l'article 12, paragraphe 2, sous a), de la directive 2006/112/CE.",
    "Voir l'article 12, paragraphe 2, point b), du règlement (UE) n° 651/2014.",
    "Voir l'article 12, sous a) et b), de la directive 2006/112/CE.",
    "Voir l'article 12, paragraphe 1, sous c), ii), de la directive 2011/16/UE.",
  )

  stderr = "0 references: 0 rewritten, 0 flagged; skipped 1 to other documents\n"
  with_files([], () => {
    expect run_book(book_of(prose), renumber_12)
      == CommandResult { stdout: "4|4|renumbered|article 12|article 13|\n", stderr }
    expect read_file("out.txt") == book_of(prose, "13")
    expect run_book(book_of(prose), "remove 12\n", " --plain")
      == CommandResult { stdout: "4||removed|article 12||\n", stderr }
    expect read_file("out.txt") == "Article 1\n{prose}\n\n"
  })
}

test "our own lettered point is revised" with scenarios {
  prose = """
    Voir l'article 12, paragraphe 2, sous a), du présent code.
    L'article 12, paragraphe 2, sous a), s'applique.
    Voir l'article 12, sous réserve de la loi.
    """
  with_files([], () => {
    result = run_book(book_of(prose), renumber_12)
    expect read_file("out.txt") == book_of(prose.replace("12", "13"), "13")
    expect result.exit_code == 0
    expect result.stdout == """
      2|2|rewritten|article 12|article 13|
      3|3|rewritten|article 12|article 13|
      4|4|rewritten|article 12|article 13|
      6|6|renumbered|article 12|article 13|

      """
  })
}

test "a heading whose number can't be read is refused, with its line" with scenarios {
  heading =
    each("8 A - Des revenus", "8-1 - Des revenus", "8 A Des revenus", "8 *bis*", "8ᵇⁱˢ", "**9**")

  above = "Article 7\nArticle 8 A du code civil : sans objet.\n\nArticle 8\nLes chapeaux.\n\n"
  rulebook = "{above}Article {heading}\nLes cannes.\n\nArticle 10\nLes parapluies.\n"
  with_files([], () => {
    result = run_book(rulebook, "remove 8\n", each("", " --plain"))
    expect (result.exit_code, result.stdout, read_file("out.txt")) == (2, "", none)
    expect result.stderr.starts_with("renumber: book.txt: line 7: ")
  })
}

test "a suffix in marks is flagged, and its number isn't rewritten in part" with scenarios {
  rulebook = """
    Article 1
    Voir l'article 8ᵇⁱˢ.
    Voir l'article 8 (bis).
    Voir l'article 8 <sup>bis</sup>.
    Voir l'article 8 (Taux réduit).

    Article 8
    Les chapeaux.

    Article 8 bis
    Les cannes.
    """
  with_files([], () => {
    result = run_book(rulebook, "renumber 8 to 7\n")
    expect result.exit_code == 1
    expect result.stdout == """
      2|2|flagged|article 8|article [à vérifier] 8|{odd_number}
      3|3|flagged|article 8|article [à vérifier] 8|{odd_number}
      4|4|flagged|article 8|article [à vérifier] 8|{odd_number}
      5|5|rewritten|article 8|article 7|
      7|7|renumbered|article 8|article 7|

      """
  })
}

test "a number in marks is flagged, and a footnote's call isn't" with scenarios {
  prose = """
    Voir l'article **12**.
    Voir l'article « 12 ».
    Voir l'article [12](#a12).
    Le présent article (1) est d'ordre public.
    Voir **l'article 12**.
    """
  with_files([], () => {
    result = run_book(book_of(prose), renumber_12)
    expect result.exit_code == 1
    expect result.stdout == """
      2|2|flagged|article **12|article [à vérifier] **12|{odd_number}
      3|3|flagged|article « 12|article [à vérifier] « 12|{odd_number}
      4|4|flagged|article [12|article [à vérifier] [12|{odd_number}
      6|6|rewritten|article 12|article 13|
      8|8|renumbered|article 12|article 13|

      """
  })
}

test "a former number is flagged" with scenarios {
  with_files([], () => {
    result = run_book(book_of("Voir l'ex-article 12.\nVoir les ex-articles 8 et 12."), renumber_12)
    expect result.exit_code == 1
    expect result.stdout == """
      2|2|flagged|article 12|article [à vérifier] 12|{vague}
      3|3|flagged|articles 8 et 12|articles [à vérifier] 8 et 12|{vague}
      5|5|renumbered|article 12|article 13|

      """
  })
}

test "a Markdown title stays, unless it's below its article's heading" with scenarios {
  rulebook = """
    ### Article 1
    Les chapeaux.

    ### Article 2
    #### Champ
    Voir l'article 3.

    ## Dispositions finales
    Elles complètent l'article 3.

    ### Article 3
    Les cannes.
    """
  with_files([], () => {
    result = run_book(rulebook, "remove 2\nrenumber 3 to 2\n")
    expect result.exit_code == 0
    expect result.stdout == """
      4||removed|article 2||
      9|5|rewritten|article 3|article 2|
      11|7|renumbered|article 3|article 2|

      """
  })
}

test "a paragraph's title stays, and so does an article with a Roman numeral" with scenarios {
  rulebook = """
    Article 1
    Les chapeaux.

    Article 2
    Paragraphe 1. Voir l'article 4.

    Paragraphe 2 : Exonérations
    Voir l'article 4.

    Article 3
    Article XIII du GATT : sans objet. Voir l'article 4.

    Article XIII
    Voir l'article 4.

    Article 4
    Les cannes.
    """
  with_files([], () => {
    result = run_book(rulebook, "remove 2..3\nrenumber 4 to 2\n")
    expect result.exit_code == 0
    expect result.stdout == """
      4||removed|article 2||
      8|5|rewritten|article 4|article 2|
      10||removed|article 3||
      14|8|rewritten|article 4|article 2|
      16|10|renumbered|article 4|article 2|

      """
  })
}

test "a heading's new number doesn't run into its first paragraph's" with scenarios {
  rulebook = "Art. 3 bis.1. Le taux est de 5 %.\n\nArticle 5\nVoir l'article 3 bis.\n"
  with_files([], () => {
    first = run_book(rulebook, "renumber 3 bis to 4\n")
    expect (first.exit_code, first.stdout)
      == (0, "1|1|renumbered|article 3 bis|article 4|\n4|4|rewritten|article 3 bis|article 4|\n")
    saved = read_file("out.txt") else ""
    expect saved == "Art. 4 .1. Le taux est de 5 %.\n\nArticle 5\nVoir l'article 4.\n"

    second = run_book(saved, "renumber 4 to 2\n")
    expect (second.exit_code, second.stdout)
      == (0, "1|1|renumbered|article 4|article 2|\n4|4|rewritten|article 4|article 2|\n")
  })
}

// Too large to be held whole, so it's read in pieces.
fn large_book(prose: Str) -> Text { book_of("{prose}{"\nSans objet.".repeat(50_000)}") }

test "a large rulebook is revised in pieces" with scenarios {
  with_files([], () => {
    expect run_book(large_book("Voir l'article 12."), renumber_12).stdout
      == "2|2|rewritten|article 12|article 13|\n50004|50004|renumbered|article 12|article 13|\n"
    expect read_file("out.txt") == large_book("Voir l'article 12.").replace("12", "13")
  })
}

test "a rulebook that isn't text is refused for that, wherever it shows" with scenarios {
  with_files([], () => {
    scenarios.write_file("book.txt", concat([large_book("Article 1"), [0xe0]]))
    expect run_command("book.txt words.txt out.txt")
      == CommandResult { exit_code: 2, stderr: "renumber: book.txt: it isn't UTF-8 text\n" }
  })
}

test "a rulebook that's rewritten during a run isn't mixed with its old text" with scenarios {
  set_time_limit(120s)
  (first, second) = (large_book("Voir l'article 12."), large_book("Les articles 1 et 12."))
  operation = each(1..=last_operation)
  with_files([], () => {
    scenarios.write_file("book.txt", first)
    scenarios.write_file("moves.txt", renumber_12)
    (result, rewrite) = sim.pause_at_file_operation(
      operation,
      1m,
      () => run_command("book.txt moves.txt out.txt"),
      _ => scenarios.write_file("book.txt", second),
    )

    if operation == last_operation { expect rewrite is none }
    expect result.exit_code == 0
    saved = read_file("out.txt") else ""
    expect saved == first.replace("12", "13") or saved == second.replace("12", "13")
  })
}

const last_operation = 45

test "a commentary is revised with the rulebook, and again with the next revision" with scenarios {
  notice = """
    Article 15 : Ombrelles
    Voir les articles 12 à 15 du code des taxes.
    L'article 13 s'applique aux gants.
    Le taux est réduit (CDT, art. 15).
    Voir l'article 15 du code civil.
    Voir l'article 15 de la présente instruction.

    """
  all_moves = "insert 12 bis\nmove 13 to 8 ter\nremove 14\nrenumber 15 to 14\n"
  with_files(
    [("notice.txt", notice), ("moves.txt", all_moves), ("more.txt", "renumber 14 to 20\n")],
    () => {
      scan = each("", " --plain")
      first = run_for_rows("{revise_book} --commentary notice.txt --into rev{scan}")
      expect first.exit_code == 1
      expect first.stdout == """
        book.txt|4|4|rewritten|article 15|article 14|
        book.txt|9|6|moved|article 13|article 8 ter|
        book.txt||12|inserted||article 12 bis|
        book.txt|12||removed|article 14||
        book.txt|15|14|renumbered|article 15|article 14|
        notice.txt|1|1|rewritten|Article 15|Article 14|
        notice.txt|2|2|flagged|articles 12 à 15|articles 8 ter, 12, 14 et [14 supprimé]|it names a removed article
        notice.txt|3|3|rewritten|article 13|article 8 ter|
        notice.txt|4|4|rewritten|art. 15|art. 14|

        """
      expect first.stderr == "5 references: 4 rewritten, 1 flagged; skipped 2 to other documents\n"
      expect read_file("notice.txt") == notice
      expect read_file("rev/notice.txt")
        == notice
          .replace("Article 15", "Article 14")
          .replace("12 à 15", "8 ter, 12, 14 et [14 supprimé]")
          .replace("13", "8 ter")
          .replace("art. 15", "art. 14")

      result = run_for_rows(
        "out.txt more.txt out2.txt --wording words.txt --commentary rev/notice.txt --into rev2{scan}"
      )
      expect result.exit_code == 1
      expect result.stdout == """
        out.txt|4|4|rewritten|article 14|article 20|
        out.txt|14|14|renumbered|article 14|article 20|
        rev/notice.txt|1|1|rewritten|Article 14|Article 20|
        rev/notice.txt|2|2|flagged|articles 8 ter, 12, 14 et [14 supprimé]|articles 8 ter, 12, 20 et [14 supprimé]|it names an article that was removed earlier
        rev/notice.txt|4|4|rewritten|art. 14|art. 20|

        """
    },
  )
}

test "an annex keeps its headings and its references to itself" with scenarios {
  annex = """
    Annexe I au code des taxes
    Article 15
    Le tarif de l'article 15, alinéa 2, du code des taxes est annuel. Voir l'article 15 A.

    Article 15 A
    Voir l'article 15. Voir l'article 15 de la présente annexe.
    Modifié par Décret n°2020-12 - art. 15

    Article 2
    Source : code des taxes, art. 15.

    """
  with_files([("annexe.txt", annex)], () => {
    result = run_for_rows("{revise_book} --annex annexe.txt --into rev")
    expect result.exit_code == 0
    expect result.stdout == """
      book.txt|4|4|rewritten|article 15|article 16|
      book.txt|15|15|renumbered|article 15|article 16|
      annexe.txt|3|3|rewritten|article 15|article 16|
      annexe.txt|10|10|rewritten|art. 15|art. 16|

      """
    expect read_file("rev/annexe.txt")
      == annex.replace("15, al", "16, al").replace("taxes, art. 15", "taxes, art. 16")
  })
}

test "an annex's reference that may be the rulebook's is flagged, and stays so" with scenarios {
  annex = """
    Article 1
    Voir l'article 15 susmentionné du code des taxes.
    Le code des taxes fixe le taux (art. 15).
    Voir l'article 12 et l'article 15 du code des taxes.
    Voir l'article 15 du présent code.
    Voir les articles 15 et suivants.
    Voir les articles 15 et suivants du code des taxes.
    Voir l'article 99 du code des taxes.

    """
  with_files([("annexe.txt", annex)], () => {
    result = run_for_rows("{revise_book} --annex annexe.txt --into rev")
    expect result.exit_code == 1
    expect result.stdout == """
      book.txt|4|4|rewritten|article 15|article 16|
      book.txt|15|15|renumbered|article 15|article 16|
      annexe.txt|2|2|flagged|article 15|article [à vérifier] 15|it isn't clear which document is meant
      annexe.txt|3|3|flagged|art. 15|art. [à vérifier] 15|it isn't clear which document is meant
      annexe.txt|4|4|flagged|article 12|article [à vérifier] 12|it isn't clear which document is meant
      annexe.txt|4|4|rewritten|article 15|article 16|
      annexe.txt|5|5|flagged|article 15|article [à vérifier] 15|it isn't clear which document is meant
      annexe.txt|7|7|flagged|articles 15|articles [à vérifier] 15|it doesn't name a definite set of current articles
      annexe.txt|8|8|flagged|article 99|article [à vérifier] 99|there's no article 99

      """

    again =
      run_command("out.txt none out2.txt --wording words.txt --annex rev/annexe.txt --into rev2")
    expect again.stdout.count("\tflagged\t") == 6
    expect read_file("rev2/annexe.txt") == read_file("rev/annexe.txt")
  })
}

test "the table has the annexes and then the commentaries, each in the order given" with scenarios {
  files: List<(Text, Text)> = [
    (
      "notes/b.txt",
      """
        Voir l'article 12 du code des taxes et l'article 15 du même code.
        Voir l'article 12 du code civil et l'article 15 du même code.

        Voir l'article 15 dudit code.

        """,
    ),
    ("z.txt", "Article 1\nVoir l'article 12 du code des taxes. Voir l'article 15 de ce code.\n"),
    ("a.txt", "Voir CDT, ann. II, art. 15.\n"),
  ]

  with_files(files, () => {
    texts = "--commentary notes/b.txt --annex z.txt --commentary a.txt"
    result = run_for_rows("{revise_book} {texts} --into new/rev")
    expect result.exit_code == 1
    expect result.stdout == """
      book.txt|4|4|rewritten|article 15|article 16|
      book.txt|15|15|renumbered|article 15|article 16|
      z.txt|2|2|rewritten|article 15|article 16|
      notes/b.txt|1|1|rewritten|article 15|article 16|
      notes/b.txt|4|4|flagged|article 15|article [à vérifier] 15|it isn't clear which document is meant
      a.txt|1|1|flagged|art. 15|art. [à vérifier] 15|it isn't clear which document is meant

      """
    expect ["a", "b", "z"].all(name => read_file("new/rev/{name}.txt") is not none)
  })
}

// Article 13 is removed, and the next two take its place.
fn with_gap_closed(prose: Str, text: Str, scene: fn()) {
  rest = "Article 13\nLes gants.\n\nArticle 14\nLes cannes.\n\nArticle 15\nLes ombrelles.\n"
  files: List<(Text, Text)> = [
    ("book.txt", "Article 1\n{prose}\n\n{rest}"),
    ("moves.txt", "remove 13\nrenumber 14..15 to 13\n"),
    ("text.txt", text),
  ]

  with_files(files, scene)
}

const gap_rows = """
  book.txt|4||removed|article 13||
  book.txt|7|4|renumbered|article 14|article 13|
  book.txt|10|7|renumbered|article 15|article 14|
  """

test "our article after another document's is flagged, and stays so" with scenarios {
  prose = """
    Voir les articles 15 du code civil et 13 du présent code.
    Voir les articles 3 et 4 de la loi n° 2001-420 du 15 mai 2001 et 13 à 15 du présent code.
    Voir les articles 3 du code civil, 4 du code pénal ou 15, alinéa 2, du présent code.
    Voir les articles L. 169 du livre des procédures fiscales et 14 du présent code.
    """
  with_gap_closed(prose, "", () => {
    first = run_for_rows("book.txt moves.txt out.txt")
    expect first.exit_code == 1
    expect first.stdout == """
      2|2|flagged|articles 15|articles [à vérifier] 15|{unclear_list}
      3|3|flagged|articles 3 et 4|articles [à vérifier] 3 et 4|{unclear_list}
      4|4|flagged|articles 3|articles [à vérifier] 3|{unclear_list}
      5|5|flagged|articles L. 169|articles [à vérifier] L. 169|{unclear_list}
      7||removed|article 13||
      10|7|renumbered|article 14|article 13|
      13|10|renumbered|article 15|article 14|

      """
    expect read_file("out.txt")?.contains(prose.replace("articles", "articles [à vérifier]"))
      == true

    again = run_for_rows("out.txt none out2.txt --plain")
    expect again.exit_code == 1
    expect again.stdout == """
      2|2|flagged|articles [à vérifier] 15|articles [à vérifier] 15|{marked_earlier}
      3|3|flagged|articles [à vérifier] 3 et 4|articles [à vérifier] 3 et 4|{marked_earlier}
      4|4|flagged|articles [à vérifier] 3|articles [à vérifier] 3|{marked_earlier}
      5|5|flagged|articles [à vérifier] L. 169|articles [à vérifier] L. 169|{marked_earlier}

      """
    expect read_file("out2.txt") == read_file("out.txt")
  })
}

test "with a keyword of its own it's revised, and other numbers cast no doubt" with scenarios {
  prose = """
    Voir les articles 15 du code civil et 13 du code pénal.
    Voir l'article 15 du code civil et l'article 14 du présent code.
    Voir l'article L. 169 du LPF et les articles 14 et 15 du présent code.
    Voir l'article 15 du code civil et le chapitre 2 du présent code.
    Voir l'article 15 du code civil. Les chapitres 1 et 2 du présent code valent.
    """
  with_gap_closed(prose, "", () => {
    result = run_for_rows("book.txt moves.txt out.txt")
    expect result.exit_code == 0
    expect result.stdout == """
      3|3|rewritten|article 14|article 13|
      4|4|rewritten|articles 14 et 15|articles 13 et 14|
      8||removed|article 13||
      11|8|renumbered|article 14|article 13|
      14|11|renumbered|article 15|article 14|

      """
  })
}

test "a commentary's keyword that goes on to the rulebook's article is flagged" with scenarios {
  notice = """
    Voir les articles L. 169 du livre des procédures fiscales et 13 du code des taxes.
    Voir les articles 3 du code civil, 14 du CDT et 15 du code pénal.
    Voir l'article 3 du code civil ou 15 du CDT.
    Voir les articles L. 169 du LPF et 13 de l'annexe II au code des taxes.

    """
  with_gap_closed("Les chapeaux.", notice, () => {
    result = run_for_rows("{revise_book} --commentary text.txt --into rev")
    expect result.exit_code == 1
    expect result.stdout == """
      {gap_rows}
      text.txt|1|1|flagged|articles L. 169|articles [à vérifier] L. 169|{unclear_list}
      text.txt|2|2|flagged|articles 3|articles [à vérifier] 3|{unclear_list}
      text.txt|3|3|flagged|article 3|article [à vérifier] 3|{unclear_list}

      """
  })
}

test "so is an annex's" with scenarios {
  annex = """
    Article 1
    Voir les articles 3 de la présente annexe et 15 du code des taxes.
    Voir les articles 3 du Pacte et 13 du CDT.
    Voir les articles 3 du code civil et 13 de la présente annexe.

    """
  with_gap_closed("Les chapeaux.", annex, () => {
    result = run_for_rows("{revise_book} --annex text.txt --into rev")
    expect result.exit_code == 1
    expect result.stdout == """
      {gap_rows}
      text.txt|2|2|flagged|articles 3|articles [à vérifier] 3|{unclear_list}
      text.txt|3|3|flagged|articles 3|articles [à vérifier] 3|{unclear_list}

      """
  })
}

test "an annex's link to the rulebook's name in marks is flagged, and stays so" with scenarios {
  annex = """
    Article 1
    Voir l'article 13 du *code des taxes*.
    Voir l'article 14 du **CDT**.
    Voir les articles 13 à 15 du « code des taxes ».
    Voir l'article 13 du *code civil*.

    """
  with_gap_closed("Les chapeaux.", annex, () => {
    result = run_for_rows("{revise_book} --annex text.txt --into rev")
    expect result.exit_code == 1
    expect result.stdout == """
      {gap_rows}
      text.txt|2|2|flagged|article 13|article [à vérifier] 13|{unclear_owner}
      text.txt|3|3|flagged|article 14|article [à vérifier] 14|{unclear_owner}
      text.txt|4|4|flagged|articles 13 à 15|articles [à vérifier] 13 à 15|{unclear_owner}

      """

    options = "--wording words.txt --annex rev/text.txt --into rev2 --plain"
    again = run_for_rows("out.txt none out2.txt {options}")
    expect again.exit_code == 1
    expect again.stdout == """
      rev/text.txt|2|2|flagged|article [à vérifier] 13|article [à vérifier] 13|{marked_earlier}
      rev/text.txt|3|3|flagged|article [à vérifier] 14|article [à vérifier] 14|{marked_earlier}
      rev/text.txt|4|4|flagged|articles [à vérifier] 13 à 15|articles [à vérifier] 13 à 15|{marked_earlier}

      """
  })
}

const citing = "Voir l'article 15 du code des taxes.\n"

test "a run with texts that's refused saves nothing, and makes no folder" with scenarios {
  (arguments, message) = each(
    ("{revise_book} --annex a/texte.txt", "needs --into"),
    ("{revise_book} --into rev", "needs an --annex or a --commentary"),
    ("book.txt moves.txt out.txt --commentary notice.txt --into rev", "own:"),
    ("book.txt moves.txt out.txt --wording nameless --annex notice.txt --into rev", "own:"),
    ("{revise_book} --annex notice.txt --commentary missing --into rev", "missing: no such file"),
    ("{revise_book} --annex notice.txt --commentary a --into rev", "a: it's a folder"),
    ("{revise_book} --annex notice.txt --commentary latin1 --into rev", "latin1: it isn't UTF-8"),
    ("{revise_book} --commentary notice.txt --into .", "the input notice.txt"),
    ("{revise_book} --annex a/texte.txt --commentary b/texte.txt --into rev", "rev/texte.txt"),
    ("{revise_book} --annex a/words.txt --into .", "the input words.txt"),
    ("{revise_book} --annex a/out.txt --into .", "./out.txt: it clashes with OUT"),
    ("book.txt moves.txt notice.txt --wording words.txt --annex notice.txt --into rev", "notice"),
    (
      "book.txt moves.txt rev/../book.txt --wording words.txt --annex notice.txt --into rev",
      "book",
    ),
    ("book.txt notice.txt out.txt --wording words.txt --annex a/out.txt --into rev", "line 1"),
  )

  texts: List<Text> = ["notice.txt", "a/texte.txt", "b/texte.txt", "a/words.txt", "a/out.txt"]
  with_files(texts.map(path => (copy path, citing)), () => {
    scenarios.write_file("nameless", "own: présent code, CDT\ndocument: CDT\n")
    scenarios.write_file("latin1", concat([citing.repeat(20_000), [0xe0]]))
    before = disk_state()
    result = run_command(arguments)
    expect (result.exit_code, result.stdout) == (2, "")
    expect result.stderr.contains(message)
    expect disk_state() == before
  })
}

fn disk_state() -> (Map<Text, List<u8>>, Map<Text, Bool>) {
  var state = (Map<Text, List<u8>>(), Map<Text, Bool>())
  scenarios.main_host().edit_disk(disk => state = (copy disk.files, copy disk.folders))
  state
}

test "a text that can't be saved gives exit code 3, and no table" with scenarios {
  with_files([("notice.txt", citing), ("file", "kept"), ("rev/notice.txt/x", "kept")], () => {
    result = run_command("{revise_book} --commentary notice.txt --into {each("file", "rev")}")
    expect (result.exit_code, result.stdout) == (3, "")
    expect read_file("file") == "kept" and read_file("rev/notice.txt/x") == "kept"
  })
}

test "whatever fails, each output is whole or as it was" with scenarios {
  with_files([("a", citing), ("b", citing), ("rev/b", "old")], () => {
    var result: CommandResult? = none
    simulate(() => result = run_command("{revise_book} --annex a --commentary b --into rev"))
    revised = citing.replace("15", "16")
    outputs: List<(Text, Text?, Text)> = [
      ("out.txt", none, tax_code.replace("15", "16")),
      ("rev/a", none, revised),
      ("rev/b", "old", revised),
    ]

    for (path, was, whole) in outputs {
      now = read_file(path)
      expect if result?.exit_code == 0 { now == whole } else { now == whole or now == was }
      if result?.exit_code == 2 { expect now == was }
    }

    expect read_file("a") == citing and read_file("b") == citing
  })
}

test "a text that's rewritten during a run isn't mixed with its old self" with scenarios {
  set_time_limit(120s)
  filler = "Sans objet.\n".repeat(50_000)
  (first, second) = (citing + filler, filler + "Les articles 8 et 15.\n")
  operation = each(1..=last_text_operation)
  with_files([("notice", first)], () => {
    (result, rewrite) = sim.pause_at_file_operation(
      operation,
      1m,
      () => run_command("{revise_book} --commentary notice --into rev"),
      _ => scenarios.write_file("notice", second),
    )

    if operation == last_text_operation { expect rewrite is none }
    expect result.exit_code == 0
    saved = read_file("rev/notice") else ""
    expect saved == first.replace("15", "16") or saved == second.replace("15", "16")
  })
}

const last_text_operation = 130

const gather = "move 4 to 20\nmove 9 to 21\nmove 17 to 22\n"

test "--ranges shortens consecutive numbers, and the next revision reads them" with scenarios {
  prose = """
    Voir les articles 4, 9 et 17.
    Voir les articles 3, 4, 9 et 17 du présent code.
    Voir les art. 4, 9, 17 et 30.
    Voir les articles 3, 4, 9, 17.
    """
  shortened = """
    Voir les articles 20 à 22.
    Voir les articles 3 et 20 à 22 du présent code.
    Voir les art. 20 à 22 et 30.
    Voir les articles 3, 20 à 22.
    """
  moved = """
    10|10|moved|article 4|article 20|
    13|13|moved|article 9|article 21|
    16|16|moved|article 17|article 22|

    """
  stderr = "4 references: 4 rewritten, 0 flagged; skipped 0 to other documents\n"
  rulebook = book_of(prose, "3,4,9,17,30")
  with_files([], () => {
    expect run_book(rulebook, gather) == CommandResult {
      stderr,
      stdout: """
        2|2|rewritten|articles 4, 9 et 17|articles 20, 21 et 22|
        3|3|rewritten|articles 3, 4, 9 et 17|articles 3, 20, 21 et 22|
        4|4|rewritten|art. 4, 9, 17 et 30|art. 20, 21, 22 et 30|
        5|5|rewritten|articles 3, 4, 9, 17|articles 3, 20, 21, 22|
        {moved}
        """,
    }

    expect run_book(rulebook, gather, " --ranges") == CommandResult {
      stderr,
      stdout: """
        2|2|rewritten|articles 4, 9 et 17|articles 20 à 22|
        3|3|rewritten|articles 3, 4, 9 et 17|articles 3 et 20 à 22|
        4|4|rewritten|art. 4, 9, 17 et 30|art. 20 à 22 et 30|
        5|5|rewritten|articles 3, 4, 9, 17|articles 3, 20 à 22|
        {moved}
        """,
    }

    revised = book_of(shortened, "3,20,21,22,30")
    expect read_file("out.txt") == revised
    expect run_book(revised, "renumber 20..22 to 24\n", " --plain") == CommandResult {
      stderr,
      stdout: """
        2|2|rewritten|articles 20 à 22|articles 24 à 26|
        3|3|rewritten|articles 3 et 20 à 22|articles 3 et 24 à 26|
        4|4|rewritten|art. 20 à 22 et 30|art. 24 à 26 et 30|
        5|5|rewritten|articles 3, 20 à 22|articles 3, 24 à 26|
        10|10|renumbered|article 20|article 24|
        13|13|renumbered|article 21|article 25|
        16|16|renumbered|article 22|article 26|

        """,
    }
  })
}

test "ranges and 1er join a run, but no suffix does, and nothing is sorted" with scenarios {
  prose = """
    Voir les articles 10 à 12 et 40.
    Voir les articles 1er, 2, 41, 11, 12 et 40.
    Voir les articles 10 à 12, 40 et 14 à 16.
    Voir les articles 12 et 40.
    Voir les articles 40, 11 et 12.
    Voir les articles 9 bis, 10, 11 et 41.
    Voir les articles 9 bis, 10, 11, 12 et 40.
    """
  rulebook = book_of(prose, "2,9 bis,10,11,12,14,15,16,40,41", first: "1er")
  with_files([], () => {
    result = run_book(rulebook, "move 40 to 13\nmove 41 to 3\n", " --ranges{each("", " --plain")}")
    expect result.exit_code == 0
    expect result.stdout == """
      2|2|rewritten|articles 10 à 12 et 40|articles 10 à 13|
      3|3|rewritten|articles 1er, 2, 41, 11, 12 et 40|articles 1er à 3 et 11 à 13|
      4|4|rewritten|articles 10 à 12, 40 et 14 à 16|articles 10 à 16|
      5|5|rewritten|articles 12 et 40|articles 12 et 13|
      6|6|rewritten|articles 40, 11 et 12|articles 13, 11 et 12|
      7|7|rewritten|articles 9 bis, 10, 11 et 41|articles 9 bis, 10, 11 et 3|
      8|8|rewritten|articles 9 bis, 10, 11, 12 et 40|articles 9 bis et 10 à 13|
      37|13|moved|article 41|article 3|
      34|28|moved|article 40|article 13|

      """
  })
}

test "--ranges leaves the lists that it isn't for" with scenarios {
  prose = """
    Voir les articles 4, 9, 17 ou 30.
    Voir les articles 4, 9 et 17, alinéa 2.
    Voir les articles 4, 9 et 17, sous a), du présent code.
    Voir les articles 4,
    9 et 17.
    Voir les articles 1, 2 et 3.
    Voir les articles 4, 9, 17 et 31.
    Voir les articles 20, 21 et 22 du code civil.
    """
  rulebook = book_of(prose, "2,3,4,9,17,30,31")
  with_files([], () => {
    result = run_book(rulebook, "{gather}remove 31\n", " --ranges")
    expect result.exit_code == 1
    expect result.stdout == """
      2|2|rewritten|articles 4, 9, 17 ou 30|articles 20, 21, 22 ou 30|
      3|3|rewritten|articles 4, 9 et 17|articles 20, 21 et 22|
      4|4|rewritten|articles 4, 9 et 17|articles 20, 21 et 22|
      5|5|rewritten|articles 4, 9 et 17|articles 20, 21 et 22|
      8|8|flagged|articles 4, 9, 17 et 31|articles 20, 21, 22 et [31 supprimé]|it names a removed article
      17|17|moved|article 4|article 20|
      20|20|moved|article 9|article 21|
      23|23|moved|article 17|article 22|
      29||removed|article 31||

      """
    saved = read_file("out.txt")
    expect run_book(rulebook, "{gather}remove 31\n") == result
    expect read_file("out.txt") == saved
  })
}

test "--ranges shortens an annex's and a commentary's lists too" with scenarios {
  annex =
    "Article 1\nVoir les articles 4, 9 et 17 du code des taxes.\nVoir les articles 2, 3 et 4.\n"
  files: List<(Text, Text)> = [
    ("book.txt", book_of("Texte.", "4,9,17", first: "3")),
    ("moves.txt", gather),
    ("tarif.txt", annex),
    ("notice.txt", "Voir les articles 3, 4, 9 et 17.\n"),
  ]

  command = "{revise_book} --ranges --annex tarif.txt --commentary notice.txt --into revised"
  with_files(files, () => {
    result = run_for_rows(command)
    expect result.exit_code == 0
    expect result.stdout == """
      book.txt|4|4|moved|article 4|article 20|
      book.txt|7|7|moved|article 9|article 21|
      book.txt|10|10|moved|article 17|article 22|
      tarif.txt|2|2|rewritten|articles 4, 9 et 17|articles 20 à 22|
      notice.txt|1|1|rewritten|articles 3, 4, 9 et 17|articles 3 et 20 à 22|

      """
    expect read_file("revised/tarif.txt") == annex.replace("4, 9 et 17", "20 à 22")
    expect read_file("revised/notice.txt") == "Voir les articles 3 et 20 à 22.\n"

    // No range may take in an article of the rulebook that the list doesn't name.
    scenarios.write_file("moves.txt", "{gather}insert 21 bis\n")
    expect run_command(command).exit_code == 0
    expect read_file("revised/tarif.txt") == annex.replace("4, 9 et 17", "20, 21 et 22")
    expect read_file("revised/notice.txt") == "Voir les articles 3, 20, 21 et 22.\n"
  })
}

test "an accented suffix has its heading refused, and its reference flagged" with scenarios {
  heading = each("Article 8 quinquiès", "Art. 8 septiès. – Le taux")
  rulebook = "Article 8\nLes gants.\n\n{heading}\nLes chapeaux.\n\nArticle 12\nLes cannes.\n"
  with_files([], () => {
    expect run_book(rulebook, "remove 8\n") == CommandResult {
      exit_code: 2,
      stderr: "renumber: book.txt: line 4: a heading's number has to be like 12 or 12 bis\n",
    }

    result = run_book(book_of("Voir l'article 12 quinquiès."), renumber_12)
    expect read_file("out.txt") == book_of("Voir l'article [à vérifier] 12 quinquiès.", "13")
    expect result.exit_code == 1 and result.stdout.contains(odd_number)
  })
}

test "a heading for several articles, or with a rare space, is refused" with scenarios {
  heading = each(
    "Articles 9 et 10",
    "Articles 9 à 11 (abrogés)",
    "Article&nbsp;9",
    "Article\u{2002}9",
    "Article\u{2003}9",
  )

  above = "Article 8\nArticles 9 et 10 du code civil : sans objet.\n\n"
  advice = "if this is a heading, start it with just \"Article 9 :\", or else reword it"
  with_files([], () => {
    expect run_book("{above}{heading}\n\nArticle 12\n", "remove 8\n", each("", " --plain"))
      == CommandResult { exit_code: 2, stderr: "renumber: book.txt: line 4: {advice}\n" }
  })
}

// The articles from 2 on each end at one of the titles, which has a reference under it.
fn book_with_titles(titles: [Text]) -> Text {
  var text = ""
  for index, title in titles {
    text.add("Article {index + 2}\nLes gants.\n\n{title}\nVoir l'article 15.\n\n")
  }

  text + "Article 15\nLes bas.\n"
}

fn check_titles_stay(titles: [Text]) {
  moves_text = "remove 2..{titles.size + 1}\nrenumber 15 to 14\n"
  with_files([], () => {
    expect run_book(book_with_titles(titles), moves_text, each("", " --plain")).exit_code == 0
    expect read_file("out.txt")
      == titles.map(title => "{title}\nVoir l'article 14.\n\n").join("") + "Article 14\nLes bas.\n"
  })
}

test "a title stays, however many parts its numeral has" with scenarios {
  words = each("", " : Taux")
  numbered: List<Text> = [
    "Chapitre II bis A",
    "Chapitre I<sup>er</sup>",
    "Section I-A",
    "Chapitre 0I bis",
  ]
  check_titles_stay(numbered.map(name => name + words))
}

test "a title stays without its accent, and with another º or hyphen" with scenarios {
  check_titles_stay(["DEUXIEME PARTIE", "Annexe nº 2", "Sous\u{2011}section 2 : Taux"])
}

test "an underlined title stays, and a table's header or a sentence doesn't" with scenarios {
  text = "Tranche  Taux\n-------------\nVoir l'article 15.\n\nLe taux est fixe.\n---\nFin.\n\n"
  title = "Dispositions finales\n====================\n"
  rulebook = "Article 5\nLes bottes.\n\n{text}{title}Voir l'article 15.\n\nArticle 15\n"
  with_files([], () => {
    expect run_book(rulebook, "remove 5\nrenumber 15 to 14\n", each("", " --plain")).exit_code == 0
    expect read_file("out.txt") == "{title}Voir l'article 14.\n\nArticle 14\n"
  })
}

test "an underlined heading keeps the titles that are below it" with scenarios {
  rulebook = """
    Article 2
    =========
    Les gants.

    Champ
    -----
    Voir l'article 15.

    Dispositions finales
    ====================
    Voir l'article 15.

    Article 15
    ==========
    Les bas.

    """
  with_files([], () => {
    expect run_book(rulebook, "remove 2\nrenumber 15 to 14\n").stdout == """
      1||removed|article 2||
      11|3|rewritten|article 15|article 14|
      13|5|renumbered|article 15|article 14|

      """
  })
}

test "a range that would hand its paragraph to another article is flagged" with scenarios {
  prose = """
    Voir les articles 10 à 15, alinéa 2.
    Voir les articles 10 à 15, sous a).
    Voir les articles 10 à 15 non compris.
    Voir les articles 10 à 15 précités.
    Voir les articles 10 et 12, alinéa 2.
    Voir les articles 13 à 16, alinéa 2.
    Voir les articles 16 à 18, alinéa 2.
    Voir les articles 10 à 15 (2°).
    """
  rulebook = book_of(prose, "10,11,12,13,14,15,16,17,18", first: "2")
  flagged = "flagged|articles 10 à 15|articles [à vérifier] 10 à 15"
  with_files([], () => {
    result = run_book(rulebook, "move 12 to 30\nmove 17 to 3\n", each("", " --plain", " --ranges"))
    expect result.exit_code == 1
    expect result.stdout == """
      2|2|{flagged}|{vague}
      3|3|{flagged}|{vague}
      4|4|{flagged}|{vague}
      5|5|rewritten|articles 10 à 15|articles 10 à 15 et 30|
      6|6|rewritten|articles 10 et 12|articles 10 et 30|
      8|8|rewritten|articles 16 à 18|articles 3, 16 et 18|
      9|9|{flagged}|{vague}
      32|11|moved|article 17|article 3|
      17|35|moved|article 12|article 30|

      """
  })
}

test "a point straight after a period doesn't hide the document" with scenarios {
  text = "Voir l'article 15.I du CDT.\nVoir l'article 15.I du CGI.\n"
  prose =
    "L'article 12.I du CGI, l'article 12.I du présent code et l'article 12.a) de la directive."
  with_files([("tarif.txt", text), ("notice.txt", text)], () => {
    command = "{revise_book} --annex tarif.txt --commentary notice.txt --into revised"
    expect run_command(command).exit_code == 0
    for name in ["tarif.txt", "notice.txt"] {
      expect read_file("revised/{name}") == text.replace("15.I du CDT", "16.I du CDT")
    }

    revised =
      prose.replace("12.I du présent", "13.I du présent").replace("12.a", "[à vérifier] 12.a")
    _ = run_book(book_of(prose), renumber_12)
    expect read_file("out.txt") == book_of(revised, "13")
  })
}

test "an abbreviation or a loose aside doesn't hide the document" with scenarios {
  between = each(" préc.", " mod.", " nouv.", " anc.", ", deux derniers alinéas", ", al 2")
  prose = "Voir l'article 12{between} du code civil."
  with_files([], () => {
    _ = run_book(book_of(prose), renumber_12, each("", " --plain"))
    expect read_file("out.txt")?.replace(" [à vérifier]", "") == book_of(prose, "13")
  })
}

test "nor do HTML or backquotes" with scenarios {
  cited = each("article 12<sup>1</sup> ", "article 12&nbsp;", "<i>article 12</i> ", "`article 12` ")
  prose = "Voir l'{cited}du code civil."
  with_files([], () => {
    _ = run_book(book_of(prose), renumber_12, each("", " --plain"))
    expect read_file("out.txt")?.replace(" [à vérifier]", "") == book_of(prose, "13")
  })
}

test "a name in marks after unlisted words is flagged" with scenarios {
  rest = "12{each(" susmentionné", ", dans sa rédaction initiale,")} du *code civil*."
  with_files([], () => {
    result = run_book(book_of("Voir l'article {rest}"), renumber_12)
    expect read_file("out.txt") == book_of("Voir l'article [à vérifier] {rest}", "13")
    expect result.exit_code == 1 and result.stdout.contains(unclear_owner)
  })
}

test "the er of \"1 er\" goes with its number" with scenarios {
  with_files([], () => {
    expect run_book("Article 1\nVoir l'article 1 er.\n", "move 1 to 101\n").exit_code == 0
    expect read_file("out.txt") == "Article 101\nVoir l'article 101.\n"
  })
}
