// Runs the command with --ranges.
import server/scenarios { CommandResult, read_file, run_command }
import ../main { book_of, revise_book, run_book, run_for_rows, with_files }

const gather = "move 4 to 20\nmove 9 to 21\nmove 17 to 22\n"

test "--ranges shortens consecutive numbers, and the next revision reads them" with scenarios {
  prose = """
    Voir les articles 4, 9 et 17.
    Voir les articles 3, 4, 9 et 17 du présent code.
    Voir les art. 4, 9, 17 et 30.
    Voir les articles 3, 4, 9, 17.
    """
  shortened = """
    Voir les articles 20 à 22.
    Voir les articles 3 et 20 à 22 du présent code.
    Voir les art. 20 à 22 et 30.
    Voir les articles 3, 20 à 22.
    """
  moved = """
    10|10|moved|article 4|article 20|
    13|13|moved|article 9|article 21|
    16|16|moved|article 17|article 22|

    """
  stderr = "4 references: 4 rewritten, 0 flagged; skipped 0 to other documents\n"
  rulebook = book_of(prose, "3,4,9,17,30")
  with_files([], () => {
    expect run_book(rulebook, gather) == CommandResult {
      stderr,
      stdout: """
        2|2|rewritten|articles 4, 9 et 17|articles 20, 21 et 22|
        3|3|rewritten|articles 3, 4, 9 et 17|articles 3, 20, 21 et 22|
        4|4|rewritten|art. 4, 9, 17 et 30|art. 20, 21, 22 et 30|
        5|5|rewritten|articles 3, 4, 9, 17|articles 3, 20, 21, 22|
        {moved}
        """,
    }

    expect run_book(rulebook, gather, " --ranges") == CommandResult {
      stderr,
      stdout: """
        2|2|rewritten|articles 4, 9 et 17|articles 20 à 22|
        3|3|rewritten|articles 3, 4, 9 et 17|articles 3 et 20 à 22|
        4|4|rewritten|art. 4, 9, 17 et 30|art. 20 à 22 et 30|
        5|5|rewritten|articles 3, 4, 9, 17|articles 3, 20 à 22|
        {moved}
        """,
    }

    revised = book_of(shortened, "3,20,21,22,30")
    expect read_file("out.txt") == revised
    expect run_book(revised, "renumber 20..22 to 24\n", " --plain") == CommandResult {
      stderr,
      stdout: """
        2|2|rewritten|articles 20 à 22|articles 24 à 26|
        3|3|rewritten|articles 3 et 20 à 22|articles 3 et 24 à 26|
        4|4|rewritten|art. 20 à 22 et 30|art. 24 à 26 et 30|
        5|5|rewritten|articles 3, 20 à 22|articles 3, 24 à 26|
        10|10|renumbered|article 20|article 24|
        13|13|renumbered|article 21|article 25|
        16|16|renumbered|article 22|article 26|

        """,
    }
  })
}

test "ranges and 1er join a run, but no suffix does, and nothing is sorted" with scenarios {
  prose = """
    Voir les articles 10 à 12 et 40.
    Voir les articles 1er, 2, 41, 11, 12 et 40.
    Voir les articles 10 à 12, 40 et 14 à 16.
    Voir les articles 12 et 40.
    Voir les articles 40, 11 et 12.
    Voir les articles 9 bis, 10, 11 et 41.
    Voir les articles 9 bis, 10, 11, 12 et 40.
    """
  rulebook = book_of(prose, "2,9 bis,10,11,12,14,15,16,40,41", first: "1er")
  with_files([], () => {
    result = run_book(rulebook, "move 40 to 13\nmove 41 to 3\n", " --ranges{each("", " --plain")}")
    expect result.exit_code == 0
    expect result.stdout == """
      2|2|rewritten|articles 10 à 12 et 40|articles 10 à 13|
      3|3|rewritten|articles 1er, 2, 41, 11, 12 et 40|articles 1er à 3 et 11 à 13|
      4|4|rewritten|articles 10 à 12, 40 et 14 à 16|articles 10 à 16|
      5|5|rewritten|articles 12 et 40|articles 12 et 13|
      6|6|rewritten|articles 40, 11 et 12|articles 13, 11 et 12|
      7|7|rewritten|articles 9 bis, 10, 11 et 41|articles 9 bis, 10, 11 et 3|
      8|8|rewritten|articles 9 bis, 10, 11, 12 et 40|articles 9 bis et 10 à 13|
      37|13|moved|article 41|article 3|
      34|28|moved|article 40|article 13|

      """
  })
}

test "--ranges leaves a list with ou, an aside, a line break, a flag or no change" with scenarios {
  prose = """
    Voir les articles 4, 9, 17 ou 30.
    Voir les articles 4, 9 et 17, alinéa 2.
    Voir les articles 4, 9 et 17, sous a), du présent code.
    Voir les articles 4,
    9 et 17.
    Voir les articles 1, 2 et 3.
    Voir les articles 4, 9, 17 et 31.
    Voir les articles 20, 21 et 22 du code civil.
    """
  rulebook = book_of(prose, "2,3,4,9,17,30,31")
  with_files([], () => {
    result = run_book(rulebook, "{gather}remove 31\n", " --ranges")
    expect result.exit_code == 1
    expect result.stdout == """
      2|2|rewritten|articles 4, 9, 17 ou 30|articles 20, 21, 22 ou 30|
      3|3|rewritten|articles 4, 9 et 17|articles 20, 21 et 22|
      4|4|rewritten|articles 4, 9 et 17|articles 20, 21 et 22|
      5|5|rewritten|articles 4, 9 et 17|articles 20, 21 et 22|
      8|8|flagged|articles 4, 9, 17 et 31|articles 20, 21, 22 et [31 supprimé]|it names a removed article
      17|17|moved|article 4|article 20|
      20|20|moved|article 9|article 21|
      23|23|moved|article 17|article 22|
      29||removed|article 31||

      """
    saved = read_file("out.txt")
    expect run_book(rulebook, "{gather}remove 31\n") == result
    expect read_file("out.txt") == saved
  })
}

test "--ranges shortens an annex's and a commentary's lists too" with scenarios {
  annex =
    "Article 1\nVoir les articles 4, 9 et 17 du code des taxes.\nVoir les articles 2, 3 et 4.\n"
  files: List<(Text, Text)> = [
    ("book.txt", book_of("Texte.", "4,9,17", first: "3")),
    ("moves.txt", gather),
    ("tarif.txt", annex),
    ("notice.txt", "Voir les articles 3, 4, 9 et 17.\n"),
  ]

  command = "{revise_book} --ranges --annex tarif.txt --commentary notice.txt --into revised"
  with_files(files, () => {
    result = run_for_rows(command)
    expect result.exit_code == 0
    expect result.stdout == """
      book.txt|4|4|moved|article 4|article 20|
      book.txt|7|7|moved|article 9|article 21|
      book.txt|10|10|moved|article 17|article 22|
      tarif.txt|2|2|rewritten|articles 4, 9 et 17|articles 20 à 22|
      notice.txt|1|1|rewritten|articles 3, 4, 9 et 17|articles 3 et 20 à 22|

      """
    expect read_file("revised/tarif.txt") == annex.replace("4, 9 et 17", "20 à 22")
    expect read_file("revised/notice.txt") == "Voir les articles 3 et 20 à 22.\n"

    // No range may take in an article of the rulebook that the list doesn't name.
    scenarios.write_file("moves.txt", "{gather}insert 21 bis\n")
    expect run_command(command).exit_code == 0
    expect read_file("revised/tarif.txt") == annex.replace("4, 9 et 17", "20, 21 et 22")
    expect read_file("revised/notice.txt") == "Voir les articles 3, 20, 21 et 22.\n"
  })
}

test "--ranges stops at an unlisted bis and at ci-dessus, but not at en son alinéa" with scenarios {
  prose = """
    Voir les articles 4, 5 et 6.
    Voir les articles 4, 5, 6 et 7.
    Voir les articles 4, 5, 6 et 4 bis.
    Voir les articles 5, 6 et 7 ci-dessus.
    Voir les articles 5, 6 et 7, en son alinéa 2.
    """
  with_files([], () => {
    result =
      run_book(book_of(prose, "4,4 bis,5,6,7", first: "2"), "renumber 4..7 to 20\n", " --ranges")
    expect result.exit_code == 0
    expect result.stdout == """
      2|2|rewritten|articles 4, 5 et 6|articles 20, 21 et 22|
      3|3|rewritten|articles 4, 5, 6 et 7|articles 20 et 21 à 23|
      4|4|rewritten|articles 4, 5, 6 et 4 bis|articles 20 à 22 et 20 bis|
      5|5|rewritten|articles 5, 6 et 7|articles 21, 22 et 23|
      6|6|rewritten|articles 5, 6 et 7|articles 21 à 23|
      8|8|renumbered|article 4|article 20|
      11|11|renumbered|article 4 bis|article 20 bis|
      14|14|renumbered|article 5|article 21|
      17|17|renumbered|article 6|article 22|
      20|20|renumbered|article 7|article 23|

      """
  })
}
