// Runs the command on references whose numbers may not be what they seem.
import server/scenarios { read_file }
import ../main { book_of, renumber_12, run_book, vague, with_files }

test "the er of \"1 er\" goes with its number" with scenarios {
  with_files([], () => {
    expect run_book("Article 1\nVoir l'article 1 er.\n", "move 1 to 101\n").exit_code == 0
    expect read_file("out.txt") == "Article 101\nVoir l'article 101.\n"
  })
}

test "a former number is flagged" with scenarios {
  with_files([], () => {
    result = run_book(book_of("Voir l'ex-article 12.\nVoir les ex-articles 8 et 12."), renumber_12)
    expect result.exit_code == 1
    expect result.stdout == """
      2|2|flagged|article 12|article [à vérifier] 12|{vague}
      3|3|flagged|articles 8 et 12|articles [à vérifier] 8 et 12|{vague}
      5|5|renumbered|article 12|article 13|

      """
  })
}

test "a range that would hand its paragraph to another article is flagged" with scenarios {
  prose = """
    Voir les articles 10 à 15, alinéa 2.
    Voir les articles 10 à 15, sous a).
    Voir les articles 10 à 15 non compris.
    Voir les articles 10 à 15 précités.
    Voir les articles 10 et 12, alinéa 2.
    Voir les articles 13 à 16, alinéa 2.
    Voir les articles 16 à 18, alinéa 2.
    Voir les articles 10 à 15 (2°).
    """
  rulebook = book_of(prose, "10,11,12,13,14,15,16,17,18", first: "2")
  flagged = "flagged|articles 10 à 15|articles [à vérifier] 10 à 15"
  with_files([], () => {
    result = run_book(rulebook, "move 12 to 30\nmove 17 to 3\n", each("", " --plain", " --ranges"))
    expect result.exit_code == 1
    expect result.stdout == """
      2|2|{flagged}|{vague}
      3|3|{flagged}|{vague}
      4|4|{flagged}|{vague}
      5|5|rewritten|articles 10 à 15|articles 10 à 15 et 30|
      6|6|rewritten|articles 10 et 12|articles 10 et 30|
      8|8|rewritten|articles 16 à 18|articles 3, 16 et 18|
      9|9|{flagged}|{vague}
      32|11|moved|article 17|article 3|
      17|35|moved|article 12|article 30|

      """
  })
}
