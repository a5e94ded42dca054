// Runs the command on references whose numbers may not be what they seem.
import server/scenarios { read_file }
import ../main { book_of, renumber_12, run_book, unclear_owner, vague, with_files }

test "the er of \"1 er\" goes with its number" with scenarios {
  with_files([], () => {
    expect run_book("Article 1\nVoir l'article 1 er.\n", "move 1 to 101\n").exit_code == 0
    expect read_file("out.txt") == "Article 101\nVoir l'article 101.\n"
  })
}

test "a former number is flagged" with scenarios {
  with_files([], () => {
    result = run_book(book_of("Voir l'ex-article 12.\nVoir les ex-articles 8 et 12."), renumber_12)
    expect result.exit_code == 1
    expect result.stdout == """
      2|2|flagged|article 12|article [à vérifier] 12|{vague}
      3|3|flagged|articles 8 et 12|articles [à vérifier] 8 et 12|{vague}
      5|5|renumbered|article 12|article 13|

      """
  })
}

test "a range that would hand its paragraph to another article is flagged" with scenarios {
  prose = """
    Voir les articles 10 à 15, alinéa 2.
    Voir les articles 10 à 15, sous a).
    Voir les articles 10 à 15 non compris.
    Voir les articles 10 à 15 précités.
    Voir les articles 10 et 12, alinéa 2.
    Voir les articles 13 à 16, alinéa 2.
    Voir les articles 16 à 18, alinéa 2.
    Voir les articles 10 à 15 (2°).
    """
  rulebook = book_of(prose, "10,11,12,13,14,15,16,17,18", first: "2")
  flagged = "flagged|articles 10 à 15|articles [à vérifier] 10 à 15"
  with_files([], () => {
    result = run_book(rulebook, "move 12 to 30\nmove 17 to 3\n", each("", " --plain", " --ranges"))
    expect result.exit_code == 1
    expect result.stdout == """
      2|2|{flagged}|{vague}
      3|3|{flagged}|{vague}
      4|4|{flagged}|{vague}
      5|5|rewritten|articles 10 à 15|articles 10 à 15 et 30|
      6|6|rewritten|articles 10 et 12|articles 10 et 30|
      8|8|rewritten|articles 16 à 18|articles 3, 16 et 18|
      9|9|{flagged}|{vague}
      32|11|moved|article 17|article 3|
      17|35|moved|article 12|article 30|

      """
  })
}

test "1 er is revised in a rulebook with a byte-order mark and CR LF" with scenarios {
  rulebook = "\u{feff}Article 1\r\nVoir l'article 3.\r\n\r\nArticle 2\r\nVoir l'article 1 er.\r\n\r\nArticle 3\r\nLes gants.\r\n"
  with_files([], () => {
    result = run_book(rulebook, "# 2027\r\nmove 1 to 4\r\nrenumber 3 to 3 bis\r\n")
    expect result.exit_code == 0
    expect result.stdout == """
      5|2|rewritten|article 1 er|article 4|
      7|4|renumbered|article 3|article 3 bis|
      1|7|moved|article 1er|article 4|
      2|8|rewritten|article 3|article 3 bis|

      """
  })
}

test "each range and each doubt has its own note when articles are removed" with scenarios {
  prose = """
    Voir les articles 10 à 13, alinéa 2.
    Voir les articles 10 à 12, alinéa 2.
    Voir les articles 10 à 13 ci-dessus.
    Voir les articles 13 à 10.
    Cela vaut de l'article 10 à l'article 13.
    Voir l'article 11 du même code.
    Le code civil est réservé. Voir l'article 11 du même code.
    """
  with_files([], () => {
    result = run_book(book_of(prose, "10,11,12,13", first: "2"), "remove 11..12\n")
    expect result.exit_code == 1
    expect result.stdout == """
      2|2|flagged|articles 10 à 13|articles [à vérifier] 10 à 13|{vague}
      3|3|flagged|articles 10 à 12|articles 10 et [11 à 12 supprimés]|it names a removed article
      4|4|flagged|articles 10 à 13|articles 10, 13 et [11 à 12 supprimés]|it names a removed article
      5|5|flagged|articles 13 à 10|articles [à vérifier] 13 à 10|the range from 13 to 10 doesn't rise
      6|6|flagged|article 10|article [à vérifier] 10|it may be one end of a range; write that as "articles X à Y"
      6|6|flagged|article 13|article [à vérifier] 13|it may be one end of a range; write that as "articles X à Y"
      7|7|flagged|article 11|article [à vérifier] 11|{unclear_owner}
      13||removed|article 11||
      16||removed|article 12||

      """
  })
}
