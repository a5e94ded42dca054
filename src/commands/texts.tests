// Runs the command on annexes and commentaries.
import server/scenarios { read_file, run_command }
import ../main { revise_book, run_for_rows, with_files }

test "a commentary is revised with the rulebook, and again with the next revision" with scenarios {
  notice = """
    Article 15 : Ombrelles
    Voir les articles 12 à 15 du code des taxes.
    L'article 13 s'applique aux gants.
    Le taux est réduit (CDT, art. 15).
    Voir l'article 15 du code civil.
    Voir l'article 15 de la présente instruction.

    """
  all_moves = "insert 12 bis\nmove 13 to 8 ter\nremove 14\nrenumber 15 to 14\n"
  with_files(
    [("notice.txt", notice), ("moves.txt", all_moves), ("more.txt", "renumber 14 to 20\n")],
    () => {
      scan = each("", " --plain")
      first = run_for_rows("{revise_book} --commentary notice.txt --into rev{scan}")
      expect first.exit_code == 1
      expect first.stdout == """
        book.txt|4|4|rewritten|article 15|article 14|
        book.txt|9|6|moved|article 13|article 8 ter|
        book.txt||12|inserted||article 12 bis|
        book.txt|12||removed|article 14||
        book.txt|15|14|renumbered|article 15|article 14|
        notice.txt|1|1|rewritten|Article 15|Article 14|
        notice.txt|2|2|flagged|articles 12 à 15|articles 8 ter, 12, 14 et [14 supprimé]|it names a removed article
        notice.txt|3|3|rewritten|article 13|article 8 ter|
        notice.txt|4|4|rewritten|art. 15|art. 14|

        """
      expect first.stderr == "5 references: 4 rewritten, 1 flagged; skipped 2 to other documents\n"
      expect read_file("notice.txt") == notice
      expect read_file("rev/notice.txt")
        == notice
          .replace("Article 15", "Article 14")
          .replace("12 à 15", "8 ter, 12, 14 et [14 supprimé]")
          .replace("13", "8 ter")
          .replace("art. 15", "art. 14")

      result = run_for_rows(
        "out.txt more.txt out2.txt --wording words.txt --commentary rev/notice.txt --into rev2{scan}"
      )
      expect result.exit_code == 1
      expect result.stdout == """
        out.txt|4|4|rewritten|article 14|article 20|
        out.txt|14|14|renumbered|article 14|article 20|
        rev/notice.txt|1|1|rewritten|Article 14|Article 20|
        rev/notice.txt|2|2|flagged|articles 8 ter, 12, 14 et [14 supprimé]|articles 8 ter, 12, 20 et [14 supprimé]|it names an article that was removed earlier
        rev/notice.txt|4|4|rewritten|art. 14|art. 20|

        """
    },
  )
}

test "an annex keeps its headings and its references to itself" with scenarios {
  annex = """
    Annexe I au code des taxes
    Article 15
    Le tarif de l'article 15, alinéa 2, du code des taxes est annuel. Voir l'article 15 A.

    Article 15 A
    Voir l'article 15. Voir l'article 15 de la présente annexe.
    Modifié par Décret n°2020-12 - art. 15

    Article 2
    Source : code des taxes, art. 15.

    """
  with_files([("annexe.txt", annex)], () => {
    result = run_for_rows("{revise_book} --annex annexe.txt --into rev")
    expect result.exit_code == 0
    expect result.stdout == """
      book.txt|4|4|rewritten|article 15|article 16|
      book.txt|15|15|renumbered|article 15|article 16|
      annexe.txt|3|3|rewritten|article 15|article 16|
      annexe.txt|10|10|rewritten|art. 15|art. 16|

      """
    expect read_file("rev/annexe.txt")
      == annex.replace("15, al", "16, al").replace("taxes, art. 15", "taxes, art. 16")
  })
}

test "an annex's reference that may be the rulebook's is flagged, and stays so" with scenarios {
  annex = """
    Article 1
    Voir l'article 15 susmentionné du code des taxes.
    Le code des taxes fixe le taux (art. 15).
    Voir l'article 12 et l'article 15 du code des taxes.
    Voir l'article 15 du présent code.
    Voir les articles 15 et suivants.
    Voir les articles 15 et suivants du code des taxes.
    Voir l'article 99 du code des taxes.

    """
  with_files([("annexe.txt", annex)], () => {
    result = run_for_rows("{revise_book} --annex annexe.txt --into rev")
    expect result.exit_code == 1
    expect result.stdout == """
      book.txt|4|4|rewritten|article 15|article 16|
      book.txt|15|15|renumbered|article 15|article 16|
      annexe.txt|2|2|flagged|article 15|article [à vérifier] 15|it isn't clear which document is meant
      annexe.txt|3|3|flagged|art. 15|art. [à vérifier] 15|it isn't clear which document is meant
      annexe.txt|4|4|flagged|article 12|article [à vérifier] 12|it isn't clear which document is meant
      annexe.txt|4|4|rewritten|article 15|article 16|
      annexe.txt|5|5|flagged|article 15|article [à vérifier] 15|it isn't clear which document is meant
      annexe.txt|7|7|flagged|articles 15|articles [à vérifier] 15|it doesn't name a definite set of current articles
      annexe.txt|8|8|flagged|article 99|article [à vérifier] 99|there's no article 99

      """

    again =
      run_command("out.txt none out2.txt --wording words.txt --annex rev/annexe.txt --into rev2")
    expect again.stdout.count("\tflagged\t") == 6
    expect read_file("rev2/annexe.txt") == read_file("rev/annexe.txt")
  })
}

test "the table has the annexes and then the commentaries, each in the order given" with scenarios {
  files: List<(Text, Text)> = [
    (
      "notes/b.txt",
      """
        Voir l'article 12 du code des taxes et l'article 15 du même code.
        Voir l'article 12 du code civil et l'article 15 du même code.

        Voir l'article 15 dudit code.

        """,
    ),
    ("z.txt", "Article 1\nVoir l'article 12 du code des taxes. Voir l'article 15 de ce code.\n"),
    ("a.txt", "Voir CDT, ann. II, art. 15.\n"),
  ]

  with_files(files, () => {
    texts = "--commentary notes/b.txt --annex z.txt --commentary a.txt"
    result = run_for_rows("{revise_book} {texts} --into new/rev")
    expect result.exit_code == 1
    expect result.stdout == """
      book.txt|4|4|rewritten|article 15|article 16|
      book.txt|15|15|renumbered|article 15|article 16|
      z.txt|2|2|rewritten|article 15|article 16|
      notes/b.txt|1|1|rewritten|article 15|article 16|
      notes/b.txt|4|4|flagged|article 15|article [à vérifier] 15|it isn't clear which document is meant
      a.txt|1|1|flagged|art. 15|art. [à vérifier] 15|it isn't clear which document is meant

      """
    expect ["a", "b", "z"].all(name => read_file("new/rev/{name}.txt") is not none)
  })
}
