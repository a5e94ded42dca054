// Runs the command on keywords that cite both another document and the rulebook.
import server/scenarios { read_file }
import ../main {
  gap_rows, marked_earlier, revise_book, run_for_rows, unclear_list, with_gap_closed,
}

test "our article after another document's is flagged, and stays so" with scenarios {
  prose = """
    Voir les articles 15 du code civil et 13 du présent code.
    Voir les articles 3 et 4 de la loi n° 2001-420 du 15 mai 2001 et 13 à 15 du présent code.
    Voir les articles 3 du code civil, 4 du code pénal ou 15, alinéa 2, du présent code.
    Voir les articles L. 169 du livre des procédures fiscales et 14 du présent code.
    """
  with_gap_closed(prose, "", () => {
    first = run_for_rows("book.txt moves.txt out.txt")
    expect first.exit_code == 1
    expect first.stdout == """
      2|2|flagged|articles 15|articles [à vérifier] 15|{unclear_list}
      3|3|flagged|articles 3 et 4|articles [à vérifier] 3 et 4|{unclear_list}
      4|4|flagged|articles 3|articles [à vérifier] 3|{unclear_list}
      5|5|flagged|articles L. 169|articles [à vérifier] L. 169|{unclear_list}
      7||removed|article 13||
      10|7|renumbered|article 14|article 13|
      13|10|renumbered|article 15|article 14|

      """
    expect read_file("out.txt")?.contains(prose.replace("articles", "articles [à vérifier]"))
      == true

    again = run_for_rows("out.txt none out2.txt --plain")
    expect again.exit_code == 1
    expect again.stdout == """
      2|2|flagged|articles [à vérifier] 15|articles [à vérifier] 15|{marked_earlier}
      3|3|flagged|articles [à vérifier] 3 et 4|articles [à vérifier] 3 et 4|{marked_earlier}
      4|4|flagged|articles [à vérifier] 3|articles [à vérifier] 3|{marked_earlier}
      5|5|flagged|articles [à vérifier] L. 169|articles [à vérifier] L. 169|{marked_earlier}

      """
    expect read_file("out2.txt") == read_file("out.txt")
  })
}

test "our article with its own keyword is revised beside another document's" with scenarios {
  prose = """
    Voir les articles 15 du code civil et 13 du code pénal.
    Voir l'article 15 du code civil et l'article 14 du présent code.
    Voir l'article L. 169 du LPF et les articles 14 et 15 du présent code.
    Voir l'article 15 du code civil et le chapitre 2 du présent code.
    Voir l'article 15 du code civil. Les chapitres 1 et 2 du présent code valent.
    """
  with_gap_closed(prose, "", () => {
    result = run_for_rows("book.txt moves.txt out.txt")
    expect result.exit_code == 0
    expect result.stdout == """
      3|3|rewritten|article 14|article 13|
      4|4|rewritten|articles 14 et 15|articles 13 et 14|
      8||removed|article 13||
      11|8|renumbered|article 14|article 13|
      14|11|renumbered|article 15|article 14|

      """
  })
}

test "a commentary's keyword that goes on to the rulebook's article is flagged" with scenarios {
  notice = """
    Voir les articles L. 169 du livre des procédures fiscales et 13 du code des taxes.
    Voir les articles 3 du code civil, 14 du CDT et 15 du code pénal.
    Voir l'article 3 du code civil ou 15 du CDT.
    Voir les articles L. 169 du LPF et 13 de l'annexe II au code des taxes.

    """
  with_gap_closed("Les chapeaux.", notice, () => {
    result = run_for_rows("{revise_book} --commentary text.txt --into rev")
    expect result.exit_code == 1
    expect result.stdout == """
      {gap_rows}
      text.txt|1|1|flagged|articles L. 169|articles [à vérifier] L. 169|{unclear_list}
      text.txt|2|2|flagged|articles 3|articles [à vérifier] 3|{unclear_list}
      text.txt|3|3|flagged|article 3|article [à vérifier] 3|{unclear_list}

      """
  })
}

test "an annex's keyword that goes on to the rulebook's article is flagged" with scenarios {
  annex = """
    Article 1
    Voir les articles 3 de la présente annexe et 15 du code des taxes.
    Voir les articles 3 du Pacte et 13 du CDT.
    Voir les articles 3 du code civil et 13 de la présente annexe.

    """
  with_gap_closed("Les chapeaux.", annex, () => {
    result = run_for_rows("{revise_book} --annex text.txt --into rev")
    expect result.exit_code == 1
    expect result.stdout == """
      {gap_rows}
      text.txt|2|2|flagged|articles 3|articles [à vérifier] 3|{unclear_list}
      text.txt|3|3|flagged|articles 3|articles [à vérifier] 3|{unclear_list}

      """
  })
}
