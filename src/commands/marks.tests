// Runs the command on references that have quotes, tags or Markdown's marks in or around them.
import server/scenarios { read_file }
import ../main {
  book_of, gap_rows, marked_earlier, odd_number, renumber_12, revise_book, run_book, run_for_rows,
  unclear_owner, with_files, with_gap_closed,
}

test "a suffix in marks is flagged, and its number isn't rewritten in part" with scenarios {
  rulebook = """
    Article 1
    Voir l'article 8ᵇⁱˢ.
    Voir l'article 8 (bis).
    Voir l'article 8 <sup>bis</sup>.
    Voir l'article 8 (Taux réduit).

    Article 8
    Les chapeaux.

    Article 8 bis
    Les cannes.
    """
  with_files([], () => {
    result = run_book(rulebook, "renumber 8 to 7\n")
    expect result.exit_code == 1
    expect result.stdout == """
      2|2|flagged|article 8|article [à vérifier] 8|{odd_number}
      3|3|flagged|article 8|article [à vérifier] 8|{odd_number}
      4|4|flagged|article 8|article [à vérifier] 8|{odd_number}
      5|5|rewritten|article 8|article 7|
      7|7|renumbered|article 8|article 7|

      """
  })
}

test "a number in marks is flagged, and a footnote's call isn't" with scenarios {
  prose = """
    Voir l'article **12**.
    Voir l'article « 12 ».
    Voir l'article [12](#a12).
    Le présent article (1) est d'ordre public.
    Voir **l'article 12**.
    """
  with_files([], () => {
    result = run_book(book_of(prose), renumber_12)
    expect result.exit_code == 1
    expect result.stdout == """
      2|2|flagged|article **12|article [à vérifier] **12|{odd_number}
      3|3|flagged|article « 12|article [à vérifier] « 12|{odd_number}
      4|4|flagged|article [12|article [à vérifier] [12|{odd_number}
      6|6|rewritten|article 12|article 13|
      8|8|renumbered|article 12|article 13|

      """
  })
}

test "HTML and backquotes don't hide the document" with scenarios {
  cited = each("article 12<sup>1</sup> ", "article 12&nbsp;", "<i>article 12</i> ", "`article 12` ")
  prose = "Voir l'{cited}du code civil."
  with_files([], () => {
    _ = run_book(book_of(prose), renumber_12, each("", " --plain"))
    expect read_file("out.txt")?.replace(" [à vérifier]", "") == book_of(prose, "13")
  })
}

test "a name in marks after unlisted words is flagged" with scenarios {
  rest = "12{each(" susmentionné", ", dans sa rédaction initiale,")} du *code civil*."
  with_files([], () => {
    result = run_book(book_of("Voir l'article {rest}"), renumber_12)
    expect read_file("out.txt") == book_of("Voir l'article [à vérifier] {rest}", "13")
    expect result.exit_code == 1 and result.stdout.contains(unclear_owner)
  })
}

test "an annex's link to the rulebook's name in marks is flagged, and stays so" with scenarios {
  annex = """
    Article 1
    Voir l'article 13 du *code des taxes*.
    Voir l'article 14 du **CDT**.
    Voir les articles 13 à 15 du « code des taxes ».
    Voir l'article 13 du *code civil*.

    """
  with_gap_closed("Les chapeaux.", annex, () => {
    result = run_for_rows("{revise_book} --annex text.txt --into rev")
    expect result.exit_code == 1
    expect result.stdout == """
      {gap_rows}
      text.txt|2|2|flagged|article 13|article [à vérifier] 13|{unclear_owner}
      text.txt|3|3|flagged|article 14|article [à vérifier] 14|{unclear_owner}
      text.txt|4|4|flagged|articles 13 à 15|articles [à vérifier] 13 à 15|{unclear_owner}

      """

    options = "--wording words.txt --annex rev/text.txt --into rev2 --plain"
    again = run_for_rows("out.txt none out2.txt {options}")
    expect again.exit_code == 1
    expect again.stdout == """
      rev/text.txt|2|2|flagged|article [à vérifier] 13|article [à vérifier] 13|{marked_earlier}
      rev/text.txt|3|3|flagged|article [à vérifier] 14|article [à vérifier] 14|{marked_earlier}
      rev/text.txt|4|4|flagged|articles [à vérifier] 13 à 15|articles [à vérifier] 13 à 15|{marked_earlier}

      """
  })
}

test "HTML is told apart as a suffix, a footnote's call or the end of a cell" with scenarios {
  prose = """
    Voir l'<i>article 12</i> du code civil.
    Voir l'article 12&nbsp;du code civil.
    Voir l'article 12 <sup>A</sup>.
    Voir l'article 12<sup>1</sup>.
    Voir l'article 12 (V).
    <td>Voir l'article 12</td><td>3</td>
    Voir l'article <b>12</b>.
    Voir l'article 12, al 2 du code civil.
    Voir l'article 12 préc. du code civil.
    Voir l'article **12** du code civil.
    """
  with_files([], () => {
    result = run_book(book_of(prose, "12", first: "2"), "renumber 12 to 13\n")
    expect result.exit_code == 1
    expect result.stdout == """
      2|2|flagged|article 12|article [à vérifier] 12|{unclear_owner}
      3|3|flagged|article 12|article [à vérifier] 12|{unclear_owner}
      4|4|flagged|article 12|article [à vérifier] 12|{odd_number}
      5|5|rewritten|article 12|article 13|
      6|6|rewritten|article 12|article 13|
      7|7|rewritten|article 12|article 13|
      13|13|renumbered|article 12|article 13|

      """
  })
}
