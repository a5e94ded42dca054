// Runs the command on headings that it has to keep readable, or to refuse.
import server/scenarios { CommandResult, read_file }
import ../main { book_of, odd_number, renumber_12, run_book, with_files }

test "a heading whose number can't be read is refused, with its line" with scenarios {
  heading =
    each("8 A - Des revenus", "8-1 - Des revenus", "8 A Des revenus", "8 *bis*", "8ᵇⁱˢ", "**9**")

  above = "Article 7\nArticle 8 A du code civil : sans objet.\n\nArticle 8\nLes chapeaux.\n\n"
  rulebook = "{above}Article {heading}\nLes cannes.\n\nArticle 10\nLes parapluies.\n"
  with_files([], () => {
    result = run_book(rulebook, "remove 8\n", each("", " --plain"))
    expect (result.exit_code, result.stdout, read_file("out.txt")) == (2, "", none)
    expect result.stderr.starts_with("renumber: book.txt: line 7: ")
  })
}

test "an accented suffix has its heading refused, and its reference flagged" with scenarios {
  heading = each("Article 8 quinquiès", "Art. 8 septiès. – Le taux")
  rulebook = "Article 8\nLes gants.\n\n{heading}\nLes chapeaux.\n\nArticle 12\nLes cannes.\n"
  with_files([], () => {
    expect run_book(rulebook, "remove 8\n") == CommandResult {
      exit_code: 2,
      stderr: "renumber: book.txt: line 4: a heading's number has to be like 12 or 12 bis\n",
    }

    result = run_book(book_of("Voir l'article 12 quinquiès."), renumber_12)
    expect read_file("out.txt") == book_of("Voir l'article [à vérifier] 12 quinquiès.", "13")
    expect result.exit_code == 1 and result.stdout.contains(odd_number)
  })
}

test "a heading for several articles, or with a rare space, is refused" with scenarios {
  heading = each(
    "Articles 9 et 10",
    "Articles 9 à 11 (abrogés)",
    "Article&nbsp;9",
    "Article\u{2002}9",
    "Article\u{2003}9",
  )

  above = "Article 8\nArticles 9 et 10 du code civil : sans objet.\n\n"
  advice = "if this is a heading, start it with just \"Article 9 :\", or else reword it"
  with_files([], () => {
    expect run_book("{above}{heading}\n\nArticle 12\n", "remove 8\n", each("", " --plain"))
      == CommandResult { exit_code: 2, stderr: "renumber: book.txt: line 4: {advice}\n" }
  })
}

test "a heading's new number doesn't run into its first paragraph's" with scenarios {
  rulebook = "Art. 3 bis.1. Le taux est de 5 %.\n\nArticle 5\nVoir l'article 3 bis.\n"
  with_files([], () => {
    first = run_book(rulebook, "renumber 3 bis to 4\n")
    expect (first.exit_code, first.stdout)
      == (0, "1|1|renumbered|article 3 bis|article 4|\n4|4|rewritten|article 3 bis|article 4|\n")
    saved = read_file("out.txt") else ""
    expect saved == "Art. 4 .1. Le taux est de 5 %.\n\nArticle 5\nVoir l'article 4.\n"

    second = run_book(saved, "renumber 4 to 2\n")
    expect (second.exit_code, second.stdout)
      == (0, "1|1|renumbered|article 4|article 2|\n4|4|rewritten|article 4|article 2|\n")
  })
}

test "a citation is flagged if the moves leave it where its heading is missing" with scenarios {
  prose = """
    ARTICLE 12 DU CODE CIVIL
    Article&nbsp;12 fixe le taux.
    Article 12 du code civil : sans objet.
    """
  with_files([], () => {
    result = run_book(book_of(prose, "12", first: "2"), "renumber 12 to 13\n", " --plain")
    expect result.exit_code == 1
    expect result.stdout == """
      2|2|flagged|ARTICLE 12|ARTICLE [à vérifier] 12|it could be taken for the heading of a missing article
      3|3|flagged|Article&nbsp;12|Article [à vérifier]&nbsp;12|it could be taken for the heading of a missing article
      6|6|renumbered|article 12|article 13|

      """
  })
}

test "an inserted heading isn't underlined, even if the others are" with scenarios {
  rulebook = """
    Article 2
    ---------
    Les gants.

    Dispositions finales
    ====================
    Voir l'article 3.

    Article 3
    ---------
    Les bas.

    """
  with_files([], () => {
    result = run_book(rulebook, "insert 3\nrenumber 3 to 4\n")
    expect result.exit_code == 0
    expect result.stdout == """
      |5|inserted||article 3|
      7|9|rewritten|article 3|article 4|
      9|11|renumbered|article 3|article 4|

      """
    expect read_file("out.txt")?.contains("Les gants.\n\nArticle 3\n\nDispositions") == true
  })
}
