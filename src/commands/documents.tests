// Runs the command on references near another document's name, which may or may not be theirs.
import server/scenarios { CommandResult, read_file, run_command }
import ../main { book_of, renumber_12, revise_book, run_book, unclear_owner, vague, with_files }

test "a bare keyword after another document's name is flagged" with scenarios {
  (before, keyword, after) = each(
    ("Modifié par LOI n°2020-1721 du 29 décembre 2020 - ", "art.", " (V)"),
    ("Le code civil (", "article", ") est réservé."),
    ("Source : CGI ", "art.", "."),
  )

  marked = "{keyword} [à vérifier] 12"
  with_files([], () => {
    result = run_book(book_of("{before}{keyword} 12{after}"), renumber_12)
    expect read_file("out.txt") == book_of("{before}{marked}{after}", "13")
    expect result == CommandResult {
      exit_code: 1,
      stdout: "2|2|flagged|{keyword} 12|{marked}|{unclear_owner}\n4|4|renumbered|article 12|article 13|\n",
      stderr: "1 reference: 0 rewritten, 1 flagged; skipped 0 to other documents\n",
    }
  })
}

test "a document from the wording file counts, though our own article is removed" with scenarios {
  with_files([("words.txt", "document: tarif douanier\n")], () => {
    prose = "Le tarif douanier (voir article 12) est réservé."
    result = run_book(book_of(prose), "remove 12\n", " --wording words.txt")
    expect read_file("out.txt")
      == "Article 1\nLe tarif douanier (voir article [à vérifier] 12) est réservé.\n\n"
    expect result.exit_code == 1
    expect result.stdout
      == "2|2|flagged|article 12|article [à vérifier] 12|{unclear_owner}\n4||removed|article 12||\n"
  })
}

test "our own references are revised, though a document is named before them" with scenarios {
  prose = """
    Sans préjudice du code civil, l'article 12 s'applique.
    Le présent code (art. 12) le prévoit.
    Le code civil est réservé. Voir art. 12.
    """
  with_files([], () => {
    result = run_book(book_of(prose), renumber_12)
    expect read_file("out.txt") == book_of(prose.replace("12", "13"), "13")
    expect result.exit_code == 0
    expect result.stdout == """
      2|2|rewritten|article 12|article 13|
      3|3|rewritten|art. 12|art. 13|
      4|4|rewritten|art. 12|art. 13|
      6|6|renumbered|article 12|article 13|

      """
  })
}

test "another document's lettered point is skipped" with scenarios {
  prose = each(
    "Sont exonérés les biens visés à l'article 12, paragraphe 2, sous a), de la directive 2006/112/CE.",
    "Voir l'article 12, paragraphe 2, point b), du règlement (UE) n° 651/2014.",
    "Voir l'article 12, sous a) et b), de la directive 2006/112/CE.",
    "Voir l'article 12, paragraphe 1, sous c), ii), de la directive 2011/16/UE.",
  )

  stderr = "0 references: 0 rewritten, 0 flagged; skipped 1 to other documents\n"
  with_files([], () => {
    expect run_book(book_of(prose), renumber_12)
      == CommandResult { stdout: "4|4|renumbered|article 12|article 13|\n", stderr }
    expect read_file("out.txt") == book_of(prose, "13")
    expect run_book(book_of(prose), "remove 12\n", " --plain")
      == CommandResult { stdout: "4||removed|article 12||\n", stderr }
    expect read_file("out.txt") == "Article 1\n{prose}\n\n"
  })
}

test "our own lettered point is revised" with scenarios {
  prose = """
    Voir l'article 12, paragraphe 2, sous a), du présent code.
    L'article 12, paragraphe 2, sous a), s'applique.
    Voir l'article 12, sous réserve de la loi.
    """
  with_files([], () => {
    result = run_book(book_of(prose), renumber_12)
    expect read_file("out.txt") == book_of(prose.replace("12", "13"), "13")
    expect result.exit_code == 0
    expect result.stdout == """
      2|2|rewritten|article 12|article 13|
      3|3|rewritten|article 12|article 13|
      4|4|rewritten|article 12|article 13|
      6|6|renumbered|article 12|article 13|

      """
  })
}

test "a point straight after a period doesn't hide the document" with scenarios {
  text = "Voir l'article 15.I du CDT.\nVoir l'article 15.I du CGI.\n"
  prose =
    "L'article 12.I du CGI, l'article 12.I du présent code et l'article 12.a) de la directive."
  with_files([("tarif.txt", text), ("notice.txt", text)], () => {
    command = "{revise_book} --annex tarif.txt --commentary notice.txt --into revised"
    expect run_command(command).exit_code == 0
    for name in ["tarif.txt", "notice.txt"] {
      expect read_file("revised/{name}") == text.replace("15.I du CDT", "16.I du CDT")
    }

    revised =
      prose.replace("12.I du présent", "13.I du présent").replace("12.a", "[à vérifier] 12.a")
    _ = run_book(book_of(prose), renumber_12)
    expect read_file("out.txt") == book_of(revised, "13")
  })
}

test "an abbreviation or a loose aside doesn't hide the document" with scenarios {
  between = each(" préc.", " mod.", " nouv.", " anc.", ", deux derniers alinéas", ", al 2")
  prose = "Voir l'article 12{between} du code civil."
  with_files([], () => {
    _ = run_book(book_of(prose), renumber_12, each("", " --plain"))
    expect read_file("out.txt")?.replace(" [à vérifier]", "") == book_of(prose, "13")
  })
}

test "a wording file adds keywords, divisions, asides and documents" with scenarios {
  rulebook = """
    Règle 1
    Voir les règles 2 à 4.
    Voir les règles 2 à 4, rubrique 2.
    Voir la règle 3 du tarif douanier.

    Règle 2
    Les gants.

    Règle 3
    Les cannes.

    Dispositions finales
    Voir la règle 3.

    Règle 4
    Les bas.

    Règle 5
    Les bottes.

    """
  words = """
    singular: règle
    plural: règles
    division: dispositions finales
    aside: rubrique
    document: tarif douanier
    """
  with_files([("words.txt", words)], () => {
    result = run_book(rulebook, "move 3 to 9\n", " --wording words.txt")
    expect result.exit_code == 1
    expect result.stdout == """
      2|2|rewritten|règles 2 à 4|règles 2, 4 et 9|
      3|3|flagged|règles 2 à 4|règles [à vérifier] 2 à 4|{vague}
      13|10|rewritten|règle 3|règle 9|
      9|18|moved|article 3|article 9|

      """
  })
}
