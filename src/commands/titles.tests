// Runs the command on titles, which stay where they are when the article above goes.
import server/scenarios { read_file }
import ../main { run_book, with_files }

// The articles from 2 on each end at one of the titles, which has a reference under it.
fn book_with_titles(titles: [Text]) -> Text {
  var text = ""
  for index, title in titles {
    text.add("Article {index + 2}\nLes gants.\n\n{title}\nVoir l'article 15.\n\n")
  }

  text + "Article 15\nLes bas.\n"
}

fn check_titles_stay(titles: [Text]) {
  moves_text = "remove 2..{titles.size + 1}\nrenumber 15 to 14\n"
  with_files([], () => {
    expect run_book(book_with_titles(titles), moves_text, each("", " --plain")).exit_code == 0
    expect read_file("out.txt")
      == titles.map(title => "{title}\nVoir l'article 14.\n\n").join("") + "Article 14\nLes bas.\n"
  })
}

test "a title stays, however many parts its numeral has" with scenarios {
  words = each("", " : Taux")
  numbered: List<Text> = [
    "Chapitre II bis A",
    "Chapitre I<sup>er</sup>",
    "Section I-A",
    "Chapitre 0I bis",
  ]
  check_titles_stay(numbered.map(name => name + words))
}

test "a title stays without its accent, and with another º or hyphen" with scenarios {
  check_titles_stay(["DEUXIEME PARTIE", "Annexe nº 2", "Sous\u{2011}section 2 : Taux"])
}

test "a paragraph's title stays, and so does an article with a Roman numeral" with scenarios {
  rulebook = """
    Article 1
    Les chapeaux.

    Article 2
    Paragraphe 1. Voir l'article 4.

    Paragraphe 2 : Exonérations
    Voir l'article 4.

    Article 3
    Article XIII du GATT : sans objet. Voir l'article 4.

    Article XIII
    Voir l'article 4.

    Article 4
    Les cannes.
    """
  with_files([], () => {
    result = run_book(rulebook, "remove 2..3\nrenumber 4 to 2\n")
    expect result.exit_code == 0
    expect result.stdout == """
      4||removed|article 2||
      8|5|rewritten|article 4|article 2|
      10||removed|article 3||
      14|8|rewritten|article 4|article 2|
      16|10|renumbered|article 4|article 2|

      """
  })
}

test "a Markdown title stays, unless it's below its article's heading" with scenarios {
  rulebook = """
    ### Article 1
    Les chapeaux.

    ### Article 2
    #### Champ
    Voir l'article 3.

    ## Dispositions finales
    Elles complètent l'article 3.

    ### Article 3
    Les cannes.
    """
  with_files([], () => {
    result = run_book(rulebook, "remove 2\nrenumber 3 to 2\n")
    expect result.exit_code == 0
    expect result.stdout == """
      4||removed|article 2||
      9|5|rewritten|article 3|article 2|
      11|7|renumbered|article 3|article 2|

      """
  })
}

test "an underlined title stays, and a spaced table header or a sentence doesn't" with scenarios {
  text = "Tranche  Taux\n-------------\nVoir l'article 15.\n\nLe taux est fixe.\n---\nFin.\n\n"
  title = "Dispositions finales\n====================\n"
  rulebook = "Article 5\nLes bottes.\n\n{text}{title}Voir l'article 15.\n\nArticle 15\n"
  with_files([], () => {
    expect run_book(rulebook, "remove 5\nrenumber 15 to 14\n", each("", " --plain")).exit_code == 0
    expect read_file("out.txt") == "{title}Voir l'article 14.\n\nArticle 14\n"
  })
}

test "an underlined heading keeps the titles that are below it" with scenarios {
  rulebook = """
    Article 2
    =========
    Les gants.

    Champ
    -----
    Voir l'article 15.

    Dispositions finales
    ====================
    Voir l'article 15.

    Article 15
    ==========
    Les bas.

    """
  with_files([], () => {
    expect run_book(rulebook, "remove 2\nrenumber 15 to 14\n").stdout == """
      1||removed|article 2||
      11|3|rewritten|article 15|article 14|
      13|5|renumbered|article 15|article 14|

      """
  })
}

test "a table's header with bars and single spaces counts as an underlined title" with scenarios {
  check_titles_stay(["Produit | Taux\n--------------"])
}
