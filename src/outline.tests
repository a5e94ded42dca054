import sim
import ./plain_outline
import ./samples { french }
import ./sentences
import ./wording { Wording }

// Joins pieces that end where the text does, and after each line for which `is_cut` says so.
fn read_in_pieces(text: Str, words: Wording, is_cut: fn() -> Bool) -> List<plain_outline.Article> {
  var joiner = Joiner(), from = 0
  for end in 1..=text.size {
    if end == text.size or (text[end - 1] == '\n' and is_cut()) {
      offset = max(from - sentences.citation_bytes, 0)
      lexer = Lexer(text.bytes[offset..], words, :masks)
      joiner.add(read_piece(lexer, from - offset, end - offset, offset))
      from = end
    }
  }

  (joined, all_labels) = joiner.finish()
  List.filled_by(joined.count(), at => {
    Article { start, heading_start, heading_end, end } = joined.article(at)
    expect end.line == 1 + text[..end.at].count("\n")
    heading = Written { label: all_labels.at(at), start: heading_start, end: heading_end }
    plain_outline.Article { line: start.line, start: start.at, heading, end: end.at }
  })
}

fn articles_in(text: Str) -> List<plain_outline.Article> {
  read_in_pieces(text, french, () => false)
}

fn shown(text: Str) -> List<Text> {
  articles_in(text).map(one => "{one.line} {one.heading.label}: {text[one.start..one.end]}")
}

test "an article runs to the next heading or division" {
  expect shown("Code\nArticle 1er\nA\n\nChapitre II\nB\nSection 1\nArticle 8 bis\nC")
    == ["2 1er: Article 1er\nA\n\n", "8 8 bis: Article 8 bis\nC"]
}

test "the forms of a heading" {
  heading = each(
    "Article 12",
    "Article\u{a0}12\r\n",
    "\u{feff}ARTICLE 12",
    "  ## Article 12",
    "Art. 12. – Le",
    "Article 12 : Taux",
    "Article 12 - Du règlement des taxes",
    "Article 12 (abrogé)",
    "Article 12 (Pharmacies)",
    "Article 12 (V)",
    "Article 12 Échéances",
    "Article 12 DÉLAIS",
    "Article 12 Point b) du règlement",
    "Article 12 De la loi applicable",
    "Article 12\nBis",
    "Art. 12.I - Du règlement des taxes",
    "Art. 12.I. Objet de la loi",
    "Art. 12.a) Objet de la loi",
    "Article 12\ndu code civil",
  )

  expect articles_in(heading).map(one => "{one.heading.label}") == ["12"]
}

expect shown("Article 1 er : Champ") == ["1 1er: Article 1 er : Champ"]

test "the forms of a division's title" {
  title = each(
    "Chapitre Ier",
    "TITRE II bis : Taux",
    "# Section 3 Délais",
    "Livre premier",
    "ANNEXE\r",
    "Première partie",
    "Chapitre 1er - Champ",
    "Article unique",
    "Section 2 A",
    "**Paragraphe 2** : Taux",
    "Article Iᵉʳ",
    "Chapitre LIV.",
    "Article L. – Taux",
    "Chapitre&nbsp;II&nbsp;: Taux",
  )

  expect shown("Article 1\n{title}\n") == ["1 1er: Article 1\n"]
}

test "lines that only look like headings or titles" {
  line = each(
    "article 12.",
    "Article 12 du code civil",
    "Article 12-1 du code civil",
    "Article 12-1, sous a), de la directive",
    "Article 12, sous a), de la directive",
    "Article 12 susmentionné du code civil",
    "Article 12 du Pacte",
    "Art. 12, CGI",
    "Art. 12 al. 2 C. civ.",
    "Articles 12 et 13 du code civil",
    "Articles 12, 13 et 14 du présent code",
    "Articles [12 supprimé] et 13",
    "Article&nbsp;12&nbsp;du&nbsp;code civil",
    "Article 12, alinéa 2",
    "Article 1 a pour objet",
    "Article 1er 1er alinéa s'applique",
    "Article **1er** s'applique",
    "Article [12 supprimé][1] s'applique",
    "Art. [12 à 15 supprimés](2°)",
    "Article 1 A du Pacte",
    "Article 1er 2 s'applique",
    "Article de luxe",
    "Titre exécutoire : acte",
    "section 2",
    "Section 3 du formulaire",
    "Section : B",
    "Partie : toute personne",
    "Annexe jointe à la demande",
    "Deuxième partie du formulaire",
    "* Annexe II",
    "#Champ",
    "## ##",
    "* # Champ",
    "paragraphe 2 : taux",
    "Paragraphe : taux",
    "Article L. 12",
    "ARTICLE CIVIL",
    "Article A",
  )

  expect shown("Article 1\n{line}\n") == ["1 1er: Article 1\n{line}\n"]
}

test "a rulebook whose articles can't be told is refused" {
  expect articles_in(each("", "Voir l'article 3.")) fails :no_articles
  expect articles_in("Article 8\n\nArticle {each("8", "7 bis")}") fails :out_of_order(3, 1)
  expect articles_in(
    "Article 8\nArticle {each("8 A", "8-1", "8.1", "8-A", "8 quadragies", "8 A) Des revenus", "8-1 Objet de la loi")}"
  ) fails :odd_heading(2)
  expect articles_in(
    "Article 8\nArticle 8 a{each("", " - Des revenus", " Taux")}"
  ) fails :odd_heading(2)
}

test "a line is taken for an unclear heading only where its number is missing" {
  lines = "Article 9 abrogé\n**Article 8 bis**\nArticle 8 s'applique"
  expect articles_in("Article 8\n{lines}{each("", "\nArticle 9")}") fails :unclear_heading(
    3,
    Label { number: 8, rank: 1 },
  )
  expect articles_in("{lines}\nArticle 9") fails :unclear_heading(3, Label { number: 8, rank: 0 })
  expect articles_in("Article 8\n{lines}\nArticle 8 bis").size == 2
}

test "a list, or a number after a rare space, is refused only where it's missing" {
  line = each(
    "Articles 9 et 10",
    "**Articles 9 à 11** Du code",
    "Articles 9 A et 9 B",
    "Art. 9 et 10 - Du code",
    "Art.\u{2003}9",
  )
  expect articles_in("Article 8\n{line}\nArticle 12") fails BadRulebook(_)
  expect articles_in("Article 8\n{line}\nArticle 9\nArticle 12\n{line}").size == 3
}

test "a point or \"al 2\" before an unknown document is refused only where it's missing" {
  line = each("Art. 9.I des revenus", "Article 9.I du Pacte", "Article 9 al 2 du Pacte")
  expect articles_in("Article 8\n{line}\nArticle 12") fails :unclear_heading(2, _)
  expect articles_in("Article 8\n{line}\nArticle 9").size == 2
}

test "an odd number before a document's name is refused only where that article would stand" {
  line = each("ARTICLE 8 A DU CODE CIVIL", "Art. 8-1 CGI", "Article 8ᵇⁱˢ des revenus")
  expect articles_in("Article {each("7", "8", "8 bis")}\n{line}\nArticle 9") fails :odd_heading(2)
  expect articles_in("Article 7\n{line}\nArticle 8\nArticle 9\n{line}").size == 3
}

test "a number before a quantity is refused only where it's missing" {
  expect articles_in("Article 8\nArticle 9 100 jours") fails :unclear_heading(2, _)
  expect articles_in("Article 8\nArticle 9 100 jours\nArticle 9").size == 2
  expect articles_in("Article 1\nArticle 1 649 E") fails :odd_heading(2)
}

test "a Markdown title that may be a missing article's heading is still refused" {
  expect articles_in("Article 8\n## Article 9 abrogé") fails :unclear_heading(2, _)
}

test "a paragraph is an article under a wording that makes it a keyword" {
  words = samples.with_lines(french, "singular: paragraphe")
  expect read_in_pieces("Paragraphe 1 : A\nParagraphe 2 : B", words, () => false).size == 2
}

test "an outline that's read in pieces is the same as the plain one" (size: u8) {
  words = samples.any_wording()
  text = samples.any_rulebook(size % 12, prose_words: 6)
  trace(text)
  plain = plain_outline.read_articles(Lexer(text, words, :plain)) catch e {
    _ = read_in_pieces(text, words, () => Sim.below(3) == 0) catch also {
      expect also == e
      return
    }

    panic("it should be refused: {e}")
  }

  expect read_in_pieces(text, words, () => Sim.below(3) == 0) == plain
}
