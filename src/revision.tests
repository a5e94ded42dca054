import sim
import ./in_memory
import ./moves { BadMove }
import ./outline { BadRulebook }
import ./plain_revision
import ./samples { french }

fn revised(rulebook: Str, moves_text: Str) -> plain_revision.Revision {
  in_memory.revise(rulebook, moves.parse(moves_text), french, :masks)
}

const chapters = """
  Voir l'article 3.

  Chapitre Ier

  Article 1er
  Les articles 2 à
  4 et non l'article 2 du code civil.

  Article 2 : Taux
  Voir l'article 9.

  Chapitre II (article 4)

  Article 3
  Voir l'article 1er.

  Article 4
  Fin.
  """

test "articles are rearranged around the titles, and each change has a row" {
  revision = revised(chapters, "move 4 to 1 bis\nremove 2\nrenumber 3 to 4\ninsert 5")
  expect revision.text == """
    Voir l'article 4.

    Chapitre Ier

    Article 1er
    Les articles 1er bis, 4 et [2 supprimé] et non l'article 2 du code civil.

    Article 1er bis
    Fin.

    Chapitre II (article 1er bis)

    Article 4
    Voir l'article 1er.

    Article 5

    """
  expect revision.changes.text.replace("\t", "|") == """
    old line|new line|change|before|after|note
    1|1|rewritten|article 3|article 4|
    6|6|flagged|articles 2 à 4|articles 1er bis, 4 et [2 supprimé]|it names a removed article
    17|8|moved|article 4|article 1er bis|
    9||removed|article 2||
    12|11|rewritten|article 4|article 1er bis|
    14|13|renumbered|article 3|article 4|
    |16|inserted||article 5|

    """
  expect (revision.own_references, revision.other_references) == (4, 1)
}

test "with no moves, only what can't be resolved is touched" {
  expect revised(chapters, "").text == chapters.replace("l'article 9", "l'article [à vérifier] 9")
}

test "what's added matches the rulebook's headings and line breaks" {
  rulebook = "\u{feff}## Art.\u{a0}2\r\nA\r\n## Art.\u{a0}3\r\nB"
  expect revised(rulebook, "move 3 to 1\ninsert 2 bis").text
    == "\u{feff}## Art.\u{a0}1er\r\nB\r\n## Art.\u{a0}2\r\nA\r\n## Art.\u{a0}2\u{a0}bis\r\n"
}

test "every article may go" {
  expect revised("Article 1\nA\nArticle 2\nB\n", "remove 1..2").text == ""
  expect revised("Article 1\nA\nArticle 2\nB\n", "move 1 to 2\nmove 2 to 1").text
    == "Article 1er\nB\nArticle 2\nA\n"
}

test "an article whose title starts like a citation doesn't go with the one above" {
  kept = "Article 13 De la loi applicable\nB\n"
  expect revised("Article 12\nA\n{kept}", "remove 12").text == kept
}

test "a line that may be a missing article's heading makes the rulebook be refused" {
  heading = each(
    "Article 13 abrogé",
    "\u{c}Article 13",
    "**Article 13**",
    "Article 13, Règlement des litiges",
  )
  expect revised("Article 12\nA\n{heading}\nB\nArticle 14\n", "remove 12") fails BadRulebook(_)
}

test "a title and its text don't go with the article above" {
  kept = each("Annexe : Tarif", "Deuxième partie : Recouvrement", "Section 1re") + "\nB\n"
  expect revised("Article 12\nA\n{kept}", "remove 12").text == kept
}

test "another document's article keeps its number behind words that aren't listed" {
  citation = each(
    "l'article 12 (Taux réduit) du code civil",
    "l'article 12 susmentionné du code civil",
    "l'article 12, par. 2, du règlement",
    "**l'article 12** du code civil",
    "l'article 12 d'un décret",
    "(art. 12, CGI)",
    "l'article 12 et l'article L. 13 du code civil",
  )

  text = revised("Article 1\nVoir {citation}.\nArticle 12\n", "renumber 12 to 20").text
  expect text.replace(" [à vérifier]", "") == "Article 1\nVoir {citation}.\nArticle 20\n"
}

test "a list isn't revised by halves" {
  list = each("1 et 12 (taux) et 13", "1 à 12 et, le cas échéant, 13", "1 et 12, et notamment 13")
  text = revised("Article 1\nVoir les articles {list}.\nArticle 12\nArticle 13\n", "remove 13").text
  expect text == "Article 1\nVoir les articles [à vérifier] {list}.\nArticle 12\n"
}

test "the next item of an enumeration doesn't make our reference another document's" {
  items = each("- de l'article 12\n- du code civil", "1° de l'article 12\n2° du code civil")
  expect revised("Article 1\n{items}\nArticle 12\n", "remove 12").changes.flagged == 1
}

test "the number of the next paragraph isn't revised" {
  above = each("1. les biens des articles 1 à 2,", "1. Objet du présent article")
  text = revised("Article 1\n{above}\n2. Le taux\nArticle 2\n", "renumber 2 to 7").text
  expect text.contains("\n2. Le taux")
}

test "a range that's spelled out doesn't silently take in a new article" {
  range = each("de l'art. 1 à l'art. 2", "de l'article 1 inclus à l'article 2", "art. 1 et ss.")
  expect revised("Article 1\nVoir {range}\nArticle 2\n", "insert 1 bis").changes.flagged > 0
}

test "a reference is found after a figure space, or any spelling of n°" {
  rulebook =
    "Article 1\nVoir l'article{each("\u{2007}", " nº ", " no ", " numéro ")}2.\nArticle 2\n"
  expect revised(rulebook, "renumber 2 to 3").text == rulebook.replace("2", "3")
}

test "a citation doesn't come to stand where the heading of its number is missing" {
  rulebook = "Article 1\nARTICLE 12 DU CODE CIVIL\nArticle 12\n"
  text = revised(rulebook, "renumber 12 to 13").text
  expect text == "Article 1\nARTICLE [à vérifier] 12 DU CODE CIVIL\nArticle 13\n"
  expect revised(text, "").text == text
  expect revised(rulebook, "move 12 to 2\nmove 1 to 20").text.contains("ARTICLE 12 DU")
}

test "a citation that a rare space hides doesn't come to stand for a missing heading" {
  rulebook = "Article 1\nArticle&nbsp;12 vise l'article 1.\nArticle 12\n"
  revision = revised(rulebook, "renumber 12 to 13")
  expect revision.text == "Article 1\nArticle [à vérifier]&nbsp;12 vise l'article 1.\nArticle 13\n"
  expect revision.changes.text.contains("flagged\tArticle&nbsp;12\t")
  expect revised(revision.text, "").text == revision.text
}

test "a hidden citation's row doesn't end inside a character" {
  (number, shown) = each(("&nbsp;« 12 »", "&nbsp;« 12"), (" «\u{2003}12\u{2003}»", ""))
  expect revised("Article 1\nArticle{number} vaut.\nArticle 12\n", "renumber 12 to 13").changes.text
    .contains("flagged\tArticle{shown}\tArticle [à vérifier]{shown}\t")
}

test "an inserted article doesn't take in the Markdown title below it" {
  rulebook = "## Article 1\n#### Article 2\n### Taux\nA\n#### Article 3\n"
  expect revised(revised(rulebook, "insert 2 bis").text, "remove 2 bis").text == rulebook
}

test "a name in one article casts no doubt on the next, or on its heading" {
  rulebook = "Article 1\nSource : CGI\nArt. 2\nVoir art. 2"
  expect revised(rulebook, "renumber 2 to 3").text == rulebook.replace("2", "3")
}

const scraps: List<Text> = [
  "article ",
  "les articles\u{a0}",
  "art.",
  "l'",
  "1",
  "2",
  "3",
  "1er",
  " bis",
  "\u{202f}",
  " ",
  "\n",
  "\r\n",
  ", ",
  " à ",
  " et ",
  " ou ",
  " du ",
  " du même ",
  "code",
  " alinéa ",
  " sous ",
  "b)",
  "(",
  "[",
  " supprimé]",
  "–",
  ".",
  "é",
  "Chapitre ",
  "[à vérifier] ",
]

test "any wording is safe to revise, and both scans agree on it" (choices: List<u8>, noise: Text) {
  prose = choices.map(choice => scraps[Int(choice) % scraps.size]).join("")
  rulebook = "Article 1\narticles {prose}\nArticle 2\n{prose}{noise}\nArticle 3\nart. 2{prose}"
  all_moves = moves.parse("move 1 to 4\nremove 2\ninsert 1 bis")
  fast = in_memory.revise(rulebook, all_moves, french, :masks) catch BadRulebook(_) { return }
  plain = in_memory.revise(rulebook, all_moves, french, :plain)
  expect (fast.text, fast.changes.text) == (plain.text, plain.changes.text)

  // With no moves, all that may change is that markers are added, and only once.
  checked = revised(rulebook, "").text
  expect checked.replace(" [à vérifier]", "") == rulebook.replace(" [à vérifier]", "")
  expect revised(checked, "").text == checked
}

fn check_against_plain(rulebook: Str, moves_text: Str, words: Wording, piece_bytes: Size) {
  all_moves = moves.parse(moves_text)
  wants_ranges = each(false, true)
  plain = plain_revision.revise(rulebook, all_moves, words, wants_ranges) catch _ {
    expect in_memory.revise(rulebook, all_moves, words, :masks, piece_bytes, wants_ranges) fails _
    return
  }

  fast = in_memory.revise(rulebook, all_moves, words, :masks, piece_bytes, wants_ranges)
  expect fast.text == plain.text
  expect fast.changes.text == plain.changes.text
  expect (fast.changes.rewritten, fast.changes.flagged, fast.own_references, fast.other_references)
    == (
      plain.changes.rewritten,
      plain.changes.flagged,
      plain.own_references,
      plain.other_references,
    )
}

test "a generated revision is the same as the plain one" (size: u8) {
  count = 1 + size % 16
  rulebook = samples.any_rulebook(count, prose_words: Sim.below(10))
  moves_text = samples.any_moves(count)
  trace((rulebook, moves_text))
  check_against_plain(rulebook, moves_text, samples.any_wording(), sim.one_of([1, 40, 300, 10_000]))
}

test "a revision is the same as the plain one under a wording of the user's own" (size: u8) {
  count = 1 + size % 6
  rulebook = samples.any_rulebook(count, prose_words: Sim.below(6))
  moves_text = samples.any_moves(count)
  trace((rulebook, moves_text))
  check_against_plain(
    rulebook,
    moves_text,
    samples.any_wording_for(rulebook),
    sim.one_of([40, 10_000]),
  )
}

const example_rulebook: [u8] = embed "../example/rulebook.txt"
const example_moves: [u8] = embed "../example/moves.txt"

test "the example's revision is the same as the plain one" {
  check_against_plain(
    example_rulebook.utf8_lossy(),
    example_moves.utf8_lossy(),
    french,
    each(1, 100, 1000),
  )
}

test "a piece sees as far as the grammar looks" {
  rulebook = each(
    "Article 1\nVoir son{"\n".repeat(300)}Chapitre 2\nArticle 2\n",
    "Article 1\nLe taux (\nArticle 2-1, point b) du règlement\nArticle 2\n",
    "Article 1\n{"é".repeat(5000)} (art. 2)\nArticle 2\n",
    "Article 1\nLe taux (\nArticle 2\nVoir l'article 1, point b) du règlement.\n",
  )

  check_against_plain(
    rulebook,
    each("", "move 1 to 3", "move 2 to 0", "remove 1"),
    samples.odd,
    each(7, 1000),
  )
}

test "a cell's spaces are only made plain if it has a line break itself" {
  table_text =
    revised("Article 1\nVoir art.  2\nbis.\nArticle 2 bis\n", "renumber 2 bis to 3").changes.text
  expect table_text.lines()[1] == "2\t2\trewritten\tart. 2 bis\tart.  3\t"
}

test "a line may end just before, at or after the end of what's read for its piece" {
  rulebook =
    "Article 1\n{"x".repeat(each(5084..5088))}\nArticle 2\nVoir l'article 1.{each("", "\n")}"
  check_against_plain(rulebook, "move 1 to 3", french, 1000)
}
