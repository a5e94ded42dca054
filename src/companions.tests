import sim
import ./in_memory
import ./moves
import ./owners { Kind }
import ./places { with_both_names }
import ./plain_revision { Revision }
import ./samples
import ./wording { Wording }

const rulebook = "Article 8\nArticle 12\nArticle 13\nArticle 14\nArticle 15\n"

fn revised(kind: Kind, text: Str, moves_text: Str, piece_bytes: Size = 100_000) -> Revision {
  in_memory.revise_companion(
    rulebook,
    moves.parse(moves_text),
    with_both_names.of(kind),
    text,
    :masks,
    piece_bytes,
  )
}

test "only a text's references change, and each has a row" {
  text = "\u{feff}Article 15 : Taux\r\n\r\nLes articles 12\r\nà 15, et l'article 15 de la loi.\r\nArt. 13"
  revision = revised(:commentary, text, "remove 14\nrenumber 15 to 14\nmove 13 to 9", each(1, 1000))
  expect revision.text
    == "\u{feff}Article 14 : Taux\r\n\r\nLes articles [à vérifier] 12\r\nà 15, et l'article 15 de la loi.\r\nArt. 9"
  expect revision.changes.text.replace("\t", "|") == """
    old line|new line|change|before|after|note
    1|1|rewritten|Article 15|Article 14|
    3|3|flagged|articles 12 à 15|articles [à vérifier] 12 à 15|it isn't clear which document is meant
    5|5|rewritten|Art. 13|Art. 9|

    """
  expect (revision.own_references, revision.other_references) == (3, 1)
}

test "a list that's joined onto one line moves the lines below it" {
  revision =
    revised(:commentary, "Les articles 12 à\n15.\nVoir art. 14.\n", "remove 14", each(1, 1000))
  expect revision.changes.text.lines().map(row => row.first_bytes(4))
    == ["old ", "1\t1\t", "3\t2\t"]
}

test "an annex's heading never changes, whatever stands around it" {
  heading = each(
    "Article 15",
    "Art. 15. – Le taux",
    "## Article 15 : Champ",
    "Article 15 A",
    "Article 15-1 : Taux",
    "Article 15 *bis*",
    "Article 15 abrogé",
    "**Article 15**",
    "Article 15 Du code des taxes",
    "Article 15 (code des taxes)",
    "Article 15 A - Du code des taxes",
    "**Article 15 - Du code des taxes**",
    "**Article 15** Du code des taxes",
  )

  above = each("\u{feff}", "Article 20\nTarif du CDT,\n", "Voir l'article 15,\r\n")
  text = "{above}{heading}\n{each("Du code des taxes.", "CDT", "Article 2")}"
  revision = revised(:annex, text, "remove 15", each(1, 1000))
  expect (revision.text, revision.own_references) == (text, 0)
}

test "an annex's line may start with a reference, and its heading may be followed by one" {
  text = each(
    "Article 15 du code des taxes : sans objet.",
    "**Art. 15, alinéa 2, du CDT**",
    "Articles 12 à 15 du CDT",
    "Article 1 : Taux de l'article 15 du CDT",
    "Article 1\nLe CDT vaut.\nArticle 2\nVoir l'article 15 du même code.",
  )

  expect revised(:annex, text, "renumber 15 to 16").text == text.replace("15", "16")
}

test "an annex's line that starts with a plural is no heading" {
  text =
    each("Articles 12 et 15\ndu CDT", "CDT,\nArticles 12 et 15", "## Articles 12 et 15\ndu CDT")
  expect revised(:annex, text, "renumber 15 to 16").text == text.replace("15", "16")
}

test "one that may be either keeps its number, and stays flagged" {
  text = each("ARTICLE 15 DU CODE DES TAXES", "**Article 15** du CDT", "Art. 15, CDT")
  marked = revised(:annex, text, "renumber 15 to 16").text
  expect marked == text.replace("15", "[à vérifier] 15")
  again = revised(:annex, marked, "")
  expect (again.text, again.changes.flagged) == (marked, 1)
}

test "a name in one of an annex's articles casts no doubt on the next" {
  text = "Article 1\nSource : CDT\nArticle 2\nVoir art. 15"
  expect revised(:annex, text, "renumber 15 to 16").text == text
}

test "a margin may start anywhere in an annex's underlined title" {
  text = "{"Sans objet.\n\nTarif\n=====\n".repeat(200)}Voir l'article 15 du CDT.\n"
  expect revised(:annex, text, "renumber 15 to 16", each(7, 100)).text == text.replace("15", "16")
}

test "a text may be empty, or have no reference" {
  text = each("", "\n", "\u{feff}", "Sans objet")
  expect revised(each(Kind.all), text, "remove 14", each(1, 1000)).text == text
}

test "\"du même code\" recalls a name from any number of pieces back" {
  (name, gap, label) = each(
    ("CDT", "", "16"),
    ("code\ndes taxes", "", "16"),
    ("code civil", "", "15"),
    ("présent\ncode des taxes", "", "[à vérifier] 15"),
    ("CDT", "\n", "[à vérifier] 15"),
  )

  filler = "Sans objet.\n".repeat(500)
  above = "{filler}La loi et le {name} valent.\n{filler}{gap}{filler}Voir l'article"
  revision = revised(each(Kind.all), "{above} 15 du même code.", "renumber 15 to 16", each(7, 900))
  expect revision.text == "{above} {label} du même code."
}

test "a list that's longer than a margin isn't cut from its document" {
  list = "12,\n13 et\n14 à\n15, ".repeat(400)
  text = "Sans objet.\nVoir les articles {list}8,\nal.\n2, du\ncode civil.\nFin.\n"
  revision = revised(:commentary, text, "remove 14", each(50, 3000))
  expect (revision.text, revision.other_references) == (text, 1)
}

test "a list of ours isn't cut from the keyword that it shares" {
  list = "12,\n13 et\n14 à\n15, ".repeat(each(200, 500))
  rest = "3 du\ncode civil et {list}8 du CDT.\n{"Sans objet.\n".repeat(each(0, 1000))}"
  expect revised(each(Kind.all), "Les articles {rest}", "remove 14", 10).text
    == "Les articles [à vérifier] {rest}"
}

test "a text with no blank line is still cut into pieces" {
  line =
    each("Voir l'article 12.", "CDT, art. 12", "Article 12 : Taux", "- l'article 12 ;", "| 12 |")
  source = Source.memory(copy "{line}\n".repeat(100).bytes)
  reader = with_both_names.commentary
  stages = Pipeline { source, wording: reader.wording, method: :masks, piece_bytes: 100 }
  pieces = Companion { source, reader, method: :masks }.cut(stages)
  expect pieces.all(piece => piece.end.at - piece.start.at < 120)
}

fn check_pieces(text: Str, wording: Wording, kind: Kind) {
  (book, all_moves) = ("Article 1 :\nArticle 2 :\nArticle 3 :\n", moves.parse(samples.any_moves(3)))
  reader = Reader(kind, wording)
  whole = in_memory.revise_companion(book, all_moves, reader, text, :plain)
  piece_bytes = sim.one_of([150, 1000])
  expect in_memory.revise_companion(book, all_moves, reader, text, :masks, piece_bytes) == whole
}

test "the fast scan in pieces gives the same as a plain one of the whole" (kind: Kind, size: u8) {
  text = samples.any_rulebook(1 + size % 64, prose_words: Sim.below(10))
  trace(text)
  check_pieces(text, samples.any_wording(), kind)
}

test "the fast scan in pieces gives the same under a wording of the user's own too" (
  kind: Kind,
  size: u8,
) {
  text = samples.any_rulebook(1 + size % 8, prose_words: Sim.below(6))
  trace(text)
  check_pieces(text, samples.any_wording_for(text), kind)
}
