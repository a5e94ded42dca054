// Draws sentences in which one keyword cites several documents, in each kind of text, and follows
// them through several revisions. Whose each list is comes from how it was drawn.
import sim
import ./places { Place, with_both_names }
import ./plain_revision { Revision }
import ./samples { any_of }
import ./search { Method }

// Each of these changes the number of every article that's cited.
const all_moves: List<Text> = [
  "renumber 13..15 to 23",
  "remove 13\nrenumber 14..15 to 13",
  "move 13 to 15\nrenumber 14..15 to 13",
]

// The result's text is just the revised prose.
fn revise(place: Place, prose: Str, moves_text: Str) -> Revision {
  (above, below) = ("Article 1\n", "\nArticle 2\nArticle 13\nArticle 14\nArticle 15\n")
  (method, piece_bytes) = (sim.one_of(Method.all.list()), sim.one_of([20, 10_000]))
  revised = with_both_names.revise(place, prose, moves_text, method, below, above, piece_bytes)
  if place is not :rulebook { return revised }
  Revision { ..revised, text: revised.text.trim_prefix(above).cut_text("\nArticle 2\n").0 }
}

fn with_any_spaces(text: Str) -> Text {
  var spaced = ""
  for word in text.words() {
    spaced.add(word + any_of([" ", " ", " ", " ", "\u{a0}", "\u{202f}", "\n", "\r\n"]))
  }

  spaced
}

fn any_list() -> Text { any_of(["13", "15", "13 à 15", "13 et 14", "13, 14 ou 15"]) }

// A line break after an unlisted period would end the sentence.
fn any_lettered_list() -> Text {
  letters = any_of(["L. ", "L.", "L", "L ", "R*.\u{a0}", "R.* ", "*R. ", "L.O.\u{a0}", "A.\u{a0}"])
  rest = any_of(["", "", " et {letters}170", " à {letters}174 B", " et 170"])
  letters + any_of(["169", "196-1", "80 A", "16 bis"]) + rest
}

// A bracket that starts a line is in doubt anyway, as the next item of an enumeration.
fn any_aside() -> Text {
  any_of(["", "", "", ", alinéa 2,", ", sous a) et b),", "\u{a0}(2°)", " modifié", " et suivants"])
}

fn ours() -> Text {
  name = any_of(["présent code", "code des taxes", "CDT", "Code des taxes"])
  written = if Sim.below(4) == 0 { samples.name_in_marks(name) } else { name }
  "{any_list()}{any_aside()} {any_of(["du", "du", "dudit"])} {written}"
}

fn theirs(place: Place, list: Str) -> Text {
  name = any_of([
    "du code civil",
    "du LPF",
    "du C. civ.",
    "de la loi n° 1-42 du 15 mai 2001",
    "du décret sur les objets d'art",
    "de l'annexe II au CDT",
    if place is :rulebook { "du règlement (UE)" } else { "de la présente annexe" },
    if place is :annex { "du Pacte" } else { "du CGI" },
  ])

  "{list}{any_aside()} {name}"
}

fn any_foreign_list() -> Text {
  if Sim.below(3) == 0 { any_lettered_list() } else { any_list() }
}

// Up to 200 bytes that start with another document's list, and whether any of them are ours.
fn any_citation(place: Place, first: Str) -> (Text, Bool) {
  var later = List.filled_by(1 + Sim.below(2), _ => theirs(place, any_foreign_list()))
  has_ours = Sim.below(3) > 0
  if has_ours { later[Sim.below(later.size)] = ours() }
  joint = any_of([", ", " et ", " ou ", ", et ", " et/ou ", " et, à défaut, "])
  text = with_any_spaces(theirs(place, first) + joint + later.join(joint))
  if text.size <= 200 { (text, has_ours) } else { any_citation(place, first) }
}

test "a keyword is flagged just if it goes on to our article, and no number changes" (
  place: Place,
) {
  var prose = "", expected = "", flags = 0
  for _ in 0..=Sim.below(3) {
    keyword = any_of(["Voir les articles", "Vu l'article", "Les art."])
    first = if keyword.ends_with("article") { any_of(["15", "L. 15"]) } else { any_foreign_list() }
    (citation, has_ours) = any_citation(place, first)
    rest = citation + any_of([". ", "valent.\n", "\n\n", "? Les titres 1 et 2 du CDT valent. "])
    prose.add("{keyword} {rest}")
    expected.add("{keyword} {if has_ours { "[à vérifier] " } else { "" }}{rest}")
    flags += Int(has_ours)
  }

  trace(prose)
  for _ in 0..=Sim.below(3) {
    revised = revise(place, prose, any_of(all_moves + [""]))
    expect (revised.text, revised.changes.flagged) == (expected, flags)
    prose = revised.text
  }
}
