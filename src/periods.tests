// Draws references whose points come straight after periods, in each kind of text. They have to be
// revised just as they are with commas there.
import sim
import ./in_memory
import ./moves
import ./owners { Kind, Reader }
import ./plain_revision { Revision }
import ./samples { any_of }
import ./search { Method }

const words = samples.with_lines(samples.french, "own: CDT")
const readers = [Reader(:annex, words), Reader(:commentary, words)]
const rulebook = "Article 10\nArticle 11\nArticle 12\nArticle 12 bis\nArticle 15\n"

// With no kind, the prose is the rulebook's own.
pub fn revised(prose: Str, kind: Kind?, moves_text: Str, method: Method) -> Revision {
  all_moves = moves.parse(moves_text)
  text_kind = kind else return in_memory.revise(prose + rulebook, all_moves, words, method)
  in_memory.revise_companion(rulebook, all_moves, readers[Int(text_kind)], prose, method)
}

// Has "·" where a period or a comma goes.
fn any_reference() -> Text {
  var text =
    any_of(["l'article 12", "l'art. 12 bis", "les articles 10 à 15", "les articles 10 et 12"])
  for _ in 0..=Sim.below(2) {
    text.add(
      "·" + any_of([
        "I", "II", "XIV", "A", "b", "a)", "e)", "ii)", "(b)", "§ 2", "al. 2", "iii", "Ier",
      ])
    )
  }

  text + any_of(["", "", ", alinéa 2,"]) + any_of([
    " du CGI", " de la directive", " du CDT", " du présent code", " du Pacte", " s'applique", "",
  ])
}

test "a point after a period is read as after a comma" (kind: Kind?, method: Method) {
  prose = "Voir {any_reference()} ;\n"
  moves_text = any_of(["move 12 to 30\nmove 12 bis to 31", "remove 12..15", "insert 10 bis"])
  trace((prose, moves_text))
  (usual, dotted) = (
    revised(prose.replace("·", ","), kind, moves_text, method),
    revised(prose.replace("·", "."), kind, moves_text, method),
  )

  expect dotted.text.replace(".", ",") == usual.text.replace(".", ",")
  expect (dotted.changes, dotted.other_references) == (usual.changes, usual.other_references)
}

test "a line that starts with such a citation is no heading" (kind: Kind?, method: Method) {
  line = "Article 12.{any_of(["I", "a)", "II.A", "I, alinéa 2,"])} du CGI : sans objet.\n"
  text = revised(line, kind, "move 12 to 30", method).text
  expect text.replace(" [à vérifier]", "").starts_with(line)
}

test "a period before anything else still ends the reference" (method: Method) {
  next = any_of([" I du CGI", "\nI du CGI", "Il relève du CGI", "L'annexe du CGI", "Du CGI"])
  expect revised("Voir l'article 12.{next}\n", none, "move 12 to 30", method).text
    .starts_with("Voir l'article 30.{next}\n")
}
