// Draws references whose points come straight after periods, in each kind of text. They have to be
// revised just as they are with commas there.
import sim
import ./places { Place, with_short_name }
import ./samples { any_of }
import ./search { Method }

// Has "·" where a period or a comma goes.
fn any_reference() -> Text {
  var text =
    any_of(["l'article 12", "l'art. 12 bis", "les articles 10 à 15", "les articles 10 et 12"])
  for _ in 0..=Sim.below(2) {
    text.add(
      "·" + any_of([
        "I", "II", "XIV", "A", "b", "a)", "e)", "ii)", "(b)", "§ 2", "al. 2", "iii", "Ier",
      ])
    )
  }

  text + any_of(["", "", ", alinéa 2,"]) + any_of([
    " du CGI", " de la directive", " du CDT", " du présent code", " du Pacte", " s'applique", "",
  ])
}

test "a point after a period is read as after a comma" (place: Place, method: Method) {
  prose = "Voir {any_reference()} ;\n"
  moves_text = any_of(["move 12 to 30\nmove 12 bis to 31", "remove 12..15", "insert 10 bis"])
  trace((prose, moves_text))
  (usual, dotted) = (
    with_short_name.revise(place, prose.replace("·", ","), moves_text, method),
    with_short_name.revise(place, prose.replace("·", "."), moves_text, method),
  )

  expect dotted.text.replace(".", ",") == usual.text.replace(".", ",")
  expect (dotted.changes, dotted.other_references) == (usual.changes, usual.other_references)
}

test "a line that starts with such a citation is no heading" (place: Place, method: Method) {
  line = "Article 12.{any_of(["I", "a)", "II.A", "I, alinéa 2,"])} du CGI : sans objet.\n"
  text = with_short_name.revise(place, line, "move 12 to 30", method).text
  expect text.replace(" [à vérifier]", "").starts_with(line)
}

test "a period before anything else still ends the reference" (method: Method) {
  next = any_of([" I du CGI", "\nI du CGI", "Il relève du CGI", "L'annexe du CGI", "Du CGI"])
  revised = with_short_name.revise(:rulebook, "Voir l'article 12.{next}\n", "move 12 to 30", method)
  expect revised.text.starts_with("Voir l'article 30.{next}\n")
}
