import ./samples { french }
import ./search { Method }
import ./wording { Wording }

fn is_aside(sequel: Str, method: Method, words: Wording) -> Bool {
  list = "articles 20, 21 et 22"
  follow(Lexer("{list}{sequel}\n\n{"Texte. ".repeat(9)}", words, method), list.size)
}

test "an aside or a point is seen behind punctuation" {
  aside = each(
    "alinéa 2",
    "al. 2",
    "§ 3",
    "deuxième alinéa",
    "ci-dessus",
    "premier alinéa",
    "onzième alinéa",
    "1er alinéa",
    "2e phrase",
    "2ᵉ alinéa",
    "2°",
    "sous a)",
    "sous a",
    "lettre b)",
    "b)",
    "b",
    "II",
  )
  form = each(
    " X",
    ", X",
    ",\nX",
    " (X)",
    " [X]",
    " – X",
    ", *X*",
    " (*X*)",
    "**, X",
    "](#a), X",
    " », X",
    "¹, X",
    " (Taux réduit), X",
  )

  expect is_aside(form.replace("X", aside), each(Method.all), french)
}

test "none is seen behind other words, or in the next sentence" {
  sequel = each(
    "",
    ". Alinéa 2",
    " ; b) le taux",
    "\n\nAlinéa 2",
    " du présent code",
    " sont modifiés",
    " et le dernier alinéa",
    ", sous réserve",
    ", y compris",
    ", a dit le juge",
    ", 30 jours après",
    ", 1er janvier",
    " (Taux réduit)",
    ", TVA comprise",
    "[1]",
    ", 5%",
  )

  expect not is_aside(sequel, each(Method.all), french)
}

test "an aside from the wording file counts" {
  expect not is_aside(", rubrique 2", :masks, french)
  expect is_aside(", rubrique 2", :masks, samples.with_lines(french, "aside: rubrique"))
}
