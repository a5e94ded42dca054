import ./samples { french }
import ./search { Method }
import ./wording { Wording }

fn is_aside(sequel: Str, method: Method, words: Wording) -> Bool {
  list = "articles 20, 21 et 22"
  follow(Lexer("{list}{sequel}\n\n{"Texte. ".repeat(9)}", words, method), list.size)
}

test "an aside or a point is seen behind punctuation" {
  aside = each(
    "alinéa 2",
    "al. 2",
    "§ 3",
    "deuxième alinéa",
    "ci-dessus",
    "premier alinéa",
    "onzième alinéa",
    "1er alinéa",
    "2e phrase",
    "2ᵉ alinéa",
    "2°",
    "sous a)",
    "sous a",
    "lettre b)",
    "b)",
    "b",
    "II",
  )
  form = each(
    " X",
    ", X",
    ",\nX",
    " (X)",
    " [X]",
    " – X",
    ", *X*",
    " (*X*)",
    "**, X",
    "](#a), X",
    " », X",
    "¹, X",
    " (Taux réduit), X",
  )

  expect is_aside(form.replace("X", aside), each(Method.all), french)
}

test "no aside is seen behind other words, or in the next sentence" {
  sequel = each(
    "",
    ". Alinéa 2",
    " ; b) le taux",
    "\n\nAlinéa 2",
    " du présent code",
    " sont modifiés",
    " et le dernier alinéa",
    ", sous réserve",
    ", y compris",
    ", a dit le juge",
    ", 30 jours après",
    ", 1er janvier",
    " (Taux réduit)",
    ", TVA comprise",
    "[1]",
    ", 5%",
  )

  expect not is_aside(sequel, each(Method.all), french)
}

fn is_part(sequel: Str) -> Bool {
  list = "articles 20 à 22"
  name_part(Lexer("{list}{sequel}\n\n{"Texte. ".repeat(9)}", french, each(Method.all)), list.size)
}

test "a part of an article is seen behind a qualifier, a name or one word" {
  expect is_part(
    each(
      " inclus, alinéa 2",
      " du présent code (2°)",
      " de la présente section, sous a)",
      ", en son alinéa 2",
      " en son 2°",
      " dans sa dernière phrase",
      " susmentionnés, avant-dernière phrase",
      ", sous-paragraphe 2",
      " (précités, dernier alinéa)",
      " [alinéa 2]",
    )
  )
}

test "words about whole articles, or about something else, name none" {
  expect not is_part(
    each(
      " inclus",
      " (modifiés)",
      ", ci-après",
      " sont modifiés",
      " du présent paragraphe",
      " du présent titre II",
      " visent a) les gants",
      " fixent le second taux",
      " sont applicables, alinéa par alinéa",
      " et le dernier alinéa",
      ", 30 jours après",
      " (Taux réduit)",
    )
  )
}

test "an aside from the wording file counts" {
  expect not is_aside(", rubrique 2", :masks, french)
  expect is_aside(", rubrique 2", :masks, samples.with_lines(french, "aside: rubrique"))
}

test "a qualifier is an aside that names no part, even if a wording file lists it again" {
  qualifier = each(qualifiers)
  lexer = Lexer("à 22 {qualifier}", samples.with_lines(french, "aside: {qualifier}"), :masks)
  expect is_aside(" {qualifier}", :masks, french)
  expect not is_part(" {qualifier}") and not name_part(lexer, "à 22".size)
}
