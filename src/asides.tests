import ./references { Found }
import ./samples { french }
import ./search { Method }
import ./wording { Wording }

fn is_aside(sequel: Str, method: Method, words: Wording) -> Bool {
  list = "articles 20, 21 et 22"
  forbid_shortening(Lexer("{list}{sequel}\n\n{"Texte. ".repeat(9)}", words, method), list.size)
}

test "an aside or a point is seen behind punctuation" {
  aside = each(
    "alinéa 2",
    "al. 2",
    "§ 3",
    "deuxième alinéa",
    "ci-dessus",
    "premier alinéa",
    "onzième alinéa",
    "1er alinéa",
    "2e phrase",
    "2ᵉ alinéa",
    "2°",
    "sous a)",
    "sous a",
    "lettre b)",
    "b)",
    "b",
    "II",
  )
  form = each(
    " X",
    ", X",
    ",\nX",
    " (X)",
    " [X]",
    " – X",
    ", *X*",
    " (*X*)",
    "**, X",
    "](#a), X",
    " », X",
    "¹, X",
    " (Taux réduit), X",
  )

  expect is_aside(form.replace("X", aside), each(Method.all), french)
}

test "no aside is seen behind other words, or in the next sentence" {
  sequel = each(
    "",
    ". Alinéa 2",
    " ; b) le taux",
    "\n\nAlinéa 2",
    " du présent code",
    " sont modifiés",
    " et le dernier alinéa",
    ", sous réserve",
    ", y compris",
    ", a dit le juge",
    ", 30 jours après",
    ", 1er janvier",
    " (Taux réduit)",
    ", TVA comprise",
    "[1]",
    ", 5%",
  )

  expect not is_aside(sequel, each(Method.all), french)
}

fn is_part(sequel: Str) -> Bool {
  list = "articles 20 à 22"
  pin_last_article(
    Lexer("{list}{sequel}\n\n{"Texte. ".repeat(9)}", french, each(Method.all)),
    list.size,
  )
}

test "a part of an article is seen behind a qualifier, a name or one word" {
  expect is_part(
    each(
      " inclus, alinéa 2",
      " du présent code (2°)",
      " de la présente section, sous a)",
      ", en son alinéa 2",
      " en son 2°",
      " dans sa dernière phrase",
      " susmentionnés, avant-dernière phrase",
      ", sous-paragraphe 2",
      " (précités, dernier alinéa)",
      " [alinéa 2]",
    )
  )
}

test "words about whole articles, or about something else, name none" {
  expect not is_part(
    each(
      " inclus",
      " (modifiés)",
      ", ci-après",
      " sont modifiés",
      " du présent paragraphe",
      " du présent titre II",
      " visent a) les gants",
      " fixent le second taux",
      " sont applicables, alinéa par alinéa",
      " et le dernier alinéa",
      ", 30 jours après",
      " (Taux réduit)",
    )
  )
}

test "an aside from the wording file counts" {
  expect not is_aside(", rubrique 2", :masks, french)
  expect is_aside(", rubrique 2", :masks, samples.with_lines(french, "aside: rubrique"))
}

test "a qualifier is an aside that names no part, even if a wording file lists it again" {
  qualifier = each(qualifiers)
  lexer = Lexer("à 22 {qualifier}", samples.with_lines(french, "aside: {qualifier}"), :masks)
  expect is_aside(" {qualifier}", :masks, french)
  expect not is_part(" {qualifier}") and not pin_last_article(lexer, "à 22".size)
}

// Returns a list's limits under --ranges, in the order of their fields.
fn limits_before(sequel: Str) -> (Bool, Bool, Bool) {
  text = "articles 3 et 10 à 15{sequel}"
  var found = Found(wants_ranges: true)
  _ = found.add(Lexer(text, french, :masks), 0, [0])
  limits = found.references[0].limits
  (limits.needs_comma_after_1er, limits.must_keep_last_article, limits.may_shorten)
}

test limits_before {
  " alinéa 2"                  => (true, true, false)
  ", alinéa 2"                 => (false, true, false)
  " précités"                  => (true, false, false)
  ", précités"                 => (false, false, false)
  " du présent code, alinéa 2" => (false, true, true)
  " du présent code"           => (false, false, true)
}
