import sim
import ./all_references
import ./places { with_both_names }
import ./references { Found }
import ./samples { french }
import ./search { Method }

const annex = with_both_names.annex
const commentary = with_both_names.commentary

fn either() -> read Reader { with_both_names.of(each(Kind.all)) }

// Returns the verdict on each reference, which both scans have to agree on.
fn verdicts(reader: Reader, text: Str) -> Text {
  by_method = Method.all.map(method => {
    var found = Found(), paragraph = Paragraph(0)
    candidates = method.candidates(text, 0, text.size, reader.wording.openings)
    lexer = Lexer(text, reader.wording, method)
    _ = found.add_in_text(reader, lexer, 0, candidates, edit paragraph)
    found.references.map(one => "{one.verdict}").join(", ")
  })

  expect by_method[0] == by_method[1]
  copy by_method[0]
}

const unclear = "doubtful(unclear_owner)"

test "a link to the rulebook's name, or that name straight before, makes a reference its own" {
  text = each(
    "l'article 12, alinéa 2, du code des taxes",
    "l'article 12, sous a) et b), du CODE\u{a0}DES\nTAXES",
    "l'article 12 dudit code des taxes",
    "le code civil (article 12 du CDT)",
    "Annexe I (art. 12 du CDT)",
    "l'article 12 du CDT\nAnnexe II",
    "CDT, art. 12",
    "CDT art. 12",
    "le code des taxes [Article 12]",
    "le code civil et le code des taxes (art. 12)",
    "l'annexe II ; CDT,\nart. 12",
  )

  expect verdicts(either(), text) == "own"
}

test "a reference to the text itself, or to another document, is skipped" {
  text = each(
    "l'article 12 de la présente instruction",
    "l'article 12, alinéa 2, des présentes",
    "la présente annexe (art. 12)",
    "la présente notice, art. 12",
    "le présent article 12",
    "1. Objet du présent article\n2. Le taux",
    "CDT, art. 12 de la présente annexe",
    "CDT, art. 12 du code civil",
    "l'article 12 de l'annexe II au code des taxes",
  )

  expect verdicts(either(), text) == "other"
}

test "the present code is in doubt, and so is an annex's article beside the rulebook's name" {
  text = each(
    "l'article 12 du présent code",
    "l'article 12 du présent code des taxes",
    "l'article 12 susmentionné du présent code",
    "le présent code (art. 12)",
    "le présent code des taxes, art. 12",
    "l'ancien code des taxes, art. 12",
    "CDT, ann. II, art. 12",
    "CDT, art. 12, ann. II",
    "l'annexe II au code des taxes (art. 12)",
    "la présente annexe au CDT, art. 12",
    "ann. II, art. 12 du CDT",
    "l'article 12 du CDT, annexe II",
  )

  expect verdicts(either(), text) == unclear
}

test "the rulebook's name doesn't clear a doubt about the numbers" {
  (text, doubt) = each(
    ("les articles 12 et suivants du CDT", "vague"),
    ("l'ancien article 12 du CDT", "vague"),
    ("CDT, art. 12-1", "odd_number"),
    ("l'article **12** du CDT", "odd_number"),
    ("l'article 12 et 13 du CDT", "unclear_list"),
    ("l'article [à vérifier] 12 du CDT", "marked"),
  )

  expect verdicts(either(), text) == "doubtful({doubt})"
}

test "the next reference's document casts no doubt on one after the rulebook's name" {
  expect verdicts(either(), "CDT, art. 12, et l'article 13 du code civil") == "own, other"
}

test "a commentary is otherwise read as the rulebook is" {
  (text, expected) = each(
    ("Article 12 : Taux", "own"),
    ("l'article 12 susmentionné du code des taxes", "own"),
    ("Le code des taxes fixe le taux (art. 12)", "own"),
    ("La présente instruction commente le taux (art. 12)", "own"),
    ("L'article 12 présente un taux", "own"),
    ("Le tableau présente ensuite (art. 12)", "own"),
    ("l'article 12 et l'article 13 du CDT", "own, own"),
    ("l'article 12 du Pacte", unclear),
    ("CGI, art. 12", unclear),
    ("le code civil (art. 12) du CDT", unclear),
  )

  expect verdicts(commentary, text) == expected
}

test "a commentary differs from the rulebook only by names, \"présent\" and \"même\"" (size: u8) {
  text = samples.any_rulebook(1 + size % 4, prose_words: 12)
    .replace("présent", "taux")
    .replace("taxes", "gants")
    .replace("cette", "la")
    .replace("même", "seul")
  trace(text)
  found = all_references.find(Lexer(text, with_both_names.words, :plain), 0, text.size)
  expect verdicts(commentary, text) == found.references.map(one => "{one.verdict}").join(", ")
}

test "words that aren't listed don't make a commentary's own article the rulebook's" {
  between = each(" susmentionné", " (Taux)", ", dans sa rédaction initiale,", ",")
  expect verdicts(commentary, "l'article 12{between} de la présente instruction") == unclear
  expect verdicts(commentary, "art. 12, présente instruction") == unclear
  expect verdicts(commentary, "l'article 12 et l'article 13 de la présente instruction")
    == "{unclear}, other"
}

test "\"du même code\" goes by the last document that was named since a blank line" {
  (before, expected) = each(
    ("Le code des taxes vaut.\nVoir", "own"),
    ("Le code civil, puis le CDT :", "own"),
    ("Le CDT vaut. Ce code et le présent article visent", "own"),
    ("Le CDT vaut.{" Sans objet.".repeat(50)}", "own"),
    ("Le CDT, puis le Code civil :", "other"),
    ("Le code civil vaut. Ledit code civil vise", "other"),
    ("Le CDT vaut. Ce code de conduite vise", unclear),
    ("Le CDT et la loi visent", unclear),
    ("Le code civil et la loi visent", unclear),
    ("La loi, le CDT et le champ de cette loi visent", unclear),
    ("Le CDT et la présente annexe visent", unclear),
    ("Le CDT et le présent code visent", unclear),
    ("Le CDT et le CGI visent", unclear),
    ("Le CDT vaut.\n\nVoir", unclear),
    ("Le code civil :\r\n\u{a0}\r\nvoir", unclear),
    ("Voir", unclear),
  )

  link = each("du même code", "de ce code", "dudit Code")
  expect verdicts(either(), "{before} l'article 12 {link} ; l'article 13, alinéa 2, {link}.")
    == "{expected}, {expected}"
}

test "\"du même code\" is only the rulebook if one of its names starts with \"code\"" {
  reader = Reader(each(Kind.all), samples.with_lines(french, each("own: CDT", "own: CDT, codex")))
  expect verdicts(reader, "CDT, art. 12 ; l'article 13 du même code") == "own, {unclear}"
}

test "a code that has a name of its own, or is loosely attached, isn't taken for the rulebook" {
  after = each("dudit code civil", "de ce code du travail", "(voir le code civil) du même code")
  expect verdicts(either(), "Le CDT vise l'article 12 {after}") == unclear
}

test "another noun is skipped if the last of its kind was another document" {
  text = "l'article 12 de la même loi"
  expect verdicts(commentary, "La loi et le CDT visent {text}") == "other"
  expect verdicts(
    commentary,
    each("Le CDT vise ", "La loi, la présente loi, ", "La loi.\n\n") + text,
  ) == unclear
}

test "an annex's reference that can't be the rulebook's is never flagged" {
  text = each(
    "l'article 12",
    "les articles 12 et suivants",
    "l'article 12 A",
    "l'ancien article 12",
    "l'article [12 supprimé]",
    "l'article 12 du Pacte",
    "l'article 12 du tarif annexé au code des taxes",
    "l'article 12 susmentionné du code civil",
    "l'article 12 susmentionné de la présente annexe",
    "l'article [à vérifier] 12 de la présente annexe",
    "Décret n°2020-12 - art. 12",
    "Vu le code civil, notamment son article 12",
    "Le CDT vise l'article 12 de la même loi",
    "Le CDT vaut. Voir art. 12",
    "CDT\n\nart. 12",
    "Le code civil vaut. Ce code (art. 12)",
    "Sans préjudice du CDT, l'article 12",
  )

  expect verdicts(annex, text) == "other"
  expect verdicts(annex, "de l'article 12 à l'article 15{each("", " du code civil")}")
    == "other, other"
}

test "in an annex, the rulebook's name casts doubt wherever another document's does" {
  text = each(
    "l'article 12 susmentionné du code des taxes",
    "l'article 12 (Taux réduit) du CDT",
    "l'article 12, dans sa rédaction initiale, du CDT",
    "l'article 12, du CDT",
    "art. 12, CDT",
    "Le code des taxes fixe le taux (art. 12)",
    "Le présent code fixe le taux (art. 12)",
    "CDT : art. 12",
    "CDT,\n\nart. 12",
    "Tarif du CDT\nArticles 1 à 5",
    "Vu le code des taxes, notamment son article 12",
    "Le CDT vaut. Le 2 de son article 12",
    "Le CDT vaut. Même code, art. 12",
    "Le CDT vise l'article 12 de ce texte",
    "l'article 12 du titre II du code des taxes",
    "l'article 12 de l'ancien code des taxes",
  )

  expect verdicts(annex, text) == unclear
}

test "marks after a link never hide the rulebook from an annex, or put another name in doubt" (
  is_ours: Bool,
) {
  names: List<Text> = if is_ours {
    ["code des taxes", "Code\u{a0}des\ntaxes", "CDT", "présent code"]
  } else {
    ["code civil", "CGI", "Pacte", "présent tarif", "tarif annexé au code des taxes"]
  }

  reference = sim.one_of(["l'article 12", "les articles 12 à 15", "(art. 12", "l'article **12**"])
  between = sim.one_of([
    "",
    "",
    ",",
    ", alinéa 2,",
    ", sous a),",
    " susmentionné",
    " (Taux réduit)",
    " du titre II",
    ", dans sa rédaction initiale,",
  ])

  link = sim.one_of(["du ", "DU\n", "de l'", "dudit ", "du même\u{a0}"])
  text = "{reference}{between} {link}{samples.name_in_marks(sim.one_of(names))}."
  trace(text)
  expect verdicts(annex, text) == if is_ours { unclear } else { "other" }
}

test "an annex's references in one phrase share a tie to the rulebook" {
  range = "doubtful(spelled_range)"
  (text, expected) = each(
    ("l'article 1, l'article 2 et l'article 3 du CDT", "{unclear}, {unclear}, own"),
    ("l'article 1 et les articles 2 et suivants du CDT", "{unclear}, doubtful(vague)"),
    ("l'article 1 et l'article 2 du présent code", "{unclear}, {unclear}"),
    ("l'article 1 et l'article 2 du *CDT*", "{unclear}, {unclear}"),
    ("de l'article 1 à l'article 2 du CDT", "{range}, {range}"),
    ("CDT, art. 1 à l'article 2", "{range}, {range}"),
    ("CDT, art. 1 et art. 2", "own, {unclear}"),
    ("CDT, art. 1\nCDT, art. 2", "own, own"),
    ("l'article 1 du CDT et l'article 2", "own, other"),
    ("l'article 1 déroge à l'article 2 du CDT", "other, own"),
  )

  expect verdicts(annex, text) == expected
}

expect verdicts(annex, "l'article [à vérifier] 12") == "doubtful(marked)"

test "in an annex too, the name may start 120 bytes back, whatever references stand between" {
  back = each(110..130)
  lead = "CDT{each("", " ; art. 1 de la loi")}".pad_end(back, '-')
  last = verdicts(annex, "{"Sans objet. ".repeat(each(0, 20))}{lead} art. 12").cut_last(' ')
  expect (last.1 else last.0) == if back <= 120 { unclear } else { "other" }
}
