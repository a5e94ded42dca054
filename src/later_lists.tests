import sim
import ./all_references
import ./samples
import ./search { Method }

const words = samples.with_lines(samples.french, "own: CDT, présent livre")

// Returns the references that are in doubt, as their rows show them.
fn doubted(text: Str) -> Text {
  all_references.find(Lexer(text, words, each(Method.all)), 0, text.size).references
    .filter(one => one.verdict is :doubtful(_))
    .map(one => text[one.start..one.end])
    .join("; ")
}

test "a later number leads to the rulebook across its list and its asides" {
  rest = each(
    " ET 13 DU PRÉSENT CODE",
    " et 1er du présent CDT",
    " et premier du présent livre",
    " et 13-1 du CDT",
    " et 13 A du CDT",
    " et **13** du CDT",
    " et 13 bis à 15 ter inclus du CDT",
    " et 13 ainsi que 14 du CDT",
    " et 13 et L. 14 du CDT",
    " et 13, du CDT",
    " et 13 (Taux réduit) du CDT",
    " ; 4 du code pénal et 13 du CDT",
    ",\n\n13 du CDT",
  )

  expect doubted("les articles 3 du code civil{rest}") == "articles 3"
}

test "a later number that doesn't lead to the rulebook casts no doubt" {
  rest = each(
    " et 15 ci-dessus",
    " ; 13 du CDT",
    " ainsi que 13 du CDT",
    " et L. 13 du CDT",
    " et 30 % du CDT",
    " et 2 exemplaires du CDT",
    " et 13 et du CDT",
    " et 13, le titre du CDT",
    " et 13 du titre II du CDT",
    " et les 1 et 2 du présent article",
    " et 13. Du CDT",
    " et\n\n13 du CDT",
    ", cet article et 13 du CDT",
    " et les objets d'art. Les 1 et 2 du CDT",
  )

  expect doubted("les articles 3 du code civil{rest}") == ""
}

test "a later list may start 200 bytes from the end of the first list, with or without a marker" {
  (list, gap) = (each("3 et 4", "3-1 et 3-2", "L. 3 à L. 5"), each(198..203))
  middle = " du code".pad_end(gap - 4, '-')
  text = "articles {each("", "[à vérifier] ")}{list}{middle} et 13, alinéa 2, du présent code"
  expect (doubted(text) != "") == (gap <= 200)
}

test "only the nearest keyword is in doubt" {
  (first, second) = (each("3", "L. 3"), each("4", "L. 4"))
  expect doubted("l'article {first} du LPF et les articles {second} du CGI et 13 du CDT")
    == "articles {second}"
}

test "a lettered list is shown whole, and without ours" {
  list = each("L169", "L. 80 E et L. 81", "R*. 196-1 à R*. 196-3", "L.O. 1er bis", "III et XIII")
  rest = each(" du LPF et 13", ", 2°, du LPF et 13", ", 12 et 13")
  expect doubted("les articles {list}{rest} du CDT") == "articles {list}"
}

expect doubted("articles L. 80 et 81 du LPF et 13 du CDT") == "articles L. 80 et 81"
expect doubted("articles L.\n80 du LPF et 13 du CDT") == "articles L.\n80"
expect doubted("articles A.\n80 du LPF et 13 du CDT") == ""  // That period ends a sentence.

test "a lettered reference takes its place among the others, and casts doubt behind a marker too" {
  lettered = each("articles L. 3", "articles [à vérifier] L. 3")
  expect doubted("l'article 2 et les {lettered} du LPF et 13 du CDT, puis l'article 4-1")
    == "article 2; {lettered}; article 4-1"
}

test "a keyword with no label isn't flagged, and nor is a title" {
  start = each(
    "Cet article a 2 effets sur",
    "CET ARTICLE VISE",
    "Les objets d'art B 2 et",
    "Article XIII :",
    "Fin\n## **Article II-1** :",
  )

  expect doubted("{start} les chapitres 1 et 2 du CDT") == ""
}

test "the masks rule out no list that the tokens give" (count: u8) {
  joint = sim.one_of([",", "et", "ET", "Ou", "et/ou"]) + samples.any_gap()
  number = sim.one_of(["2", "2-1", "PREMIER", "_2_", "[2](#a)", "«\n2 »", samples.any_word()])
  text = "3 {samples.any_prose(count % 24)}{joint}{number} du présent code"
  trace(text)
  (padded, wording) = (text + " ".repeat(80), samples.any_wording_for(text))
  expect find_ours(Lexer(padded, wording, :masks).up_to(text.size), 1)
    == find_ours(Lexer(text, wording, :plain), 1)
}
