// Draws titles, in the forms that README.md describes and in near ones. A title has to stay where
// it is, with its text, whatever becomes of the article above.
import sim
import unicode
import ./in_memory
import ./moves
import ./samples { any_of, decorated, french }
import ./search { Method }

// A numeral with up to three parts after it, as in "II bis A".
fn any_numeral_with_parts() -> Text {
  var numeral = any_of([
    "I", "II", "XIV", "2", "0I", "00I", "Ier", "1er", "I<sup>er</sup>", "1<sup>re</sup>", "I^er^",
  ])
  for _ in 0..Sim.below(4) {
    numeral.add(any_of([
      " bis",
      " quater",
      " quadragies",
      " {samples.any_accented_suffix()}",
      " A",
      " E",
      " AB",
      "-A",
      "\u{2011}B",
      "-0 A",
      " *ter*",
      "ᵇⁱˢ",
      " <sup>bis</sup>",
    ]))
  }

  numeral
}

fn capitalized(name: Str) -> Text { name[..1].upper_ascii() + name[1..] }

// A division's name, numeral and words, in any case.
fn any_title() -> Text {
  name = if Sim.below(3) == 0 {
    // These need a numeral, if more words follow.
    listed = french.divisions.map(one => capitalized(one.spelling.utf8_lossy()))
    sim.one_of(listed.filter(one => one is not "Partie" | "Livre" | "Titre" | "Section"))
  } else if Sim.below(2) == 0 {
    any_of(["Chapitre ", "Titre ", "Section ", "Sous-section "]) + any_numeral_with_parts()
  } else {
    any_of(["Chapitre ", "Titre ", "Section ", "Annexe ", "Annexe n° "]) + any_of([
      "II", "2", "2 bis", "II-1", "A", "Ier", "Iᵉʳ", "Ire", "1er", "1re", "1ère", "2e", "2ème",
      "premier", "première", "second", "deuxième", "vingtième", "unique", "préliminaire",
    ])
  }

  words = any_of(["", "", ".", " : Tarif", " - Tarif", "—Tarif", ". – Étendue", " « Tarif »"])
  decorated(if Sim.below(3) == 0 { unicode.upper(name + words) } else { name + words })
}

// The same words, as another drafter might type them.
fn respelled(title: Str) -> Text {
  var text = title.replace("n° ", any_of(["n° ", "nº ", "nº", "no ", "nᵒ ", "numéro "]))
  hyphen = any_of(["-", "\u{2010}", "\u{2011}"])
  for name in ["Sous", "SOUS"] { text = text.replace("{name}-", name + hyphen) }
  if Sim.below(2) == 0 { return text }
  text.replace("è", "e").replace("é", "e").replace("È", "E").replace("É", "E")
}

test "a title stays where it is, with its text, whatever becomes of the article above" (
  method: Method,
) {
  rest = "{respelled(any_title())}B\n"
  trace(rest)
  (change, above) = sim.one_of([("remove 12", ""), ("move 12 to 1", "Article 1er\nA\n")])
  revised =
    in_memory.revise("Article 2\nArticle 12\nA\n{rest}", moves.parse(change), french, method)
  expect revised.text == "{above}Article 2\n{rest}"
}

// Checks that a line either stays where it is, with its text, or goes with article 12 above it.
fn check_line(heading_marks: Str, line: Str, is_title: Bool, method: Method) {
  rest = "{line}B\n"
  (stays, goes): (Str, Str) = if is_title { (rest, "") } else { ("", rest) }
  first = "{any_of(["", "# ", "##### "])}Article 2\n"
  rulebook = "{first}{heading_marks}Article 12\nA\n{rest}"
  trace(rulebook)
  (change, above) =
    sim.one_of([("remove 12", ""), ("move 12 to 1", "{heading_marks}Article 1er\nA\n{goes}")])
  revised = in_memory.revise(rulebook, moves.parse(change), french, method, sim.one_of([9, 999]))
  expect revised.text == above + first + stays
}

fn hashes(depth: Int) -> Text {
  if depth == 0 { "" } else { "#".repeat(depth) + " " }
}

test "a Markdown title ends an article, unless it's deeper and isn't listed" (method: Method) {
  (above, depth, is_listed) = (Sim.below(5), 1 + Sim.below(7), Sim.below(3) == 0)
  words = any_of(
    if is_listed {
      ["Chapitre II", "Annexe", "Paragraphe 2 : Taux", "Article XIII"]
    } else {
      [
        "Dispositions finales",
        "champ",
        "**Étendue** ##",
        "2. Taux",
        "Article 2 modifié",
        "Titre nu",
      ]
    }
  )

  line = any_of(["", "", "  ", "\u{c}"]) + "#".repeat(depth) + any_of([" ", "\t", "\u{a0}"]) + words
  is_title = is_listed or above == 0 or depth <= above
  check_line(hashes(above), line + any_of(["\n", "\r\n"]), is_title, method)
}

test "a paragraph's name and numeral make a title just if a colon follows" (
  is_title: Bool,
  method: Method,
) {
  name = any_of(["Paragraphe ", "Sous-paragraphe ", "Sous-chapitre\u{a0}"]) + any_of([
    "2",
    "II",
    "1er",
    "Ier",
    "premier",
    "2 bis",
    "2-1",
    "A",
    "unique",
    any_numeral_with_parts(),
  ])
  words = any_of(
    if is_title {
      [" : Taux", ": taux", "\u{a0}:"]
    } else {
      ["", ". Le taux :", " - Taux", " Taux"]
    }
  )

  line = if Sim.below(3) == 0 { unicode.upper(name + words) } else { name + words }
  check_line("", respelled(line) + "\n", is_title, method)
}

// Any number from 1 to 3,999.
fn any_roman_numeral() -> Text {
  units = ["", "I", "II", "III", "IV", "V", "VI", "VII", "VIII", "IX"]
  tens = units[Sim.below(10)].replace("X", "C").replace("V", "L").replace("I", "X")
  hundreds = units[Sim.below(10)].replace("X", "M").replace("V", "D").replace("I", "C")
  high = if Sim.below(3) == 0 { "M".repeat(Sim.below(4)) + hundreds } else { "" }
  numeral = high + tens + units[Sim.below(10)]
  if numeral == "" { "Ier" } else { numeral }
}

test "an article with a Roman numeral is a title just where a chapter is" (method: Method) {
  (words, is_title) = sim.one_of([
    ("", true),
    (".", true),
    (" : Taux", true),
    (" bis – Taux", true),
    (" bis A", true),
    ("-A : Taux", true),
    (" bis A du GATT", false),
    (" 12", false),
    (" Taux", true),
    (" du GATT", false),
    (", alinéa 2", false),
    (" s'applique", false),
  ])

  name = any_of(["Article", "ARTICLE", "Chapitre"])
  check_line("", "{name} {any_roman_numeral()}{words}\n", is_title, method)
}

test "a division of the user's own may be typed in those ways too" (method: Method) {
  words = samples.with_lines(french, "division: sous-ensemble général, état annexé")
  rest = respelled(any_of(["Sous-ensemble général II", "ÉTAT ANNEXÉ n° 2 : Taux"])) + "\nB\n"
  trace(rest)
  expect in_memory.revise("Article 2\nA\n{rest}", moves.parse("remove 2"), words, method).text
    == rest
}
