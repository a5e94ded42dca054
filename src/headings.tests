// Draws lines that a drafter means as headings, in forms that the program may or may not know. It
// may refuse such a rulebook, but must never take the line for a part of the article above.
import sim
import unicode
import ./in_memory
import ./moves
import ./outline { BadRulebook }
import ./samples { any_of, french }
import ./search { Method }

// A whole line, with any marks around it.
fn decorated(line: Str) -> Text {
  (before, after) = sim.one_of([("", ""), ("", ""), ("**", "**"), ("_", "_"), ("## ", " ##")])
  unseen = any_of(["", "", "", "\u{c}", "\u{feff}", "\u{200b}", "\u{2003}"])
  "{unseen}{any_of(["", "", "# "])}{before}{line}{after}{any_of(["\n", "\r\n", "\u{c}\n"])}"
}

// A number that comes between 12 and 14, but isn't written as a plain label.
fn any_odd_number() -> Text {
  if Sim.below(3) == 0 {
    (open, close) = sim.one_of([("**", "**"), ("_", "_"), ("« ", " »"), ("[", "](#a)")])
    return open + any_of(["13", "12 bis", "12 A", "12-1"]) + close + any_of(["", "", " ter"])
  }

  if Sim.below(20) == 0 { return any_of(["12.1", "13.1"]) }
  if Sim.below(5) == 0 { return "12 {samples.any_accented_suffix()}" }
  any_of(["12", "12", "12 bis", "13"]) + any_of([
    " A", " E", " AB", "A", " b", "-A", "/A", "-1", "-0 A", " quadragies", "ᵇⁱˢ", " ᵗᵉʳ", "ᴬ",
    " *ter*", " **A**", "_ter_", " (ter)", " [ter]", "^ter^", " <sup>ter</sup>", "<sup>A</sup>",
  ])
}

// A keyword, and several numbers that come between 12 and 14.
fn any_plural() -> Text {
  any_of(["Articles ", "ARTICLES\u{a0}", "Articles n° ", "Art. "]) + any_of([
    "13 et 13 bis",
    "12 bis à 13",
    "13, 13 bis et 13 ter",
    "12 A et 12 B",
    "13-1 à 13-4",
    "13 et suivants",
  ])
}

fn with_rare_spaces(numbered: Str) -> Text {
  (keyword, numbers) = numbered.replace("\u{a0}", " ").replace(" n°", "").cut(' ')
  space = samples.any_rare_space()
  keyword + space + (numbers else "").replace(" ", any_of([" ", space]))
}

fn any_heading() -> Text {
  usual = match Sim.below(5) {
    0 | 1 => any_of(["Article 13", "Art. 13", "ARTICLE 12 bis", "Article\u{a0}13"])
    2 | 3 => any_of(["Article ", "Art. ", "ARTICLE\u{a0}"]) + any_odd_number()
    else => any_plural()
  }

  number = if Sim.below(5) == 0 { with_rare_spaces(usual) } else { usual }

  if Sim.below(4) == 0 { return decorated(number) }
  gap = any_of([" ", " ", ", ", " : ", ". – ", " - ", " — ", " / ", " | ", ") ", " ; "])
  decorated(
    number + gap + any_of([
      "Taux",
      "De la loi applicable",
      "Du règlement des taxes",
      "DU DÉCRET",
      "Des revenus",
      "DES REVENUS",
      "Règlement des litiges",
      "abrogé",
      "« Taux »",
      "[abrogé]",
      "1. Le taux",
      "I. - Le taux",
      "L'assiette",
      "Objet de la loi",
    ])
  )
}

test "an article is never removed with the one above" (is_last: Bool, method: Method) {
  rest = "{any_heading()}B\n{if is_last { "" } else { "Article 14\nC\n" }}"
  trace(rest)
  revised = in_memory.revise(
    "Article 12\nA\n{rest}",
    moves.parse("remove 12"),
    french,
    method,
  ) catch BadRulebook(_) {
    return
  }

  expect revised.text == rest
}

test "a line that starts with a reference to an article doesn't stop a revision" (method: Method) {
  cited = any_of(["1", "12", "14", "20"])
  line = decorated("Article {cited}" + any_of([" s'applique", " modifié", ", et les annexes"]))
  rulebook = "Article 1\nArticle 12\n{line}Article 14\nArticle 20\n"
  trace(rulebook)
  title = if line.contains("#") { line.replace("12", "[12 supprimé]") } else { "" }
  expect in_memory.revise(rulebook, moves.parse("remove 12"), french, method).text
    == "Article 1\n{title}Article 14\nArticle 20\n"
}

test "another document's article doesn't stop a revision, whatever its number" (method: Method) {
  document = any_of([" du code civil", " de la loi : sans objet.", ", alinéa 2, du CGI"])
  rulebook = "Article 12\nArticle {any_odd_number()}{document}\nArticle 14\n"
  trace(rulebook)
  expect in_memory.revise(rulebook, moves.parse("remove 12"), french, method).text == "Article 14\n"
}

test "a cited list, or a citation with a rare space, doesn't stop a revision" (method: Method) {
  cited = match Sim.below(3) {
    0 => any_plural() + any_of(["", " (2°)"])
    1 => with_rare_spaces(any_plural())
    else => with_rare_spaces("Article 13")
  }

  // "Art. 13, 14, CGI" may be a heading too, since "Art." needn't be a plural.
  short: Text = if cited.starts_with("Art.") { " du CGI" } else { ", CGI" }
  document = any_of([" du code civil", " de la loi : sans objet.", ", alinéa 2, du CGI", short])
  rulebook = "Article 12\n{cited}{document}\nArticle 14\n"
  trace(rulebook)
  expect in_memory.revise(rulebook, moves.parse("remove 12"), french, method).text == "Article 14\n"
}

// A numeral with up to three parts after it, as in "II bis A".
fn any_numeral_with_parts() -> Text {
  var numeral = any_of([
    "I", "II", "XIV", "2", "0I", "00I", "Ier", "1er", "I<sup>er</sup>", "1<sup>re</sup>", "I^er^",
  ])
  for _ in 0..Sim.below(4) {
    numeral.add(any_of([
      " bis",
      " quater",
      " quadragies",
      " {samples.any_accented_suffix()}",
      " A",
      " E",
      " AB",
      "-A",
      "\u{2011}B",
      "-0 A",
      " *ter*",
      "ᵇⁱˢ",
      " <sup>bis</sup>",
    ]))
  }

  numeral
}

fn capitalized(name: Str) -> Text { name[..1].upper_ascii() + name[1..] }

// A division's name, numeral and words, in any case.
fn any_title() -> Text {
  name = if Sim.below(3) == 0 {
    // These need a numeral, if more words follow.
    listed = french.divisions.map(one => capitalized(one.spelling.utf8_lossy()))
    sim.one_of(listed.filter(one => one is not "Partie" | "Livre" | "Titre" | "Section"))
  } else if Sim.below(2) == 0 {
    any_of(["Chapitre ", "Titre ", "Section ", "Sous-section "]) + any_numeral_with_parts()
  } else {
    any_of(["Chapitre ", "Titre ", "Section ", "Annexe ", "Annexe n° "]) + any_of([
      "II", "2", "2 bis", "II-1", "A", "Ier", "Iᵉʳ", "Ire", "1er", "1re", "1ère", "2e", "2ème",
      "premier", "première", "second", "deuxième", "vingtième", "unique", "préliminaire",
    ])
  }

  words = any_of(["", "", ".", " : Tarif", " - Tarif", "—Tarif", ". – Étendue", " « Tarif »"])
  decorated(if Sim.below(3) == 0 { unicode.upper(name + words) } else { name + words })
}

// The same words, as another drafter might type them.
fn respelled(title: Str) -> Text {
  var text = title.replace("n° ", any_of(["n° ", "nº ", "nº", "no ", "nᵒ ", "numéro "]))
  hyphen = any_of(["-", "\u{2010}", "\u{2011}"])
  for name in ["Sous", "SOUS"] { text = text.replace("{name}-", name + hyphen) }
  if Sim.below(2) == 0 { return text }
  text.replace("è", "e").replace("é", "e").replace("È", "E").replace("É", "E")
}

test "a title stays where it is, with its text, whatever becomes of the article above" (
  method: Method,
) {
  rest = "{respelled(any_title())}B\n"
  trace(rest)
  (change, above) = sim.one_of([("remove 12", ""), ("move 12 to 1", "Article 1er\nA\n")])
  revised =
    in_memory.revise("Article 2\nArticle 12\nA\n{rest}", moves.parse(change), french, method)
  expect revised.text == "{above}Article 2\n{rest}"
}

// Checks that a line either stays where it is, with its text, or goes with article 12 above it.
fn check_line(heading_marks: Str, line: Str, is_title: Bool, method: Method) {
  rest = "{line}B\n"
  (stays, goes): (Str, Str) = if is_title { (rest, "") } else { ("", rest) }
  first = "{any_of(["", "# ", "##### "])}Article 2\n"
  rulebook = "{first}{heading_marks}Article 12\nA\n{rest}"
  trace(rulebook)
  (change, above) =
    sim.one_of([("remove 12", ""), ("move 12 to 1", "{heading_marks}Article 1er\nA\n{goes}")])
  revised = in_memory.revise(rulebook, moves.parse(change), french, method, sim.one_of([9, 999]))
  expect revised.text == above + first + stays
}

fn hashes(depth: Int) -> Text {
  if depth == 0 { "" } else { "#".repeat(depth) + " " }
}

test "a Markdown title ends an article, unless it's deeper and isn't listed" (method: Method) {
  (above, depth, is_listed) = (Sim.below(5), 1 + Sim.below(7), Sim.below(3) == 0)
  words = any_of(
    if is_listed {
      ["Chapitre II", "Annexe", "Paragraphe 2 : Taux", "Article XIII"]
    } else {
      [
        "Dispositions finales",
        "champ",
        "**Étendue** ##",
        "2. Taux",
        "Article 2 modifié",
        "Titre nu",
      ]
    }
  )

  line = any_of(["", "", "  ", "\u{c}"]) + "#".repeat(depth) + any_of([" ", "\t", "\u{a0}"]) + words
  is_title = is_listed or above == 0 or depth <= above
  check_line(hashes(above), line + any_of(["\n", "\r\n"]), is_title, method)
}

test "a paragraph's name and numeral make a title just if a colon follows" (
  is_title: Bool,
  method: Method,
) {
  name = any_of(["Paragraphe ", "Sous-paragraphe ", "Sous-chapitre\u{a0}"]) + any_of([
    "2",
    "II",
    "1er",
    "Ier",
    "premier",
    "2 bis",
    "2-1",
    "A",
    "unique",
    any_numeral_with_parts(),
  ])
  words = any_of(
    if is_title {
      [" : Taux", ": taux", "\u{a0}:"]
    } else {
      ["", ". Le taux :", " - Taux", " Taux"]
    }
  )

  line = if Sim.below(3) == 0 { unicode.upper(name + words) } else { name + words }
  check_line("", respelled(line) + "\n", is_title, method)
}

// Any number from 1 to 3,999.
fn any_roman_numeral() -> Text {
  units = ["", "I", "II", "III", "IV", "V", "VI", "VII", "VIII", "IX"]
  tens = units[Sim.below(10)].replace("X", "C").replace("V", "L").replace("I", "X")
  hundreds = units[Sim.below(10)].replace("X", "M").replace("V", "D").replace("I", "C")
  high = if Sim.below(3) == 0 { "M".repeat(Sim.below(4)) + hundreds } else { "" }
  numeral = high + tens + units[Sim.below(10)]
  if numeral == "" { "Ier" } else { numeral }
}

test "an article with a Roman numeral is a title just where a chapter is" (method: Method) {
  (words, is_title) = sim.one_of([
    ("", true),
    (".", true),
    (" : Taux", true),
    (" bis – Taux", true),
    (" bis A", true),
    ("-A : Taux", true),
    (" bis A du GATT", false),
    (" 12", false),
    (" Taux", true),
    (" du GATT", false),
    (", alinéa 2", false),
    (" s'applique", false),
  ])

  name = any_of(["Article", "ARTICLE", "Chapitre"])
  check_line("", "{name} {any_roman_numeral()}{words}\n", is_title, method)
}

test "a division of the user's own may be typed in those ways too" (method: Method) {
  words = samples.with_lines(french, "division: sous-ensemble général, état annexé")
  rest = respelled(any_of(["Sous-ensemble général II", "ÉTAT ANNEXÉ n° 2 : Taux"])) + "\nB\n"
  trace(rest)
  expect in_memory.revise("Article 2\nA\n{rest}", moves.parse("remove 2"), words, method).text
    == rest
}
