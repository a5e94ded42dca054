// Draws lines that a drafter means as headings, in forms that the program may or may not know. It
// may refuse such a rulebook, but must never take the line for a part of the article above.
import sim
import ./in_memory
import ./moves
import ./outline { BadRulebook }
import ./samples { any_of, decorated, french }
import ./search { Method }

// A number that comes between 12 and 14, but isn't written as a plain label.
fn any_odd_number() -> Text {
  if Sim.below(3) == 0 {
    (open, close) = sim.one_of([("**", "**"), ("_", "_"), ("« ", " »"), ("[", "](#a)")])
    return open + any_of(["13", "12 bis", "12 A", "12-1"]) + close + any_of(["", "", " ter"])
  }

  if Sim.below(20) == 0 { return any_of(["12.1", "13.1"]) }
  if Sim.below(5) == 0 { return "12 {samples.any_accented_suffix()}" }
  any_of(["12", "12", "12 bis", "13"]) + any_of([
    " A", " E", " AB", "A", " b", "-A", "/A", "-1", "-0 A", " quadragies", "ᵇⁱˢ", " ᵗᵉʳ", "ᴬ",
    " *ter*", " **A**", "_ter_", " (ter)", " [ter]", "^ter^", " <sup>ter</sup>", "<sup>A</sup>",
  ])
}

// A keyword, and several numbers that come between 12 and 14.
fn any_plural() -> Text {
  any_of(["Articles ", "ARTICLES\u{a0}", "Articles n° ", "Art. "]) + any_of([
    "13 et 13 bis",
    "12 bis à 13",
    "13, 13 bis et 13 ter",
    "12 A et 12 B",
    "13-1 à 13-4",
    "13 et suivants",
  ])
}

fn with_rare_spaces(numbered: Str) -> Text {
  (keyword, numbers) = numbered.replace("\u{a0}", " ").replace(" n°", "").cut(' ')
  space = samples.any_rare_space()
  keyword + space + (numbers else "").replace(" ", any_of([" ", space]))
}

fn any_heading() -> Text {
  usual = match Sim.below(5) {
    0 | 1 => any_of(["Article 13", "Art. 13", "ARTICLE 12 bis", "Article\u{a0}13"])
    2 | 3 => any_of(["Article ", "Art. ", "ARTICLE\u{a0}"]) + any_odd_number()
    else => any_plural()
  }

  number = if Sim.below(5) == 0 { with_rare_spaces(usual) } else { usual }

  if Sim.below(4) == 0 { return decorated(number) }
  gap = any_of([" ", " ", ", ", " : ", ". – ", " - ", " — ", " / ", " | ", ") ", " ; "])
  decorated(
    number + gap + any_of([
      "Taux",
      "De la loi applicable",
      "Du règlement des taxes",
      "DU DÉCRET",
      "Des revenus",
      "DES REVENUS",
      "Règlement des litiges",
      "abrogé",
      "« Taux »",
      "[abrogé]",
      "1. Le taux",
      "I. - Le taux",
      "L'assiette",
      "Objet de la loi",
    ])
  )
}

test "an article is never removed with the one above" (is_last: Bool, method: Method) {
  rest = "{any_heading()}B\n{if is_last { "" } else { "Article 14\nC\n" }}"
  trace(rest)
  revised = in_memory.revise(
    "Article 12\nA\n{rest}",
    moves.parse("remove 12"),
    french,
    method,
  ) catch BadRulebook(_) {
    return
  }

  expect revised.text == rest
}

test "a line that starts with a reference to an article doesn't stop a revision" (method: Method) {
  cited = any_of(["1", "12", "14", "20"])
  line = decorated("Article {cited}" + any_of([" s'applique", " modifié", ", et les annexes"]))
  rulebook = "Article 1\nArticle 12\n{line}Article 14\nArticle 20\n"
  trace(rulebook)
  title = if line.contains("#") { line.replace("12", "[12 supprimé]") } else { "" }
  expect in_memory.revise(rulebook, moves.parse("remove 12"), french, method).text
    == "Article 1\n{title}Article 14\nArticle 20\n"
}

test "another document's article doesn't stop a revision, whatever its number" (method: Method) {
  document = any_of([" du code civil", " de la loi : sans objet.", ", alinéa 2, du CGI"])
  rulebook = "Article 12\nArticle {any_odd_number()}{document}\nArticle 14\n"
  trace(rulebook)
  expect in_memory.revise(rulebook, moves.parse("remove 12"), french, method).text == "Article 14\n"
}

test "a cited list, or a citation with a rare space, doesn't stop a revision" (method: Method) {
  cited = match Sim.below(3) {
    0 => any_plural() + any_of(["", " (2°)"])
    1 => with_rare_spaces(any_plural())
    else => with_rare_spaces("Article 13")
  }

  // "Art. 13, 14, CGI" may be a heading too, since "Art." needn't be a plural.
  short: Text = if cited.starts_with("Art.") { " du CGI" } else { ", CGI" }
  document = any_of([" du code civil", " de la loi : sans objet.", ", alinéa 2, du CGI", short])
  rulebook = "Article 12\n{cited}{document}\nArticle 14\n"
  trace(rulebook)
  expect in_memory.revise(rulebook, moves.parse("remove 12"), french, method).text == "Article 14\n"
}
