// Draws what may stand between a reference and its document, in each kind of text. It mustn't hide
// another document, or make another's of ours.
import sim
import ./places { Place, with_short_name }
import ./samples { any_of }
import ./search { Method }

const change = "move 12 to 30"

fn any_abbreviation() -> Text {
  any_of([" ", "\u{a0}", ", "]) + any_of(["préc.", "mod.", "nouv.", "anc.", "modif.", "PRÉC."])
}

fn any_part() -> Text {
  counted = any_of(["deux", "trois"]) + any_of([" derniers", " premiers"])
  any_of([", ", " "]) + any_of([
    "al 2",
    "Al\u{a0}2",
    "al 1er",
    "al2",
    "al 2 et 3",
    "{counted} alinéas",
    "{counted} paragraphes",
    "deux dernières phrases",
  ])
}

// "article 12", with marks around it or a footnote's call after it.
fn any_marked_reference() -> Text {
  var text =
    "article 12" + any_of(["", "", "<sup>1</sup>", "<SUP>(12)</SUP>", "<sup><a>3</a></sup>"])
  for _ in 0..Sim.below(3) {
    text = any_of(["<i>X</i>", "<STRONG>X</STRONG>", "<a href=\"#a\">X</a>", "`X`", "~~X~~", "*X*"])
      .replace("X", text)
  }

  text
}

// Up to the link.
fn any_start() -> Text {
  var text = "Voir l'" + if Sim.below(2) == 0 { "article 12" } else { any_marked_reference() }
  for _ in 0..Sim.below(3) { text.add(any_abbreviation()) }
  if Sim.below(3) == 0 { text.add(any_part()) }
  has_aside = text.contains(".") or text.contains("al")
  text + any_of([" ", "\n", samples.any_rare_space(), if has_aside { ", " } else { " " }])
}

fn first_sentence(prose: Str, place: Place, method: Method) -> Text {
  trace(prose)
  copy with_short_name.revise(place, "{prose}!\n", change, method).text.cut('!').0
}

test "another document's article keeps its number" (place: Place, method: Method) {
  prose = any_start() + any_of(["du code civil", "de la loi n° 1", "du CGI", "du *code civil*"])
  expect first_sentence(prose, place, method).replace(" [à vérifier]", "") == prose
}

test "ours is revised, and an annex never leaves it without a flag" (place: Place, method: Method) {
  prose = any_start() + "du CDT"
  expected = prose.replace("article 12", "article 30")
  text = first_sentence(prose, place, method)
  marked = prose.replace("article 12", "article [à vérifier] 12")
  expect text == expected or (place is :annex and text == marked)
}

test "marks around a name after unlisted words change nothing" (place: Place, method: Method) {
  lead = "Voir l'article 12" + any_of([
    " susmentionné",
    ", dans sa rédaction initiale,",
    " (Taux) susdit",
    ",",
    " issu",
    " et",
  ])

  (link, name) = sim.one_of([
    ("du ", "code civil"),
    ("de l'", "arrêté"),
    ("d'un ", "décret"),
    ("du ", "Pacte"),
    ("du ", "CDT"),
  ])

  [usual, marked] = [Text(name), samples.name_in_marks(name)].list().map(written => {
    trace("{lead} {link}{written}")
    rows = with_short_name.revise(place, "{lead} {link}{written}.\n", change, method).changes.text
    rows.lines().filter(row => row.starts_with("1\t")).join("\n")  // The marks may add a line.
  }) else panic("there are two")

  // After a firm link, marks around the rulebook's name cast a doubt of their own.
  if name != "CDT" or lead.ends_with("susmentionné") { expect marked == usual }
}

test "the next word, sentence or table cell is no part of a reference" (method: Method) {
  rest = any_of([
    " préc. Le 2 du code civil vaut",
    " mod.\nL'article 15 du code civil vaut",
    "&nbsp;s'applique",
    "&nbsp;a pour objet",
    " <i>vaut</i>",
    " `vaut`",
    "</td><td>3</td>",
    "</p><p>Du code civil",
    "<br>2. Le taux",
    " < 3 du code civil",
  ])

  expect first_sentence("Voir l'article 12{rest}", :rulebook, method) == "Voir l'article 30{rest}"
}

test "a link that may start the next sentence casts doubt" (method: Method) {
  expect first_sentence("Voir l'article 12 préc. Du code civil", :rulebook, method)
    == "Voir l'article [à vérifier] 12 préc. Du code civil"
}
