// Draws sentences whose owner is known from how they're put together, and checks the whole revised
// text and table under moves of every kind. Another document's numbers must never change, and ours
// must follow their articles.
import sim
import ./in_memory
import ./moves
import ./samples { any_of }
import ./search { Method }

const words = samples.with_lines(samples.french, "document: tarif douanier")

// What becomes of a reference to our own article 12.
table Edit | moves: Str                     | label: Str {
  nothing  | ""                             | "12"
  renumber | "renumber 12 to 13"            | "13"
  swap     | "move 12 to 20\nmove 20 to 12" | "20"
  replace  | "renumber 12 to 14\ninsert 12" | "14"
  remove   | "remove 12\nrenumber 20 to 12" | "[12 supprimé]"
}

type Owner = ours | theirs | in_doubt

// The reference is `keyword` and the number 12, between `before` and `after`.
data Sentence { before: Text, keyword: Text, after: Text, owner: Owner }

fn book_with(prose: Str) -> Text { "Article 1\n{prose}\n\nArticle 12\nA\n\nArticle 20\nB\n" }

fn check(sentence: Sentence, change: Edit, method: Method) {
  Sentence { before, keyword, after, owner } = sentence
  prose = "{before}{keyword} 12{after}"
  trace(prose)
  all_moves = moves.parse(change.moves)
  revised = in_memory.revise(book_with(prose), all_moves, words, method)
  (label, note): (Str, Str) = match owner {
    :ours => (change.label, if change is :remove { "it names a removed article" } else { "" })
    :theirs => ("12", "")
    :in_doubt => ("[à vérifier] 12", "it isn't clear which document is meant")
  }

  // The rest of the text is as it would be if the sentence had no reference.
  rest = in_memory.revise(book_with("PROSE"), all_moves, words, method).text
  expect revised.text == rest.replace("PROSE", "{before}{keyword} {label}{after}")

  line = 2 + before.count("\n")
  kind = if note == "" { "rewritten" } else { "flagged" }
  row = "{line}\t{line}\t{kind}\t{keyword} 12\t{keyword} {label}\t{note}"
  rows = revised.changes.text.lines().filter(one => one.contains("\t{keyword} 12\t{keyword} "))
  expect rows.filter(one => one.starts_with("{line}\t")).join("\n")
    == if label == "12" { "" } else { row }
  expect revised.other_references == if owner is :theirs { 1 } else { 0 }
  expect revised.changes.flagged == if note == "" { 0 } else { 1 }
}

fn any_space() -> Text { any_of([" ", " ", "\u{a0}", "\u{202f}", "\n", "\r\n"]) }

fn any_keyword() -> Text { any_of(["article", "art.", "art", "article n°"]) }

fn any_name() -> Text {
  any_of([
    "Le code civil",
    "CGI",
    "Modifié par LOI n°2020-1721",
    "L’arrêté",
    "C. civ.",
    "CDT, ann. II",
    "Le tarif douanier",
    "Vu la directive 2006/112/CE",
    "Le livre des procédures fiscales",
    "Le règlement (UE)",
  ])
}

// Some words and marks that leave a sentence unfinished.
fn any_middle() -> Text {
  var text = ""
  for _ in 0..Sim.below(4) {
    text.add(any_of([
      ",", " -", " –", " :", " ;", " (", " «", " est réservé", " notamment", ", modèles", " (voir",
      " du 29 déc. 2020", " du 11.12.2006", ", cf.", ", chap. III", " (v. aussi", ", J.O. du 3 mai",
    ]))
    text.add(any_space())
  }

  if text.is_empty() { any_space() } else { text }
}

test "a bare keyword after another document's name keeps its number" (
  change: Edit,
  method: Method,
) {
  before = any_name() + any_middle()
  after = any_of([".", " (V)", ") est réservé.", ", alinéa 2."])
  check(Sentence { before, keyword: any_keyword(), after, owner: :in_doubt }, change, method)
}

test "any other keyword after a document's name is ours" (change: Edit, method: Method) {
  before = match Sim.below(3) {
    0 => {
      determiner = any_of(["l'", "L’", "de l'", "à l’", "cet ", "ledit ", "le présent\u{a0}"])
      any_name() + any_middle() + determiner
    }
    1 => any_name() + any_of([" vaut. ", " vaut.\n", " ? ", " ! ", "\n\n"]) + "Voir" + any_middle()
    else => any_of(["Le présent code", "La présente loi", "Le taux"]) + any_middle()
  }

  check(Sentence { before, keyword: any_keyword(), after: ".", owner: :ours }, change, method)
}

// Any letter, including those that are also words or units, or another usual name for a point.
fn any_point() -> Text {
  if Sim.below(2) == 0 { return "{Char(u8('a' + Sim.below(26)))})" }
  any_of(["ii)", "iv)", "xviii)", "aa)", "c bis)", "B)", "(b)", "(iii)"])
}

// Parts of an article, such as ", paragraphe 2, sous a) et b), ii),".
fn any_parts() -> Text {
  var text = any_of([",", "", ", paragraphe 2,", ", § 1, premier alinéa,", ", point 5),"])
  text.add(any_space() + any_of(["sous", "Sous", "point", "points", "lettre"]))
  text.add(any_space() + any_point())
  for _ in 0..Sim.below(4) {
    text.add(any_of([", ", " et ", " et\n", " ou ", " à ", " ", ", et sous ", ", point "]))
    text.add(any_point())
  }

  text + any_of([",", ",", "", ", deuxième tiret,"])
}

test "an article's parts don't change whose it is" (owner: Owner, change: Edit, method: Method) {
  ending = any_of(match owner {
    :ours => ["du présent code", "s'applique", "sous réserve de la loi", "et du code civil"]
    :theirs => ["de la directive 2006/112/CE", "du règlement (UE) n° 651/2014", "du tarif douanier"]
    :in_doubt => ["du Pacte", "de la même loi"]
  })

  (before, end) = sim.one_of([("Voir l'", "."), ("Le taux (voir l’", ") est dû.")])
  after = any_parts() + any_space() + ending + end
  check(Sentence { before, keyword: any_keyword(), after, owner }, change, method)
}

// A word that no wording lists.
fn any_unlisted_word() -> Text {
  var word = any_of(["b", "sus", "é", "re\u{301}"])
  for _ in 0..=Sim.below(3) { word.add(any_of(["ta", "mo", "né", "qui", "ment"])) }
  word
}

fn any_unlisted_words() -> Text {
  var text = any_of(["", "", "dans la ", "à l'", "sauf "]) + any_unlisted_word()
  for _ in 0..Sim.below(3) {
    text.add(any_of([" ", " de ", " d’", " "]) + any_unlisted_word())
  }

  text
}

// What a drafter may put after an article's number without turning to anything else.
fn any_interruption() -> Text {
  known = any_of(["", "", "", " modifié", " (2°)"])
  known + match Sim.below(6) {
    0 => any_space() + any_unlisted_word()
    1 => ",{any_space()}{any_unlisted_word()} alinéa,"
    2 => ",{any_space()}{any_unlisted_words()},"
    3 => any_of(["**", "_", " »", "”", "\"", "¹", "[1]", "](#a)", ", I.,", "\u{200b}"])
    else => {
      (open, close) = sim.one_of([("(", ")"), ("[", "]"), ("«\u{a0}", "\u{a0}»"), ("“", "”")])
      any_space() + open + any_unlisted_words() + close
    }
  }
}

test "words that aren't listed hide no document, and make none of ours another's" (
  is_ours: Bool,
  change: Edit,
  method: Method,
) {
  ending = any_of(
    if is_ours {
      ["du présent code", "s'applique", "et du code civil", "déroge à la loi", "et ses suites"]
    } else {
      ["du code civil", "de la loi n° 2020-1", "de l’arrêté", "du tarif douanier", "d'un décret"]
    }
  )

  after = any_interruption() + any_space() + ending + "."
  owner: Owner = if is_ours { :ours } else { :in_doubt }
  check(Sentence { before: "Voir l'", keyword: any_keyword(), after, owner }, change, method)
}

test "a document that's named straight after a reference puts it in doubt" (
  change: Edit,
  method: Method,
) {
  parts = any_of(["", "", ", al. 2", " § 1", ", sous a)"])
  after = parts + any_of([" ", ", ", " (", " – "]) + any_of(["CGI", "C. civ.", "code civil"])
  sentence = Sentence { before: "Voir l'", keyword: any_keyword(), after, owner: :in_doubt }
  check(sentence, change, method)
}

// What may stand between two items of a list.
fn any_list_interruption() -> Text {
  joint = any_of([" et ", " ou ", ", ", ", et ", " ainsi que "])
  match Sim.below(4) {
    0 => joint + any_unlisted_word() + " "
    1 => "{any_of([" et", " ou", ""])}, {any_unlisted_words()}, "
    else => (any_interruption() + joint).replace(",,", ",")
  }
}

test "an interrupted list is flagged, and keeps all its numbers" (change: Edit, method: Method) {
  (keyword, first) = sim.one_of([("articles", "1 et 20"), ("articles", "1 à 20"), ("art.", "20")])
  list = "{first}{any_list_interruption()}12{any_of([".", " s'appliquent.", " à 20."])}"
  trace(list)
  all_moves = moves.parse(change.moves)
  revised = in_memory.revise(book_with("Les {keyword} {list}"), all_moves, words, method)
  expect revised.text.contains("Les {keyword} [à vérifier] {list}\n")
  expect revised.changes.flagged == 1
}

test "a quantity after a list isn't taken for more of it" {
  after = each(
    " fixent 12 taux",
    ", en 2027, sont",
    " et pendant 12 exercices",
    ", le cas échéant, 12 jours après",
    ", au taux de 5,5 ou 12",
    ", pour les années 2026, 2027 et 2028",
    ", page 12",
    ", p. 12",
  )

  rulebook = book_with("Les articles 1 et 20{after}.")
  expect in_memory.revise(rulebook, moves.parse("renumber 12..20 to 13"), words, :masks).text
    .contains("Les articles 1 et 21{after}.")
}

// How the second item of an enumeration starts its line.
fn any_item_mark() -> Text {
  mark = any_of(["-", "–", "*", "•", "2.", "2)", "2°", "(2)", "2 -", "b)", "(b)", "II", "B."])
  any_of(["\n", "\r\n", "\n  "]) + mark + " "
}

test "an enumeration's next item is no part of a reference" (change: Edit, method: Method) {
  reference = any_of(["de l'article 12", "de l'art. 12", "des articles 1 à 12"])
  next_item = any_of(["", ",", " ;"]) + any_item_mark() + any_of(["du code civil", "les biens"])
  prose = any_of([reference, reference, "du présent article", "de cet article"]) + next_item
  trace(prose)
  rulebook = book_with(prose).replace("Article 12\n", "Article 2\nArticle 12\n")
  all_moves = moves.parse("{change.moves}\nrenumber 2 to 3")
  revised = in_memory.revise(rulebook, all_moves, words, method)
  expect revised.text.contains(next_item)
  expect revised.other_references == 0
}

test "both ends of a range that repeats its keyword are flagged" (change: Edit, method: Method) {
  aside = any_of(["", "", " inclus", ", alinéa 2", " (taux)", ", sous a)", "**"])
  through = any_space() + any_of(["à", "jusqu'à", "jusqu’à"]) + any_of([" l'", " l’", " "])
  (first, last) = (any_keyword(), any_keyword())
  rulebook = book_with("De l'{first} 1{aside}{through}{last} 20.")
  trace(rulebook)
  revised = in_memory.revise(rulebook, moves.parse(change.moves), words, method)
  expect revised.text.contains("{first} [à vérifier] 1{aside}{through}{last} [à vérifier] 20.")
}

// These are the spaces that Unicode gives the property <noBreak>.
test "a nonbreaking space reads as an ordinary one, and a new suffix doesn't break away" {
  (space, method) = (each("\u{a0}", "\u{2007}", "\u{202f}"), each(Method.all))
  rulebook = book_with(
    each(
      "Voir les articles 1 à 12 et 20 du présent code, ou l'article 12 de la loi.",
      "Source : CGI art. 12, et son article 20. L'article 1 000 et l'article 12, alinéa 2.",
    )
  )

  change = "move 12 to 20 bis"
  usual = in_memory.revise(rulebook, moves.parse(change), words, method).text
  spaced_moves = moves.parse(change.replace(" ", space))
  revised = in_memory.revise(rulebook.replace(" ", space), spaced_moves, words, method).text
  expect revised.replace(space, " ") == usual
  expect not revised.contains(" bis")
}

// Emphasis, a link or guillemets.
fn in_marks(inside: Str) -> Text {
  (open, close) = sim.one_of([
    ("*", "*"),
    ("**", "**"),
    ("_", "_"),
    ("***", "***"),
    ("[", "](#a1)"),
    ("[", "][a]"),
    ("**[", "](a.md)**"),
    ("[_", "_](#a)"),
    ("«", "»"),
    ("«\u{a0}", "\u{a0}»"),
    ("«\n**", "** »"),
  ])

  "{open}{inside}{close}"
}

// What makes another article of a number, in a form that can't be rewritten.
fn any_marked_suffix() -> Text {
  accented = samples.any_accented_suffix()
  if Sim.below(6) == 0 { return any_space() + accented }
  latin = any_of(["bis", "TER", "quater", "sexdecies", "quadragies", "bis A", "bisA", accented])
  any_of(["", any_space()]) + match Sim.below(5) {
    0 => any_of(["ᵇⁱˢ", "ᵗᵉʳ", "ˢᵉˣⁱᵉˢ", "ⁿᵒⁿⁱᵉˢ", "𐞥ᵘᵃᵗᵉʳ", "ᴬ", "ª", "**ᵇⁱˢ**", "bisA"])
    1 => any_of(["({latin})", "( {latin} )", "(*{latin}*)", "^{latin}^"])
    2 => in_marks(latin)
    else => {
      (open, close) = sim.one_of([("sup", "sup"), ("I", "I"), ("span class=\"s\"", "span")])
      "<{open}>{any_of([latin, latin, "A", "A bis", "er"])}</{close}>"
    }
  }
}

// A number that stands for 12 or one of its neighbors, and its text up to the last digit.
fn any_marked_number() -> (Text, Text) {
  number = match Sim.below(4) {
    0 | 1 => "12" + any_marked_suffix()
    2 => in_marks(any_of(["12", "12", "12 bis", "12ᵇⁱˢ"]))
    else => in_marks("12") + any_of([" bis", "ᵇⁱˢ"])
  }

  (copy number, number.cut_text("12").0 + "12")
}

test "a number in marks is flagged once, and never rewritten" (change: Edit, method: Method) {
  (keyword, (number, shown)) = (any_keyword(), any_marked_number())
  rest = number + any_of([".", " s'applique.", ", alinéa 2, du présent code.", " et la loi."])
  trace(rest)
  rulebook = book_with("Voir l'{keyword} {rest}")
  revised = in_memory.revise(rulebook, moves.parse(change.moves), words, method)
  expect revised.text.contains("Voir l'{keyword} [à vérifier] {rest}\n")
  cell = shown.replace("\n", " ")
  note = "a number isn't in a form that can be revised"
  expect revised.changes.text.contains(
    "\tflagged\t{keyword} {cell}\t{keyword} [à vérifier] {cell}\t{note}\n"
  )

  again = in_memory.revise(revised.text, [], words, method)
  expect (again.text, again.changes.flagged) == (revised.text, 1)
}

test "before another document, it's skipped" (change: Edit, method: Method) {
  citation = "Voir l'{any_keyword()} {any_marked_number().0} du code civil."
  trace(citation)
  revised = in_memory.revise(book_with(citation), moves.parse(change.moves), words, method)
  expect revised.text.contains(citation)
  expect (revised.other_references, revised.changes.flagged) == (1, 0)
}

test "a list that has a number in marks is flagged as a whole" (change: Edit, method: Method) {
  (keyword, first) = sim.one_of([("articles", "1, 20"), ("articles", "1 à 20"), ("art.", "20")])
  joint = any_of([" et ", ", ", " ou ", " à ", " et notamment ", " et, le cas échéant, "])
  list = "{first}{joint}{any_marked_number().0}."
  trace(list)
  all_moves = moves.parse(change.moves)
  revised = in_memory.revise(book_with("Les {keyword} {list}"), all_moves, words, method)
  expect revised.text.contains("Les {keyword} [à vérifier] {list}\n")
}

test "marks that hold no part of a number leave a reference as it is" {
  after = each(
    " (Pharmacies)",
    " (terrains)",
    " (a)",
    " (V)",
    " (I bis)",
    "¹",
    "<sup>1</sup>",
    "[1](#note)",
    " « 2 roues »",
    " et « 30 jours »",
    " <em>in fine</em>",
  )

  rulebook = book_with("Voir l'article 12{after}")
  expect in_memory.revise(rulebook, moves.parse("renumber 12 to 13"), words, each(Method.all)).text
    == rulebook.replace("12", "13")
}

test "a footnote's call or a bullet after a keyword is no reference" {
  after = each(
    " (1)",
    " [1]",
    "[^1]",
    "<sup>1</sup>",
    "¹",
    "\n* 12 gants",
    "**\n12. Le",
    " «\n\n12",
    " *un*",
  )
  rulebook = book_with("Le présent article{after}")
  expect in_memory.revise(rulebook, [], words, each(Method.all)).own_references == 0
}

test "a former number is treated as after \"ancien\", however \"ex\" is joined on" (
  change: Edit,
  method: Method,
) {
  joint = any_of(["-", "-", "\u{2010}", "\u{2011}", "–", "-\n", " - ", "-**", any_space()])
  (lead, ex) = (any_of(["Voir l'", "Les ", "(", "CGI, "]), any_of(["ex", "Ex", "EX", "*ex*"]))
  reference = any_of(["{any_keyword()} 12", "articles 1 et 12", "articles 12 à 20"])
    + any_of([".", " du présent code", " du code civil"])
  trace(lead + ex + joint + reference)
  all_moves = moves.parse(change.moves)
  gap = if joint.contains("\n") { "\n" } else { " " }
  (usual, revised) = (
    in_memory.revise(book_with("{lead}ancien{gap}{reference}"), all_moves, words, method),
    in_memory.revise(book_with(lead + ex + joint + reference), all_moves, words, method),
  )

  expect revised.text == usual.text.replace("ancien{gap}", ex + joint)
  expect revised.changes.text == usual.changes.text
}

test "every accented suffix is read as \"décies\" is" (change: Edit, method: Method) {
  prose = any_of(["Voir l'article ", "Les articles 1 à ", "Les articles 1 X, 20 X et ", "art. "])
    + any_of(["12 X", "12X", "12\nX", "12 et X"])
    + any_of([".", " du code civil", ", alinéa 2, du présent code", " et 20", " du Pacte"])
  suffix = samples.any_accented_suffix()
  trace((prose, suffix))
  [usual, revised] = ["décies", suffix].list().map(word => {
    in_memory.revise(book_with(prose.replace("X", word)), moves.parse(change.moves), words, method)
  }) else panic("there are two")

  expect revised.text == usual.text.replace("décies", suffix)
  expect revised.changes == usual.changes
}

test "no other accented word is taken for a suffix" {
  word = each("visés", "modifiés", "associés", "après", "dès", "très", "liés", "créés", "séries")
  rulebook = book_with("Voir les articles 1 et 12 {word} ici.")
  expect in_memory.revise(rulebook, moves.parse("renumber 12 to 13"), words, each(Method.all)).text
    == rulebook.replace("12", "13")
}

test "whatever leaves out a range's end is flagged as \"exclu\" is" (change: Edit, method: Method) {
  prose = "Les articles 1 à 12" + any_of([" X", ", X,", " (X)"]) + any_of([".", " du code civil"])
  left_out = any_of(["non", "NON"]) + any_of([any_space(), "-"]) + any_of(["compris", "inclus"])
  [usual, revised] = ["exclu", left_out].list().map(word => {
    in_memory.revise(book_with(prose.replace("X", word)), moves.parse(change.moves), words, method)
  }) else panic("there are two")

  expect revised.text == usual.text.replace("exclu", left_out)
  expect revised.changes.flagged == usual.changes.flagged
}

test "1er is read the same with any space inside it" (method: Method) {
  spaced = "1" + any_space() + any_of(["er", "ER", "ᵉʳ"])
  prose = any_of([
    "L'article X",
    "L'article X bis",
    "Les articles X et 12",
    "Les articles X à 20",
    "Les articles 12 et X",
    "L'article 12, X alinéa,",
    "Les articles 1 à 20, X alinéa,",
    "Les articles 12 et 20, X janvier,",
  ]) + any_of([".", " du code civil.", " s'applique."])
  trace((prose, spaced))
  change = any_of(["move 1 to 101", "renumber 1 to 1 bis", "remove 1", "move 12 to 30", ""])
  [usual, revised] = ["1er", spaced].list().map(first => {
    in_memory.revise(book_with(prose.replace("X", first)), moves.parse(change), words, method)
  }) else panic("there are two")

  expect revised.text.replace(spaced, "1er") == usual.text
  expect revised.changes.flagged == usual.changes.flagged
}
