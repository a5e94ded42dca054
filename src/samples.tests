// The wordings that the tests share, and generators of texts and moves.
import sim
import unicode
import ./labels
import ./wording { Wording }

pub const french = Wording.french()

// Has phrases that are long, that overlap, or that start or end with something other than a letter.
pub const odd = with_lines(french, """
  singular: règle, §, chapitre
  own: code des taxes de Bordurie, notre
  document: CC, j, *v, l'acte, 'acte', loi d'État, anticonstitutionnellement, œuvre×, t. b.
  ordinary: dernier article, voir art., loi. Voir, décret-loi, arts., et le
  division: * bloc, z
  """)

pub fn with_lines(take wording: Wording, lines: Str) -> Wording {
  wording.add_lines(lines) catch _ { panic("the lines are well formed") }
  wording
}

const with_digits = with_lines(odd, "ordinary: dernier article 2, et 3\ndivision: art. 4")

pub fn any_wording() -> read Wording {
  match Sim.below(5) {
    0 | 1 => french
    2 | 3 => odd
    else => with_digits
  }
}

const roles = choices("""
  singular|plural|abbreviation|link|back_link|own|document|document|aside|unit|ordinary|division
  """)

// A wording of a user's own, whose phrases are cut from the text so that they stand in it. They may
// start or end anywhere, even inside a word. A line that's refused is left out.
pub fn any_wording_for(text: Str) -> Wording {
  var wording = copy french
  characters = text.char_list()
  for _ in 0..Sim.below(7) {
    var from = Sim.below(characters.size + 1), to = from + 1 + Sim.below(sim.one_of([3, 9, 24]))
    if Sim.below(4) > 0 { from = word_edge(characters, from) }
    if Sim.below(4) > 0 { to = word_edge(characters, max(to, from + 1)) }
    var phrase = ""
    for character in characters.first_items(max(from, to))[from..] {
      phrase.push_char(if character is '\n' | '\r' { ' ' } else { character })
    }

    // A digit in any phrase turns some shortcuts off, so most are cut short at one.
    if Sim.below(8) > 0 {
      phrase.truncate(phrase.bytes.find_where(u8.is_digit) else phrase.size)
    }

    line = "{sim.one_of(roles)}: {phrase.cut(',').0}"
    trace(line)
    wording.add_lines(line) catch _ {}
  }

  wording
}

// Returns the first place from `from` on that's next to a space or a mark.
fn word_edge(characters: [Char], from: Size) -> Size {
  for at in max(from, 1)..characters.size {
    if [characters[at - 1], characters[at]].any(one => one is ' ' | '\n' | '\'' | '.' | '(') {
      return at
    }
  }

  characters.size
}

const words = choices("""
  article|Article|articles|ARTICLES|art.|art|arts.|article n°|règle|§|1|2|3|4|12|1er|1ᵉʳ|premier|2-1
  000|bis|ter|quadragies|à|À|a\u{300}|et|ou|et/ou|et suivants|et s.|du|de|de la|de\tl’|de l'|du même
  de cette même|l'|L’|les|aux|son|ancien|par|voir|Voir|présent|notre|code|Code|loi|LOI|loi d’état
  code des taxes de Bordurie|DÉCRET|décret-loi|arrêté|arrête|livre des procédures fiscales|C. civ.
  CC|j|*v|acte|'acte'|t. b.|anticonstitutionnellement|œuvre|×|÷|é|ÿ|ß|alinéa|dernier|sous|point
  lettre|a|b)|(ii)|A|IV|L.|jours|%|€|°|déc.|cf.|[|supprimé]|[à vérifier]|,|,|.|.|;|:|?|(|)|-|–|😀
  *|«|»|]|d'un|issu|**2**|[3](#a)|ᵇⁱˢ|(ter)|<sup>|</sup>|bisA|ex-|sexiès|TÈR|visés
  préc.|al|&nbsp;|<i>|</i>|`|non compris
  """)

fn choices(text: Str) -> List<Text> { text.replace("\n", "|").split('|').map(word => copy word) }

// Is `sim.one_of`, but makes Texts of literals, so that the choice can be stored or added to.
pub fn any_of(choices: List<Text>) -> Text { sim.one_of(choices) }

pub fn any_word() -> Text { sim.one_of(words) }

pub fn any_gap() -> Text {
  if Sim.below(2) == 0 { return " " }
  sim.one_of(["", "", "\u{a0}", "\u{202f}", "\u{2007}", "  ", "\t", "\n", "\r\n", "\n\n"])
}

// Any Latin suffix, in either case, with an accent on one or more of its letters "e".
pub fn any_accented_suffix() -> Text {
  plain: List<Text> = labels.suffixes[2..].list() + ["novies", "sedecies", "quadragies"]
  parts = sim.one_of(plain).split('e').map(part => copy part)
  surely_accented = 1 + Sim.below(parts.size - 1)
  var word = copy parts[0]
  for at in 1..parts.size {
    is_accented = at == surely_accented or Sim.below(4) == 0
    word.add(if is_accented { sim.one_of(["è", "é", "e\u{300}", "e\u{301}"]) } else { "e" })
    word.add(parts[at])
  }

  if Sim.below(4) == 0 { unicode.upper(word) } else { word }
}

// A space that the lexer doesn't take for one.
pub fn any_rare_space() -> Text {
  sim.one_of([
    "&nbsp;",
    "&#160;",
    "&#xA0;",
    "&ensp;",
    "\u{2002}",
    "\u{2003}",
    "\u{200a}",
    " \u{2003}",
    "&nbsp;&nbsp; ",
  ])
}

// A whole line, with any marks around it.
pub fn decorated(line: Str) -> Text {
  (before, after) = sim.one_of([("", ""), ("", ""), ("**", "**"), ("_", "_"), ("## ", " ##")])
  unseen = any_of(["", "", "", "\u{c}", "\u{feff}", "\u{200b}", "\u{2003}"])
  "{unseen}{any_of(["", "", "# "])}{before}{line}{after}{any_of(["\n", "\r\n", "\u{c}\n"])}"
}

// A name inside one to three pairs of quotes or of Markdown's marks.
pub fn name_in_marks(name: Str) -> Text {
  var text: Text = name
  for _ in 0..=Sim.below(3) { text = sim.one_of(name_marks).replace("X", text) }
  text
}

const name_marks = choices("""
  *X*|**X**|_X_|`X`|~~X~~|[X](a.md)|[X][a]|[X]|"X"|'X'|“X”|‘X’|‹X›|„X“|«X»|« X »|«\u{a0}X\u{a0}»
  «\u{202f}X\u{202f}»|«&nbsp;X&nbsp;»|<i>X</i>|<A href="a.html">X</A>
  """)
  + ["«\nX »", "«\r\n> X »"]

// Words that the grammar knows, and near misses, in no order.
pub fn any_prose(count: Int) -> Text {
  var text = ""
  for _ in 0..count { text.add(any_word() + any_gap()) }
  text
}

// The articles are numbered from 1 to `count`, unless the prose happens to make a heading too.
pub fn any_rulebook(count: Int, prose_words: Int) -> Text {
  line_break = sim.one_of(["\n", "\n", "\r\n"])
  var text: Text = sim.one_of(["", "", "\u{feff}", "\n", "Voir l'article 2.\n"])
  for number in 1..=count {
    while Sim.below(4) == 0 {
      text.add(sim.one_of([
        "Chapitre 2",
        "# TITRE II : art. 1",
        "Annexe",
        "Z 1",
        "* bloc",
        "## Fin",
        "{line_break}Fin : art. 1{line_break}{sim.one_of(["===", "---"])}",
        "### Art. 2 vaut",
        "Sous-chapitre I :",
        "Paragraphe 2 :",
        "Article IV",
        "ART. {1 + Sim.below(count)} DU CODE",
      ]))
      text.add(line_break)
    }

    text.add(sim.one_of(["", "", "", "# ", "## ", "\u{a0}", " ".repeat(250)]))
    text.add(sim.one_of(["Article ", "Article ", "ART.\u{a0}", "Art"]) + "{number}")
    text.add(sim.one_of([line_break, line_break, ". ", " : ", "{line_break}---{line_break}"]))
    for _ in 0..Sim.below(4) { text.add(any_sentence(count, prose_words)) }
    if number < count or Sim.below(2) == 0 { text.add(line_break.repeat(1 + Sim.below(2))) }
  }

  text
}

// Has a reference, which most often can be resolved.
fn any_sentence(article_count: Int, prose_words: Int) -> Text {
  keyword = sim.one_of(["l'article", "aux articles", "aux articles", "(art.", "L’art.", "des art"])
  var text = any_prose(Sim.below(prose_words + 1)) + keyword
  for index in 0..=Sim.below(if keyword == "l'article" { 1 } else { 3 }) {
    first = 1 + Sim.below(article_count)
    text.add("{if index > 0 { sim.one_of([",", " et", " ou"]) } else { "" }}{any_space()}{first}")
    if keyword != "l'article" and Sim.below(2) == 0 {
      text.add("{any_space()}à{any_space()}{first + Sim.below(article_count - first + 2)}")
    }
  }

  if Sim.below(3) == 0 { return text + any_gap() + any_prose(3) }
  text + sim.one_of([". ", ". ", ") ", " du code ", " du présent ", " ", ", "])
}

fn any_space() -> Text {
  sim.one_of([" ", " ", " ", "\u{a0}", "\u{202f}", "  ", "\n", "\t"])
}

// Moves of every kind for articles 1 to `count`, singly and in blocks. They seldom clash.
pub fn any_moves(count: Int) -> Text {
  var text = "", first = 1, shift = 0
  while first <= count {
    last = min(first + Sim.below(2) * Sim.below(4), count)
    match Sim.below(8) {
      0 => text.add("remove {first}..{last}\n")
      1 => text.add("move {first}..{last} to {sim.one_of([100, 1 << 40]) * (count + 1 - first)}\n")
      2 if first == last =>
        text.add("move {first} to {Sim.below(count)} {labels.suffixes[first]}\n")
      else => if shift > 0 { text.add("renumber {first}..{last} to {first + shift}\n") }
    }

    if Sim.below(5) == 0 { text.add("insert {first - 1 + shift} vicies\n") }
    if Sim.below(6) == 0 { shift += 1 }
    first = last + 1
  }

  text
}
