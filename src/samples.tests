// Wordings and texts for the tests that compare fast code with its plain version.
import sim
import ./wording { Wording }

pub const french = Wording.french()

// Has phrases that are long, that overlap, or that start or end with something other than a letter.
pub const odd = with_odd_phrases()

fn with_odd_phrases() -> Wording {
  var wording = Wording.french()
  wording.add_lines("""
    singular: règle, §, chapitre
    own: code des taxes de Bordurie, notre
    document: CC, j, *5, l'acte, 'acte', loi d'État, anticonstitutionnellement, œuvre×, t. b.
    ordinary: dernier article 2, voir art., loi. Voir, décret-loi
    division: * bloc, z
    """) catch _ {
    panic("the lines are well formed")
  }

  wording
}

pub fn any_wording() -> read Wording {
  if Sim.below(2) == 0 { french } else { odd }
}

const words = choices("""
  article|Article|articles|ARTICLES|art.|art|arts.|article n°|règle|§|1|2|3|4|12|1er|1ᵉʳ|premier|2-1
  000|bis|ter|quadragies|à|À|a\u{300}|et|ou|et/ou|et suivants|et s.|du|de|de la|de\tl’|de l'|du même
  de cette même|l'|L’|les|aux|son|ancien|par|voir|Voir|présent|notre|code|Code|loi|LOI|loi d’état
  code des taxes de Bordurie|DÉCRET|décret-loi|arrêté|arrête|livre des procédures fiscales|C. civ.
  CC|j|*5|acte|'acte'|t. b.|anticonstitutionnellement|œuvre|×|÷|é|ÿ|ß|alinéa|dernier|sous|point
  lettre|a|b)|(ii)|A|IV|L.|jours|%|€|°|déc.|cf.|[|supprimé]|[à vérifier]|,|,|.|.|;|:|?|(|)|-|–|😀
  """)

fn choices(text: Str) -> List<Text> { text.replace("\n", "|").split('|').map(word => copy word) }

pub fn any_word() -> Text { sim.one_of(words) }

pub fn any_gap() -> Text {
  if Sim.below(2) == 0 { return " " }
  sim.one_of(["", "", "\u{a0}", "\u{202f}", "  ", "\t", "\n", "\r\n", "\n\n"])
}

// Words that the grammar knows, and near misses, in no order.
pub fn any_prose(count: Int) -> Text {
  var text = ""
  for _ in 0..count { text.add(any_word() + any_gap()) }
  text
}
