// Finds where a reference goes on after something that no wording lists, as in "l'article 12 (Taux
// réduit) du code civil" and "articles 1 à 5 et, le cas échéant, 13".
import ./corrections { may_lead_to_point }
import ./lexer { Lexer, Token }
import ./links
import ./lists
import ./marks { is_no_mark }
import ./odd_numbers
import ./rare_spaces { rare_space_end }
import ./reading { Seen, byte_at }
import ./sentences { ends_sentence, gap_start }

// How long an interruption may be, and how far from its list it may start.
pub const reach_bytes = 200

// False only if none starts with this token, outside round brackets.
pub inline fn may_start(lexer: Lexer, token: Token, has_comma: Bool) -> Bool {
  claim if lexer.has_read(token) { result == not is_ruled_out(lexer, token.seen(), has_comma) }

  rest = lexer.text[token.start..]
  if rest is ['[' | ']' | '"' | '*' | '_' | '`' | '~' | '<' | '&' | 0xc2 | 0xe2, ..] { return true }
  if odd_numbers.may_be_suffix(lexer.text, token.start, token.end) { return true }
  if may_lead_to_point(lexer.text, token.start) { return true }
  if has_comma and rest.first_items(reach_bytes).has(',') { return true }
  if token.role is not :ordinary { return false }
  next = lexer.after(token)
  next.role is not :ordinary | :determiner | :through | :stop
    or may_be_indefinite(lexer.text, token.start)
    or may_be_indefinite(lexer.text, next.start)
    or marks.may_open(lexer.text, next.start)
}

pub spec fn is_ruled_out(lexer: Lexer, token: Seen, has_comma: Bool) -> Bool {
  0 <= token.start <= token.end <= lexer.text.size
    and is_no_mark(lexer.text, token.start)
    and not odd_numbers.may_be_suffix(lexer.text, token.start, token.end)
    and not may_lead_to_point(lexer.text, token.start)
    and (not has_comma or is_no_clause(lexer.text, token.start))
    and (token.role is not :ordinary or is_no_word(lexer, token))
}

spec fn is_no_clause(text: [u8], start: Int) -> Bool {
  0 <= start <= text.size and not text[start..].first_items(reach_bytes).has(',')
}

spec fn is_no_word(lexer: Lexer, token: Seen) -> Bool {
  next = lexer.prose().after(token.end)
  next.role is :ordinary | :determiner | :through | :stop
    and not may_be_indefinite(lexer.text, token.start)
    and not may_be_indefinite(lexer.text, next.start)
    and not marks.may_open(lexer.text, next.start)
}

// Anything in square brackets or in quotes.
pub fn group_end(lexer: Lexer, start: Size) -> Size? {
  claim if is_no_mark(lexer.text, start) { result is none }

  (opening, closing): (Str, Str) = match lexer.text[start..] {
    ['[', ..] => ("[", "]")
    [0xc2, 0xab, ..] => ("«", "»")
    [0xe2, 0x80, 0x9c, ..] => ("“", "”")
    ['"', ..] if gap_start(lexer.text, start) < start => ("\"", "\"")
    else => return none
  }

  marks.bracket_end(lexer, start + opening.size, opening, closing)
}

// Words that the reference may go on after, and what it would go on with.
pub data Words { end: Size, sequel: Sequel }

pub type Sequel =
  | owner   // a link and a known document, or else a part of the article
  | number  // which isn't a quantity
  | joint   // and then such a number

// The usual verbs that take "de". In "l'article 12 issu de la loi", the article isn't the law's.
const verb_stems: List<Text> = [
  "issu", "relev", "relèv", "résult", "découl", "dépend", "bénéfici", "proven", "provien",
]

// A number after one of these is a date, a quantity or a place in a book.
const number_leads: List<Text> = [
  "en", "sur", "sous", "pour", "avec", "sans", "entre", "vers", "dès", "depuis", "avant", "après",
  "pendant", "durant", "page", "pages", "note",
]

// One word, as in "susmentionné du code", "onzième alinéa" and "notamment 14".
pub fn word_at(lexer: Lexer, token: Token) -> Words? {
  claim if lexer.has_read(token) and is_no_word(lexer, token.seen()) { result is none }

  (start, end) = (token.start, token.end)
  if indefinite_link_end(lexer, start) is some(link_end) {
    return Words { end: link_end, sequel: :owner }
  }

  next = lexer.after(token)
  if next.role is :aside { return Words { end, sequel: :owner } }
  sequel = try sequel_at(lexer, next)
  word = lexer.text[start..end]
  is_usual = match sequel {
    :owner => verb_stems.any(stem => word.starts_with(stem))
    :number => number_leads.any(known => word.equals_no_case_ascii(known))
    :joint => false
  }

  if is_usual { none } else { Words { end, sequel } }
}

// The rest of a clause between commas, as in ", dans sa rédaction initiale, du code civil". One
// that cites anything itself is more likely the start of a list.
pub fn clause_at(lexer: Lexer, start: Size) -> Words? {
  claim if is_no_clause(lexer.text, start) { result is none }

  comma = start + try lexer.text[start..].first_items(reach_bytes).find(',')
  sequel = try sequel_at(lexer, lexer.token_after(comma + 1))
  if sequel is not :owner and lexer.text[..comma] is [.., '0'..='9'] { return none }  // 2026, 2027
  var token = lexer.token_at(start)
  while token.start < comma {
    if token.role is :document or token.role.is_keyword() { return none }
    if lexer.text[token.start] is ';' | ':' or ends_sentence(lexer, token) { return none }
    token = lexer.after(token)
  }

  if token.start == comma { Words { end: comma, sequel } } else { none }
}

fn sequel_at(lexer: Lexer, token: Token) -> Sequel? {
  match token.role {
    :link | :back_link => {
      next = lexer.after(token)
      name = links.document_in_marks(lexer, next) else next
      if name.role is :document | :present { :owner } else { none }
    }
    :ordinary => if indefinite_link_end(lexer, token.start) is none { none } else { :owner }
    :comma | :also | :otherwise => {
      (_, next) = try lists.read_joint(lexer, token)
      if may_be_item(lexer, next) { :joint } else { none }
    }
    else => if may_be_item(lexer, token) { :number } else { none }
  }
}

inline fn may_be_item(lexer: Lexer, token: Token) -> Bool {
  number = marks.inner_token(lexer, token)
  number.role is :number | :figure and lexer.after(number).role is not :unit
}

// "d'un" is only a link before a known document, since "d'un montant de" is so common.
fn indefinite_link_end(lexer: Lexer, start: Size) -> Size? {
  claim may_be_indefinite(lexer.text, start) or result is none

  if not may_be_indefinite(lexer.text, start) { return none }
  end = try (lexer.phrase_end(start, "d'un") else lexer.phrase_end(start, "d'une"))
  next = lexer.token_after(end)
  if next.role is :document { end } else { links.document_in_marks(lexer, next)?.start }
}

inline fn may_be_indefinite(text: [u8], start: Int) -> Bool {
  0 <= start <= text.size and text[start..] is ['d' | 'D', '\'' | 0xe2, ..]
}
