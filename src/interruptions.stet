// Finds where a reference goes on after something that no wording lists, as in "l'article 12 (Taux
// réduit) du code civil". Each function returns where that ends, if it starts at `start`.
import ./lexer { Lexer, Token }
import ./sentences { ends_sentence, gap_start }

// How long an interruption may be, and how far from its list it may start.
pub const reach_bytes = 200

// False only if none starts with the token at `start..end`, outside round brackets.
pub fn may_start(lexer: Lexer, start: Size, end: Size, has_comma: Bool) -> Bool {
  group_end(lexer, start) is not none
    or mark_end(lexer, start) is not none
    or word_end(lexer, start, end) is not none
    or (has_comma and clause_end(lexer, start) is not none)
}

// Anything in square brackets or in quotes.
pub fn group_end(lexer: Lexer, start: Size) -> Size? {
  (opening, closing): (Str, Str) = match lexer.text[start..] {
    ['[', ..] => ("[", "]")
    [0xc2, 0xab, ..] => ("«", "»")
    [0xe2, 0x80, 0x9c, ..] => ("“", "”")
    ['"', ..] if gap_start(lexer.text, start) < start => ("\"", "\"")
    else => return none
  }

  closing_end(lexer, start + opening.size, opening, closing)
}

// The rest of what's in brackets that are open at `start`.
pub fn closing_end(lexer: Lexer, start: Size, opening: Str, closing: Str) -> Size? {
  var depth = 1
  for at in start..min(start + reach_bytes, lexer.text.size) {
    if lexer.text[at..].starts_with(closing) {
      depth -= 1
      if depth == 0 { return at + closing.size }
    } else if lexer.text[at..].starts_with(opening) {
      depth += 1
    }
  }

  none
}

// Markdown's emphasis, the end of a quotation or a link, a footnote's number, or a rare space.
pub fn mark_end(lexer: Lexer, start: Size) -> Size? {
  match lexer.text[start..] {
    ['*', ' ', ..] if gap_start(lexer.text, start) < start => none  // a bullet, or a product
    ['*' | '_' | '"' | ']', ..] => start + 1
    [0xc2, 0xbb | 0xb9 | 0xb2 | 0xb3, ..] => start + 2                                 // » ¹ ² ³
    [0xe2, 0x80, 0x80..=0x8f | 0x9d, ..] | [0xe2, 0x81, 0xb0..=0xb9, ..] => start + 3  // ” ⁴
    else => none
  }
}

// The usual verbs that take "de". In "l'article 12 issu de la loi", the article isn't the law's.
const verb_stems: List<Text> = [
  "issu", "relev", "relèv", "résult", "découl", "dépend", "bénéfici", "proven", "provien",
]

// One word before a document or a part of the article, as in "susmentionné du code" and "onzième
// alinéa". The word ends at `end`.
pub fn word_end(lexer: Lexer, start: Size, end: Size) -> Size? {
  if not lexer.is_letter_at(start) { return none }
  if indefinite_link_end(lexer, start) is some(link_end) { return link_end }
  next = lexer.token_after(end)
  if next.role is :aside { return end }
  if not leads_to_document(lexer, next) { return none }
  if verb_stems.any(stem => lexer.text[start..end].starts_with(stem)) { none } else { end }
}

// The rest of a clause between commas, as in ", dans sa rédaction initiale, du code civil". One
// that cites anything itself is more likely the start of a list.
pub fn clause_end(lexer: Lexer, start: Size) -> Size? {
  comma = start + try lexer.text[start..].first_items(reach_bytes).find(',')
  if not leads_to_document(lexer, lexer.token_after(comma + 1)) { return none }
  var token = lexer.token_at(start)
  while token.start < comma {
    if token.role is :document or token.role.is_keyword() { return none }
    if lexer.text[token.start] is ';' | ':' or ends_sentence(lexer, token) { return none }
    token = lexer.after(token)
  }

  if token.start == comma { comma } else { none }
}

fn leads_to_document(lexer: Lexer, token: Token) -> Bool {
  if token.role is :link | :back_link { return lexer.after(token).role is :document }
  indefinite_link_end(lexer, token.start) is not none
}

// "d'un" is only a link before a known document, since "d'un montant de" is so common.
fn indefinite_link_end(lexer: Lexer, start: Size) -> Size? {
  if lexer.text[start..] is not ['d' | 'D', '\'' | 0xe2, ..] { return none }
  end = try (lexer.phrase_end(start, "d'un") else lexer.phrase_end(start, "d'une"))
  if lexer.token_after(end).role is :document { end } else { none }
}
