// Reads the name of a point inside an article, such as "sous a)", "point 5)", "ii)" or "(b)".
import ./lexer { Lexer, Token }
import ./phrases { Phrase, Prefixes }

pub data Point {
  end: Size,
  has_lead: Bool,          // A word such as "sous" says that it's a point.
  has_lone_bracket: Bool,  // It ends with a ")" that it didn't open.
}

const leads: List<Text> = ["sous", "sous le", "sous-point", "point", "points", "lettre", "lettres"]

const lead_phrases = leads.map(lead => Phrase(lead, :aside))
const lead_prefixes = Prefixes(leads)

// False only if no point starts with this token.
pub inline fn may_start_point(lexer: Lexer, token: Token) -> Bool {
  head = lexer.head_at(token.start)
  may_be_lettering = token.end - token.start <= 2 or roman_digits.has(u8.wrap(head))
  lead_prefixes.may_match(head)
    | (token.role is :open_round)
    | (may_be_lettering & (token.role is :initials | :ordinary | :unit))
}

const roman_digits = ascii_set("ivxIVX")

// Returns the point that starts with this token, if one does.
pub inline fn point_at(lexer: Lexer, token: Token) -> Point? {
  if lexer.method is :masks and not may_start_point(lexer, token) { return none }
  any_point_at(lexer, token)
}

fn any_point_at(lexer: Lexer, token: Token) -> Point? {
  head = lexer.head_at(token.start)
  for lead in lead_phrases {
    if not lead.may_match(head) { continue }
    lead_end = lexer.phrase_end(token.start, lead.spelling) else continue
    if mark_at(lexer, lexer.token_after(lead_end), has_lead: true) is some(point) { return point }
  }

  mark_at(lexer, token, has_lead: false)
}

// Only a lead makes a point of a number, or of one letter with no bracket.
fn mark_at(lexer: Lexer, token: Token, has_lead: Bool) -> Point? {
  is_opened = token.role is :open_round
  mark = if is_opened { lexer.after(token) } else { token }
  spelling = lexer.text[mark.start..mark.end]
  is_mark = match mark.role {
    :initials | :ordinary | :unit => is_lettering(spelling)  // "e" is a unit, as in "2e".
    :number => has_lead
    else => false
  }

  if not is_mark { return none }

  var next = lexer.after(mark)
  if next.role is :suffix { next = lexer.after(next) }
  if next.role is :close_round {
    Point { end: next.end, has_lead, has_lone_bracket: not is_opened }
  } else if has_lead and not is_opened and spelling.size == 1 and mark.role is :initials | :unit {
    Point { end: mark.end, has_lead, has_lone_bracket: false }
  } else {
    none
  }
}

// One or two letters, or a Roman numeral.
fn is_lettering(spelling: [u8]) -> Bool {
  if spelling.size > 2 {
    return spelling.all(byte => byte.lower_ascii() is 'i' | 'v' | 'x')
  }

  not spelling.is_empty() and spelling.all(byte => byte.is_letter())
}
