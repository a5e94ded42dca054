// Reads the name of a point inside an article, such as "sous a)", "point 5)", "ii)" or "(b)".
import ./lexer { Lexer, Token }
import ./phrases { Prefixes }
import ./reading { Seen, byte_at, stands_at }

pub data Point {
  end: Size,
  has_lead: Bool,          // A word such as "sous" says that it's a point.
  has_lone_bracket: Bool,  // It ends with a ")" that it didn't open.
}

const leads: List<Text> = ["sous", "sous le", "sous-point", "point", "points", "lettre", "lettres"]

const lead_prefixes = Prefixes(leads)

// Whether a token is neither a lead nor a mark, nor the bracket before one.
pub spec fn is_no_point(text: [u8], token: Seen) -> Bool {
  may_be_lettering =
    token.end - token.start <= 2 or byte_at(text, token.start).lower_ascii() is 'i' | 'v' | 'x'
  token.role is not :open_round
    and not (may_be_lettering and token.role is :initials | :ordinary | :unit)
    and every lead in leads { not stands_at(text, token.start, lead) }
}

// False only if no point starts with this token.
pub inline fn may_start_point(lexer: Lexer, token: Token) -> Bool {
  claim result or is_no_point(lexer.text, token.seen())

  head = lexer.head_at(token.start)

  prove every lead in leads {
    if stands_at(lexer.text, token.start, lead) { lead_prefixes.may_match(head) }
  } by {
    phrases.prefix_matches(lead_prefixes, lead, lexer.text, token.start, head)
  }

  may_be_lettering = token.end - token.start <= 2 or roman_digits.has(u8.wrap(head))
  lead_prefixes.may_match(head)
    | (token.role is :open_round)
    | (may_be_lettering & (token.role is :initials | :ordinary | :unit))
}

const roman_digits = ascii_set("ivxIVX")

// Returns the point that starts with this token, if one does.
pub inline fn point_at(lexer: Lexer, token: Token) -> Point? {
  claim if lexer.has_read(token) { result == any_point_at(lexer, token) }
  claim if lexer.has_read(token) and is_no_point(lexer.text, token.seen()) { result is none }

  if lexer.method is :masks and not may_start_point(lexer, token) { return none }
  any_point_at(lexer, token)
}

fn any_point_at(lexer: Lexer, token: Token) -> Point? {
  claim if lexer.has_read(token) and is_no_point(lexer.text, token.seen()) { result is none }

  head = lexer.head_at(token.start)
  for lead in leads {
    if lead[0] != u8.wrap(head).lower_ascii() { continue }
    lead_end = lexer.phrase_end(token.start, lead) else continue
    if mark_at(lexer, lexer.token_after(lead_end), has_lead: true) is some(point) { return point }
  }

  mark_at(lexer, token, has_lead: false)
}

// Only a lead makes a point of a number, or of one letter with no bracket.
fn mark_at(lexer: Lexer, token: Token, has_lead: Bool) -> Point? {
  is_opened = token.role is :open_round
  mark = if is_opened { lexer.after(token) } else { token }
  spelling = lexer.text[mark.start..mark.end]
  is_mark = match mark.role {
    :initials | :ordinary | :unit => is_lettering(spelling)  // "e" is a unit, as in "2e".
    :number => has_lead
    else => false
  }

  if not is_mark { return none }

  var next = lexer.after(mark)
  if next.role is :suffix { next = lexer.after(next) }
  if next.role is :close_round {
    Point { end: next.end, has_lead, has_lone_bracket: not is_opened }
  } else if has_lead and not is_opened and spelling.size == 1 and mark.role is :initials | :unit {
    Point { end: mark.end, has_lead, has_lone_bracket: false }
  } else {
    none
  }
}

// One or two letters, or a Roman numeral.
pub fn is_lettering(spelling: [u8]) -> Bool {
  if spelling.size > 2 {
    return spelling.all(byte => byte.lower_ascii() is 'i' | 'v' | 'x')
  }

  not spelling.is_empty() and spelling.all(byte => byte.is_letter())
}
