// Reads the name of a point inside an article, such as "sous a)", "point 5)", "ii)" or "(b)".
import ./lexer { Lexer, Token }
import ./phrases { Prefixes }

pub data Point {
  end: Size,
  has_lead: Bool,          // A word such as "sous" says that it's a point.
  has_lone_bracket: Bool,  // It ends with a ")" that it didn't open.
}

const leads: List<Text> = ["sous", "sous le", "sous-point", "point", "points", "lettre", "lettres"]

const lead_prefixes = Prefixes(leads)

// Returns the point that starts with this token, if one does.
pub inline fn point_at(lexer: Lexer, token: Token) -> Point? {
  if lead_prefixes.may_match(lexer.head_at(token.start))
      and led_point_at(lexer, token) is some(point) {
    return point
  }

  may_be_mark = token.role is :open_round | :initials | :ordinary | :unit
  if may_be_mark { mark_at(lexer, token, has_lead: false) } else { none }
}

fn led_point_at(lexer: Lexer, token: Token) -> Point? {
  for lead in leads {
    lead_end = lexer.phrase_end(token.start, lead) else continue
    if mark_at(lexer, lexer.token_after(lead_end), has_lead: true) is some(point) { return point }
  }

  none
}

// Only a lead makes a point of a number, or of one letter with no bracket.
fn mark_at(lexer: Lexer, token: Token, has_lead: Bool) -> Point? {
  is_opened = token.role is :open_round
  mark = if is_opened { lexer.after(token) } else { token }
  spelling = lexer.text[mark.start..mark.end]
  is_mark = match mark.role {
    :initials | :ordinary | :unit => is_lettering(spelling)  // "e" is a unit, as in "2e".
    :number => has_lead
    else => false
  }

  if not is_mark { return none }

  var next = lexer.after(mark)
  if next.role is :suffix { next = lexer.after(next) }
  if next.role is :close_round {
    Point { end: next.end, has_lead, has_lone_bracket: not is_opened }
  } else if has_lead and not is_opened and spelling.size == 1 and mark.role is :initials | :unit {
    Point { end: mark.end, has_lead, has_lone_bracket: false }
  } else {
    none
  }
}

// One or two letters, or a Roman numeral.
fn is_lettering(spelling: [u8]) -> Bool {
  if spelling.size > 2 {
    return spelling.all(byte => byte.lower_ascii() is 'i' | 'v' | 'x')
  }

  not spelling.is_empty() and spelling.all(byte => byte.is_letter())
}
