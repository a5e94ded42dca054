// Corrects two roles that the lexer can't give, since they depend on the token that follows. They
// only matter in the words after a list.
import ./asides
import ./lexer { Lexer, Token }
import ./numerals
import ./points

// Makes a comma of a period before a point, and an aside of a short "al".
pub inline fn corrected(lexer: Lexer, token: Token) -> Token {
  claim result == token
    or (token.role is :stop and may_lead_to_point(lexer.text, token.start))
    or (token.role is :ordinary and lexer.after(token).role is :number | :figure)

  if is_period_before_point(lexer, token) { return Token { ..token, role: :comma } }
  if is_short_alinea(lexer, token) { Token { ..token, role: :aside } } else { token }
}

// As in "12.I" and "12.a)".
pub inline fn is_period_before_point(lexer: Lexer, token: Token) -> Bool {
  token.role is :stop
    and may_lead_to_point(lexer.text, token.start)
    and is_point_at(lexer, token.end)
}

// False only if no such period stands at `start`.
pub inline fn may_lead_to_point(text: [u8], start: Int) -> Bool {
  text.get(start) == '.' and text.get(start + 1) is not none | some(' ' | '\r' | '\n')
}

fn is_point_at(lexer: Lexer, start: Size) -> Bool {
  token = lexer.token_at(start)
  spelling = lexer.text[token.start..token.end]
  token.role is :number | :figure
    or (token.role is :ordinary and (points.is_lettering(spelling) or numerals.is_roman(spelling)))
    or asides.starts_aside(lexer, token)
}

// The "al" of "al 2". No wording could list it, since it would match the end of "8 AL" too.
pub inline fn is_short_alinea(lexer: Lexer, token: Token) -> Bool {
  token.role is :ordinary
    and lexer.text[token.start..token.end] is ['a' | 'A', 'l']
    and lexer.after(token).role is :number | :figure
}
