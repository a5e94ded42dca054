// Tells whether an aside or a point follows a list, as in "articles 20, 21 et 22, alinéa 2". It may
// be about the last article alone, which then has to stay an item of its own.
import ./context { is_short_word }
import ./interruptions { reach_bytes }
import ./lexer { Lexer, Token }
import ./markup
import ./points

// `list_end` is that of the last item.
pub fn follow(lexer: Lexer, list_end: Size) -> Bool {
  var at = list_end
  while at - list_end < reach_bytes {
    token = lexer.token_after(markup.closing_end(lexer, at))
    inner = if token.role is :open_round | :open_square { lexer.after(token) } else { token }
    if starts_aside(lexer, markup.inner_token(lexer, inner)) { return true }
    at = punctuation_end(lexer, token) else return false
  }

  false
}

// Passes over one mark, or over all that's in brackets or in quotes.
fn punctuation_end(lexer: Lexer, token: Token) -> Size? {
  match token.role {
    :comma | :dash => token.end
    :open_round => interruptions.closing_end(lexer, token.end, "(", ")")
    else =>
      interruptions.group_end(lexer, token.start) else interruptions.mark_end(lexer, token.start)
  }
}

fn starts_aside(lexer: Lexer, token: Token) -> Bool {
  if points.point_at(lexer, token) is not none { return true }
  spelling = lexer.text[token.start..token.end]
  match token.role {
    :aside | :first => true
    :ordinary => spelling.ends_with("ième")
    :initials => points.is_lettering(spelling) and not is_short_word(lexer, token)
    :number => is_ordinal(lexer, token)
    else => false
  }
}

// As in "1er alinéa", "2e phrase" and "2°", but not "1er janvier".
fn is_ordinal(lexer: Lexer, number: Token) -> Bool {
  ending = lexer.token_at(number.end)
  has_ending = lexer.is_letter_at(number.end)
    or ["°", "º", "ᵉ"].any(mark => lexer.text[number.end..].starts_with(mark))
  has_ending and lexer.after(ending).role is not :unit
}
