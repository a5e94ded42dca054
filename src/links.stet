// Tells whether a link such as "du" leads to the rulebook, in any kind of text.
import ./lexer { Lexer, Token }
import ./marks
import ./odd_numbers
import ./owners { is_present, is_present_code }

pub fn leads_to_rulebook(lexer: Lexer, link: Token) -> Bool {
  if link.role is not :link | :back_link { return false }
  next = lexer.after(link)
  names_rulebook(lexer, next) or name_in_marks(lexer, next) is not none
}

// Returns the token that a link leads to. An annex leaves a document that it doesn't know, so there
// marks mustn't hide the rulebook.
pub inline fn target(lexer: Lexer, link: Token) -> Token {
  next = lexer.after(link)
  if next.role is not :stop | :open_square or lexer.wording.own_documents.is_empty() { return next }
  name_in_marks(lexer, next) else next
}

// Returns the rulebook's name, if this token starts quotes, tags or Markdown's marks before it.
pub fn name_in_marks(lexer: Lexer, first: Token) -> Token? {
  find_in_marks(lexer, first, token => names_rulebook(lexer, token))
}

// Likewise for any name that would cast doubt without them.
pub inline fn document_in_marks(lexer: Lexer, first: Token) -> Token? {
  if first.role is not :stop | :open_square { return none }
  find_in_marks(lexer, first, token => token.role is :document | :present)
}

fn find_in_marks(lexer: Lexer, first: Token, is_wanted: fn(Token) -> Bool) -> Token? {
  var token = first
  while marks.pre_name_end(lexer, token.start) is some(end) {
    token = lexer.token_after(end)
    if is_wanted(token) { return token }
  }

  none
}

// Whether "présent code" or one of the rulebook's names starts with this token.
fn names_rulebook(lexer: Lexer, token: Token) -> Bool {
  match token.role {
    :own if is_present(lexer, token) =>
      is_present_code(lexer, token) or lexer.after(token).role is :own
    :own => true
    :present => is_present_code(lexer, token)
    :document => lexer.is_among(token, lexer.wording.own_documents)
    else => false
  }
}
