// Tells whether a link such as "du" leads to the rulebook, in any kind of text.
import ./lexer { Lexer, Token }
import ./owners { is_present, is_present_code }

pub fn leads_to_rulebook(lexer: Lexer, link: Token) -> Bool {
  link.role is :link | :back_link and names_rulebook(lexer, lexer.after(link))
}

// Whether "présent code" or one of the rulebook's names starts with this token.
fn names_rulebook(lexer: Lexer, token: Token) -> Bool {
  match token.role {
    :own if is_present(lexer, token) =>
      is_present_code(lexer, token) or lexer.after(token).role is :own
    :own => true
    :present => is_present_code(lexer, token)
    :document => lexer.is_among(token, lexer.wording.own_documents)
    else => false
  }
}
