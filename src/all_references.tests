// Finds a text's references in one call.
import ./lexer { Lexer }
import ./references { Found }

// Returns the references in `from..to`. None of them reaches past `to`.
pub fn find(whole: Lexer, from: Size, to: Size) -> Found {
  require from <= to <= whole.text.size

  var found = Found()
  candidates = whole.method.candidates(whole.text, from, to, whole.wording.openings)
  _ = found.add(whole.up_to(to), from, candidates)
  found
}
