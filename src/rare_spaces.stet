// Finds the spaces that the lexer doesn't take for spaces, such as an em space or "&nbsp;".
import ./lexer { Lexer }

const space_entities: List<Text> = [
  "&nbsp;", "&ensp;", "&emsp;", "&thinsp;", "&#160;", "&#xa0;", "&#8239;", "&#x202f;",
]

// Passes over just one.
pub fn rare_space_end(lexer: Lexer, at: Size) -> Size? {
  match lexer.text[at..] {
    [0xe2, 0x80, 0x80..=0x86 | 0x88 | 0x8a, ..] => at + 3
    ['&', ..] =>
      at + (try space_entities.first_where(one => lexer.phrase_end(at, one) is not none)).size
    else => none
  }
}

// Returns the text from `from` on with a plain space for each rare one, if it has any.
pub fn without_rare_spaces(lexer: Lexer, from: Size) -> List<u8>? {
  var text = List<u8>(), done = from
  for at in from..lexer.text.size {
    if lexer.text[at] is not '&' | 0xe2 { continue }
    end = rare_space_end(lexer, at) else continue
    text.extend(lexer.text[done..at])
    text.push(' ')
    done = end
  }

  if done == from { return none }
  text.extend(lexer.text[done..])
  text
}
