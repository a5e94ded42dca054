// Casts doubt on a reference that starts a line, and so may be a heading instead.
import ./headings
import ./lexer { Lexer, Token }
import ./marks
import ./rare_spaces { rare_space_end }
import ./references { Reference }

// Each line starts with another document's article, or with one that a rare space hides. The marker
// tells later revisions that it's no heading. Returns the hidden ones, which `found` lacks.
pub fn doubt_in_rulebook(
  lexer: Lexer,
  line_starts: [Size],
  edit found: [Reference],
) -> List<Reference> {
  var hidden = List<Reference>()
  for line_start in line_starts {
    keyword = headings.first_word(lexer, line_start)
    at = found.partition_point(one => one.end <= keyword.start)
    next_start = found.get(at)?.start else lexer.text.size
    if next_start > keyword.start {
      hidden.push(hidden_reference(lexer.up_to(next_start), keyword))
    } else if found[at].verdict is :other {
      found[at].verdict = :doubtful(:like_heading)
    }
  }

  hidden
}

// Takes in the keyword, and the number after any rare spaces and marks.
pub fn hidden_reference(lexer: Lexer, keyword: Token) -> Reference {
  var at = lexer.spaces_end(min(keyword.end, lexer.text.size))
  while rare_space_end(lexer, at) is some(end) { at = lexer.spaces_end(end) }
  number = marks.inner_token(lexer, lexer.token_at(at))
  keyword_end = min(keyword.end, at)
  end = if number.role is :number | :figure | :first { number.end } else { keyword_end }
  Reference.in_doubt(keyword.start, keyword_end, end, :like_heading)
}

// An annex's line that starts with the rulebook's article may be the annex's own heading.
pub fn doubt_in_annex(text: [u8], line_start: Size, edit found: [Reference]) {
  at = found.partition_point(one => one.start < line_start)
  edit first = found.get(at) else return
  if first.verdict is :own and not text[line_start..first.start].has('\n') {
    first.verdict = :doubtful(:unclear_owner)
  }
}
