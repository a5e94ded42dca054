// Recognizes the titles that end an article, such as "Chapitre II" and "## Dispositions finales".
// Each lexer here ends where the line does, but for that of `level_of`.
import ./lexer { Lexer, is_small_letter }
import ./marks { decoration_end }
import ./numerals { is_roman, numeral_end, numeral_ends, token_after_name }
import ./underlines
import ./wording

pub const heading_marks = ascii_set("#")
const markdown_marks = ascii_set("#*_")

// How many "#" a line has as a Markdown title, or counts as having if it's underlined.
pub data Level { depth: Size = 0, is_underlined: Bool = false }

pub inline fn Level.is_title(self) -> Bool { @depth > 0 }

// A title that's below an article's heading is a part of that article.
pub inline fn Level.is_below(self, heading: Level) -> Bool { 0 < heading.depth < @depth }

// A new heading copies another's "#", but not its underline.
pub inline fn Level.without_underline(self) -> Level {
  if @is_underlined { Level {} } else { self }
}

// The line is `start..end` in a text that holds its neighbors, and stands at `offset` in the whole.
pub inline fn level_of(lexer: Lexer, start: Size, end: Size, offset: Size) -> Level {
  line = lexer.up_to(end)
  hashes = markdown_depth(line, start)
  if hashes > 0 { return Level { depth: hashes } }
  depth = underlines.depth_of(lexer, start, end, offset)
  if depth > 0 and has_words(line, start) { Level { depth, is_underlined: true } } else { Level {} }
}

// Counts the "#" that start a line, if a space and words follow them.
pub fn markdown_depth(lexer: Lexer, line_start: Size) -> Size {
  (text, words_start) = (lexer.text, decoration_end(lexer, line_start))
  first = line_start + (text[line_start..words_start].find_in(markdown_marks) else return 0)
  end = text.skip(first, heading_marks)
  if has_words(lexer, words_start) and lexer.spaces_end(end) > end { end - first } else { 0 }
}

pub fn has_words(lexer: Lexer, from: Size) -> Bool {
  lexer.text[from..].any(byte => byte.is_letter() or byte is '0'..='9' | 0xc3..=0xe1)
}

// Without a numeral, these may start a definition or a field of a form, as in "Section : B".
const everyday_words: List<Text> = ["partie", "livre", "titre", "section"]

pub fn is_division(lexer: Lexer, start: Size) -> Bool {
  head = lexer.head_at(start)
  lexer.wording.divisions.any(division => {
    if not division.may_match(head) { return false }
    name_end = lexer.phrase_end(start, division.spelling) else return false
    if lexer.text[decoration_end(lexer, name_end)..] is [] | ['\r'] { return true }
    bare_end = numeral_end(lexer, token_after_name(lexer, name_end))
      else return is_title_set_apart(lexer, name_end)
        and not everyday_words.any(word => word.bytes == division.spelling)

    goes_on_as_title(lexer, bare_end)
  })
}

// As in "Paragraphe 2 : Exonérations". Without the colon, it may start an article's own paragraph.
pub fn is_subdivision(lexer: Lexer, start: Size) -> Bool {
  wording.subdivisions.any(name => {
    name_end = lexer.phrase_end(start, name) else return false
    bare_end = numeral_end(lexer, token_after_name(lexer, name_end)) else return false
    numeral_ends(lexer, bare_end).any(end => lexer.text.get(decoration_end(lexer, end)) == ':')
  })
}

// As in "Article XIII", which no move can name.
pub fn is_roman_article(lexer: Lexer, start: Size) -> Bool {
  numeral = token_after_name(lexer, lexer.phrase_end(start, "article") else return false)
  bare_end = numeral_end(lexer, numeral) else return false
  is_roman(lexer.text[numeral.start..numeral.end]) and goes_on_as_title(lexer, bare_end)
}

// `bare_end` is that of a numeral, without any suffix.
fn goes_on_as_title(lexer: Lexer, bare_end: Size) -> Bool {
  numeral_ends(lexer, bare_end)
    .any(end => is_title_set_apart(lexer, end) or is_title_next(lexer, end))
}

// A title's long dash needs no spaces, since its numeral isn't revised.
fn is_title_set_apart(lexer: Lexer, end: Size) -> Bool {
  rest = lexer.text[decoration_end(lexer, end)..]
  is_set_apart(lexer, end)
    or rest is [] | ['\r'] | [':', ..]
    or ["—", "–", "«"].any(mark => rest.starts_with(mark))
}

// Whether the line ends at `end`, or goes on with punctuation that sets a title or the text apart.
pub fn is_set_apart(lexer: Lexer, end: Size) -> Bool {
  next = lexer.spaces_end(end)
  rest = lexer.text[next..]
  if rest is [] | ['\r'] | ['.' | ':' | '(', ..] { return true }
  dash = lexer.token_at(next)
  dash.role is :dash and (next > end or lexer.spaces_end(dash.end) > dash.end)
}

// Whether a space and a capitalized word follow, and not just the letters of a label such as 8 A.
pub fn is_title_next(lexer: Lexer, end: Size) -> Bool {
  word = lexer.token_after(end)
  word.start > end
    and lexer.is_letter_at(word.start)
    and not is_small_letter(lexer.text[word.start..])
    and word.role is not :latin | :suffix
    and (word.role is not :initials or word.end - word.start > 2)
}
