// The marks that a reader passes over: Markdown's, HTML's, quotes and characters that can't be
// seen. Each place passes a different set. The table has the marks of one character, and each
// place's function adds its longer ones.
import ./interruptions { reach_bytes }
import ./lexer { Lexer, Token }
import ./rare_spaces { rare_space_end }
import ./reading { byte_at }
import ./search { Method }
import ./sentences { gap_start }

// Each column is a place, shown here by "·":
// - opening: before a number, as in "article ·12".
// - closing: after one, as in "article 12·".
// - suffix: "article 12 ·bis". It takes the most, so that no number is rewritten in part.
// - link: "article 12· du code". What a bracket or a quote opens here is passed whole instead.
// - name: "article 12 du ·code", where marks only open.
// - title: "·Chapitre II· : Taux", and likewise in a heading.
table Mark        | opening: Bool | closing: Bool | suffix: Bool | link: Bool | name: Bool | title: Bool {
  emphasis        | true          | true          | true         | true       | true       | true
  bullet          | false         | true          | false        | false      | true       | true
  backquote       | false         | true          | true         | true       | true       | false
  tilde           | false         | true          | true         | false      | true       | false
  caret           | false         | true          | true         | false      | false      | false
  hash            | false         | false         | false        | false      | false      | true
  quoted_line     | false         | false         | false        | false      | true       | false
  open_round      | false         | false         | true         | false      | false      | false
  open_square     | true          | false         | true         | false      | true       | false
  close_square    | false         | true          | true         | true       | false      | false
  open_guillemet  | true          | false         | true         | false      | true       | false
  close_guillemet | false         | true          | true         | true       | false      | false
  open_quote      | false         | false         | true         | false      | true       | false
  close_quote     | false         | false         | true         | true       | false      | false
  straight_quote  | false         | false         | true         | true       | true       | false
  rare_open_quote | false         | false         | false        | false      | true       | false
  raised_digit    | false         | false         | true         | true       | false      | false
  blank           | false         | false         | true         | true       | false      | true
  page_start      | false         | false         | false        | false      | false      | true
}

inline table mark_of(character: Char) -> Mark? {
  '*' or '_'                     => :emphasis
  '`'                            => :backquote
  '~'                            => :tilde
  '^'                            => :caret
  '#'                            => :hash
  '>'                            => :quoted_line
  '('                            => :open_round
  '['                            => :open_square
  ']'                            => :close_square
  '«'                            => :open_guillemet
  '»'                            => :close_guillemet
  '“'                            => :open_quote
  '”'                            => :close_quote
  '"'                            => :straight_quote
  '\'' or '‹' or '‘' or '„'      => :rare_open_quote
  '¹' or '²' or '³' or '⁰'..='⁹' => :raised_digit
  '\u{2000}'..='\u{200f}'        => :blank       // spaces of any width, and joiners
  '\u{c}' or '\u{feff}'          => :page_start  // a page break or a byte-order mark
  else                           => none
}

// Returns where the mark at `start` ends, if there's one that this place passes.
inline fn mark_end(text: [u8], start: Size, is_passed: fn(Mark) -> Bool) -> Size? {
  (character, size) = try text.decode_char(start)
  mark = if character == '*' and is_bullet(text, start) {
    Mark.bullet
  } else {
    try mark_of(character)
  }

  if is_passed(mark) { start + size } else { none }
}

// A star between spaces may also be a product.
inline fn is_bullet(text: [u8], star: Size) -> Bool {
  text.get(star + 1) == ' ' and gap_start(text, star) < star
}

// Returns the token behind any marks that open a number, or else this one.
pub inline fn inner_token(lexer: Lexer, token: Token) -> Token {
  claim may_open(lexer.text, token.start) or result == token

  if not may_open(lexer.text, token.start) { return token }
  lexer.token_at(opening_end(lexer.text, token.start))
}

// False only if no opening mark starts here.
pub inline fn may_open(text: [u8], start: Int) -> Bool {
  text.get(start) is some('*' | '_' | '[' | 0xc2)
}

// Passes over all the marks before a number. A square bracket has to be a link's, and a line break
// may follow a guillemet.
pub fn opening_end(text: [u8], start: Size) -> Size {
  var at = start
  while mark_end(text, at, mark => mark.opening) is some(end) {
    if text[at] == '[' and not is_link(text[at..]) { break }
    may_wrap = text[at..].starts_with("«")
    at = Method.plain.spaces_end(text, end)
    if may_wrap and text[at..] is ['\n', ..] | ['\r', '\n', ..] {
      at = Method.plain.spaces_end(text, at + 1 + Int(text[at] == '\r'))
    }
  }

  at
}

// A link has a target, unlike the footnote's call "[1]".
fn is_link(text: [u8]) -> Bool {
  text.first_items(reach_bytes).cut(']').1 is some(['(' | '[', ..])
}

// Passes over all the marks after a number.
pub fn closing_end(lexer: Lexer, from: Size) -> Size {
  var at = from
  while one_closing_end(lexer, at) is some(end) { at = end }
  at
}

// Also takes a link's target, any closing tag, and a guillemet after spaces.
fn one_closing_end(lexer: Lexer, at: Size) -> Size? {
  match lexer.text[at..] {
    [']', '(', ..] => bracket_end(lexer, at + 2, "(", ")")
    [']', '[', ..] => bracket_end(lexer, at + 2, "[", "]")
    ['<', '/', ..] => tag_end(lexer, at)
    else =>
      mark_end(lexer.text, at, mark => mark.closing) else lexer.phrase_end(lexer.gap_end(at), "»")
  }
}

// Also takes a link's target, any tag, and an entity for a space.
pub fn pre_suffix_end(lexer: Lexer, at: Size) -> Size? {
  match lexer.text[at..] {
    [']', ..] => one_closing_end(lexer, at)
    ['<', '/' | 'a'..='z' | 'A'..='Z', ..] => tag_end(lexer, at)
    ['&', ..] => rare_space_end(lexer, at)
    else => mark_end(lexer.text, at, mark => mark.suffix)
  }
}

// Also takes two tildes, a footnote's call, an inline tag, and an entity for a space.
pub fn pre_link_end(lexer: Lexer, at: Size) -> Size? {
  claim if is_no_mark(lexer.text, at) { result is none }

  match lexer.text[at..] {
    ['~', '~', ..] => at + 2
    ['<', ..] => footnote_end(lexer, at) else inline_tag_end(lexer, at)
    ['&', ..] => rare_space_end(lexer, at)
    else => mark_end(lexer.text, at, mark => mark.link)
  }
}

// Whether nothing that may come before a link starts here, be it a mark, a bracket or a quote.
pub spec fn is_no_mark(text: [u8], start: Int) -> Bool {
  byte_at(text, start) is not '[' | ']' | '"' | '*' | '_' | '`' | '~' | '<' | '&' | 0xc2 | 0xe2
}

// Also takes an inline tag, and just one entity for a space.
pub fn pre_name_end(lexer: Lexer, at: Size) -> Size? {
  if lexer.text[at..].starts_with("&nbsp;") { return at + "&nbsp;".size }
  mark_end(lexer.text, at, mark => mark.name) else inline_tag_end(lexer, at)
}

// Passes over all the marks in a title or a heading from here on, and the spaces around them.
pub fn decoration_end(lexer: Lexer, from: Size) -> Size {
  var at = lexer.spaces_end(from)
  while mark_end(lexer.text, at, mark => mark.title) is some(end) { at = lexer.spaces_end(end) }
  at
}

// The rest of what's in brackets that are open at `start`.
pub fn bracket_end(lexer: Lexer, start: Size, opening: Str, closing: Str) -> Size? {
  var depth = 1
  for at in start..min(start + reach_bytes, lexer.text.size) {
    if lexer.text[at..].starts_with(closing) {
      depth -= 1
      if depth == 0 { return at + closing.size }
    } else if lexer.text[at..].starts_with(opening) {
      depth += 1
    }
  }

  none
}

fn tag_end(lexer: Lexer, start: Size) -> Size? { bracket_end(lexer, start + 1, "<", ">") }

// Other tags, such as <p> and <td>, end a phrase.
const inline_tags: List<Text> = [
  "a", "abbr", "b", "cite", "code", "del", "em", "font", "i", "ins", "kbd", "mark", "q", "s",
  "samp", "small", "span", "strong", "sub", "sup", "tt", "u", "var",
]

// Passes over a tag that opens or closes inside a sentence.
fn inline_tag_end(lexer: Lexer, start: Size) -> Size? {
  if lexer.text.get(start) != '<' { return none }
  name_start = start + 1 + Int(lexer.text.get(start + 1) == '/')
  if not inline_tags.any(name => lexer.phrase_end(name_start, name) is not none) { return none }
  tag_end(lexer, start)
}

// Passes over a raised call such as "<sup>1</sup>", whose number is no article's.
fn footnote_end(lexer: Lexer, start: Size) -> Size? {
  inside = try lexer.phrase_end(start, "<sup")
  for at in inside..min(inside + reach_bytes, lexer.text.size) {
    if lexer.phrase_end(at, "</sup>") is some(end) { return end }
  }

  none
}
