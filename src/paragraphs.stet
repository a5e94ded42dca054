// Keeps the documents that a text has named since its last blank line, which "du même code" goes
// by.
import ./lexer { Lexer, Token }
import ./owners { Reader, is_present_code }
import ./sentences { citation_bytes, gap_start, next_name, token_start_before }

pub type Paragraph {
  read_to: Size,
  has_blank_line: Bool = false,  // in what has been read
  mentions: List<Mention> = [],  // each just once, with the latest last
}

// The name is in small letters.
data Mention { kind: Kind, name: List<u8> }

type Kind =
  | rulebook
  | other
  | present   // "la présente annexe"
  | recalled  // "de la même loi"

pub fn Paragraph.new(from: Size) -> Paragraph { Paragraph { read_to: from } }

// The same paragraph, in a text where it has been read up to `at`.
pub fn Paragraph.resumed_at(self, at: Size) -> Paragraph { Paragraph { ..self, read_to: at } }

// Takes in what was read from where this one stopped.
pub fn Paragraph.append(edit self, later: Paragraph) {
  if later.has_blank_line { @mentions.clear() }
  for mention in later.mentions { @put(mention.kind, mention.name) }
}

// Takes in the names that start before `end`.
pub simd fn Paragraph.read_up_to(edit self, reader: Reader, lexer: Lexer, end: Size) {
  if end <= @read_to { return }

  // Reading may start a little early, so as not to start inside a phrase or after "présent".
  var first: Size = max(@read_to - citation_bytes, 0)
  if last_blank_line(lexer.text, @read_to, end) is some(blank) {
    @mentions.clear()
    (@has_blank_line, @read_to, first) = (true, blank, blank)
  }

  var previous = Token { role: :stop, start: first, end: first }
  while next_name(lexer, max(@read_to, previous.end), end) is some(name) {
    var at = token_start_before(lexer, previous.end, name)
    while at <= name {
      token = lexer.token_after(at)
      if token.start == name { @add(reader, lexer, previous, token) }
      (previous, at) = (token, token.end)
    }
  }

  @read_to = end
}

// Returns the line feed of the last blank line that ends in `from..to`.
fn last_blank_line(text: [u8], from: Size, to: Size) -> Size? {
  var end = to
  while text[from..end].find_last('\n') is some(found) {
    end = from + found
    if text[gap_start(text, end)..end].has('\n') { return end }
  }

  none
}

fn Paragraph.add(edit self, reader: Reader, lexer: Lexer, previous: Token, token: Token) {
  name = lexer.text[token.start..token.end]
  if token.role is :present {
    if is_present_code(lexer, token) { @put(:present, "code") }
  } else if previous.role is :present {
    @put(:present, name)
  } else if is_recalled_code(lexer, previous, token) {
    if has_code_name(lexer, token) { @put(:recalled, name) }
  } else if reader.is_name(lexer, token) {
    @put(:rulebook, name)
  } else {
    @put(if previous.role is :back_link { :recalled } else { :other }, name)
  }
}

fn Paragraph.put(edit self, kind: Kind, name: [u8]) {
  match @mentions.find_last_where(one => one.kind == kind and one.name.equals_no_case_ascii(name)) {
    some(at) => @mentions.push(@mentions.remove(at))
    none => @mentions.push(Mention { kind, name: name.lower_ascii() })
  }
}

const pointing_words: List<Text> = ["ce", "même", "ledit", "audit"]

// As in "ce code" and "du même code".
pub fn is_recalled_code(lexer: Lexer, previous: Token, token: Token) -> Bool {
  is_code(lexer.text[token.start..token.end])
    and (previous.role is :back_link
      or pointing_words.any(word => lexer.phrase_end(previous.start, word) == previous.end))
}

pub fn is_code(name: [u8]) -> Bool { name.equals_no_case_ascii("code") }

// Whether a name's first word is "code".
pub fn is_a_code(name: [u8]) -> Bool {
  is_code(name.first_items(4)) and not lexer.starts_with_letter(name[4..])
}

const code_names: List<Text> = [
  "de", "d'", "civil", "pénal", "général", "rural", "forestier", "minier", "monétaire", "électoral",
]

// As in "dudit code civil", which needn't be the last that was named.
pub fn has_code_name(lexer: Lexer, code: Token) -> Bool {
  next = lexer.after(code)
  next.role is :link or code_names.any(word => lexer.phrase_end(next.start, word) is not none)
}

pub fn Paragraph.ends_with_rulebook(self) -> Bool { @mentions.last()?.kind == :rulebook }

pub fn Paragraph.ends_with_other_code(self) -> Bool {
  last = @mentions.last_where(one => not (one.kind is :recalled and is_code(one.name)))
  last is some(named) and named.kind is :other and is_a_code(named.name)
}

// Whether the last "loi", or whatever the noun is, was another document.
pub fn Paragraph.recalls_other(self, noun: [u8]) -> Bool {
  word = noun.lower_ascii()
  latest = @mentions.last_where(one => match one.kind {
    :other => one.name == word
    :rulebook | :present => one.name.starts_with(word)
    :recalled => false
  })

  latest?.kind == :other
}
