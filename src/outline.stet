// Finds a rulebook's articles by their headings. An article runs from its heading to the next one,
// or to a title such as "Chapitre II" or "## Dispositions finales".
import ./accents { without_accents }
import ./asides
import ./interruptions
import ./labels { Label, are_rising }
import ./later_lists
import ./lexer { Lexer, Token, Written }
import ./lists { Item }
import ./context { Verdict }
import ./markup { is_small_letter }
import ./sentences { gap_start }
import ./underlines
import ./usual
import ./wording
import ./packed { Labels, Numbers }

// An offset in the rulebook, and the number of its line.
pub data Place { at: Size, line: Int }

pub data Article {
  start: Place,         // of the heading's line
  heading_start: Size,  // of its label
  heading_end: Size,
  end: Place,
}

pub type BadRulebook =
  | no_articles
  | odd_heading(line: Int)
  | unclear_heading(line: Int, label: Label)
  | out_of_order(line: Int, earlier: Int)

BadRulebook is Shown {
  fn text(self) -> Text {
    match self {
      :no_articles => "there's no heading such as \"Article 12\""
      :odd_heading(line) => "line {line}: a heading's number has to be like 12 or 12 bis"
      :unclear_heading(line, label) => {
        "line {line}: if this is a heading, start it with just \"Article {label} :\", or else reword it"
      }
      :out_of_order(line, earlier) => {
        "line {line}: this heading's number isn't above the one on line {earlier}"
      }
    }
  }
}

pub const byte_order_mark = "\u{feff}"
const heading_marks = ascii_set("#")
const markdown_marks = ascii_set("#*_")

// What a run of whole lines holds. Its lines count from 0, and its offsets are the rulebook's.
pub data Piece {
  marks: List<Mark>,
  line_breaks: Int,
  end: Size,
  has_crlf: Bool,  // Its first line ends with a carriage return.
}

// A line that may not be part of a body. `depth` is how many "#" it has as a Markdown title, or
// counts as having if it's underlined.
pub data Mark { line: Int, start: Size, kind: LineKind, depth: Size, is_underlined: Bool }

// Reads the lines in `from..to` of a lexer's text, which stands at `offset` in the rulebook.
pub fn read_piece(lexer: Lexer, from: Size, to: Size, offset: Size) -> Piece {
  text = lexer.text[..to]
  var ends = lexer.method.line_ends(text, from)
  line_breaks = ends.size
  ends.push(text.size)
  has_mark = offset + from == 0 and text.starts_with(byte_order_mark)
  first_start = if has_mark { byte_order_mark.size } else { from }

  // Most lines are ruled out by their first bytes, with no branch to mispredict.
  var lines = List.filled(ends.size, 0), count = 1
  for line in 1..ends.size {
    lines[count] = line
    is_above_rule = underlines.may_start(lexer.head_at(min(ends[line] + 1, to)))
    count += Int(may_be_marked(lexer, ends[line - 1] + 1) | is_above_rule)
  }

  var marks = List<Mark>()
  marks.reserve(count)
  for line in lines[..count] {
    start = if line == 0 { first_start } else { ends[line - 1] + 1 }
    line_lexer = lexer.up_to(ends[line])
    hashes = markdown_depth(line_lexer, start)
    underline = if hashes > 0 { 0 } else { underlines.depth_of(lexer, start, ends[line], offset) }
    is_underlined = underline > 0 and has_words(line_lexer, start)
    depth = if is_underlined { underline } else { hashes }
    kind: LineKind = match classify(line_lexer, start) {
      :body if depth == 0 => continue
      :heading(at) => :heading(Written { ..at, start: offset + at.start, end: offset + at.end })
      other => other
    }

    marks.push(Mark { line, start: offset + start, kind, depth, is_underlined })
  }

  has_crlf = text[from..ends[0]].ends_with("\r")
  Piece { marks, line_breaks, end: offset + text.size, has_crlf }
}

const may_indent =
  List.filled_by(256, byte => byte is ' ' | '\t' | '#' | '*' | '_' | 0x0c | 0xc2 | 0xe2 | 0xef)

inline fn may_be_marked(lexer: Lexer, start: Size) -> Bool {
  head = lexer.head_at(start)
  may_indent[u8.wrap(head)] | lexer.wording.line_openings.may_match(head) | (lexer.method is :plain)
}

// The articles of a rulebook, in a few bytes each.
pub type Outline {
  pub readonly has_crlf: Bool = false,
  pub readonly suspects: List<Suspect> = [],
  pub readonly model: Size = 0,  // the article whose heading new ones are written like
  starts: Numbers = Numbers(),   // and then where the rulebook ends
  lines: Numbers = Numbers(),    // likewise
  headings: List<Extent> = [],
  underlined: List<Size> = [],          // where the underlined headings and titles start
  unusual: Map<Size, Unusual> = Map(),  // the articles whose extents are `see_unusual`
}

// Where a heading's label stands in its line.
data Extent { start: u8, end: u8 }

const see_unusual = Extent { start: 0, end: 0 }

// An article that ends at a title, or whose heading is too long for an Extent.
data Unusual { heading_start: Size, heading_end: Size, title: Place? = none }

pub inline fn Outline.count(self) -> Size { @headings.size }

// Where an article starts. The one after the last starts where the rulebook ends.
pub inline fn Outline.place(self, at: Size) -> Place {
  Place { at: @starts.at(at), line: @lines.at(at) }
}

// Returns the first position that starts at this offset or after it.
pub fn Outline.first_from(self, offset: Size) -> Size {
  var low: Size = 0, high = @count()
  while low < high {
    middle = (low + high) / 2
    if @starts.at(middle) < offset { low = middle + 1 } else { high = middle }
  }

  low
}

// Such a line only stays what it is if it stays first or after a blank one.
pub fn Outline.is_underlined(self, start: Size) -> Bool {
  @underlined.get(@underlined.partition_point(at => at < start)) == start
}

pub inline fn Outline.article(self, at: Size) -> Article {
  (start, next, extent) = (@place(at), @place(at + 1), @headings[at])
  if extent != see_unusual {
    (heading_start, heading_end) = (start.at + extent.start, start.at + extent.end)
    return Article { start, heading_start, heading_end, end: next }
  }

  Unusual { heading_start, heading_end, title } = @unusual.get(at) else panic("it was put there")
  Article { start, heading_start, heading_end, end: title else next }
}

// Joins the pieces of a rulebook, in order.
pub type Joiner {
  outline: Outline = Outline {},
  labels: Labels = Labels(),
  end: Place = Place { at: 0, line: 1 },
  depth: Size = 0,               // of the last heading
  hashes: Size = 0,              // the same, unless it's underlined, which a new one isn't
  model_depth: Size = 0,         // of the outline's model
  problem: BadRulebook? = none,  // the first, which waits in case a later piece can't be read
  suspect: Suspect? = none,      // the lowest since the last heading that may follow it
}
  claim are_rising(@labels.all)

// A line that's either a heading or a reference. If no heading has its label, and it stands just
// where that heading would, to pass over it might remove an article with its neighbor.
pub data Suspect { start: Place, guess: Guess }

fn Suspect.refusal(self) -> BadRulebook {
  if @guess.is_odd {
    :odd_heading(@start.line)
  } else {
    :unclear_heading(@start.line, @guess.label)
  }
}

// The article that such a line would head. Of an odd one, such as 8 A, only the 8 is known.
pub data Guess {
  label: Label,
  is_odd: Bool = false,
  is_list: Bool = false,  // It's the first of several, as in "Articles 9 et 10".
}

pub fn Guess.may_follow(self, above: Label) -> Bool {
  if @is_odd { above.number <= @label.number } else { above < @label }
}

pub fn Joiner.new() -> Joiner { Joiner {} }

pub fn Joiner.add(edit self, piece: Piece) {
  if @end.at == 0 { @outline.has_crlf = piece.has_crlf }
  for mark in piece.marks {
    if @problem is not none { break }
    place = Place { at: mark.start, line: @end.line + mark.line }
    match mark.kind {
      :heading(heading) => @add_article(place, heading)
      :possible_heading(guess) => @add_suspect(Suspect { start: place, guess })
      // To pass over it would leave that article out of ranges, and remove it with its neighbor.
      :odd_heading => @problem = :odd_heading(place.line)
      :division => @add_title(place, 0)
      :body => {}
    }

    if mark.is_underlined and mark.kind is not :division { @outline.underlined.push(mark.start) }

    // A Markdown title that's deeper than its article's own is a part of that article.
    if mark.kind is :heading(_) {
      (@depth, @hashes) = (mark.depth, if mark.is_underlined { 0 } else { mark.depth })
      if @labels.size() == 1 { @model_depth = @hashes }
    } else if mark.depth > 0 and (@depth == 0 or mark.depth <= @depth) {
      @add_title(place, mark.depth)
    }
  }

  @end = Place { at: piece.end, line: @end.line + piece.line_breaks }
}

inline fn Joiner.add_article(edit self, place: Place, heading: Written) {
  count = @labels.size()
  if count > 0 and @labels.at(count - 1) >= heading.label {
    @problem = :out_of_order(place.line, @outline.lines.at(count - 1))
    return
  }

  if @suspect.take() is some(suspect) and suspect.guess.label < heading.label {
    @problem = suspect.refusal()
    return
  }

  @labels.push(heading.label)
  @outline.starts.push(place.at)
  @outline.lines.push(place.line)
  if u8.of(heading.end - place.at) is some(end) {
    @outline.headings.push(Extent { start: u8(heading.start - place.at), end })
  } else {
    @outline.headings.push(see_unusual)
    @outline.unusual[count] = Unusual { heading_start: heading.start, heading_end: heading.end }
  }
}

fn Joiner.add_suspect(edit self, suspect: Suspect) {
  @outline.suspects.push(suspect)
  guess = suspect.guess
  if Size.of(@labels.size() - 1) is some(last) and not guess.may_follow(@labels.at(last)) { return }
  if @suspect is some(lowest) and lowest.guess.label <= guess.label { return }
  @suspect = suspect
}

// The first title after an article ends it. `depth` is 0 unless only its "#" make it a title.
fn Joiner.add_title(edit self, place: Place, depth: Size) {
  last = Size.of(@labels.size() - 1) else return
  extent = replace(edit @outline.headings[last], see_unusual)
  start = @outline.starts.at(last)
  usual = Unusual { heading_start: start + extent.start, heading_end: start + extent.end }
  edit article = @outline.unusual.get_or_insert(last, usual)
  if article.title is not none { return }
  article.title = place

  // Under a new heading with fewer "#", this title would be taken for that article's text.
  if 0 < @model_depth < depth { (@outline.model, @model_depth) = (last, @hashes) }
}

// Returns the outline and its articles' labels. There's at least one, and they rise.
pub fn Joiner.finish(take self) -> (Outline, Labels) {
  claim if succeeds { are_rising(result.1.all) }

  if @problem is some(problem) { fail problem }
  if @suspect is some(suspect) { fail suspect.refusal() }
  if @labels.size() == 0 { fail BadRulebook.no_articles }
  @outline.starts.push(@end.at)
  @outline.lines.push(@end.line)
  (take @outline, take @labels)
}

pub type LineKind = heading(Written) | possible_heading(Guess) | odd_heading | division | body

// The lexer ends where the line does.
pub simd fn classify(lexer: Lexer, line_start: Size) -> LineKind {
  start = lexer.spaces_end(lexer.text.skip(lexer.spaces_end(line_start), heading_marks))
  kind = classify_words(lexer, start)
  is_bullet = lexer.text[start..] is ['*', ' ', ..]
  if kind is not :body or is_bullet { return kind }
  inside = decoration_end(lexer, start)
  if inside == start { return :body }

  // A new heading couldn't be given the same decoration, so none is taken behind one.
  match classify_words(lexer, inside) {
    :heading(heading) => :possible_heading(Guess { label: heading.label })
    other => other
  }
}

// Whether the word at `start` is the first of a line that's a division's title.
pub fn starts_title(lexer: Lexer, start: Size) -> Bool {
  before = lexer.text[..start].find_last_where(byte => byte == '\n' or byte.is_letter())
  if before is some(at) and lexer.text[at] != '\n' { return false }
  line = lexer.up_to(start + lexer.text[start..].find_or_end('\n'))
  classify(line, before.map(at => at + 1) else 0) is :division
}

// Counts the "#" that start a line, if a space and words follow them. The lexer ends with the line.
pub fn markdown_depth(lexer: Lexer, line_start: Size) -> Size {
  (text, words_start) = (lexer.text, decoration_end(lexer, line_start))
  first = line_start + (text[line_start..words_start].find_in(markdown_marks) else return 0)
  end = text.skip(first, heading_marks)
  if has_words(lexer, words_start) and lexer.spaces_end(end) > end { end - first } else { 0 }
}

pub fn has_words(lexer: Lexer, from: Size) -> Bool {
  lexer.text[from..].any(byte => byte.is_letter() or byte is '0'..='9' | 0xc3..=0xe1)
}

// Passes over Markdown's marks, and over what can't be seen: page breaks, byte-order marks and rare
// spaces.
fn decoration_end(lexer: Lexer, from: Size) -> Size {
  var at = from
  loop {
    at = lexer.spaces_end(at)
    match lexer.text[at..] {
      ['#' | '*' | '_' | 0x0c, ..] => at += 1
      [0xe2, 0x80, 0x80..=0x8f, ..] | [0xef, 0xbb, 0xbf, ..] => at += 3
      else => return at
    }
  }
}

// A rare space may hide a title or a heading. Such a heading couldn't be renumbered.
fn classify_words(lexer: Lexer, start: Size) -> LineKind {
  if start == lexer.text.size or is_small_letter(lexer.text[start..]) { return :body }
  kind = classify_as_spaced(lexer, start)
  if kind is not :body | :possible_heading(_)
      or not lexer.wording.line_openings.may_match(lexer.head_at(start)) {
    return kind
  }

  text = markup.without_rare_spaces(lexer, start) else return kind
  respaced = Lexer(text, lexer.wording, lexer.method)
  as_possible(respaced, respaced.token_at(0), classify_as_spaced(respaced, 0))
}

// Makes a guess of any heading that starts with this keyword.
fn as_possible(lexer: Lexer, keyword: Token, kind: LineKind) -> LineKind {
  match kind {
    :heading(heading) => :possible_heading(Guess { label: heading.label })
    :odd_heading => guess_from_digits(lexer, number_after(lexer, keyword), is_odd: true)
    other => other
  }
}

inline fn number_after(lexer: Lexer, keyword: Token) -> Token {
  markup.inner_token(lexer, lexer.after(keyword))
}

simd fn classify_as_spaced(lexer: Lexer, start: Size) -> LineKind {
  short_keyword = usual.keyword_at(lexer, start)
  if short_keyword is none and is_division(lexer, start) { return :division }

  keyword = short_keyword else lexer.token_at(start)
  first = lexer.after(keyword)
  number = markup.inner_token(lexer, first)
  if not keyword.role.is_keyword() or number.role is not :number | :figure | :first {
    is_title = is_subdivision(lexer, start) or is_roman_article(lexer, start)
    return if is_title { :division } else { :body }
  }

  // An earlier revision's "[12 supprimé]" looks like a link if a bracket follows it.
  if first.role is :open_square and lists.read_struck_item(lexer, :leading, first) is not none {
    return :body
  }

  kind = classify_number(lexer, first, number)
  is_list = keyword.role is :plural or (keyword.role is :abbreviation and kind is :body)
  if is_list { classify_list(lexer, keyword, kind) } else { kind }
}

// A line such as "Articles 9 à 11 (abrogés)" is never surely a heading. `kind` is what its first
// number makes of it, which takes the title of "Articles 9 et 10 - Du règlement" for a document.
fn classify_list(lexer: Lexer, keyword: Token, kind: LineKind) -> LineKind {
  number = number_after(lexer, keyword)
  first_end = markup.number_end(lexer, number.end)
  end = brackets_end(lexer, later_lists.list_end(lexer, first_end))
  is_alone = end == first_end
  if kind is :body and is_alone { return :body }
  if not is_alone and goes_on_as_citation(lexer, end, kind) { return :body }

  first_kind = classify_number(lexer.up_to(first_end), lexer.after(keyword), number)
  :possible_heading(guess) = as_possible(lexer, keyword, first_kind) else return :body
  :possible_heading(Guess { ..guess, is_list: true })
}

// Passes over any brackets and closing marks after a list, and over words such as "et suivants".
fn brackets_end(lexer: Lexer, list_end: Size) -> Size {
  var end = list_end
  loop {
    end = markup.closing_end(lexer, end)
    next = lexer.token_after(end)
    end = match next.role {
      :vague | :close_round => next.end
      :open_round => interruptions.closing_end(lexer, next.end, "(", ")") else return end
      else => return end
    }
  }
}

fn goes_on_as_citation(lexer: Lexer, end: Size, kind: LineKind) -> Bool {
  next = lexer.token_after(end)
  gap = if next.role is :comma { next.end } else { end }
  if is_short_name(lexer, lexer.token_after(gap)) { return true }
  if link_after_point(lexer, end, next) is some(link) { return lexer.after(link).role.is_name() }
  if is_set_apart(lexer, gap) or is_title_next(lexer, gap) { return false }
  kind is :body
    or goes_on_as_reference(lexer, next, context.read_tail(lexer, :plural, [], end, next).verdict)
}

// `first` is the number itself, or the first of the marks around it.
inline fn classify_number(lexer: Lexer, first: Token, number: Token) -> LineKind {
  // An earlier revision may have made "Article 9 100 jours" of "Article 8 bis 100 jours".
  if is_before_quantity(lexer, number) { return guess_from_digits(lexer, number, is_odd: false) }

  written = lexer.label_from(number)?.0 else return classify_odd(lexer, number, number.end)
  closed = markup.closing_end(lexer, written.end)
  if markup.number_end(lexer, closed) > closed { return classify_odd(lexer, number, closed) }
  if number.start == first.start { return classify_label(lexer, written, written.end) }
  if classify_label(lexer, written, closed) is :body { return :body }
  :possible_heading(Guess { label: written.label })
}

// `end` is that of the label, or of the marks around it.
inline fn classify_label(lexer: Lexer, written: Written, end: Size) -> LineKind {
  next = lexer.token_after(end)
  possible = LineKind.possible_heading(Guess { label: written.label })
  if link_after_point(lexer, end, next) is some(link) {
    return if lexer.after(link).role.is_name() { :body } else { possible }
  }

  if is_set_apart(lexer, end) or is_capitalized_link(lexer, next) { return :heading(written) }
  items = [Item { joint: :leading, start: written.start, end, first: written, last: written }]

  // A title may look like a point, as in "Article 8 A) Des revenus", so points are read last.
  verdict = context.read_tail(lexer, :singular, items, end, next, may_be_title: true).verdict
  if is_title_next(lexer, end) {
    return if verdict is :other { possible } else { :heading(written) }
  }

  in_prose = context.read_tail(lexer, :singular, items, end, next).verdict
  if verdict is :other or in_prose is :other { return :body }
  if verdict is :doubtful(:odd_number) { return :odd_heading }
  if goes_on_as_reference(lexer, next, in_prose) { :body } else { possible }
}

// Finds the link of a citation such as "Art. 12.I du CGI", but not that of a title, as in "Art.
// 12.I - Du règlement".
inline fn link_after_point(lexer: Lexer, end: Size, next: Token) -> Token? {
  if asides.as_read(lexer, next).role == next.role { return none }
  naming = try context.read_tail(lexer, :singular, [], end, next).naming
  is_near = naming.is_firm or lexer.text[..gap_start(lexer.text, naming.start)].ends_with(")")
  if is_near and is_small_letter(lexer.text[naming.start..]) {
    lexer.token_at(naming.start)
  } else {
    none
  }
}

// The number isn't a label, and has been read up to `from`. A title's first words may read like the
// end of a citation, as in "Article 8 A - Du règlement des taxes", so only prose makes it one.
fn classify_odd(lexer: Lexer, number: Token, from: Size) -> LineKind {
  end = markup.number_end(lexer, from)
  next = lexer.token_after(end)
  if is_capitalized_link(lexer, next) { return :odd_heading }
  verdict = context.read_tail(lexer, :singular, [], end, next, may_be_title: true).verdict
  if is_set_apart(lexer, end) or is_title_next(lexer, end) {
    names_document = verdict is :other or next.role is :document
    return if names_document {
      guess_from_digits(lexer, number, is_odd: true)
    } else {
      :odd_heading
    }
  }

  in_prose = context.read_tail(lexer, :singular, [], end, next).verdict
  if verdict is :other or in_prose is :other { return :body }
  if verdict is :doubtful(:odd_number) { return :odd_heading }
  is_like_title = next.role is :link and is_small_letter(lexer.text[lexer.after(next).start..])
  if goes_on_as_reference(lexer, next, in_prose) and not is_like_title { return :body }
  guess_from_digits(lexer, number, is_odd: true)
}

pub fn first_word(lexer: Lexer, line_start: Size) -> Token {
  lexer.token_at(decoration_end(lexer, line_start))
}

// Returns where the keyword of an annex's heading ends. Its numbers needn't rise, so nothing says
// whether a possible heading is one. It's taken for one, unless it goes on as a citation may, like
// "ARTICLE 12 DU CODE DES TAXES". The lexer ends with the line.
pub fn annex_keyword_end(lexer: Lexer, line_start: Size, kind: LineKind) -> Size? {
  keyword = first_word(lexer, line_start)
  if kind is not :possible_heading(_) { return keyword.end }
  end = markup.number_end(lexer, number_after(lexer, keyword).end)
  next = lexer.token_after(end)
  if is_set_apart(lexer, end) or is_capitalized_link(lexer, next) { return keyword.end }
  tail = context.read_tail(lexer, :singular, [], end, next)
  if tail.naming is none and tail.next_keyword is none { keyword.end } else { none }
}

inline fn is_before_quantity(lexer: Lexer, number: Token) -> Bool {
  if number.role is not :figure { return false }
  (end, next) = (lexer.digits_end(number.start), lexer.after(number))
  lexer.spaces_end(end) > end and next.role is :unit and lexer.text[next.start] is not 'A'..='Z'
}

fn guess_from_digits(lexer: Lexer, number: Token, is_odd: Bool) -> LineKind {
  digits = lexer.text[number.start..lexer.digits_end(number.start)]
  value = (if number.role is :first { 1 } else { digits.parse_digits(10) }) else return :body
  :possible_heading(Guess { label: Label { number: value }, is_odd })
}

// "Article 13 De la loi applicable" has a title, while "Article 13 de la loi" is a citation.
fn is_capitalized_link(lexer: Lexer, token: Token) -> Bool {
  token.role is :link and lexer.text[token.start..] is ['A'..='Z', 'a'..='z', ..]
}

// As in "Article 12 du Pacte", "Article 12, alinéa 2" and "Art. 12, CGI".
fn goes_on_as_reference(lexer: Lexer, next: Token, verdict: Verdict) -> Bool {
  word = if next.role is :comma { lexer.after(next) } else { next }
  if verdict is :doubtful(:unclear_owner) {
    is_short_name(lexer, word) or is_small_letter(lexer.text[word.start..])
  } else {
    next.role is :link | :back_link or (next.role is :comma and word.role is :aside)
  }
}

// A document's full name may instead start a title, as in "Article 13, Règlement des litiges".
fn is_short_name(lexer: Lexer, word: Token) -> Bool {
  name = lexer.text[word.start..word.end]
  word.role is :document
    and (name.has('.') or (name.size <= 4 and name.all(letter => letter is 'A'..='Z')))
    and not is_title_next(lexer, word.end)
}

fn is_division(lexer: Lexer, start: Size) -> Bool {
  head = lexer.head_at(start)
  lexer.wording.divisions.any(division => {
    if not division.may_match(head) { return false }
    name_end = lexer.phrase_end(start, division.spelling) else return false
    if lexer.text[decoration_end(lexer, name_end)..] is [] | ['\r'] { return true }
    bare_end = numeral_end(lexer, token_after_name(lexer, name_end))
      else return is_title_set_apart(lexer, name_end)
        and not everyday_words.any(word => word.bytes == division.spelling)

    goes_on_as_title(lexer, bare_end)
  })
}

// As in "Paragraphe 2 : Exonérations". Without the colon, it may start an article's own paragraph.
fn is_subdivision(lexer: Lexer, start: Size) -> Bool {
  wording.subdivisions.any(name => {
    name_end = lexer.phrase_end(start, name) else return false
    bare_end = numeral_end(lexer, token_after_name(lexer, name_end)) else return false
    numeral_ends(lexer, bare_end).any(end => lexer.text.get(decoration_end(lexer, end)) == ':')
  })
}

// As in "Article XIII", which no move can name.
fn is_roman_article(lexer: Lexer, start: Size) -> Bool {
  numeral = token_after_name(lexer, lexer.phrase_end(start, "article") else return false)
  bare_end = numeral_end(lexer, numeral) else return false
  is_roman(lexer.text[numeral.start..numeral.end]) and goes_on_as_title(lexer, bare_end)
}

const roman_parts: List<Text> = [
  "M", "CM", "D", "CD", "C", "XC", "L", "XL", "X", "IX", "V", "IV", "I",
]

// A numeral that looks like an abbreviation, as "L." and "LIV." do, is read with its period.
pub fn is_roman(word: [u8]) -> Bool {
  var rest = word
  for part in roman_parts {
    while rest.strip_prefix(part) is some(shorter) { rest = shorter }
  }

  (rest is [] | ['.'] and rest.size < word.size) or word.equals_no_case_ascii("Ier")
}

// `bare_end` is that of a numeral, without any suffix.
fn goes_on_as_title(lexer: Lexer, bare_end: Size) -> Bool {
  numeral_ends(lexer, bare_end)
    .any(end => is_title_set_apart(lexer, end) or is_title_next(lexer, end))
}

// A numeral's parts may be the start of its title instead, so it may end before them, after one
// suffix, or after them all, as in "II bis A", "I-A" and "I<sup>er</sup>".
fn numeral_ends(lexer: Lexer, bare_end: Size) -> [Size; 3] {
  next = lexer.token_after(bare_end)
  end = if next.role is :suffix | :initials { next.end } else { bare_end }

  // The L of "Article L 12" is no numeral.
  [bare_end, end, if next.role is :number { end } else { markup.number_end(lexer, end) }]
}

// Without a numeral, these may start a definition or a field of a form, as in "Section : B".
const everyday_words: List<Text> = ["partie", "livre", "titre", "section"]

const numeral_words =
  wording.title_spellings(["ier", "ire", "première", "second", "seconde", "unique", "préliminaire"])

const ordinal_endings: List<Text> = ["er", "ᵉʳ", "re", "ʳᵉ", "ère", "e", "ᵉ", "ème"]

const number_signs = wording.title_spellings(["n°", "nº", "nᵒ", "no", "n<sup>o</sup>", "numéro"])

// Passes over any "n°" before a numeral.
fn token_after_name(lexer: Lexer, name_end: Size) -> Token {
  for sign in number_signs {
    next = lexer.token_after(lexer.phrase_end(lexer.spaces_end(name_end), sign) else continue)
    if numeral_end(lexer, next) is not none { return next }
  }

  lexer.token_after(name_end)
}

// Returns where the numeral ends, if this token starts one such as "II" or "1re".
fn numeral_end(lexer: Lexer, token: Token) -> Size? {
  spelling = lexer.text[token.start..token.end]
  is_numeral = token.role is :number | :figure | :first | :initials
    or is_roman(spelling)
    or without_accents(spelling).ends_with_no_case_ascii("ieme")
    or numeral_words.any(word => lexer.phrase_end(token.start, word) == token.end)
  if not is_numeral { return none }
  if lexer.text[token.end..] is ['-', '0'..='9', ..] { return lexer.token_at(token.end + 1).end }
  for ending in ordinal_endings {
    if lexer.phrase_end(token.end, ending) is some(end) { return end }
  }

  token.end
}

// A title's long dash needs no spaces, since its numeral isn't revised.
fn is_title_set_apart(lexer: Lexer, end: Size) -> Bool {
  rest = lexer.text[decoration_end(lexer, end)..]
  is_set_apart(lexer, end)
    or rest is [] | ['\r'] | [':', ..]
    or ["—", "–", "«"].any(mark => rest.starts_with(mark))
}

// Whether the line ends at `end`, or goes on with punctuation that sets a title or the text apart.
fn is_set_apart(lexer: Lexer, end: Size) -> Bool {
  next = lexer.spaces_end(end)
  rest = lexer.text[next..]
  if rest is [] | ['\r'] | ['.' | ':' | '(', ..] { return true }
  dash = lexer.token_at(next)
  dash.role is :dash and (next > end or lexer.spaces_end(dash.end) > dash.end)
}

// Whether a space and a capitalized word follow, and not just the letters of a label such as 8 A.
fn is_title_next(lexer: Lexer, end: Size) -> Bool {
  word = lexer.token_after(end)
  word.start > end
    and lexer.is_letter_at(word.start)
    and not is_small_letter(lexer.text[word.start..])
    and word.role is not :latin | :suffix
    and (word.role is not :initials or word.end - word.start > 2)
}
