// Tells whether a line is an article's heading, a title or a part of the text. A heading is a
// keyword, a number and a sequel, and the table `kind_of` says what the last two make of a line.
// Each lexer here ends where the line does, unless a comment says otherwise.
import ./context { Verdict }
import ./corrections { is_period_before_point, is_short_alinea }
import ./interruptions
import ./labels { Label }
import ./later_lists
import ./lexer { Lexer, Token, Written, is_small_letter }
import ./lists { Item }
import ./marks { decoration_end }
import ./odd_numbers
import ./rare_spaces { without_rare_spaces }
import ./sentences { gap_start }
import ./titles { heading_marks, is_set_apart, is_title_next }
import ./usual

pub type LineKind = heading(Written) | possible_heading(Guess) | odd_heading | division | body

// The article that a possible heading would head. Of an odd one, such as 8 A, only the 8 is known.
pub data Guess {
  label: Label,
  is_odd: Bool = false,
  is_list: Bool = false,  // It's the first of several, as in "Articles 9 et 10".
}

pub fn Guess.may_follow(self, above: Label) -> Bool {
  if @is_odd { above.number <= @label.number } else { above < @label }
}

// Reads the line as it stands, and then behind any decoration, such as "**".
pub simd fn classify(lexer: Lexer, line_start: Size) -> LineKind {
  start = lexer.spaces_end(lexer.text.skip(lexer.spaces_end(line_start), heading_marks))
  kind = read_with_rare_spaces(lexer, start)
  is_bullet = lexer.text[start..] is ['*', ' ', ..]
  if kind is not :body or is_bullet { return kind }
  inside = decoration_end(lexer, start)
  if inside == start { return :body }

  // A new heading couldn't be given the same decoration, so none is taken behind one.
  match read_with_rare_spaces(lexer, inside) {
    :heading(heading) => guess_from_label(heading)
    other => other
  }
}

// A rare space may hide a title or a heading. Such a heading couldn't be renumbered.
fn read_with_rare_spaces(lexer: Lexer, start: Size) -> LineKind {
  if start == lexer.text.size or is_small_letter(lexer.text[start..]) { return :body }
  kind = read_words(lexer, start)
  if kind is not :body | :possible_heading(_)
      or not lexer.wording.line_openings.may_match(lexer.head_at(start)) {
    return kind
  }

  text = without_rare_spaces(lexer, start) else return kind
  respaced = Lexer(text, lexer.wording, lexer.method)
  as_possible(respaced, respaced.token_at(0), read_words(respaced, 0))
}

simd fn read_words(lexer: Lexer, start: Size) -> LineKind {
  short_keyword = usual.keyword_at(lexer, start)
  if short_keyword is none and titles.is_division(lexer, start) { return :division }

  keyword = short_keyword else lexer.token_at(start)
  first = lexer.after(keyword)
  digits = marks.inner_token(lexer, first)
  if not keyword.role.is_keyword() or digits.role is not :number | :figure | :first {
    is_title = titles.is_subdivision(lexer, start) or titles.is_roman_article(lexer, start)
    return if is_title { :division } else { :body }
  }

  // An earlier revision's "[12 supprimé]" looks like a link if a bracket follows it.
  if first.role is :open_square and lists.read_struck_item(lexer, :leading, first) is not none {
    return :body
  }

  kind = kind_by_number(lexer, first, digits)
  is_list = keyword.role is :plural or (keyword.role is :abbreviation and kind is :body)
  if is_list { kind_of_list(lexer, keyword, kind) } else { kind }
}

// How a line's first number is written.
type Number =
  | plain(Written)     // 12 or 12 bis
  | in_marks(Written)  // **12**
  | odd                // 12 A or 12-1

// What the words after that number look like.
type Sequel =
  | title       // ": Taux", "Des revenus" or nothing
  | citation    // "du code civil" or ", alinéa 2"
  | odd_ending  // more of the number
  | unclear     // "abrogé" or "DU CODE CIVIL"

inline table kind_of(number: Number, sequel: Sequel, lexer: Lexer, digits: Token) -> LineKind {
  _                  | :citation             | _ | _ => :body
  :plain(written)    | :title                | _ | _ => :heading(written)
  :plain(written)    | :unclear              | _ | _ => guess_from_label(written)
  :plain(_)          | :odd_ending           | _ | _ => :odd_heading
  :in_marks(written) | _                     | _ | _ => guess_from_label(written)
  :odd               | :title or :odd_ending | _ | _ => :odd_heading
  :odd               | :unclear              | _ | _ => guess_from_digits(lexer, digits, true)
}

// `first` is the digits themselves, or the first of the marks around them.
inline fn kind_by_number(lexer: Lexer, first: Token, digits: Token) -> LineKind {
  // An earlier revision may have made "Article 9 100 jours" of "Article 8 bis 100 jours".
  if is_before_quantity(lexer, digits) { return guess_from_digits(lexer, digits, is_odd: false) }

  (number, end) = read_number(lexer, first, digits)
  kind_of(number, read_sequel(lexer, number, end), lexer, digits)
}

inline fn is_before_quantity(lexer: Lexer, number: Token) -> Bool {
  if number.role is not :figure { return false }
  (end, next) = (lexer.digits_end(number.start), lexer.after(number))
  lexer.spaces_end(end) > end and next.role is :unit and lexer.text[next.start] is not 'A'..='Z'
}

// Also returns where its sequel starts.
inline fn read_number(lexer: Lexer, first: Token, digits: Token) -> (Number, Size) {
  written =
    lexer.label_from(digits)?.0 else return (:odd, odd_numbers.number_end(lexer, digits.end))
  closed = marks.closing_end(lexer, written.end)
  end = odd_numbers.number_end(lexer, closed)
  if end > closed { return (:odd, end) }
  if digits.start == first.start {
    (:plain(written), written.end)
  } else {
    (:in_marks(written), end)
  }
}

inline fn read_sequel(lexer: Lexer, number: Number, end: Size) -> Sequel {
  next = lexer.token_after(end)
  written = match number {
    :plain(label) | :in_marks(label) => label
    :odd => return if is_capitalized_link(lexer, next) {
      :title
    } else {
      read_as_tail(lexer, [], end, next)
    }
  }

  if link_after_point(lexer, end, next) is some(link) {
    return if lexer.after(link).role.is_name() { :citation } else { :unclear }
  }

  if is_set_apart(lexer, end) or is_capitalized_link(lexer, next) { return :title }
  item = Item { joint: :leading, start: written.start, end, first: written, last: written }
  read_as_tail(lexer, [item], end, next)
}

// Reads a sequel as the end of a reference, whose `items` are none if its number is odd. Only
// prose makes a citation of such a line.
fn read_as_tail(lexer: Lexer, items: [Item], end: Size, next: Token) -> Sequel {
  is_odd = items.is_empty()

  // A title may look like a point, as in "Article 8 A) Des revenus", so points are read last. It
  // may also look like a citation, as in "Article 8 A - Du règlement des taxes".
  as_title = context.read_tail(lexer, :singular, items, end, next, may_be_title: true).verdict
  if (is_odd and is_set_apart(lexer, end)) or is_title_next(lexer, end) {
    names_document = as_title is :other or (is_odd and next.role is :document)
    return if names_document { :unclear } else { :title }
  }

  as_prose = context.read_tail(lexer, :singular, items, end, next).verdict
  if as_title is :other or as_prose is :other { return :citation }
  if as_title is :doubtful(:odd_number) { return :odd_ending }

  // As in "Article 8 A des revenus".
  is_like_title =
    is_odd and next.role is :link and is_small_letter(lexer.text[lexer.after(next).start..])
  if hints_at_citation(lexer, next, as_prose) and not is_like_title { :citation } else { :unclear }
}

// Finds the link of a citation such as "Art. 12.I du CGI" or "Art. 12 al 2 du CGI", but not that of
// a title, as in "Art. 12.I - Du règlement".
inline fn link_after_point(lexer: Lexer, end: Size, next: Token) -> Token? {
  if not is_period_before_point(lexer, next) and not is_short_alinea(lexer, next) { return none }
  naming = try context.read_tail(lexer, :singular, [], end, next).naming
  is_near = naming.is_firm or lexer.text[..gap_start(lexer.text, naming.start)].ends_with(")")
  if is_near and is_small_letter(lexer.text[naming.start..]) {
    lexer.token_at(naming.start)
  } else {
    none
  }
}

// "Article 13 De la loi applicable" has a title, while "Article 13 de la loi" is a citation.
fn is_capitalized_link(lexer: Lexer, token: Token) -> Bool {
  token.role is :link and lexer.text[token.start..] is ['A'..='Z', 'a'..='z', ..]
}

// Whether a sequel that no known document settles still starts as a citation's does, as in
// "Article 12 du Pacte", "Article 12, alinéa 2" and "Art. 12, CGI".
fn hints_at_citation(lexer: Lexer, next: Token, verdict: Verdict) -> Bool {
  word = if next.role is :comma { lexer.after(next) } else { next }
  if verdict is :doubtful(:unclear_owner) {
    is_short_name(lexer, word) or is_small_letter(lexer.text[word.start..])
  } else {
    next.role is :link | :back_link or (next.role is :comma and word.role is :aside)
  }
}

// A document's full name may instead start a title, as in "Article 13, Règlement des litiges".
fn is_short_name(lexer: Lexer, word: Token) -> Bool {
  name = lexer.text[word.start..word.end]
  word.role is :document
    and (name.has('.') or (name.size <= 4 and name.all(letter => letter is 'A'..='Z')))
    and not is_title_next(lexer, word.end)
}

// A line such as "Articles 9 à 11 (abrogés)" is never surely a heading. `kind` is what its first
// number makes of it, which takes the title of "Articles 9 et 10 - Du règlement" for a document.
fn kind_of_list(lexer: Lexer, keyword: Token, kind: LineKind) -> LineKind {
  digits = number_after(lexer, keyword)
  first_end = odd_numbers.number_end(lexer, digits.end)
  end = brackets_end(lexer, later_lists.list_end(lexer, first_end))
  is_cited = if end == first_end { kind is :body } else { is_whole_list_cited(lexer, end, kind) }
  if is_cited { return :body }

  first_kind = kind_by_number(lexer.up_to(first_end), lexer.after(keyword), digits)
  :possible_heading(guess) = as_possible(lexer, keyword, first_kind) else return :body
  :possible_heading(Guess { ..guess, is_list: true })
}

// Passes over any brackets and closing marks after a list, and over words such as "et suivants".
fn brackets_end(lexer: Lexer, list_end: Size) -> Size {
  var end = list_end
  loop {
    end = marks.closing_end(lexer, end)
    next = lexer.token_after(end)
    end = match next.role {
      :vague | :close_round => next.end
      :open_round => marks.bracket_end(lexer, next.end, "(", ")") else return end
      else => return end
    }
  }
}

// Judges the words after a whole list, which ends at `end`. The first number's `kind` only counts
// if they're neither a document nor a title.
fn is_whole_list_cited(lexer: Lexer, end: Size, kind: LineKind) -> Bool {
  next = lexer.token_after(end)
  gap = if next.role is :comma { next.end } else { end }
  if is_short_name(lexer, lexer.token_after(gap)) { return true }
  if link_after_point(lexer, end, next) is some(link) { return lexer.after(link).role.is_name() }
  if is_set_apart(lexer, gap) or is_title_next(lexer, gap) { return false }
  kind is :body
    or hints_at_citation(lexer, next, context.read_tail(lexer, :plural, [], end, next).verdict)
}

// Makes a guess of any heading that starts with this keyword.
fn as_possible(lexer: Lexer, keyword: Token, kind: LineKind) -> LineKind {
  match kind {
    :heading(heading) => guess_from_label(heading)
    :odd_heading => guess_from_digits(lexer, number_after(lexer, keyword), is_odd: true)
    other => other
  }
}

inline fn guess_from_label(written: Written) -> LineKind {
  :possible_heading(Guess { label: written.label })
}

fn guess_from_digits(lexer: Lexer, number: Token, is_odd: Bool) -> LineKind {
  digits = lexer.text[number.start..lexer.digits_end(number.start)]
  value = (if number.role is :first { 1 } else { digits.parse_digits(10) }) else return :body
  :possible_heading(Guess { label: Label { number: value }, is_odd })
}

inline fn number_after(lexer: Lexer, keyword: Token) -> Token {
  marks.inner_token(lexer, lexer.after(keyword))
}

// The lexer may go on past the line.
pub fn first_word(lexer: Lexer, line_start: Size) -> Token {
  lexer.token_at(decoration_end(lexer, line_start))
}

// Whether the word at `start` is the first of a line that's a division's title. The lexer may go on
// past that line.
pub fn starts_title(lexer: Lexer, start: Size) -> Bool {
  before = lexer.text[..start].find_last_where(byte => byte == '\n' or byte.is_letter())
  if before is some(at) and lexer.text[at] != '\n' { return false }
  line = lexer.up_to(start + lexer.text[start..].find_or_end('\n'))
  classify(line, before.map(at => at + 1) else 0) is :division
}

// Returns where the keyword of an annex's heading ends. Its numbers needn't rise, so nothing says
// whether a possible heading is one. It's taken for one, unless it goes on as a citation may, like
// "ARTICLE 12 DU CODE DES TAXES".
pub fn annex_keyword_end(lexer: Lexer, line_start: Size, kind: LineKind) -> Size? {
  keyword = first_word(lexer, line_start)
  if kind is not :possible_heading(_) { return keyword.end }
  end = odd_numbers.number_end(lexer, number_after(lexer, keyword).end)
  next = lexer.token_after(end)
  if is_set_apart(lexer, end) or is_capitalized_link(lexer, next) { return keyword.end }
  tail = context.read_tail(lexer, :singular, [], end, next)
  if tail.naming is none and tail.next_keyword is none { keyword.end } else { none }
}
