// Finds a rulebook's articles by their headings. An article runs from its heading to the next one,
// or to a division's title such as "Chapitre II".
import ./lexer { Lexer, Token, Written }
import ./lists
import ./context
import ./phrases

pub data Article {
  line: Int,
  start: Size,  // of the heading's line
  heading: Written,
  end: Size,
}

pub type BadRulebook = no_articles | odd_heading(line: Int) | out_of_order(line: Int, earlier: Int)

BadRulebook is Shown {
  fn text(self) -> Text {
    match self {
      :no_articles => "there's no heading such as \"Article 12\""
      :odd_heading(line) => "line {line}: a heading's number has to be like 12 or 12 bis"
      :out_of_order(line, earlier) => {
        "line {line}: this heading's number isn't above the one on line {earlier}"
      }
    }
  }
}

const byte_order_mark = "\u{feff}"
const heading_marks = ascii_set("#")

// There's at least one article, and their labels rise.
pub fn read_articles(whole: Lexer) -> List<Article> {
  text = whole.text
  var articles = List<Article>(), line = 1
  var start: Size = if text.starts_with(byte_order_mark) { byte_order_mark.size } else { 0 }
  while start < text.size {
    end = start + text[start..].find_or_end('\n')
    kind = classify(whole.up_to(end), start)
    if kind is not :body and articles.last() is some(last) and last.end > start {
      articles[articles.size - 1].end = start
    }

    match kind {
      :heading(heading) => {
        if articles.last() is some(last) and last.heading.label >= heading.label {
          fail BadRulebook.out_of_order(line, last.line)
        }

        articles.push(Article { line, start, heading, end: text.size })
      }
      // To pass over it would leave that article out of ranges, and remove it with its neighbor.
      :odd_heading => fail BadRulebook.odd_heading(line)
      :division | :body => {}
    }

    (start, line) = (end + 1, line + 1)
  }

  if articles.is_empty() { fail BadRulebook.no_articles }
  articles
}

type LineKind = heading(Written) | odd_heading | division | body

// The lexer ends where the line does.
fn classify(lexer: Lexer, line_start: Size) -> LineKind {
  start = lexer.spaces_end(lexer.text.skip(lexer.spaces_end(line_start), heading_marks))
  if start == lexer.text.size or is_small_letter(lexer.text[start..]) { return :body }
  if is_division(lexer, start) { return :division }

  keyword = lexer.token_at(start)
  if keyword.role is not :singular | :abbreviation { return :body }
  token = lexer.token_after(keyword.end)
  if token.role is not :number | :figure | :first { return :body }
  written = lexer.label_from(token)
  if written is some(heading) and is_set_apart(lexer, heading.end) { return :heading(heading) }

  // A title may look like a point, as in "Article 8 A) Des revenus", so points are read last.
  items = lists.read_list(lexer, :singular, token)
  end = written?.end else token.end
  verdict = context.read_tail(lexer, :singular, items, end, reads_points: false).verdict
  if verdict is :other { return :body }
  if written is some(heading) and is_title_next(lexer, heading.end) { return :heading(heading) }
  if verdict is not :doubtful(:odd_number) { return :body }
  if context.read_tail(lexer, :singular, items, end).verdict is :other {
    :body
  } else {
    :odd_heading
  }
}

fn is_division(lexer: Lexer, start: Size) -> Bool {
  head = phrases.head_at(lexer.text, start)
  lexer.wording.divisions.any(division => {
    if not division.may_match(head) { return false }
    name_end = lexer.phrase_end(start, division.spelling) else return false
    if lexer.text[lexer.spaces_end(name_end)..] is [] | ['\r'] { return true }
    numeral = lexer.token_after(name_end)
    if not is_numeral(lexer, numeral) { return false }
    bare_end = lexer.ordinal_end(numeral)
    suffix = lexer.token_after(bare_end)
    end = if suffix.role is :suffix | :initials { suffix.end } else { bare_end }
    is_set_apart(lexer, end) or is_title_next(lexer, bare_end) or is_title_next(lexer, end)
  })
}

const numeral_words: List<Text> = ["Ier", "Ire", "première", "unique", "préliminaire"]

fn is_numeral(lexer: Lexer, token: Token) -> Bool {
  token.role is :number | :figure | :first | :initials
    or numeral_words.any(word => word.bytes == lexer.text[token.start..token.end])
}

// Whether the line ends at `end`, or goes on with punctuation that sets a title or the text apart.
fn is_set_apart(lexer: Lexer, end: Size) -> Bool {
  next = lexer.spaces_end(end)
  rest = lexer.text[next..]
  if rest is [] | ['\r'] | ['.' | ':' | '(', ..] { return true }
  dash = lexer.token_at(next)
  dash.role is :dash and (next > end or lexer.spaces_end(dash.end) > dash.end)
}

// Whether a space and a capitalized word follow, and not just the letters of a label such as 8 A.
fn is_title_next(lexer: Lexer, end: Size) -> Bool {
  word = lexer.token_after(end)
  word.start > end
    and lexer.is_letter_at(word.start)
    and not is_small_letter(lexer.text[word.start..])
    and word.role is not :latin | :suffix
    and (word.role is not :initials or word.end - word.start > 2)
}

fn is_small_letter(text: [u8]) -> Bool { text is ['a'..='z', ..] | [0xc3, 0x9f..=0xbf, ..] }
