// The plain version of an outline, which classifies each line of a whole text in turn.
import ./headings { Guess, classify }
import ./labels { Label }
import ./lexer { Lexer, Written }
import ./outline { BadRulebook }
import ./sentences
import ./titles { has_words, markdown_depth }

pub data Article {
  line: Int,
  start: Size,  // of the heading's line
  heading: Written,
  end: Size,
}

const byte_order_mark = "\u{feff}"

// There's at least one article, and their labels rise.
pub fn read_articles(whole: Lexer) -> List<Article> {
  text = whole.text
  var articles = List<Article>(), line = 1, heading_depth = 0
  var possible = List<(Guess, Int)>()  // since the last heading, with their lines
  var start: Size = if text.starts_with(byte_order_mark) { byte_order_mark.size } else { 0 }
  while start < text.size {
    end = start + text[start..].find_or_end('\n')
    kind = classify(whole.up_to(end), start)
    depth = max(markdown_depth(whole.up_to(end), start), underlined_depth(whole, start))
    is_subtitle = 0 < heading_depth < depth
    if (kind is not :body | :possible_heading(_) or (depth > 0 and not is_subtitle))
        and articles.last() is some(last)
        and last.end > start {
      articles[articles.size - 1].end = start
    }

    match kind {
      :heading(heading) => {
        if articles.last() is some(last) and last.heading.label >= heading.label {
          fail BadRulebook.out_of_order(line, last.line)
        }

        check_none_fits(possible.take(), articles.last()?.heading.label, heading.label)
        articles.push(Article { line, start, heading, end: text.size })
        heading_depth = depth
      }
      :possible_heading(guess) => possible.push((guess, line))
      // To pass over it would leave that article out of ranges, and remove it with its neighbor.
      :odd_heading => fail BadRulebook.odd_heading(line)
      :division | :body => {}
    }

    (start, line) = (end + 1, line + 1)
  }

  check_none_fits(possible, articles.last()?.heading.label, none)
  if articles.is_empty() { fail BadRulebook.no_articles }
  articles
}

fn without_end_spaces(line: [u8]) -> [u8] { line[..sentences.gap_start(line, line.size)] }

// How many "#" the line at `start` counts as having, if it has none of its own.
pub fn underlined_depth(whole: Lexer, start: Size) -> Size {
  (line, some(rest)) = whole.text[start..].cut('\n') else return 0
  below = without_end_spaces(rest.cut('\n').0)
  index =
    ["=", "-"].find_where(mark => below == mark.repeat(max(below.size, 3)).bytes) else return 0
  (before, own) = (whole.text[..start], whole.up_to(start + line.size))
  above = (before.strip_prefix(byte_order_mark) else before).split('\n').list()
  is_title = (above.size == 1 or without_end_spaces(above[above.size - 2]).is_empty())
    and has_words(own, start)
    and markdown_depth(own, start) == 0
    and not (without_end_spaces(line).ends_with(".") or line.has('\t') or line.contains("  "))
  if is_title { index + 1 } else { 0 }
}

fn check_none_fits(possible: [(Guess, Int)], above: Label?, below: Label?) {
  for (guess, line) in possible.sorted_by(one => one.0.label) {
    if not fits(guess, above, below) { continue }
    if guess.is_odd { fail BadRulebook.odd_heading(line) }
    fail BadRulebook.unclear_heading(line, guess.label)
  }
}

// An article such as 8 A may come anywhere between 8 and 9.
pub fn fits(guess: Guess, above: Label?, below: Label?) -> Bool {
  label = guess.label
  if below is some(high) and label >= high { return false }
  low = above else return true
  low < label or (guess.is_odd and low.number == label.number)
}
