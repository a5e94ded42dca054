// The plain version of an outline, which classifies each line of a whole text in turn.
import ./labels { Label }
import ./lexer { Lexer, Written }
import ./outline { BadRulebook, classify }

pub data Article {
  line: Int,
  start: Size,  // of the heading's line
  heading: Written,
  end: Size,
}

const byte_order_mark = "\u{feff}"

// There's at least one article, and their labels rise.
pub fn read_articles(whole: Lexer) -> List<Article> {
  text = whole.text
  var articles = List<Article>(), line = 1
  var possible = List<(Label, Int)>()  // since the last heading, with their lines
  var start: Size = if text.starts_with(byte_order_mark) { byte_order_mark.size } else { 0 }
  while start < text.size {
    end = start + text[start..].find_or_end('\n')
    kind = classify(whole.up_to(end), start)
    if kind is not :body | :possible_heading(_)
        and articles.last() is some(last)
        and last.end > start {
      articles[articles.size - 1].end = start
    }

    match kind {
      :heading(heading) => {
        if articles.last() is some(last) and last.heading.label >= heading.label {
          fail BadRulebook.out_of_order(line, last.line)
        }

        check_none_fits(possible.take(), articles.last()?.heading.label, heading.label)
        articles.push(Article { line, start, heading, end: text.size })
      }
      :possible_heading(label) => possible.push((label, line))
      // To pass over it would leave that article out of ranges, and remove it with its neighbor.
      :odd_heading => fail BadRulebook.odd_heading(line)
      :division | :body => {}
    }

    (start, line) = (end + 1, line + 1)
  }

  check_none_fits(possible, articles.last()?.heading.label, none)
  if articles.is_empty() { fail BadRulebook.no_articles }
  articles
}

fn check_none_fits(possible: [(Label, Int)], above: Label?, below: Label?) {
  for (label, line) in possible.sorted() {
    if above is some(low) and label <= low { continue }
    if below is some(high) and label >= high { continue }
    fail BadRulebook.unclear_heading(line, label)
  }
}
