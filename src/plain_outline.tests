// The plain version of an outline, which classifies each line of a whole text in turn.
import ./lexer { Lexer, Written }
import ./outline { BadRulebook, classify }

pub data Article {
  line: Int,
  start: Size,  // of the heading's line
  heading: Written,
  end: Size,
}

const byte_order_mark = "\u{feff}"

// There's at least one article, and their labels rise.
pub fn read_articles(whole: Lexer) -> List<Article> {
  text = whole.text
  var articles = List<Article>(), line = 1
  var start: Size = if text.starts_with(byte_order_mark) { byte_order_mark.size } else { 0 }
  while start < text.size {
    end = start + text[start..].find_or_end('\n')
    kind = classify(whole.up_to(end), start)
    if kind is not :body and articles.last() is some(last) and last.end > start {
      articles[articles.size - 1].end = start
    }

    match kind {
      :heading(heading) => {
        if articles.last() is some(last) and last.heading.label >= heading.label {
          fail BadRulebook.out_of_order(line, last.line)
        }

        articles.push(Article { line, start, heading, end: text.size })
      }
      // To pass over it would leave that article out of ranges, and remove it with its neighbor.
      :odd_heading => fail BadRulebook.odd_heading(line)
      :division | :body => {}
    }

    (start, line) = (end + 1, line + 1)
  }

  if articles.is_empty() { fail BadRulebook.no_articles }
  articles
}
