// Revises a whole rulebook: puts its articles in their new order, and rewrites its references.
import ./changes { Change, Lines, Rows }
import ./labels { Label }
import ./lexer { Lexer, Written }
import ./lists
import ./moves { Move }
import ./outline
import ./plan { Plan }
import ./references { Reference }
import ./search { Method }
import ./wording { Wording }
import ./rewrite

pub data Revision { text: List<u8> = [], rows: Rows = Rows(), tally: Tally = Tally {} }

// Counts of references.
pub data Tally {
  own: Int = 0,  // including doubtful ones
  rewritten: Int = 0,
  flagged: Int = 0,
  others: Int = 0,
}

pub fn revise(rulebook: Str, all_moves: [Move], wording: Wording, method: Method) -> Revision {
  lexer = Lexer(rulebook, wording, method)
  var joiner = outline.Joiner()
  joiner.add(outline.read_piece(lexer, 0, 0))
  (joined, old_labels) = joiner.finish()
  plan = Plan(old_labels, all_moves)
  articles = List.filled_by(joined.count(), at => {
    one = joined.article(at)
    heading = Written { label: plan.old_label(at), start: one.heading_start, end: one.heading_end }
    Article { line: one.start.line, start: one.start.at, heading, end: one.end.at }
  })

  source = Source { text: rulebook, lexer, articles, plan, style: style_of(rulebook, articles) }

  // The articles that stay, and the titles between them, keep their places. Each of the others
  // goes straight after the article that now comes before it.
  var writer = Writer {}
  writer.revision.text.reserve(rulebook.size)
  writer.write_prose(source, LineCounter {}, 0, articles[0].start)
  writer.write_arrivals(source, 0)
  for at, article in articles {
    if plan.concordance.new_of[at] is some(position) {
      if plan.fates[at] is :stays {
        writer.write_article(source, article, plan.new_labels.at(position), :renumbered)
        writer.write_arrivals(source, Int(position) + 1)
      }
    } else {
      (lines, label) = (Lines { old_line: article.line, new_line: 0 }, article.heading.label)
      writer.revision.rows.add_article(:removed, lines, label, label)
    }

    next_start = articles.get(at + 1)?.start else rulebook.size
    if article.end < next_start {
      writer.start_block(source.style, article.end)
      writer.write_prose(source, lines_from(article), article.end, next_start)
    }
  }

  take writer.revision
}

data Article { line: Int, start: Size, heading: Written, end: Size }

data Source { text: Str, lexer: Lexer, articles: [Article], plan: read Plan, style: Style }

// How the rulebook is laid out, so that what's added to it can match.
data Style { heading_start: Str, line_break: Str, blank_line: Text? }

fn style_of(text: Str, articles: [Article]) -> Style {
  first = articles[0]
  line_break = if text.cut('\n').0.ends_with("\r") { "\r\n" } else { "\n" }
  blank_line = line_break.repeat(2)
  is_spaced = text[..articles[articles.size - 1].start].ends_with(blank_line)
  Style {
    heading_start: text[first.start..first.heading.start],
    line_break,
    blank_line: if is_spaced { blank_line } else { none },
  }
}

// Gives the line numbers of rising positions in a text.
type LineCounter { at: Size = 0, line: Int = 1 }

fn lines_from(article: Article) -> LineCounter {
  LineCounter { at: article.start, line: article.line }
}

fn LineCounter.line_at(edit self, text: [u8], at: Size) -> Int {
  @line += text[@at..at].count(byte => byte == '\n')
  @at = at
  @line
}

type Writer {
  revision: Revision = Revision {},
  new_lines: LineCounter = LineCounter {},
  copied_to: Size? = none,  // where the last block ended in the old text, unless it was a new one
}

// Writes the moved and inserted articles from a new position on, up to the next one that stays.
fn Writer.write_arrivals(edit self, source: Source, from: Size) {
  for position in from..source.plan.new_labels.size() {
    label = source.plan.new_labels.at(position)
    match source.plan.concordance.old_of[position] {
      some(at) if source.plan.fates[at] is :stays => return
      some(at) => @write_article(source, source.articles[at], label, :moved)
      none => @write_new_heading(source, label)
    }
  }
}

fn Writer.write_new_heading(edit self, source: Source, label: Label) {
  style = source.style
  @start_block(style, none)
  @revision.rows.add_article(:inserted, Lines { old_line: 0, new_line: @new_line() }, label, label)
  @revision.text.extend(style.heading_start)
  space = rewrite.space_before(style.heading_start, style.heading_start.size)
  label.write_bytes(space, edit @revision.text)
  @revision.text.extend(style.line_break)
  @copied_to = none
}

fn Writer.write_article(edit self, source: Source, article: Article, label: Label, change: Change) {
  heading = article.heading
  @start_block(source.style, article.start)
  lines = Lines { old_line: article.line, new_line: @new_line() }
  @revision.text.extend(source.text[article.start..heading.start])
  if label == heading.label {
    @revision.text.extend(source.text[heading.start..heading.end])
  } else {
    @revision.rows.add_article(change, lines, heading.label, label)
    label.write_bytes(rewrite.space_before(source.text, heading.start), edit @revision.text)
  }

  @write_prose(source, lines_from(article), heading.end, article.end)
}

// A block that has a new neighbor above starts on a line of its own, spaced as the others are.
fn Writer.start_block(edit self, style: Style, old_start: Size?) {
  edit text = @revision.text
  if (old_start is not none and old_start == @copied_to) or text is [] | [0xef, 0xbb, 0xbf] {
    return
  }

  if not text.ends_with("\n") { text.extend(style.line_break) }
  if style.blank_line is some(blank) and not text.ends_with(blank) { text.extend(style.line_break) }
}

// Copies a stretch of the old text, with its references rewritten.
fn Writer.write_prose(edit self, source: Source, known_line: LineCounter, from: Size, to: Size) {
  var done = from, old_lines = known_line
  found = references.find(source.lexer, from, to)
  for reference in found.references {
    if reference.verdict is :other {
      @revision.tally.others += 1
      continue
    }

    @revision.text.extend(source.text[done..reference.start])
    @write_reference(source, reference, found.items_of(reference), edit old_lines)
    done = reference.end
  }

  @revision.text.extend(source.text[done..to])
  @copied_to = to
}

fn Writer.write_reference(
  edit self,
  source: Source,
  reference: Reference,
  items: [lists.Item],
  edit old_lines: LineCounter,
) {
  @revision.tally.own += 1
  start = @revision.text.size
  @revision.text.extend(source.text[reference.start..reference.keyword_end])
  flag = rewrite.write(source.text, reference, items, source.plan, edit @revision.text)
  before = source.text.bytes[reference.start..reference.end]
  after = @revision.text[start..]
  if flag is none and before == after { return }

  if flag is none { @revision.tally.rewritten += 1 } else { @revision.tally.flagged += 1 }
  lines = Lines {
    old_line: old_lines.line_at(source.text, reference.start),
    new_line: @new_lines.line_at(@revision.text, start),
  }

  @revision.rows.add_reference(lines, on_one_line(before), on_one_line(after), flag)
}

const separators = ascii_set("\t\r\n")

fn on_one_line(cell: [u8]) -> List<u8> {
  if cell.find_in(separators) is none { return copy cell }
  cell.utf8_lossy().words().list().join(" ").into_bytes()
}

fn Writer.new_line(edit self) -> Int { @new_lines.line_at(@revision.text, @revision.text.size) }
