// The plain version of a revision. It holds the whole text and table, and writes them in order.
import ./all_references
import ./asides
import ./heading_lines
import ./headings { classify, first_word }
import ./labels { Label }
import ./lexer { Lexer }
import ./lists { Item }
import ./moves { Move }
import ./plain_outline { Article }
import ./plain_plan { PlainPlan }
import ./plain_ranges
import ./plain_rewrite
import ./references { Reference }
import ./titles
import ./wording { Wording }

pub data Revision {
  text: Text = "",
  changes: Table = Table {},
  own_references: Int = 0,  // including doubtful ones
  other_references: Int = 0,
}

pub fn revise(
  rulebook: Str,
  all_moves: [Move],
  wording: Wording,
  wants_ranges: Bool = false,
) -> Revision {
  lexer = Lexer(rulebook, wording, :plain)
  articles = plain_outline.read_articles(lexer)
  plan = PlainPlan(articles.map(article => article.heading.label), all_moves)
  source = Source {
    text: rulebook,
    lexer,
    articles,
    plan,
    style: style_of(rulebook, lexer, articles),
    wants_ranges,
  }

  // The articles that stay, and the titles between them, keep their places. Each of the others
  // goes straight after the article that now comes before it.
  var writer = Writer {}
  writer.write_prose(source, LineCounter {}, 0, articles[0].start)
  writer.write_arrivals(source, 0)
  for at, article in articles {
    if plan.old_of.find(Size(at)) is some(position) {
      if plan.fates[at] is :stays {
        writer.write_article(source, article, plan.new_labels[position], :renumbered)
        writer.write_arrivals(source, position + 1)
      }
    } else {
      before = "article {article.heading.label}"
      writer.revision.changes.add(Row {
        old_line: article.line,
        new_line: none,
        change: :removed,
        before,
      })
    }

    next_start = articles.get(at + 1)?.start else rulebook.size
    if article.end < next_start {
      writer.start_block(source, article.end)
      writer.write_prose(source, lines_from(article), article.end, next_start)
    }
  }

  take writer.revision
}

data Source {
  text: Str,
  lexer: Lexer,
  articles: [Article],
  plan: read PlainPlan,
  style: Style,
  wants_ranges: Bool,
}

// How the rulebook is laid out, so that what's added to it can match.
data Style { heading_start: Str, line_break: Str, is_spaced: Bool }

fn line_at(lexer: Lexer, start: Size) -> Lexer {
  lexer.up_to(start + lexer.text[start..].find_or_end('\n'))
}

// The first article, unless the title that ends another would be a part of it.
fn model_of(lexer: Lexer, articles: [Article]) -> Article {
  var model = articles[0]
  for index, article in articles {
    if article.end == (articles.get(index + 1)?.start else lexer.text.size) { continue }
    title = line_at(lexer, article.end)
    if classify(title, article.end) is :division { continue }
    depth = titles.markdown_depth(line_at(lexer, model.start), model.start)
    underline = plain_outline.underlined_depth(lexer, article.end)
    if 0 < depth < max(titles.markdown_depth(title, article.end), underline) { model = article }
  }

  model
}

fn style_of(text: Str, lexer: Lexer, articles: [Article]) -> Style {
  model = model_of(lexer, articles)
  line_break = if text.cut('\n').0.ends_with("\r") { "\r\n" } else { "\n" }
  is_spaced = text[..articles[articles.size - 1].start].ends_with(line_break.repeat(2))
  Style { heading_start: text[model.start..model.heading.start], line_break, is_spaced }
}

// Gives the line numbers of rising positions in a text.
type LineCounter { at: Size = 0, line: Int = 1 }

fn lines_from(article: Article) -> LineCounter {
  LineCounter { at: article.start, line: article.line }
}

fn LineCounter.line_at(edit self, text: [u8], at: Size) -> Int {
  @line += text[@at..at].count(byte => byte == '\n')
  @at = at
  @line
}

type Writer {
  revision: Revision = Revision {},
  new_lines: LineCounter = LineCounter {},
  headings: Size = 0,       // that have been written
  copied_to: Size? = none,  // where the last block ended in the old text, unless it was a new one
}

// Writes the moved and inserted articles from a new position on, up to the next one that stays.
fn Writer.write_arrivals(edit self, source: Source, from: Size) {
  for position in from..source.plan.new_labels.size {
    label = source.plan.new_labels[position]
    match source.plan.old_of[position] {
      some(at) if source.plan.fates[at] is :stays => return
      some(at) => @write_article(source, source.articles[at], label, :moved)
      none => @write_new_heading(source, label)
    }
  }
}

fn Writer.write_new_heading(edit self, source: Source, label: Label) {
  style = source.style
  @headings += 1
  @start_block(source, none)
  new_line = @new_line()
  @revision.changes.add(Row {
    old_line: none,
    new_line,
    change: :inserted,
    after: "article {label}",
  })

  @revision.text.add(style.heading_start)
  label.write(
    plain_rewrite.space_before(style.heading_start, style.heading_start.size),
    edit @revision.text,
  )
  @revision.text.add(style.line_break)
  @copied_to = none
}

fn Writer.write_article(edit self, source: Source, article: Article, label: Label, change: Change) {
  heading = article.heading
  @headings += 1
  @start_block(source, article.start)
  if label != heading.label {
    (before, after) = ("article {heading.label}", "article {label}")
    new_line = @new_line()
    @revision.changes.add(Row { old_line: article.line, new_line, change, before, after })
  }

  @revision.text.add(source.text[article.start..heading.start])
  space = plain_rewrite.space_before(source.text, heading.start)
  plain_rewrite.write_label(source.text, heading, label, space, edit @revision.text)
  @write_prose(source, lines_from(article), heading.end, article.end)
}

// A block that has a new neighbor above starts on a line of its own, spaced as the others are.
// One that its underline makes a Markdown title needs a blank line, in any rulebook.
fn Writer.start_block(edit self, source: Source, old_start: Size?) {
  style = source.style
  edit text = @revision.text
  if (old_start is not none and old_start == @copied_to) or text is "" | "\u{feff}" { return }
  if not text.ends_with("\n") { text.add(style.line_break) }
  is_underlined = old_start is some(start)
    and plain_outline.underlined_depth(source.lexer, start) > 0
    and classify(line_at(source.lexer, start), start) is not :division
  if (style.is_spaced or is_underlined) and not text.ends_with(style.line_break.repeat(2)) {
    text.add(style.line_break)
  }
}

// Copies a stretch of the old text, with its references rewritten.
fn Writer.write_prose(edit self, source: Source, known_line: LineCounter, from: Size, to: Size) {
  var done = from, old_lines = known_line
  found = all_references.find(source.lexer, from, to)
  var in_order = copy found.references
  for line_start in from..to {
    if line_start > 0 and source.text[line_start - 1] != '\n' { continue }
    keyword = first_word(source.lexer, line_start)
    if keyword.start >= to or not @would_be_refused(source, line_start) { continue }
    if edit in_order.first_where(one => one.start <= keyword.start < one.end) is some(first) {
      if first.verdict is :other { first.verdict = :doubtful(:like_heading) }
    } else {
      next_start = in_order.first_where(one => one.start > keyword.start)?.start else to
      in_order.push(heading_lines.hidden_reference(source.lexer.up_to(next_start), keyword))
      in_order.sort_by(one => one.start)
    }
  }

  for reference in in_order {
    if reference.verdict is :other {
      @revision.other_references += 1
      continue
    }

    @revision.text.add(source.text[done..reference.start])
    @write_reference(source, reference, found.items_of(reference), edit old_lines)
    done = reference.end
  }

  @revision.text.add(source.text[done..to])
  @copied_to = to
}

// Whether a line of the old text would be an unclear heading where the new one has got to.
fn Writer.would_be_refused(self, source: Source, start: Size) -> Bool {
  :possible_heading(guess) = classify(line_at(source.lexer, start), start) else return false
  all_labels = source.plan.new_labels
  plain_outline.fits(guess, all_labels.get(@headings - 1), all_labels.get(@headings))
}

fn Writer.write_reference(
  edit self,
  source: Source,
  reference: Reference,
  items: [Item],
  edit old_lines: LineCounter,
) {
  @revision.own_references += 1
  start = @revision.text.size
  flag = plain_rewrite.write(source.text, reference, items, source.plan, edit @revision.text)
  before = source.text[reference.start..reference.end]
  if flag is none and before == @revision.text[start..] { return }

  if source.wants_ranges
      and flag is none
      and not asides.forbid_shortening(source.lexer, reference.end) {
    list_start = start + (items[0].start - reference.start)
    list = plain_ranges.shortened(
      @revision.text[list_start..],
      source.plan.new_labels,
      source.lexer.wording,
    )
    @revision.text.truncate(list_start)
    @revision.text.add(list)
  }

  after = @revision.text[start..]
  note = flag?.note() else ""
  @revision.changes.add(Row {
    old_line: old_lines.line_at(source.text, reference.start),
    new_line: @new_lines.line_at(@revision.text, start),
    change: if flag is none { :rewritten } else { :flagged },
    before,
    after,
    note,
  })
}

fn Writer.new_line(edit self) -> Int { @new_lines.line_at(@revision.text, @revision.text.size) }

type Change = inserted | moved | renumbered | removed | rewritten | flagged

data Row {
  old_line: Int?,
  new_line: Int?,
  change: Change,
  before: Str = "",
  after: Str = "",
  note: Str = "",
}

pub data Table {
  text: Text = "old line\tnew line\tchange\tbefore\tafter\tnote\n",
  rewritten: Int = 0,
  flagged: Int = 0,
}

fn Table.add(edit self, row: Row) {
  if row.change is :rewritten { @rewritten += 1 }
  if row.change is :flagged { @flagged += 1 }
  for line in [row.old_line, row.new_line] {
    if line is some(number) { @text.add_int(number) }
    @text.push('\t')
  }

  @text.add(row.change.name)
  for cell in [row.before, row.after, row.note] {
    @text.push('\t')
    add_on_one_line(cell, edit @text)
  }

  @text.push('\n')
}

const separators = ascii_set("\t\r\n")

fn add_on_one_line(cell: Str, edit text: Text) {
  text.add(if cell.find_in(separators) is none { cell } else { cell.words().list().join(" ") })
}
