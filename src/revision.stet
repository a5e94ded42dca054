// Writes a batch of the revised text: its articles in their new order, with their references
// rewritten. Batches don't depend on each other, and a Seam joins what they give.
import ./buffer { Buffer }
import ./cells { Cell }
import ./changes { Change, Lines, Rows }
import ./labels { Label, spelled }
import ./layout { Stretch }
import ./lexer { Lexer }
import ./meaning { gap_after }
import ./outline { Outline, Place }
import ./plan { Plan, labels_agree }
import ./ranges
import ./references { Found, Reference }
import ./rewrite { Copier, needs_flag, space_at }
import ./search { Method }
import ./sentences { citation_bytes }
import ./wording { Wording }

// All that's known of a rulebook before its text is revised.
pub data Book {
  outline: Outline,
  plan: Plan,
  unclear_lines: List<Size>,  // from `layout.unclear_lines`
  style: Style,
  wording: read Wording,
  method: Method,
  wants_ranges: Bool,  // in place of consecutive numbers
}

// How the rulebook is laid out, so that what's added to it can match.
pub data Style { heading_start: List<u8>, line_break: Text, is_spaced: Bool }

// `read_bytes` returns the rulebook's bytes between two offsets.
pub fn style_of<E>(outline: Outline, read_bytes: fn(Size, Size) -> List<u8> fails E) -> Style {
  model = outline.article(outline.model)
  last_start = outline.place(outline.count() - 1).at
  line_break = if outline.has_crlf { "\r\n" } else { "\n" }
  Style {
    heading_start: read_bytes(model.start.at, model.heading_start),
    line_break,
    is_spaced: read_bytes(max(last_start - 4, 0), last_start).ends_with(line_break.repeat(2)),
  }
}

// Counts of references.
pub data Tally {
  own: Int = 0,  // including doubtful ones
  rewritten: Int = 0,
  flagged: Int = 0,
  others: Int = 0,
}

pub fn Tally.add(edit self, more: Tally) {
  @own += more.own
  @rewritten += more.rewritten
  @flagged += more.flagged
  @others += more.others
}

// What a batch gives. Its new lines count from 1.
pub type Part {
  pub text: Buffer,
  pub rows: Rows,
  tally: Tally = Tally {},
  line: Int = 1,              // where the text has got to
  copied_from: Size? = none,  // the first block's old start, unless it's new
  copied_to: Size? = none,    // the last block's old end, likewise
  starts_underlined: Bool = false,
}

fn Part.new(old_size: Size) -> Part {
  Part { text: Buffer(old_size + old_size / 16), rows: Rows(old_size / 8) }
}

// `read_into` puts the rulebook's bytes between two offsets at the start of a list.
pub fn write_batch<E>(
  book: Book,
  batch: [Stretch],
  read_into: fn(Size, Size, edit List<u8>) fails E,
) -> Part {
  var part = Part(batch.sum(stretch => extent_of(book, stretch).size()))
  var found = Found(book.wants_ranges)
  var room = List<u8>()
  for stretch in batch {
    if stretch.kind is :inserted {
      for placed in book.plan.order[stretch.first..stretch.end] {
        if placed is :inserted(label) { part.write_new_heading(book.style, label) }
      }
    } else {
      extent = extent_of(book, stretch)
      read_into(extent.read_from, extent.read_to, edit room)
      part.write_stretch(
        book,
        stretch,
        extent,
        room[..extent.read_to - extent.read_from],
        edit found,
      )
    }
  }

  part
}

// A stretch is `from..to` in the old text, and the grammar may look at `read_from..read_to`.
data Extent { from: Size, to: Size, read_from: Size, read_to: Size }

fn Extent.size(self) -> Size { @to - @from }

fn extent_of(book: Book, stretch: Stretch) -> Extent {
  outline = book.outline
  (from, to): (Size, Size) = match stretch.kind {
    :preamble => (0, outline.place(0).at)
    :in_place => (end_above(outline, stretch.first).at, end_above(outline, stretch.end).at)
    :moved => (outline.place(stretch.first).at, end_above(outline, stretch.end).at)
    :inserted => (0, 0)
  }

  // A keyword at the start of a title looks back for a word, over any number of blank lines.
  has_title = stretch.kind is :in_place and from < outline.place(stretch.first).at
  context_from = if has_title { outline.place(stretch.first - 1).at } else { from }
  Extent {
    from,
    to,
    read_from: max(context_from - citation_bytes, 0),
    read_to: min(to + mask_margin, outline.place(outline.count()).at),
  }
}

// With this much more to read, the masks can be used up to the end of a stretch.
const mask_margin = 66

// Where the contents of the positions before `at` end, and so where any title at `at` starts.
inline fn end_above(outline: Outline, at: Size) -> Place {
  if at == 0 or at > outline.count() {
    outline.place(min(at, outline.count()))
  } else {
    outline.article(at - 1).end
  }
}

// Some lines of the old text that go together. Its references are after `prose_from`.
data Block { kind: BlockKind, start: Place, prose_from: Size, end: Place }

type BlockKind =
  // has no heading to renumber: a preamble, a title with its text, or a part of another text
  | prose
  | article(at: Size, heading_start: Size)
  | removed(at: Size)

fn Block.unclear_lines(self, book: Book) -> [Size] {
  all = book.unclear_lines
  all[all.partition_point(at => at < @start.at)..all.partition_point(at => at < @end.at)]
}

inline fn each_block(book: Book, stretch: Stretch, visit: fn(Block)) {
  outline = book.outline
  var above = if stretch.kind is :preamble {
    Place { at: 0, line: 1 }
  } else {
    end_above(outline, stretch.first)
  }

  for at in stretch.first..stretch.end {
    start = outline.place(at)
    if stretch.kind is not :moved and above.at < start.at {
      visit(Block { kind: :prose, start: above, prose_from: above.at, end: start })
    }

    if stretch.kind is :preamble or at == outline.count() { return }
    article = outline.article(at)
    above = article.end
    kind: BlockKind = match book.plan.change_at(at).fate {
      :removed => :removed(at)
      :moves if stretch.kind is :in_place => continue
      :moves | :stays => :article(at, article.heading_start)
    }

    visit(Block { kind, start, prose_from: article.heading_end, end: article.end })
  }
}

// `text` is what was read for the stretch.
fn Part.write_stretch(
  edit self,
  book: Book,
  stretch: Stretch,
  extent: Extent,
  text: [u8],
  edit found: Found,
) {
  offset = extent.read_from
  lexer = Lexer(text, book.wording, book.method)
  candidates =
    book.method.candidates(text, extent.from - offset, extent.to - offset, book.wording.openings)
  var passed: Size = 0
  found.clear()
  each_block(book, stretch, block => {
    if block.kind is :removed(_) { return }
    block_lexer = lexer.up_to(block.end.at - offset)
    passed += found.add(block_lexer, block.prose_from - offset, candidates[passed..])
    if not book.unclear_lines.is_empty() {
      found.doubt_lines(block_lexer, block.unclear_lines(book).map(start => start - offset))
    }
  })

  rewrite.prefetch(book.plan, found.items)
  var writer = Writer { copier: Copier(text), offset, found }
  each_block(book, stretch, block => writer.write_block(book, block, edit self))
  writer.copier.flush(edit @text)
}

// Writes some lines of an annex or a commentary. `text` stands at `offset` in it, and `found` has
// the references of all of `text`. An annex's headings never change, so it's all prose.
pub fn write_between(
  book: Book,
  text: [u8],
  offset: Size,
  found: Found,
  start: Place,
  end: Place,
) -> Part {
  var part = Part(end.at - start.at)
  next_reference = found.references.partition_point(one => one.start < start.at - offset)
  rewrite.prefetch(book.plan, found.items)
  var writer = Writer { copier: Copier(text), offset, found, next_reference }
  writer.write_block(book, Block { kind: :prose, start, prose_from: start.at, end }, edit part)
  writer.copier.flush(edit part.text)
  part
}

type Writer {
  copier: Copier,
  offset: Size,  // of the copier's text in the rulebook
  found: read Found,
  next_reference: Size = 0,
}

simd fn Writer.write_block(edit self, book: Book, block: Block, edit part: Part) {
  if block.kind is :removed(at) {
    label = book.plan.old_label(at)
    part.rows.add_article(
      :removed,
      Lines { old_line: block.start.line, new_line: part.line },
      label,
      label,
    )
    return
  }

  (start, end) = (block.start.at - @offset, block.end.at - @offset)
  if part.copied_to != block.start.at or @copier.end != start {
    @copier.jump_to(start, edit part.text)
    part.start_block(book.style, block.start.at, book.outline.is_underlined(block.start.at))
  }

  var lines = Lines { old_line: block.start.line, new_line: part.line }
  if block.kind is :article(at, heading_start) {
    (from, to) = (heading_start - @offset, block.prose_from - @offset)
    write_heading(edit @copier, from, to, book.plan, at, lines, edit part)
  }

  var counted_to: Size = start
  references = @found.references
  while @next_reference < references.size and references[@next_reference].start < end {
    @write_reference(book, references[@next_reference], edit lines, edit counted_to, edit part)
    @next_reference += 1
  }

  @copier.end = end
  part.line = lines.new_line + (block.end.line - lines.old_line)
  part.copied_to = block.end.at
}

// The label of the article at `at` is `from..to` in the copier's text.
inline fn write_heading(
  edit copier: Copier,
  from: Size,
  to: Size,
  plan: Plan,
  at: Size,
  lines: Lines,
  edit part: Part,
) {
  // A heading gets the label of its new position, which is the one that references to it get.
  // Like theirs, it's kept apart from what follows.
  claim if plan.concordance.new_of(at) is some(position) {
    key = plan.new_key(position)
    if key == plan.old_key(at) {
      copier.done == old copier.done and part.text.held() == (old part).text.held()
    } else {
      copier.done == to
        and part.text.held()
          == (old copier).made(old part.text, from)
            + spelled(key, space_at(copier.text, from))
            + gap_after(key, copier.text, to)
    }
  }

  (was, planned) = (plan.old_label(at), plan.change_at(at))
  proof labels_agree(plan, at)
  label = planned.relabel(was)
  if label != was {
    change: Change = if planned.fate is :stays { :renumbered } else { :moved }
    part.rows.add_article(change, lines, was, label)
    copier.put_label(from, to, label, from, edit part.text)
  }
}

// `lines` are those of the place `counted_to`.
inline fn Writer.write_reference(
  edit self,
  book: Book,
  reference: Reference,
  edit lines: Lines,
  edit counted_to: Size,
  edit part: Part,
) {
  // A reference to another document is left as it is, whatever the plan.
  claim if reference.verdict is :other {
    @copier.done == old @copier.done and part.text.held() == (old part).text.held()
  }

  // One that's in doubt or names a removed article is counted as flagged, and no other is.
  claim part.tally.flagged
    == old part.tally.flagged + Int(
      reference.verdict is not :other
        and needs_flag(reference, (old @found).items_of(reference), book.plan)
    )

  if reference.verdict is :other {
    part.tally.others += 1
    return
  }

  part.tally.own += 1
  start = part.text.size + (reference.start - @copier.done)
  items = @found.items_of(reference)
  flag = rewrite.write(edit @copier, reference, items, book.plan, edit part.text)
  if flag is none and @copier.done <= reference.start { return }

  @copier.copy_to(reference.end, edit part.text)
  before = Cell { text: @copier.text, from: reference.start, to: reference.end }
  var common = before.common_size(written_from(start, part.text))
  if flag is none and common == before.to - before.from and common == part.text.size - start {
    return
  }

  if reference.limits.may_shorten and flag is none {
    list_start = start + (items[0].start - reference.start)
    ranges.shorten(edit part.text, list_start, book.plan, book.wording)
    common = before.common_size(written_from(start, part.text))
  }

  after = written_from(start, part.text)
  if flag is none { part.tally.rewritten += 1 } else { part.tally.flagged += 1 }
  passed = Cell { text: @copier.text, from: counted_to, to: reference.start }.count_lines()
  lines = Lines { old_line: lines.old_line + passed, new_line: lines.new_line + passed }
  counted_to = reference.end
  if not before.has_separator() {
    part.rows.add_reference(lines, before, after, common, flag)
  } else {
    (old_text, new_text) = (before.on_one_line(), after.on_one_line())
    part.rows.add_reference(lines, Cell(old_text), Cell(new_text), 0, flag)
    lines.old_line += before.count_lines()
    lines.new_line += after.count_lines()
  }
}

inline fn written_from(start: Size, output: Buffer) -> Cell {
  Cell { text: output.with_room(), from: start, to: output.size }
}

fn Part.write_new_heading(edit self, style: Style, label: Label) {
  spec lead = style.heading_start
  claim @text.held()
    .ends_with(lead + spelled(label.key(), space_at(lead, lead.size)) + style.line_break.bytes)

  @start_block(style, none)
  @rows.add_article(:inserted, Lines { old_line: 0, new_line: @line }, label, label)
  @text.extend(style.heading_start)
  label.write_bytes(rewrite.space_before(style.heading_start, style.heading_start.size), edit @text)
  @text.extend(style.line_break)
  @line += 1
  @copied_to = none
}

// What goes above the first block is left to the Seam.
fn Part.start_block(edit self, style: Style, old_start: Size?, is_underlined: Bool = false) {
  if @text.size == 0 {
    (@copied_from, @starts_underlined) = (old_start, is_underlined)
  } else if old_start is none or old_start != @copied_to {
    breaks = breaks_after(style, @text.bytes(), is_underlined)
    @text.extend(breaks)
    @line += Cell(breaks).count_lines()
  }
}

// A block that has a new neighbor above starts on a line of its own, spaced as the others are.
// One that's underlined always gets a blank line. Returns the line breaks that it takes.
fn breaks_after(style: Style, text: [u8], is_underlined: Bool) -> List<u8> {
  if text is [] | [0xef, 0xbb, 0xbf] { return [] }
  line_break = style.line_break
  is_blank = text.strip_suffix(line_break) is some(rest) and rest.ends_with(line_break)
  var count = Int((style.is_spaced or is_underlined) and not is_blank)
  if not text.ends_with("\n") { count += 1 }
  line_break.bytes.repeat(count)
}

// The end of the text that the parts so far have made.
pub type Seam {
  pub readonly tally: Tally = Tally {},
  last_bytes: List<u8> = [],  // enough to hold a blank line
  lines: Int = 0,
  copied_to: Size? = none,
}

pub fn Seam.new() -> Seam { Seam {} }

// Returns the line breaks that go above the next part's text, and how many lines are then above it.
pub fn Seam.join(edit self, style: Style, part: Part) -> (List<u8>, Int) {
  is_neighbor = part.copied_from is not none and part.copied_from == @copied_to
  breaks = if is_neighbor or part.text.size == 0 {
    []
  } else {
    breaks_after(style, @last_bytes, part.starts_underlined)
  }

  if part.text.size > 0 { @copied_to = part.copied_to }
  lines_above = @lines + Cell(breaks).count_lines()
  @last_bytes = concat([@last_bytes, breaks, part.text.bytes().last_items(4)]).last_items(4).list()
  @lines = lines_above + part.line - 1
  @tally.add(part.tally)
  (breaks, lines_above)
}
