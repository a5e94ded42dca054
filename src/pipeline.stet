// Takes a rulebook through its stages. Each works on pieces of it, on all cores, and joins what
// they give in order.
import cores
import ./changes { PackedRows }
import ./layout
import ./lexer { Lexer }
import ./moves { Move }
import ./outline { Joiner }
import ./plan { Plan }
import ./revision { Book, Part, Seam, Tally }
import ./search { Method }
import ./sentences { citation_bytes }
import ./source { Source, SourceError }
import ./underlines
import ./utf8
import ./wording { Wording }

// A piece and what it's turned into should fit in a core's own cache.
pub const usual_piece_bytes = 512 * 1024

pub data Pipeline {
  source: read Source,
  wording: read Wording,
  method: Method,
  piece_bytes: Size = usual_piece_bytes,
}

// Reads the whole rulebook once, to check that it's text and to find its headings and titles.
pub fn Pipeline.scan(self) -> Joiner {
  @fold_lines(
    Joiner(),
    (lexer, lines) => outline.read_piece(lexer, lines.from, lines.to, lines.offset),
    (edit joiner, take piece) => joiner.add(piece),
  )
}

pub fn Pipeline.check_is_text(self) {
  @fold_lines((), (_, _) => (), (edit _, take _) => {})
}

// Whole lines, which are `from..to` in a lexer's text. That text stands at `offset` in the source,
// and has `citation_bytes` or more on each side of them, if the source does. It has the whole of a
// blank line above them, and of an underline below.
pub data Lines { from: Size, to: Size, offset: Size }

// Reads the whole source once, and fails unless it's text. `add` gets the results in order.
pub inline fn Pipeline.fold_lines<S: Owned, R: Copy + Owned>(
  self,
  take initial: S,
  read_piece: concurrent fn(Lexer, Lines) -> R,
  add: concurrent fn(edit S, take R),
) -> S {
  starts = List.filled_by(@source.size().ceil_div(@piece_bytes), index => index * @piece_bytes)
  result = cores.fold(
    starts.chunks(pieces_at_once).list(),
    :in_order,
    initial,
    some_starts => {
      var room = List<u8>()
      some_starts.filter_map(start => {
        (lines, size) = try @read_lines(start, edit room)
        read_piece(Lexer(room[..size], @wording, @method), lines)
      })
    },
    (edit joined, take pieces) => for piece in take pieces { add(edit joined, piece) },
  ) catch e {
    @source.check_unchanged()
    fail e
  }

  @source.check_unchanged()
  result
}

// These share the room that they're read into.
const pieces_at_once = 2

// Most lines end within this many bytes. A longer one's end is sought in larger steps.
const line_margin = 4096
const long_line_step = 64 * 1024

// Reads the lines that start in the piece at `start`, if any do. Also returns how much was read.
fn Pipeline.read_lines(
  self,
  start: Size,
  edit room: List<u8>,
  margin: Size = citation_bytes,
) -> (Lines, Size)? {
  (size, offset) = (@source.size(), max(start - margin, 0))
  end = min(start + @piece_bytes, size)
  var read_to = min(end + line_margin, size)
  @source.read_into(offset, read_to, edit room)
  from = if start == 0 { 0 } else { line_after(room[..read_to - offset], start - offset) }
  if offset + from >= end { return none }

  var to = line_after(room[..read_to - offset], end - offset)
  if offset + to + margin > read_to and read_to < size {
    to = @long_line_end(offset + to, edit room) - offset
    read_to = min(offset + to + margin, size)
    @source.read_into(offset, read_to, edit room)
  }

  if (offset > 0 and underlines.may_lack_above(room, from))
      or (read_to < size and underlines.may_lack_below(room[..read_to - offset], to)) {
    return @read_lines(start, edit room, 2 * margin)
  }

  if not utf8.is_valid(room[from..to]) { fail SourceError.not_utf8 }
  (Lines { from, to, offset }, read_to - offset)
}

// Returns where the first line from `from` on starts, or else where the rulebook ends.
fn Pipeline.long_line_end(self, from: Size, edit room: List<u8>) -> Size {
  for at in from - 1..@source.size() by long_line_step {
    to = min(at + long_line_step, @source.size())
    @source.read_into(at, to, edit room)
    if room[..to - at].find('\n') is some(found) { return at + found + 1 }
  }

  @source.size()
}

// Returns where the first line from `at` on starts, or else where the text ends.
fn line_after(text: [u8], at: Size) -> Size {
  min(at + text[at - 1..].find_or_end('\n'), text.size)
}

pub fn Pipeline.plan(self, take joiner: Joiner, all_moves: [Move], wants_ranges: Bool) -> Book {
  (articles, old_labels) = joiner.finish()
  plan = Plan(old_labels, all_moves)
  style = revision.style_of(articles, (from, to) => @source.read(from, to))
  unclear_lines = layout.unclear_lines(articles, plan)
  Book {
    outline: articles,
    plan,
    unclear_lines,
    style,
    wording: @wording,
    method: @method,
    wants_ranges,
  }
}

// Each batch's rows are kept with the number of new lines above it.
pub data Report { rows: List<(PackedRows, Int)>, tally: Tally }

type Output<S> { sink: S, seam: Seam = Seam(), rows: List<(PackedRows, Int)> = [] }

// Reads the rulebook again, and passes the revised text to `add` in order.
pub fn Pipeline.write_text<S: Owned, E: Copy>(
  self,
  book: Book,
  take sink: S,
  add: concurrent fn(edit S, [u8]) fails E,
) -> (S, Report) {
  @write_parts(
    book,
    layout.batches(book.outline, book.plan, @piece_bytes),
    batch => revision.write_batch(
      book,
      batch,
      (from, to, edit room) => @source.read_into(from, to, edit room),
    ),
    sink,
    add,
  )
}

// Passes what `write` makes of each batch to `add`, in order.
pub inline fn Pipeline.write_parts<B: Any, S: Owned, E: Copy>(
  self,
  book: Book,
  batches: [B],
  write: concurrent fn(B) -> Part fails SourceError,
  take sink: S,
  add: concurrent fn(edit S, [u8]) fails E,
) -> (S, Report) {
  var output = cores.fold(batches, :in_order, Output { sink }, write, (edit joined, take part) => {
    (breaks, lines_above) = joined.seam.join(book.style, part)
    if not breaks.is_empty() { add(edit joined.sink, breaks) }
    add(edit joined.sink, part.text.bytes())
    joined.rows.push((part.rows.finish(), lines_above))
  })

  @source.check_unchanged()
  (take output.sink, Report { rows: take output.rows, tally: output.seam.tally })
}

// Passes the table's rows to `add` in order. Each starts with `lead`.
pub fn Report.write_rows<S: Owned, E: Copy>(
  self,
  lead: [u8],
  take sink: S,
  add: concurrent fn(edit S, [u8]) fails E,
) -> S {
  cores.fold(
    @rows,
    :in_order,
    sink,
    ((rows, lines_above)) => rows.text(lines_above, lead),
    (edit joined, take text) => add(edit joined, text.bytes()),
  )
}
