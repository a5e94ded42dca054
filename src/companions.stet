// Revises an annex or a commentary. Only its references change, so its pieces stay in their order.
// They're cut between lines that no list runs across, and each is read with a margin around it.
import ./cells { Cell }
import ./context
import ./headings
import ./later_lists
import ./lexer { Lexer }
import ./outline { Place }
import ./owners { Reader }
import ./paragraphs { Paragraph }
import ./pipeline { Lines, Pipeline, Report }
import ./references { Found }
import ./revision { Book, Part }
import ./search { Method }
import ./sentences { citation_bytes, gap_start }
import ./source { Source }

pub data Companion {
  source: read Source,
  reader: read Reader,
  method: Method,
  piece_bytes: Size = pipeline.usual_piece_bytes,
}

// `paragraph` has what was named before `start`.
data Piece { start: Place, end: Place, paragraph: Paragraph }

// Reads the text twice, and passes the revised one to `add` in order.
pub fn Companion.write_text<S: Owned, E: Copy>(
  self,
  book: Book,
  take sink: S,
  add: concurrent fn(edit S, [u8]) fails E,
) -> (S, Report) {
  stages = Pipeline {
    source: @source,
    wording: @reader.wording,
    method: @method,
    piece_bytes: @piece_bytes,
  }

  pieces = @cut(stages)
  stages.write_parts(book, pieces, piece => @write_piece(book, piece), sink, add)
}

// Some whole lines. If `is_after_cut`, a piece may start with them.
data Passage { size: Size, line_breaks: Int, paragraph: Paragraph, is_after_cut: Bool }

fn Companion.cut(self, stages: Pipeline) -> List<Piece> {
  top = Place { at: 0, line: 1 }
  var whole = Piece { start: top, end: top, paragraph: Paragraph(0) }
  (pieces, _) = stages.fold_lines(
    ([whole].list(), Paragraph(0)),
    (lexer, lines) => @passages_in(lexer, lines),
    (edit joined, take passages) => for passage in passages {
      add_passage(edit joined.0, edit joined.1, passage)
    },
  )

  pieces
}

// `paragraph` has what was named before the passage.
fn add_passage(edit pieces: List<Piece>, edit paragraph: Paragraph, passage: Passage) {
  start = pieces[pieces.size - 1].end
  if passage.is_after_cut { pieces.push(Piece { start, end: start, paragraph }) }
  pieces[pieces.size - 1].end = Place {
    at: start.at + passage.size,
    line: start.line + passage.line_breaks,
  }

  paragraph.append(passage.paragraph)
}

// Cuts the lines at the first place that will do, if there is one.
fn Companion.passages_in(self, lexer: Lexer, lines: Lines) -> List<Passage> {
  var cut = if lines.offset + lines.from == 0 { lines.to } else { lines.from }
  while cut < lines.to and not may_cut(lexer, cut) {
    cut = min(cut + lexer.text[cut..].find_or_end('\n') + 1, lines.to)
  }

  [(lines.from, cut, false), (cut, lines.to, cut < lines.to)].list()
    .map(((from, to, is_after_cut)) => {
      var paragraph = Paragraph(from)
      paragraph.read_up_to(@reader, lexer, to)
      line_breaks = Cell { text: lexer.text, from, to }.count_lines()
      Passage { size: to - from, line_breaks, paragraph, is_after_cut }
    })
}

fn may_cut(lexer: Lexer, line_start: Size) -> Bool {
  end = gap_start(lexer.text, line_start)
  ends_lists(lexer, line_start)
    or (end > 0 and ends_lists(lexer, context.word_start(lexer, end) else end - 1))
}

const closing_marks = ascii_set(".;:?!|\r\n")

// Whether what stands here is no part of a list or of a longer phrase, wherever the reading began.
fn ends_lists(lexer: Lexer, at: Size) -> Bool {
  is_wall = match lexer.token_at(at).role {
    :ordinary | :document | :own | :present => lexer.is_letter_at(at)
    :stop => closing_marks.has(lexer.text[at])
    else => false
  }

  if not is_wall { return false }
  for start in max(at - citation_bytes, 0)..at {
    is_inside_word = lexer.is_letter_before(start) and lexer.is_letter_at(start)
    if not is_inside_word and lexer.token_at(start).end > at { return false }
  }

  true
}

// Far more than the grammar looks past the end of a list, or back from its keyword.
const margin_bytes = 4096

fn Companion.write_piece(self, book: Book, piece: Piece, end_margin: Size = margin_bytes) -> Part {
  read_from = max(piece.start.at - margin_bytes, 0)
  read_to = min(piece.end.at + end_margin, @source.size())
  bytes = @source.read(read_from, read_to)

  // A margin may start or end inside a character.
  skipped = bytes.first_items(4).find_where(byte => byte is not 0x80..=0xbf) else 0
  text = if read_to < @source.size() {
    bytes[skipped..].trim_partial_char()
  } else {
    bytes[skipped..]
  }

  offset = read_from + skipped
  lexer = Lexer(text, @reader.wording, @method)
  if read_to < @source.size() and not holds_later_lists(lexer, piece.end.at - offset) {
    return @write_piece(book, piece, 2 * end_margin)
  }

  var paragraph = piece.paragraph.resumed_at(piece.start.at - offset)
  found = find(@reader, lexer, offset, book.wants_ranges, edit paragraph)
  revision.write_between(book, text, offset, found, piece.start, piece.end)
}

// A keyword may go on to a list of any length that starts just past its piece's `end`.
// Returns whether such a list surely ends well inside the margin.
fn holds_later_lists(lexer: Lexer, end: Size) -> Bool {
  for at in end + later_lists.reach_bytes..lexer.text.size - margin_bytes / 2 {
    is_wrap = lexer.text[at] is '\r' | '\n' and lexer.text[at - 1] != '\n'
    if not is_wrap and ends_lists(lexer, at) { return true }
  }

  false
}

// Finds the references in a lexer's text, which stands at `offset` in the whole.
fn find(
  reader: Reader,
  lexer: Lexer,
  offset: Size,
  wants_ranges: Bool,
  edit paragraph: Paragraph,
) -> Found {
  text = lexer.text
  candidates = lexer.method.candidates(text, 0, text.size, reader.wording.openings)
  landmarks = if reader.kind is :annex {
    outline.read_piece(lexer, 0, text.size, offset).landmarks
  } else {
    []
  }

  // As in the rulebook, nothing is read across a heading or a title.
  var found = Found(wants_ranges), from: Size = 0, passed: Size = 0, unclear_lines = List<Size>()
  for landmark in landmarks {
    // A list that starts a line may well cite the rulebook, whose name is on another line.
    is_list = landmark.kind is :possible_heading(guess) and guess.is_list
    if is_list and not landmark.level.is_title() { continue }
    start = landmark.start - offset
    passed += found.add_in_text(
      reader,
      lexer.up_to(start),
      from,
      candidates[passed..],
      edit paragraph,
    )
    from = start
    if is_list or landmark.kind is :division | :body { continue }
    line = lexer.up_to(start + text[start..].find_or_end('\n'))
    match headings.annex_keyword_end(line, start, landmark.kind) {
      some(end) => from = end
      none => unclear_lines.push(start)
    }
  }

  _ = found.add_in_text(reader, lexer, from, candidates[passed..], edit paragraph)
  for start in unclear_lines { found.doubt_annex_line(text, start) }
  found
}
