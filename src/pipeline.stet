// Takes a rulebook through its stages.
import ./changes { Rows }
import ./layout
import ./lexer { Lexer }
import ./moves { Move }
import ./outline { Joiner }
import ./plan { Plan }
import ./revision { Book, Seam, Tally }
import ./search { Method }
import ./wording { Wording }

pub const usual_batch_bytes = 256 * 1024

// Each batch's rows are kept with the number of new lines above it.
pub data Revision { text: List<u8>, rows: List<(Rows, Int)>, tally: Tally }

pub fn revise(
  rulebook: [u8],
  all_moves: [Move],
  wording: Wording,
  method: Method,
  batch_bytes: Size,
) -> Revision {
  var joiner = Joiner()
  joiner.add(outline.read_piece(Lexer(rulebook, wording, method), 0, 0))
  (articles, old_labels) = joiner.finish()
  plan = Plan(old_labels, all_moves)
  style = revision.style_of(articles, (from, to) => copy rulebook[from..to])
  book = Book { outline: articles, plan, style, wording, method }

  var seam = Seam(), text = List<u8>(), rows = List<(Rows, Int)>()
  for batch in layout.batches(book.outline, book.plan, batch_bytes) {
    part = revision.write_batch(book, batch, (from, to) => copy rulebook[from..to])
    (breaks, lines_above) = seam.join(book.style, part)
    text.extend(breaks)
    text.extend(part.text)
    rows.push((take part.rows, lines_above))
  }

  Revision { text, rows, tally: seam.tally }
}

pub fn Revision.table_text(self) -> List<u8> {
  var text = copy changes.header.bytes
  for (rows, lines_above) in @rows { text.extend(rows.text(lines_above)) }
  text
}
