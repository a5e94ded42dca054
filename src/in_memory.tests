// Revises a rulebook that's in memory, and returns its whole text and table.
import ./moves { Move }
import ./pipeline { Pipeline }
import ./plain_revision { Revision, Table }
import ./search { Method }
import ./source { Source, SourceError }
import ./wording { Wording }

pub fn revise(
  rulebook: Str,
  all_moves: [Move],
  wording: Wording,
  method: Method,
  piece_bytes: Size = pipeline.usual_piece_bytes,
) -> Revision {
  bytes = Source.memory(copy rulebook.bytes)
  stages = Pipeline { source: bytes, wording, method, piece_bytes }
  {
    book = stages.plan(stages.scan(), all_moves)
    (text, report) = stages.write_text(book, List<u8>(), (edit all, more) => all.extend(more))
    rows = report.write_table(List<u8>(), (edit all, more) => all.extend(more))
    tally = report.tally
    Revision {
      text: text.utf8_lossy(),
      changes: Table {
        text: rows.utf8_lossy(),
        rewritten: tally.rewritten,
        flagged: tally.flagged,
      },
      own_references: tally.own,
      other_references: tally.others,
    }
  } catch SourceError(e) {
    panic("text in memory can be read: {e}")
  }
}
