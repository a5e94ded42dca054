// Revises a rulebook that's in memory, and returns its whole text and table.
import ./changes
import ./companions { Companion }
import ./moves { Move }
import ./owners { Reader }
import ./pipeline { Pipeline, Report }
import ./plain_revision { Revision, Table }
import ./samples { french }
import ./search { Method }
import ./source { Source, SourceError }
import ./wording { Wording }

pub fn revise(
  rulebook: Str,
  all_moves: [Move],
  wording: Wording,
  method: Method,
  piece_bytes: Size = pipeline.usual_piece_bytes,
  wants_ranges: Bool = false,
) -> Revision {
  bytes = Source.memory(copy rulebook.bytes)
  stages = Pipeline { source: bytes, wording, method, piece_bytes }
  {
    book = stages.plan(stages.scan(), all_moves, wants_ranges)
    (text, report) = stages.write_text(book, List<u8>(), (edit all, more) => all.extend(more))
    revision_of(text, report)
  } catch SourceError(e) {
    panic("text in memory can be read: {e}")
  }
}

// Likewise for an annex or a commentary.
pub fn revise_companion(
  rulebook: Str,
  all_moves: [Move],
  reader: Reader,
  text: Str,
  method: Method,
  piece_bytes: Size = pipeline.usual_piece_bytes,
  wants_ranges: Bool = false,
) -> Revision {
  (book_bytes, bytes) = (Source.memory(copy rulebook.bytes), Source.memory(copy text.bytes))
  stages = Pipeline { source: book_bytes, wording: french, method }
  {
    book = stages.plan(stages.scan(), all_moves, wants_ranges)
    companion = Companion { source: bytes, reader, method, piece_bytes }
    (revised, report) = companion.write_text(book, List<u8>(), (edit all, more) => all.extend(more))
    revision_of(revised, report)
  } catch SourceError(e) {
    panic("text in memory can be read: {e}")
  }
}

fn revision_of(text: [u8], report: Report) -> Revision {
  rows = report.write_rows("", copy changes.header.bytes, (edit all, more) => all.extend(more))
  tally = report.tally
  Revision {
    text: text.utf8_lossy(),
    changes: Table { text: rows.utf8_lossy(), rewritten: tally.rewritten, flagged: tally.flagged },
    own_references: tally.own,
    other_references: tally.others,
  }
}
