// Revises a rulebook that's in memory, and returns its whole text and table.
import ./moves { Move }
import ./pipeline
import ./plain_revision { Revision, Table }
import ./search { Method }
import ./wording { Wording }

pub fn revise(
  rulebook: Str,
  all_moves: [Move],
  wording: Wording,
  method: Method,
  batch_bytes: Size = pipeline.usual_batch_bytes,
) -> Revision {
  revised = pipeline.revise(rulebook, all_moves, wording, method, batch_bytes)
  tally = revised.tally
  table_text = revised.table_text().utf8_lossy()
  Revision {
    text: revised.text.utf8_lossy(),
    changes: Table { text: table_text, rewritten: tally.rewritten, flagged: tally.flagged },
    own_references: tally.own,
    other_references: tally.others,
  }
}
