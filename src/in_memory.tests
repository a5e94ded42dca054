// Revises a rulebook that's in memory, and returns its whole text and table.
import ./changes
import ./moves { Move }
import ./plain_revision { Revision, Table }
import ./revision
import ./search { Method }
import ./wording { Wording }

pub fn revise(rulebook: Str, all_moves: [Move], wording: Wording, method: Method) -> Revision {
  revised = revision.revise(rulebook, all_moves, wording, method)
  tally = revised.tally
  table_text = changes.header + revised.rows.text(0).utf8_lossy()
  Revision {
    text: revised.text.utf8_lossy(),
    changes: Table { text: table_text, rewritten: tally.rewritten, flagged: tally.flagged },
    own_references: tally.own,
    other_references: tally.others,
  }
}
