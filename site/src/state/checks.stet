// What the checks make of the piece as it stands, even in the middle of a drag.
import ../rules/findings
import ./studio

pub live found = findings.all(studio.piece, studio.scored.heard)

// Each note that a finding is about, by its passage and its start.
pub live flagged =
  Set.of(@found.flat_map(finding => finding.notes()).map(note => (note.passage, note.start)))
