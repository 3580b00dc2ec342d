// The piece that's being worked on, which is saved in the browser.
import storage
import ../rules/piece { decode }
import ../rules/sample
import ../rules/score

live saved = storage.slot("piece", sample.piece(), from_text: decode)

pub live piece = @saved.value
pub live notes = score.notes(@piece)
pub live length = @piece.timeline.length()
