// The wording that several notices share.
import ./history

// Says what was done, and only offers Undo if that's there.
pub fn with_undo(done: Str, undoing: Str) -> Text {
  if history.can_undo { "{done} {undoing}" } else { Text(done) }
}
