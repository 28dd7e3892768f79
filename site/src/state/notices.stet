// The wording that several notices and dialogs share.
import ./history

pub const not_a_table = "That isn’t a saved table. To import one language, use its column’s menu."

// Says what was done, and only offers Undo if that's there.
pub fn with_undo(done: Str, undoing: Str) -> Text {
  if history.can_undo { "{done} {undoing}" } else { Text(done) }
}
