// What a press of the mouse or a finger does to the selection, and to an open edit.
//
// A press saves the edit unless its element has one of the three classes here. A blur doesn't,
// since that also comes when someone turns to a dictionary in another window.
import ../rules/catalog { Place }
import ./editor
import ./saving
import ./selection

// Any press in such an element is left to its handler, which is one of the functions below.
pub const hears_presses: Literal = "hears-presses"

// The same, but only while the editor is inside it.
pub const hears_presses_near_editor: Literal = "hears-presses-near-editor"

// The buttons in such an element have to end the edit themselves, when they're clicked. Saving at
// the press could move them before the click.
pub const buttons_end_edit: Literal = "buttons-end-edit"

task save_on_other_press {
  run while editor.is_open

  await Window.wait_for_press_outside(
    ".{hears_presses}, .{hears_presses_near_editor}:has(#{editor.field_id}), .{buttons_end_edit} button"
  )
  saving.keep_edit()
}

// A press selects a cell, and a second one edits it. By then a double click may be over another
// cell, if the row that the selection left has gone.
pub fn press_cell(target: Place, event: PointerEvent) {
  if is_edited(target) { return go_on_editing(event) }
  if event.button != 0 { return saving.keep_edit() }
  event.prevent_default()
  if selection.place == target or event.click_count > 1 {
    editor.open()
  } else {
    selection.go_to(target)
  }
}

// The space around a phrase's key looks like part of the cell above it.
pub fn press_below_cell(above: Place, event: PointerEvent) {
  if is_edited(above) { go_on_editing(event) }
}

// A press in the editor's text is the browser's, which moves the caret or selects.
pub fn press_editor(event: PointerEvent) { event.stop_propagation() }

// The focus stays where it is, since the edit goes on if the fix is disabled or refused.
pub fn press_small_fix(event: PointerEvent) { event.prevent_default() }

fn is_edited(place: Place) -> Bool { editor.draft?.seen.place == place }

fn go_on_editing(event: PointerEvent) {
  event.prevent_default()
  editor.resume()
}
