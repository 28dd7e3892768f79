// Which dialog is open.
import ../rules/catalog { Place }
import ../rules/languages { LanguageId }
import ./saving
import ./selection

pub type Dialog =
  | export(LanguageId)
  | import_into(LanguageId)
  | phrase(Text?)
  | language
  | open_table
  | merge_table
  | new_table
  | help

pub var current: Dialog? = none

pub fn open(dialog: Dialog) {
  saving.keep_edit()
  @current = dialog
}

// The focus goes back to the grid, where the keys are.
pub fn close() {
  @current = none
  selection.refocus()
}

// Closes the dialog, and shows what it added or changed.
pub fn close_at(place: Place) {
  @current = none
  selection.seek(place)
}
