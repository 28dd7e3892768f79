// Which dialog is open.
import ../rules/languages { LanguageId }
import ./cursor

pub type Dialog = export(LanguageId)

pub var current: Dialog? = none

pub fn open(dialog: Dialog) {
  cursor.keep()
  @current = dialog
}

// The focus goes back to the grid, where the keys are.
pub fn close() {
  @current = none
  cursor.refocus()
}
