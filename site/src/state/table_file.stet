// Saving the whole table to a file, which is how it's handed to another translator, and replacing
// it.
import browser
import json
import widgets/toasts
import ../rules/catalog { Catalog }
import ./dialogs
import ./listing
import ./notices
import ./saving
import ./store

pub const warning = "This replaces the table that’s here, so save that to a file first to keep it."

pub fn download() {
  saving.keep_edit()
  Files.download(File([json.encode(store.table)], "phrasebook.json"))
}

pub fn replace_with(next: Catalog) {
  saving.keep_edit()
  store.change(table => table = copy next)
  listing.show_everything()
  dialogs.close()
  toasts.show(notices.with_undo("The table was replaced.", "Undo brings the old one back."))
}
