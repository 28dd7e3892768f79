// The edit that's under way in the selected cell. saving.stet has the ways to save it.
import ../rules/sightings { Sighting }
import ./saving
import ./selection
import ./store

// `seen` is the cell as it was when the edit began.
pub data Draft { seen: Sighting, text: Text, is_typed_in: Bool }

pub const field_id: Literal = "editor"

var opened: Draft? = none
pub live is_open = @opened is not none

// Another tab can take the draft's cell away, and the editor mustn't then show in a different one.
pub live draft = if @opened is some(opened)
    and opened.seen.place == selection.place
    and opened.seen.is_in(store.table) {
  @opened
} else {
  none
}

pub live has_lost_cell = @is_open and @draft is none

// What a key or a button acts on. During an edit, that's the row as it was when the editor opened.
pub live sighting = if @opened is some(opened) {
  some(opened.seen)
} else {
  sightings.of(store.table, try selection.place)
}

// Opens the editor on the cell's text, or on `typed` in its place.
pub fn open(typed: Str? = none) {
  saving.keep_edit()
  seen = copy (@sighting else return)
  text: Text = typed else seen.text()
  selection.go_to(seen.place)
  @opened = Draft { seen, text, is_typed_in: typed is not none }
  Window.focus(field_id)
  Window.place_caret(field_id, text)
}

// A cell's own keys replace or clear its text, so it hands the focus on to an editor that's open.
pub fn resume() {
  if @draft is not none { Window.focus(field_id) }
}

pub fn set_text(text: Str) {
  if edit @opened is some(opened) {
    opened.text = text
    opened.is_typed_in = true
  }
}

// Closes the editor, and hands over what was in it.
pub fn take_draft() -> Draft? { @opened.take() }

// Closes the editor, and saves nothing.
pub fn dismiss() {
  @opened = none
  selection.refocus()
}
