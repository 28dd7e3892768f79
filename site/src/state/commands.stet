// The shortcuts that work all over the page.
import widgets/shortcuts { Command }
import ./editor
import ./history
import ./listing
import ./saving
import ./selection
import ./store
import ./work

pub type Action = next_work | save_and_next | small_fix | undo | redo

pub const small_fix_keys: shortcuts.Keys = "mod+shift+enter"

// The jump is on Space because every letter begins an edit, and Space is on every keyboard layout.
pub const all: List<Command<Action>> = [
  Command { id: :next_work, label: "Jump to the next cell that needs work", keys: "space" },
  Command { id: :save_and_next, label: "Save or approve, and then jump", keys: "mod+enter" },
  Command { id: :small_fix, label: "Save as a small fix", keys: small_fix_keys },
  Command { id: :undo, label: "Undo", keys: "mod+z" },
  Command { id: :redo, label: "Redo", keys: "mod+shift+z" },
]

var listener = shortcuts.Listener()

// Space presses a button that has the focus, so it only jumps where `is_space_free`.
pub fn press(event: KeyEvent, is_space_free: Bool) {
  if event.key == " " and not is_space_free { return }
  action = @listener.press(event, all) else return
  event.stop_propagation()
  match action {
    :next_work => work.go_to_next()
    :save_and_next => if not event.repeat { save_and_next(event) }
    // The cell's editor hears these keys by itself, and no other text field saves on them.
    :small_fix => if not event.in_text_field { saving.fix() }
    :undo => travel(:back)
    :redo => travel(:forward)
  }
}

// From a text field this only jumps. The cell's editor saves on Enter by itself.
fn save_and_next(event: KeyEvent) {
  if not event.in_text_field {
    if editor.draft is none { saving.approve() } else { saving.confirm() }
  }

  work.go_to_next()
}

// Undoes or redoes a change, and takes the selection there so that it doesn't go unseen.
pub fn travel(step: history.Step) {
  saving.keep_edit()
  before = copy store.table
  store.travel(step)
  places = listing.area.places(store.table)
  match places.first_where(place => store.table.cell(place) != before.cell(place)) {
    some(changed) => selection.go_to(changed)
    none => selection.refocus()
  }
}
