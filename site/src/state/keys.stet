// What the keys do in a cell. They're a spreadsheet's.
import browser
import widgets/shortcuts
import ./commands
import ./editor
import ./saving
import ./selection

pub fn press_on_cell(event: KeyEvent) {
  if is_copy(event) { return copy_cell() }
  if is_shortcut(event) or event.key == " " { return commands.press(event, true) }
  match event.key {
    "ArrowUp" => selection.move(:up)
    "ArrowDown" => selection.move(:down)
    "ArrowLeft" => selection.move(:left)
    "ArrowRight" => selection.move(:right)
    "Enter" | "F2" => if not event.repeat { editor.open() }
    "Delete" | "Backspace" => if not event.repeat { saving.clear() }
    key if key.char_count() == 1 => editor.open(typed: key)
    else => return
  }

  event.prevent_default()
}

// Windows reports AltGr, which types letters such as ł, as Ctrl and Alt together. A Mac types œ or
// @ with Alt alone, but not a plain letter or digit.
fn is_shortcut(event: KeyEvent) -> Bool {
  is_plain = event.key.size == 1 and event.key[0] is 'a'..='z' | 'A'..='Z' | '0'..='9'
  event.meta or if event.alt { is_plain } else { event.ctrl }
}

fn is_copy(event: KeyEvent) -> Bool { shortcuts.keys_of(event) == "mod+c" }

pub fn press_in_editor(event: KeyEvent) {
  match event.key {
    "Enter" if not event.shift => if not event.repeat { saving.confirm() }
    "Enter" if shortcuts.keys_of(event) == commands.small_fix_keys => if not event.repeat {
      saving.fix()
    }
    "Escape" => editor.dismiss()
    "Tab" => selection.move(if event.shift { :left } else { :right })
    else => return
  }

  event.prevent_default()
}

action copy_cell() {
  skip if running

  _ = await Clipboard.write(copy (selection.cell else return).text)
}

pub fn paste(event: TextEvent) {
  event.prevent_default()
  if not event.text.is_empty() { editor.open(typed: event.text.replace("\r\n", "\n")) }
}
