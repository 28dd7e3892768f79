// The edit that's under way in the selected cell.
import widgets/toasts
import ../rules/sightings { Sighting }
import ./selection
import ./sharing
import ./store

// `seen` is the cell as it was when the edit began.
pub data Draft { seen: Sighting, text: Text, is_typed_in: Bool }

pub const editor_id: Literal = "editor"

var draft: Draft? = none
pub live is_open = @draft is not none

// What a key or a button acts on. During an edit, that's the row as it was when the editor opened.
live sighting = if @draft is some(draft) {
  some(draft.seen)
} else {
  sightings.of(store.table, try selection.place)
}

pub live can_approve = @sighting?.can_be_approved() == true

// Another tab can take the draft's cell away, and the editor mustn't then open in a different one.
pub live editing = if @draft is some(draft)
    and draft.seen.place == selection.place
    and draft.seen.is_in(store.table) {
  @draft
} else {
  none
}

pub live has_lost_cell = @is_open and @editing is none

// Another tab may have cleared the cell since the edit began.
pub live can_fix = @editing is some(draft)
  and draft.seen.is_corrected_by(draft.text)
  and store.table.phrases[draft.seen.place.phrase].wordings.has(draft.seen.place.slot)

task keep_on_leaving {
  run while @is_open

  await Window.wait_for(["pagehide"])
  keep()
}

task keep_on_losing_cell {
  run while @has_lost_cell

  keep()
}

// A cell's own keys replace or clear its text, so it hands the focus on to an editor that's open.
pub fn resume() {
  if @editing is not none { Window.focus(editor_id) }
}

// Opens the editor on the cell's text, or on `typed` in its place.
pub fn begin(typed: Str? = none) {
  keep()
  seen = copy (@sighting else return)
  text: Text = typed else seen.text()
  selection.go_to(seen.place)
  @draft = Draft { seen, text, is_typed_in: typed is not none }
  Window.focus(editor_id)
  Window.place_caret(editor_id, text)
}

pub fn set_text(text: Str) {
  if edit @draft is some(draft) {
    draft.text = text
    draft.is_typed_in = true
  }
}

// Leaving the editor saves a text that's different, but never approves one that's the same.
pub fn keep() {
  ended = @draft.take() else return
  if ended.text != ended.seen.text() { write(ended.seen, ended.text) }
}

// Enter saves what was typed. If nothing was, it approves a text that needs it, and an inherited
// one goes on being inherited.
pub fn confirm() {
  ended = @draft.take() else return
  if ended.is_typed_in { write(ended.seen, ended.text) } else { vouch_for(ended.seen) }
  selection.refocus()
}

// Saves what was typed as a small fix. If that's refused, the edit goes on.
pub fn fix() {
  if not @can_fix { return }
  Draft { seen, text, .. } = copy (@editing else return)
  spared = store.change(table => sightings.fix(edit table, seen, text)) else {
    // If the cell has gone, `keep_on_losing_cell` says so.
    if @editing is none { return }
    return toasts.show(
      "Another tab has changed this text, so yours wasn’t saved as a small fix.",
      kind: :warning,
    )
  }

  @draft = none
  selection.refocus()
  if spared > 0 {
    toasts.show("{spared.with_noun("cell was", "cells were")} spared a review.", kind: :success)
  }
}

pub fn cancel() {
  @draft = none
  selection.refocus()
}

pub fn approve() {
  if not @can_approve { return }
  seen = copy (@sighting else return)
  keep()
  vouch_for(seen)
  selection.refocus()
}

fn vouch_for(seen: Sighting) {
  if seen.can_be_approved() { store.change(table => sightings.approve(edit table, seen)) }
}

pub fn clear() {
  seen = copy (@sighting else return)
  keep()
  write(seen, "")
  selection.refocus()
}

fn write(seen: Sighting, text: Str) {
  sharing.catch_up_or_cut_off()
  if not seen.is_in(store.table) {
    return toasts.show(
      "Another tab removed that cell, so this wasn’t saved: {text}",
      kind: :error,
      duration: 0s,
    )
  }

  store.change(table => sightings.save(edit table, seen, text))
}
