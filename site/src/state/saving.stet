// The ways to save an edit, and to approve or clear the selected cell.
import widgets/toasts
import ../rules/sightings { Sighting }
import ./editor
import ./selection
import ./sharing
import ./store

pub live can_approve = editor.sighting?.can_be_approved() == true

// Another tab may have cleared the cell since the edit began.
pub live can_fix = editor.draft is some(draft)
  and draft.seen.is_corrected_by(draft.text)
  and store.table.phrases[draft.seen.place.phrase].wordings.has(draft.seen.place.slot)

task keep_on_leaving {
  run while editor.is_open

  await Window.wait_for(["pagehide"])
  keep_edit()
}

task keep_on_losing_cell {
  run while editor.has_lost_cell

  keep_edit()
}

// Leaving the editor saves a text that's different, but never approves one that's the same.
pub fn keep_edit() {
  ended = editor.take_draft() else return
  if ended.text != ended.seen.text() { write(ended.seen, ended.text) }
}

// Enter saves what was typed. If nothing was, it approves a text that needs it, and an inherited
// one goes on being inherited.
pub fn confirm() {
  ended = editor.take_draft() else return
  if ended.is_typed_in { write(ended.seen, ended.text) } else { vouch_for(ended.seen) }
  selection.refocus()
}

// Saves what was typed as a small fix. If that's refused, the edit goes on.
pub fn fix() {
  if not @can_fix { return }
  editor.Draft { seen, text, .. } = copy (editor.draft else return)
  spared = store.change(table => sightings.fix(edit table, seen, text)) else {
    // If the cell has gone, `keep_on_losing_cell` says so.
    if editor.draft is none { return }
    return toasts.show(
      "Another tab has changed this text, so yours wasn’t saved as a small fix.",
      kind: :warning,
    )
  }

  editor.dismiss()
  if spared > 0 {
    toasts.show("{spared.with_noun("cell was", "cells were")} spared a review.", kind: :success)
  }
}

pub fn approve() {
  if not @can_approve { return }
  seen = copy (editor.sighting else return)
  keep_edit()
  vouch_for(seen)
  selection.refocus()
}

fn vouch_for(seen: Sighting) {
  if seen.can_be_approved() { store.change(table => sightings.approve(edit table, seen)) }
}

pub fn clear() {
  seen = copy (editor.sighting else return)
  keep_edit()
  write(seen, "")
  selection.refocus()
}

fn write(seen: Sighting, text: Str) {
  sharing.catch_up_or_cut_off()
  if not seen.is_in(store.table) {
    return toasts.show(
      "Another tab removed that cell, so this wasn’t saved: {text}",
      kind: :error,
      duration: 0s,
    )
  }

  store.change(table => sightings.save(edit table, seen, text))
}
