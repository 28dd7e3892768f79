// A tab whose save has failed never erases what another tab has saved.
import json
import random
import test_tabs { BrowserTab, css, open_tab }
import ../rules/catalog { Catalog }
import ../rules/fixtures { place }
import ../rules/sample { es, fr, fr_ca }
import ./merge_steps { choice, listed, preview }
import ./steps {
  at, enter, has_to_do, import_into, load_sample, mark_in, saved_file, start_typing, text_in,
}
import ./storage_steps { store_table, stored_text }

with test_tabs

fn is_warned(tab: BrowserTab) -> Bool {
  tab.is_visible(
    "Another tab has saved, so this one can’t store its changes. To keep them, choose “Save to a file” in the Table menu, then reload and merge that file."
  )
}

fn import_too_much(tab: BrowserTab) {
  texts = Map.of(List.filled_by(5400, i => i), i => ("big.{i}", "x".repeat(1000)))
  import_into(tab, "English", json.encode(texts))
  expect tab.is_visible("Your changes couldn't be saved on this device.")
}

test "an edit that can't be saved is reported" {
  tab = open_tab("/")
  tab.set_storage_full(true)
  enter(tab, at("trail.parking", fr), "Aire")
  expect tab.is_visible("Your changes couldn't be saved on this device.")
}

test "the browser asks before leaving just while there's work that couldn't be saved" {
  set_time_limit(120s)
  tab = open_tab("/")
  tab.set_storage_full(true)
  if each(true, false) {
    enter(tab, at("trail.parking", fr), "Aire")
  } else {
    import_into(tab, "French", `{"trail.parking": "Aire"}`)
  }

  is_saved_later = each(false, true)
  if is_saved_later {
    tab.set_storage_full(false)
    enter(tab, at("trail.parking", es), "Zona")
  }

  tab.reload()
  expect tab.browser_messages().has("Leave site?") == not is_saved_later
  expect (text_in(tab, at("trail.parking", fr)) == "Aire") == is_saved_later
}

test "once another tab has saved, one with an import that didn't fit stores nothing until a reload" {
  set_time_limit(240s)
  (full, other) = (open_tab("/"), open_tab("/"))
  (sign_out, parking) = (at("account.sign_out", fr), at("trail.parking", fr))
  import_too_much(full)
  enter(other, sign_out, "Déconnexion")
  stored = stored_text(other)
  full.press("ctrl+z")
  expect stored_text(other) == stored
  expect is_warned(full) and full.is_disabled("Undo")

  enter(full, parking, "Aire")
  expect text_in(full, parking) == "Aire" and full.is_disabled("Undo")
  expect json.decode<Catalog>(saved_file(full)).phrases.count((key, _) => key.starts_with("big."))
    == 5400
  load_sample(full)
  expect is_warned(full) and not is_warned(other)
  other.reload()
  expect text_in(other, sign_out) == "Déconnexion" and stored_text(other) == stored

  full.reload()
  expect text_in(full, sign_out) == "Déconnexion" and not is_warned(full)
  enter(full, parking, "Aire")
  expect text_in(other, parking) == "Aire"
}

test "if no other tab has saved, Undo takes that import back, and the next edit is stored" {
  set_time_limit(240s)
  (full, other) = (open_tab("/"), open_tab("/"))
  import_too_much(full)
  other.reload()
  full.click("Undo")
  expect not is_warned(full) and full.count(css(".phrase-key")) == 9
  enter(full, at("trail.parking", es), "Zona")
  full.reload()
  expect text_in(full, at("trail.parking", es)) == "Zona"
}

test "saving to a file, reloading and merging, as the warning says, keeps both tabs' edits" {
  set_time_limit(120s)
  (full, other) = (open_tab("/"), open_tab("/"))
  (parking, sign_out) = (at("trail.parking", fr), at("account.sign_out", fr))
  full.set_storage_full(true)
  enter(full, parking, "Aire")
  full.set_storage_full(false)
  enter(other, sign_out, "Déconnexion")
  expect is_warned(full)

  file = saved_file(full)
  full.reload()
  preview(full, file)
  expect listed(full) == ["trail.parking French: Mine", "account.sign_out French: Mine"]
  full.click(css("{choice(1, "theirs")} input"))
  full.click("Merge")

  other.reload()
  expect text_in(other, parking) == "Aire" and text_in(other, sign_out) == "Déconnexion"
  canadian = at("trail.parking", fr_ca)
  expect text_in(other, canadian) == "Stationnement" and mark_in(other, canadian) == "Stale"
  expect has_to_do(other, 9)
}

type Write = undo | redo | edit_cell | leave_mid_edit | import_file | replace | delete_phrase

test "after a failed save, nothing writes over another tab's table, even if the news was missed" {
  set_time_limit(120s)
  (write, is_heard) = (Write.all[each(0..Write.all.size)], each(true, false))
  tab = open_tab("/")
  cell = at("trail.parking", fr)
  tab.set_storage_full(true)
  for text in ["Aire", "Garage"] { enter(tab, cell, text) }
  tab.click("Undo")
  tab.set_storage_full(false)
  var theirs = sample.hiking_app()
  theirs.write(place("account.sign_out", fr), "Déconnexion")
  store_table(tab, theirs, is_heard: is_heard)
  match write {
    :undo => tab.press("ctrl+z")
    :redo => tab.press("ctrl+shift+z")
    :edit_cell => enter(tab, cell, "Parc")
    :leave_mid_edit => start_typing(tab, cell, "Parc")
    :import_file => import_into(tab, "French", `{"trail.parking": "Parc"}`)
    :replace => load_sample(tab)
    :delete_phrase => for button in ["Phrase settings", "Delete phrase"] { tab.click(button) }
  }

  if write != :leave_mid_edit {
    expect is_warned(tab) and tab.is_disabled("Undo") and tab.is_disabled("Redo")
    expect not tab.screen().contains("Undo brings")
  }

  if write is :undo | :redo { expect text_in(tab, cell) == "Aire" }
  tab.reload()
  expect tab.browser_messages().has("Leave site?")
  expect stored_text(tab) == json.encode(theirs)
}

// What a tab should show in the one cell that a session edits.
data Model {
  text: Text = "Parking",
  undone_to: List<Text> = [],
  redone_to: List<Text> = [],
  has_unsaved: Bool = false,
  is_warned: Bool = false,
}

type Step = save | fail_to_save | undo | redo | reload

// Returns whether the step changed the tab's table.
fn Model.take_step(edit self, step: Step, typed: Str, stored: Str) -> Bool {
  before = copy @text
  match step {
    :save | :fail_to_save => {
      @text = typed
      @redone_to = []
      if not @is_warned { @undone_to.push(before) }
    }
    :undo => {
      @text = @undone_to.pop() else return false
      @redone_to.push(before)
    }
    :redo => {
      @text = @redone_to.pop() else return false
      @undone_to.push(before)
    }
    :reload => {
      self = Model { text: stored }
      return false
    }
  }

  @has_unsaved = @is_warned or step == :fail_to_save
  true
}

fn Model.hear_of_save(edit self, stored: Str) {
  self = if @has_unsaved {
    Model { text: @text, has_unsaved: true, is_warned: true }
  } else {
    Model { text: stored }
  }
}

// These are shuffled and not generated, since hundreds of sessions would take minutes.
test "two tabs that save, fail to save, undo and reload in any order match a plain model" {
  set_time_limit(240s)
  var rng = random.new(each(1, 2, 3, 4)), steps = List<(Int, Step)>()
  for who in [0, 1, 0, 1] { steps.extend(Step.all.map(step => (who, step))) }
  rng.shuffle(edit steps)
  tabs = [open_tab("/"), open_tab("/")]
  cell = at("trail.parking", fr)
  var models = [Model {}, Model {}], stored = "Parking"
  for i, (who, step) in steps {
    // Each text is longer than the last, so it needs more room.
    typed = "Parking{"g".repeat(i + 1)}"
    tabs[who].set_storage_full(step == :fail_to_save)
    match step {
      :save | :fail_to_save => enter(tabs[who], cell, typed)
      :undo => tabs[who].press("ctrl+z")
      :redo => tabs[who].press("ctrl+shift+z")
      :reload => tabs[who].reload()
    }

    tabs[who].set_storage_full(false)
    has_changed = models[who].take_step(step, typed, stored)
    if has_changed and not models[who].has_unsaved and models[who].text != stored {
      stored = copy models[who].text
      models[1 - who].hear_of_save(stored)
    }

    for n, tab in tabs {
      expect text_in(tab, cell) == models[n].text and is_warned(tab) == models[n].is_warned
      expect tab.is_disabled("Undo") == models[n].undone_to.is_empty()
      expect tab.is_disabled("Redo") == models[n].redone_to.is_empty()
    }
  }

  expect text_in(open_tab("/"), cell) == stored
}
