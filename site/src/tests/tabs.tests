// Another tab changes the table between what someone sees and what they save.
import json
import test_tabs { css, open_tab }
import ../rules/catalog { Catalog }
import ../rules/fixtures { place }
import ../rules/languages { Language, Languages }
import ../rules/sample { en, es, fr, pl }
import ./steps { at, drop, enter, mark_in, remove_language, start_typing, text_in }
import ./storage_steps { store_table, store_text, stored_text }

with test_tabs

test "two tabs that edit one row at the same time keep both edits" {
  (first, second) = (open_tab("/"), open_tab("/"))
  start_typing(first, at("trail.parking", fr), "Aire")
  start_typing(second, at("trail.parking", es), "Zona")
  second.press("enter")
  first.press("enter")
  for tab in [first, second] {
    expect [fr, es].map(id => text_in(tab, at("trail.parking", id))) == ["Aire", "Zona"]
  }
}

test "if two tabs edit one cell, the later save wins, but an editor that was only open doesn't" {
  (first, second) = (open_tab("/"), open_tab("/"))
  cell = at("trail.parking", fr)
  start_typing(first, cell, "Aire")
  enter(second, cell, "Garage")
  first.press("enter")
  expect [first, second].map(tab => text_in(tab, cell)) == ["Aire", "Aire"]

  first.press("enter")
  enter(second, cell, "Parc")
  first.press(each("enter", "tab"))
  expect [first, second].map(tab => text_in(tab, cell)) == ["Parc", "Parc"]
}

test "a translation that was typed before its source changed is saved as stale" {
  (typist, other) = (open_tab("/"), open_tab("/"))
  french = at("account.sign_out", fr)
  start_typing(typist, french, "Déconnexion")
  enter(other, at("account.sign_out", en), "Delete account")
  if each(false, true) { typist.reload() } else { typist.press("enter") }
  expect text_in(other, french) == "Déconnexion" and mark_in(other, french) == "Stale"
}

test "Still right doesn't put an old text back over an edit that its tab hasn't heard of" {
  tab = open_tab("/")
  var theirs = sample.hiking_app()
  theirs.write(place("map.download", fr), "Téléchargez")
  store_table(tab, theirs, is_heard: false)
  tab.click("Still right")
  expect text_in(tab, at("map.download", fr)) == "Téléchargez"
}

test "Still right doesn't approve against a source that its tab hasn't heard of" {
  tab = open_tab("/")
  var theirs = sample.hiking_app()
  theirs.write(place("map.download", en), "Delete this map")
  store_table(tab, theirs, is_heard: false)
  tab.click("Still right")
  expect mark_in(tab, at("map.download", fr)) == "Stale"
}

test "a French edit isn't saved over the German of a table that another tab has opened" {
  tab = open_tab("/")
  start_typing(tab, at("trail.parking", fr), "Aire")
  var theirs = Catalog(Languages("en", "English", :english))
  de = theirs.add_language(Language {
    code: "de",
    name: "German",
    plurals: :english,
    origin: :translated(en),
  })

  theirs.add_phrase("trail.parking")
  theirs.write(place("trail.parking", de), "Parkplatz")
  store_table(tab, theirs)
  tab.reload()
  expect text_in(tab, at("trail.parking", de)) == "Parkplatz"
}

test "removing a language that another tab is typing in doesn't put that text elsewhere" {
  (typist, other) = (open_tab("/"), open_tab("/"))
  start_typing(typist, at("trail.parking", pl), "Postój")
  remove_language(other, "Polish")
  expect not typist.texts(css("th code")).has("pl") and typist.count(css("#editor")) == 0
  typist.click("Next cell to do")
  expect text_in(typist, at("trail.parking", en)) == "Parking lot"
  expect typist.is_visible("Another tab removed that cell, so this wasn’t saved: Postój")
}

type Step = typing | importing | removing

test "whatever was begun on Polish changes no other language, though the table was replaced" {
  set_time_limit(120s)
  (step, is_heard) = (each(Step.typing, Step.importing, Step.removing), each(true, false))
  tab = open_tab("/")
  if step == :typing {
    start_typing(tab, at("trail.parking", pl), "Postój")
  } else {
    tab.click("Options for Polish")
    tab.click(if step == :importing { "Import Polish…" } else { "Remove…" })
  }

  // In their table, Czech has the number that Polish had.
  theirs = json.encode(sample.hiking_app()).replace(`"pl"`, `"cs"`).replace("Polish", "Czech")
  store_text(tab, theirs, is_heard: is_heard)
  match step {
    :typing => tab.press("enter")
    :importing => drop(tab, "pl.json", `{"trail.parking": "Postój"}`)
    :removing => tab.click("Remove")
  }

  expect stored_text(tab) == theirs
  if step == :importing {
    expect tab.is_visible("Another tab removed Polish, so nothing was imported.")
  }
}

test "a note for a phrase that another tab has deleted isn't dropped as if it were saved" {
  (typist, other) = (open_tab("/"), open_tab("/"))
  typist.click("Phrase settings")
  typist.type("Note for translators", "Keep it short")
  other.click("Phrase settings")
  other.click("Delete phrase")
  typist.press("enter")
  expect typist.is_visible("Another tab has renamed or deleted this phrase.")
  expect typist.value("Note for translators") == "Keep it short"
}

test "an edit to a phrase that another tab renames is quoted at once" {
  (typist, other) = (open_tab("/"), open_tab("/"))
  start_typing(typist, at("map.download", fr), "Téléchargez")
  other.click("Phrase settings")
  other.type("Key", "map.save")
  other.click("Save")
  expect typist.is_visible("Another tab removed that cell, so this wasn’t saved: Téléchargez")
}

test "typing that has nowhere to be saved stays on the screen, even if the news was missed" {
  set_time_limit(120s)
  (is_note, is_heard) = (each(false, true), each(false, true))
  tab = open_tab("/")
  if is_note {
    tab.click("Phrase settings")
    tab.type("Note for translators", "Hard to think of")
  } else {
    start_typing(tab, at("map.download", fr), "Hard to think of")
  }

  var theirs = sample.hiking_app()
  theirs.remove_phrase("map.download")
  store_table(tab, theirs, is_heard: is_heard)
  tab.press("enter")
  expect tab.screen().contains("Hard to think of") and tab.screen().contains("Another tab")
}

test "a small fix spares a translation that another tab saved during the edit" {
  set_time_limit(120s)
  tab = open_tab("/")
  start_typing(tab, at("account.sign_out", en), "Sign Out")
  var theirs = sample.hiking_app()
  theirs.write(place("account.sign_out", fr), "Déconnexion")
  store_table(tab, theirs, is_heard: each(true, false))
  tab.press("ctrl+shift+enter")
  french = at("account.sign_out", fr)
  expect text_in(tab, french) == "Déconnexion" and mark_in(tab, french) == ""
  expect tab.is_visible("4 cells were spared a review.")
}

test "a small fix isn't saved over another tab's rewording, but Enter still can be" {
  set_time_limit(120s)
  tab = open_tab("/")
  start_typing(tab, at("account.sign_out", en), "Sign Out")
  var theirs = sample.hiking_app()
  theirs.write(place("account.sign_out", en), "Delete account")
  theirs.write(place("account.sign_out", fr), "Supprimer le compte")
  store_table(tab, theirs, is_heard: each(true, false))
  tab.click("Save as a small fix")
  expect tab.is_visible("Another tab has changed this text, so yours wasn’t saved as a small fix.")
  expect stored_text(tab) == json.encode(theirs) and tab.is_disabled("Undo")
  tab.press("enter")
  expect text_in(tab, at("account.sign_out", en)) == "Sign Out"
  expect mark_in(tab, at("account.sign_out", fr)) == "Stale"
}

test "there's nothing to fix once another tab has cleared the cell" {
  (typist, other) = (open_tab("/"), open_tab("/"))
  start_typing(typist, at("trail.parking", fr), "Parkings")
  expect not typist.is_disabled("Save as a small fix")
  enter(other, at("trail.parking", fr), "")
  expect typist.is_disabled("Save as a small fix")
}

test "a small fix to a phrase that has gone is quoted, even if the news was missed" {
  tab = open_tab("/")
  start_typing(tab, at("map.download", fr), "Téléchargez")
  var theirs = sample.hiking_app()
  theirs.remove_phrase("map.download")
  store_table(tab, theirs, is_heard: false)
  tab.press("ctrl+shift+enter")
  expect tab.is_visible("Another tab removed that cell, so this wasn’t saved: Téléchargez")
  expect stored_text(tab) == json.encode(theirs)
}
