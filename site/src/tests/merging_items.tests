// The languages and phrases that a merge adds, or leaves out.
import json
import test_tabs { BrowserTab, css, open_tab }
import ../rules/catalog { Catalog }
import ../rules/fixtures { place }
import ../rules/languages { Languages }
import ../rules/sample { en, fr, pl }
import ./merge_steps { listed, preview, two_browsers }
import ./steps {
  add_language, at, enter, mark_in, remove_language, rows, saved_file, select, text_in,
}
import ./storage_steps { earlier_table, store_table, stored_table }

with test_tabs

fn open_settings(tab: BrowserTab, key: Str) {
  select(tab, at(key, en))
  tab.click("Phrase settings")
}

const counted = "Counted, with a cell for each plural form"

test "languages match in any order, and only the ticked additions come" {
  set_time_limit(120s)
  (mine, theirs) = two_browsers()
  for name in ["German", "Italian"] { add_language(mine, name) }
  open_settings(mine, "plan.weekend")
  mine.click("Delete phrase")
  for name in ["Italian", "German", "German (Austria)"] { add_language(theirs, name) }
  added = [at("trail.parking", 8), at("trail.parking", 9), at("trail.parking", 10)]
  for i, text in ["Parcheggio", "Parkplatz", "Abstellplatz"] { enter(theirs, added[i], text) }
  theirs.click("Add a phrase")
  theirs.type("Key", "map.zoom")
  theirs.type("English text", "Zoom")
  theirs.type("Note for translators", "A button on the map.")
  theirs.click("Save")

  preview(mine, saved_file(theirs))
  expect listed(mine) == ["trail.parking German: Theirs", "trail.parking Italian: Theirs"]
  expect mine.texts(css("#additions label")) == ["German (Austria)", "plan.weekend", "map.zoom"]
  expect mine.count(css("#additions :checked")) == 0
  for name in ["German (Austria)", "map.zoom"] { mine.click(name) }
  expect mine.is_visible("Takes 2 cells and 2 additions")
  mine.click("Merge")

  expect mine.texts(css("th code"))[8..] == ["de", "de-AT", "it"]
  expect added.map(cell => text_in(mine, cell)) == ["Parkplatz", "Parcheggio", "Abstellplatz"]
  expect added.map(cell => mark_in(mine, cell)) == ["", "", "Regional"]
  keys = rows(mine)
  expect keys.last() == "map.zoom" and not keys.has("plan.weekend")
  select(mine, at("map.zoom", en))
  expect mine.texts(css("aside .note")) == ["A button on the map."]
    and text_in(mine, at("map.zoom", en)) == "Zoom"
  enter(mine, added[0], "Parkfläche")
  expect text_in(mine, added[2]) == "Abstellplatz" and mark_in(mine, added[2]) == "Stale"
}

test "one control ticks every addition, and a language ticks the one above it" {
  tab = open_tab("/")
  store_table(tab, Catalog(Languages("en", "English", :english)))
  preview(tab, json.encode(sample.hiking_app()))
  tab.click("Catalan")
  expect tab.texts(css("#additions label:has(:checked)")) == ["Spanish", "Catalan"]
  tab.click("Spanish")
  expect tab.count(css("#additions :checked")) == 0
  tab.click("Add them all")
  tab.click("Merge")
  expect stored_table(tab) == sample.hiking_app()
}

test "what's left out is named with its reason, and the rest is merged" {
  set_time_limit(120s)
  (mine, theirs) = two_browsers()
  remove_language(theirs, "Catalan")
  add_language(theirs, "Catalan")
  open_settings(theirs, "home.greeting")
  for label in [counted, "Save", "Add a phrase", counted] { theirs.click(label) }
  theirs.type("Key", "days")
  theirs.click("Save")
  enter(theirs, at("account.sign_out", fr), "Se déconnecter")
  mine.click("Add a phrase")
  mine.type("Key", "days_one")
  mine.click("Save")
  var expected = stored_table(mine)
  expected.write(place("account.sign_out", fr), "Se déconnecter")

  preview(mine, saved_file(theirs))
  expect mine.texts(css("#left-out td")) == [
    "Catalan",
    "It’s translated from English in the file, and translated from Spanish here.",
    "home.greeting",
    "It’s counted in the file, but not here.",
    "days",
    "It and your days_one would be exported under the same name.",
  ]
  expect listed(mine) == ["account.sign_out French: Theirs"] and mine.count(css("#additions")) == 0
  mine.click("Merge")
  expect stored_table(mine) == expected
}

test "an older file is merged, but for the languages that had other plural forms" {
  tab = open_tab("/")
  enter(tab, at("trail.parking", pl), "")
  preview(tab, earlier_table)
  fewer = "Its plural forms are “one, other” in the file, and “one, many, other” here."
  expect tab.texts(css("#left-out td")) == [
    "French",
    fewer,
    "French (Canada)",
    "It comes from French, which is left out.",
    "Spanish",
    fewer,
    "Catalan",
    "It comes from Spanish, which is left out.",
  ]
  expect listed(tab) == ["trail.parking Polish: Theirs"]
  tab.click("Merge")
  expect stored_table(tab) == sample.hiking_app()
}
