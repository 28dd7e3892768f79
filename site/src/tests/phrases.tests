import json
import test_tabs { css, open_tab }
import ../rules/sample { en, fr, pl }
import ./steps { at, exported, import_into, mark_in, rows, text_in }
import ./storage_steps { store_table, stored_text }

with test_tabs

test "a new counted phrase opens its cells, even if a search would have hidden it" {
  tab = open_tab("/")
  tab.type("Search", "parking")
  tab.click("Add a phrase")
  tab.type("Key", " photos ")
  tab.click("Counted, with a cell for each plural form")
  tab.type("English, one", "A photo")
  tab.type("English, other", "Photos")
  tab.click("Save")
  expect text_in(tab, at("photos", en, form: :one)) == "A photo"
  expect text_in(tab, at("photos", en)) == "Photos" and tab.is_focused(css(at("photos", en)))
  expect mark_in(tab, at("photos", pl, form: :few)) == "Missing"
}

test "a key that's blank, taken or clashing can't be saved" {
  tab = open_tab("/")
  tab.click("Add a phrase")
  expect tab.is_disabled("Save")
  tab.type("Key", "trail.parking")
  expect tab.is_disabled("Save") and tab.is_visible("Another phrase has this key.")
  tab.type("Key", "trail.nearby_one")
  tab.press("enter")
  expect tab.is_visible("This and trail.nearby would be exported under the same name.")
  tab.press("escape")
  expect tab.count(css(".phrase-key")) == 9
}

test "a renamed phrase keeps its marks, and a deleted one can be brought back" {
  tab = open_tab("/")
  tab.click("Phrase settings")
  tab.type("Key", "map.save")
  tab.click("Save")
  expect rows(tab)[1] == "map.save" and mark_in(tab, at("map.save", fr)) == "Stale"
  expect tab.is_visible("A banner above a map that isn’t on the phone yet.")
  tab.click("Phrase settings")
  tab.click("Delete phrase")
  expect not rows(tab).has("map.save")
  tab.click("Undo")
  expect mark_in(tab, at("map.save", fr)) == "Stale"
}

test "a renamed counted phrase keeps its plural cells" {
  tab = open_tab("/")
  tab.click(css(".phrase-key", text: "trail.nearby"))
  tab.type("Key", "trails")
  tab.click("Save")
  expect text_in(tab, at("trails", pl, form: :few)) == `{count} szlaki w pobliżu`
}

test "adding a note doesn't rename a key that ends in a space" {
  tab = open_tab("/")
  import_into(tab, "English", `{"Name: ": "Name: "}`)
  tab.click(css(".phrase-key", text: "Name:"))
  tab.type("Note for translators", "A label")
  tab.click("Save")
  expect exported(tab, "en").has("Name: ")
}

test "saving the settings changes just the one that was touched, whatever the others now are" {
  set_time_limit(120s)
  tab = open_tab("/")
  var table = sample.hiking_app()
  table.describe_phrase("map.download", " map ", "", false)
  store_table(tab, table)
  tab.click(css(".phrase-key", text: "map"))

  // Another tab changes the settings while they're open here.
  var key = " map ", note = " Theirs "
  table.describe_phrase(" map ", key, note, true)
  store_table(tab, table, is_heard: each(true, false))
  if each(true, false) {
    key = "map.save"
    tab.type("Key", key)
  } else {
    note = "Ours"
    tab.type("Note for translators", note)
  }

  tab.click("Save")
  table.describe_phrase(" map ", key, note, true)
  expect stored_text(tab) == json.encode(table)
}
