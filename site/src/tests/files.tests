import test_tabs { css, open_tab }
import ../rules/languages { source_id }
import ../rules/sample { en, fr, fr_ca }
import ./steps {
  at, drop, enter, exported, import_into, mark_in, open_saved_table, rows, saved_file,
  start_empty_table, text_in,
}
import ./storage_steps { stored_text }

with test_tabs

test "a new source file adds phrases and marks what it changed, after a bad one is refused" {
  tab = open_tab("/")
  tab.click("Options for English")
  tab.click("Import English…")
  drop(tab, "bad.json", "not JSON")
  expect tab.is_visible("That isn’t a JSON file of keys and texts.")
  drop(
    tab,
    "en.json",
    `{"trail": {"parking": "Garage", "map": "Map"}, "share.email": "Share by email"}`,
  )
  expect tab.is_visible("2 cells changed, 1 already the same.")
  expect mark_in(tab, at("trail.parking", fr)) == "Stale"
    and text_in(tab, at("trail.map", en)) == "Map"
}

test "a refused file changes nothing, and the message names the first entry at fault" {
  tab = open_tab("/")
  import_into(tab, "English", `{"ok": "OK", "week": {"days": ["Mon"]}, "size": 3}`)
  expect tab.is_visible("“week.days” isn’t a text, so nothing was imported.")
  drop(tab, "twice.json", `{"a.b": "x", "a": {"b": "y"}}`)
  expect tab.is_visible("“a.b” is repeated, so nothing was imported.")
  drop(tab, "list.json", `[{"ok": "OK"}]`)
  expect tab.is_visible("That isn’t a JSON file of keys and texts.")
  tab.click("Cancel")
  expect not rows(tab).has("ok")
  expect stored_text(tab) is none and tab.is_disabled("Undo")
}

test "a long name in a refusal isn't cut off" {
  tab = open_tab("/")
  import_into(tab, "English", "\{\"{"settings.".repeat(20)}days\": []}")
  expect not tab.overflows_horizontally(css("dialog .alert"))
}

test "importing a parent's file keeps regional wording, and reaches what's inherited" {
  tab = open_tab("/")
  import_into(tab, "French", `{"trail.parking": "Aire", "trail.favorite": "Favori"}`)
  canadian = [at("trail.parking", fr_ca), at("trail.favorite", fr_ca)]
  expect canadian.map(cell => text_in(tab, cell)) == ["Stationnement", "Favori"]
  expect canadian.map(cell => mark_in(tab, cell)) == ["Stale", "Inherited"]
}

test "a download that's imported again changes nothing, even with spaces at a text's ends" {
  tab = open_tab("/")
  enter(tab, at("trail.parking", fr_ca), " Aire\n")
  saved = stored_text(tab) else panic("the edit was saved")
  tab.click("Export")
  tab.click("Download fr-CA.json")
  tab.click("Close")
  import_into(tab, "French (Canada)", tab.downloads()[0].body)
  expect tab.is_visible("0 cells changed, 10 already the same.")
  expect stored_text(tab) == saved
}

test "a saved table opens for another translator with its marks and changed words" {
  (sender, receiver) = (open_tab("/"), open_tab("/", browser: "colleague"))
  enter(sender, at("trail.parking", en), "Parking area")
  open_saved_table(receiver, `{"hello": "Bonjour"}`)
  expect receiver.has_text(css("dialog"), "That isn’t a saved table.")
  drop(receiver, "phrasebook.json", saved_file(sender))
  expect receiver.texts(css("{at("trail.parking", fr)} ins")) == ["area"]
}

test "an empty table can have any source language, and Undo brings the old one back" {
  tab = open_tab("/")
  start_empty_table(tab, "Polish")
  expect tab.texts(css("th code")) == ["pl"]
    and tab.has_text(css("#grid"), "There are no phrases yet.")
  tab.click("Undo")
  expect tab.count(css("th code")) == 8
}

test "a new table's source has its own plural forms" {
  tab = open_tab("/")
  start_empty_table(tab, "Hebrew")
  import_into(tab, "Hebrew", `{"days_one": "יום", "days_two": "יומיים", "days_other": "ימים"}`)
  expect tab.texts(css(".cell .form")) == ["one", "two", "other"]
  expect text_in(tab, at("days", source_id, form: :two)) == "יומיים"
}

test "with a Japanese source, `_other` makes a counted phrase unless its key would clash" {
  tab = open_tab("/")
  start_empty_table(tab, "Japanese")
  import_into(
    tab,
    "Japanese",
    `{"gender_other": "その他", "category": "分類", "category_other": "ほか", "blank": ""}`,
  )
  expect tab.is_visible(
    "2 cells changed, 0 already the same. Skipped 1 with no cell here, starting with category_other."
  )
  expect rows(tab) == ["gender", "category"]
  expect tab.texts(css("{at("gender", source_id)} .form")) == ["other"]
  expect tab.count(css("{at("category", source_id)} .form")) == 0
  expect exported(tab, "ja").map((name, text) => "{name}={text}")
    == ["gender_other=その他", "category=分類"]
}
