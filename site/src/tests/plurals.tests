import json
import test_tabs { BrowserTab, css, open_tab, role }
import ../rules/languages { LanguageId }
import ../rules/sample { ca, en, es, fr, fr_ca }
import ./steps { at, drop, import_into, select }

with test_tabs

// The sample, as the page saved it when the Romance languages had only `one` and `other`.
const earlier_table: [u8] = embed "sample_without_many.json"

fn forms_in(tab: BrowserTab, language: LanguageId) -> Text {
  tab.texts(css("[id^='cell-{language}-'] .form")).join(" ")
}

fn try_count(tab: BrowserTab, count: Int) -> Text {
  tab.type("Try a count", "{count}")
  tab.texts(css(".preview dt")).join(", ")
}

fn exported(tab: BrowserTab, code: Str) -> Map<Text, Text> {
  tab.click("Export")
  tab.click(role(:tab, code))
  tab.click("Download {code}.json")
  tab.click("Close")
  files = tab.downloads()
  json.decode<Map<Text, Text>>(files[files.size - 1].body)
}

test "a French file's `many` is imported, and exported again" {
  tab = open_tab("/")
  import_into(tab, "French", `{"trail.nearby_many": "{count} de chemins"}`)
  expect exported(tab, "fr").get("trail.nearby_many") == `{count} de chemins`
}

test "a table that was saved earlier opens with the forms that it had" {
  tab = open_tab("/")
  if each(true, false) {
    tab.store(:unsent, "catalog", earlier_table.utf8_lossy())
  } else {
    tab.click("Table")
    tab.click("Open a saved table…")
    drop(tab, "phrasebook.json", earlier_table)
  }

  for language in [fr, fr_ca, es, ca] { expect forms_in(tab, language) == "one other" }
  expect tab.has_text("Next cell to do", "Next of 9 to do")
  select(tab, at("trail.nearby", en))
  expect try_count(tab, 0)
    == "en other, fr one, fr-CA one, es other, ca other, pl many, ar zero, en-GB other"
  expect try_count(tab, 1_000_000)
    == "en other, fr other, fr-CA other, es other, ca other, pl many, ar other, en-GB other"
}
