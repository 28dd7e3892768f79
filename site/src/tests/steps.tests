// Steps and questions that the page's tests share.
import json
import test_tabs { BrowserTab, css, role }
import ../rules/catalog { Catalog }
import ../rules/fixtures { place }
import ../rules/languages { LanguageId }
import ../rules/plurals { Form }
import ../rules/sample { ar, ca, en, es, fr, pl }

// A selector for one cell of the grid.
pub fn at(phrase: Str, language: LanguageId, form: Form = :other) -> Text {
  "[id='cell-{language}-{form.name}-{phrase}']"
}

pub fn text_in(tab: BrowserTab, cell: Str) -> Text { tab.texts(css("{cell} .wording")).join("") }

pub fn mark_in(tab: BrowserTab, cell: Str) -> Text { tab.texts(css("{cell} .mark")).join("") }

// The keys of the phrases that the grid shows.
pub fn rows(tab: BrowserTab) -> List<Text> { tab.texts(css(".phrase-key")) }

// The plural forms that a column shows, such as "one other".
pub fn forms_in(tab: BrowserTab, language: LanguageId) -> Text {
  tab.texts(css("[id^='cell-{language}-'] .form")).join(" ")
}

// The side pane's warnings.
pub fn warnings(tab: BrowserTab) -> List<Text> { tab.texts(css("aside .alert")) }

pub fn has_to_do(tab: BrowserTab, count: Int) -> Bool {
  tab.has_text("Next cell to do", "Next of {count} to do")
}

// Selects a cell. A click would open the editor if it's selected already.
pub fn select(tab: BrowserTab, cell: Str) {
  if is_selected(tab, cell) { tab.focus(css(cell)) } else { tab.click(css(cell)) }
}

pub fn is_selected(tab: BrowserTab, cell: Str) -> Bool { tab.count(css("{cell}.selected")) == 1 }

// Types in a cell, and leaves the editor open.
pub fn start_typing(tab: BrowserTab, cell: Str, text: Str) {
  select(tab, cell)
  tab.press("enter")
  tab.type(css("#editor"), text)
}

pub fn enter(tab: BrowserTab, cell: Str, text: Str) {
  start_typing(tab, cell, text)
  tab.press("enter")
}

// Types a key at a time, wherever the focus is.
pub fn press_keys_for(tab: BrowserTab, text: Str) {
  for c in text.chars {
    tab.press(if c == ' ' { "space" } else { "{c}" })
  }
}

pub fn drop(tab: BrowserTab, name: Str, contents: [u8]) {
  tab.add_file(name, "application/json", contents)
  tab.drop_files(css(".drop-zone"), [name])
}

pub fn import_into(tab: BrowserTab, language: Str, contents: [u8]) {
  tab.click("Options for {language}")
  tab.click("Import {language}…")
  drop(tab, "texts.json", contents)
}

// Adds one of the suggested languages, with the origin that's suggested for it.
pub fn add_language(tab: BrowserTab, name: Str) {
  tab.click("Add a language")
  tab.type("Name", name)
  tab.press_in("Code", "enter")
}

pub fn remove_language(tab: BrowserTab, name: Str) {
  tab.click("Options for {name}")
  tab.click("Remove…")
  tab.click("Remove")
}

pub fn load_sample(tab: BrowserTab) {
  for button in ["Table", "Load the sample…", "Load"] { tab.click(button) }
}

// The source is one of the suggested languages.
pub fn start_empty_table(tab: BrowserTab, source: Str) {
  tab.click("Table")
  tab.click("Start an empty table…")
  tab.type("Name", source)
  tab.press("enter")
}

pub fn open_saved_table(tab: BrowserTab, file: [u8]) {
  tab.click("Table")
  tab.click("Open a saved table…")
  drop(tab, "phrasebook.json", file)
}

fn last_download(tab: BrowserTab) -> List<u8> {
  files = tab.downloads()
  files[files.size - 1].body
}

pub fn saved_file(tab: BrowserTab) -> List<u8> {
  tab.click("Table")
  tab.click("Save to a file")
  last_download(tab)
}

pub fn exported(tab: BrowserTab, code: Str) -> Map<Text, Text> {
  tab.click("Export")
  tab.click(role(:tab, code))
  tab.click("Download {code}.json")
  tab.click("Close")
  json.decode<Map<Text, Text>>(last_download(tab))
}

// In the sample's languages, with nothing left to do.
pub fn thousand_phrases() -> Catalog {
  var table = Catalog(sample.hiking_app().languages)
  for number in 0..1000 {
    key = "phrase.{number}"
    table.add_phrase(key)
    for language in [en, fr, es, ca, pl, ar] {
      table.write(place(key, language), "Wording {number} in language {language}")
    }
  }

  table
}
