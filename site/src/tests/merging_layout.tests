// A merge by the keyboard, on a phone, and of a large table.
import json
import test_tabs { BrowserTab, css, open_tab, role }
import ../rules/fixtures { place }
import ../rules/sample { es, fr, pl }
import ./merge_steps { choice, listed, preview }
import ./steps { at, text_in, thousand_phrases }
import ./storage_steps { store_table, stored_text }

with test_tabs

fn tab_to(tab: BrowserTab, selector: Str) {
  for _ in 0..20 {
    if tab.is_focused(css(selector)) { return }
    tab.press("tab")
  }

  panic("Tab doesn't reach it")
}

test "every choice can be made by the keyboard, and Escape cancels" {
  set_time_limit(120s)
  var theirs = sample.hiking_app()
  theirs.write(place("trail.parking", fr), "Aire")
  theirs.write(place("trail.parking", pl), "Postój")
  theirs.add_phrase("map.zoom")
  tab = open_tab("/")
  preview(tab, json.encode(theirs))
  tab_to(tab, "#additions input")
  tab.press("space")
  tab_to(tab, "[aria-label='Theirs for all of Polish']")
  tab.press("enter")
  tab_to(tab, "{choice(1, "mine")} input")
  tab.press("right")
  expect listed(tab) == ["trail.parking French: Theirs", "trail.parking Polish: Theirs"]
  tab_to(tab, "dialog .primary")
  if each(true, false) {
    tab.press("enter")
    expect stored_text(tab) == json.encode(theirs)
    tab.press("ctrl+z")
  } else {
    tab.press("escape")
  }

  expect text_in(tab, at("trail.parking", fr)) == "Parking" and tab.is_disabled("Undo")
  expect tab.is_focused(css(".cell.selected"))
}

test "2,000 cells are listed in pages, and a choice for a language reaches them all" {
  set_time_limit(120s)
  var theirs = thousand_phrases(), expected = thousand_phrases()
  for key in theirs.phrases.keys() {
    for language in [fr, pl] { theirs.write(place(key, language), "New wording for {key}") }
    expected.write(place(key, pl), "New wording for {key}")
  }

  expected.write(place("phrase.999", fr), "New wording for phrase.999")
  tab = open_tab("/")
  store_table(tab, thousand_phrases())
  preview(tab, json.encode(theirs))
  expect tab.is_visible("2,000 cells differ")
  tab.click("Theirs for all of Polish")
  tab.click(css("dialog nav button", text: "80"))
  expect listed(tab)[23..] == ["phrase.999 French: Mine", "phrase.999 Polish: Theirs"]
  tab.click(css("{choice(24, "theirs")} input"))
  tab.click("Merge")
  expect stored_text(tab) == json.encode(expected)
}

test "on a phone, each text has the dialog's width, and the buttons stay in view" {
  set_time_limit(120s)
  var theirs = sample.hiking_app()
  for key in theirs.phrases.keys() {
    for language in [fr, es, pl] { theirs.write(place(key, language), "Long".repeat(30)) }
  }

  theirs.add_phrase("settings.".repeat(20))
  tab = open_tab("/")
  tab.resize(360, 640)
  preview(tab, json.encode(theirs))
  for part in ["dialog", ".sections", "#additions", "#differences"] {
    expect not tab.overflows_horizontally(css(part))
  }

  expect tab.bounding_box(css(choice(1, "theirs"))).width > 280.0
  button = tab.bounding_box(role(:button, "Merge"))
  expect button.x + button.width <= 360.0 and button.y + button.height <= 640.0
}
