import test_tabs { BrowserTab, css, open_tab }
import ../rules/sample { en, fr }
import ./steps { at, mark_in, text_in }

with test_tabs

fn drop(tab: BrowserTab, name: Str, contents: [u8]) {
  tab.add_file(name, "application/json", contents)
  tab.drop_files(css(".drop-zone"), [name])
}

test "a new source file adds phrases and marks what it changed, after a bad one is refused" {
  tab = open_tab("/")
  tab.click("Options for English")
  tab.click("Import English…")
  drop(tab, "bad.json", "not JSON")
  expect tab.is_visible("That isn’t a JSON file of keys and texts.")
  drop(
    tab,
    "en.json",
    `{"trail": {"parking": "Garage", "map": "Map"}, "share.email": "Share by email"}`,
  )
  expect tab.is_visible("2 cells changed, 1 already the same.")
  expect mark_in(tab, at("trail.parking", fr)) == "Stale"
    and text_in(tab, at("trail.map", en)) == "Map"
}
