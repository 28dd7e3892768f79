import test_tabs { open_tab }
import ../rules/sample { en, es, fr }
import ./steps { at, enter, is_selected, mark_in, select, text_in }

with test_tabs

test "undo brings back a text and its marks, and goes to the cell" {
  tab = open_tab("/")
  enter(tab, at("trail.parking", en), "Garage")
  select(tab, at("share.email", es))
  tab.press("ctrl+z")
  expect text_in(tab, at("trail.parking", en)) == "Parking lot"
  expect mark_in(tab, at("trail.parking", fr)) == "" and is_selected(tab, at("trail.parking", en))
  expect tab.is_disabled("Undo")
  tab.click("Redo")
  expect mark_in(tab, at("trail.parking", fr)) == "Stale"
}

test "clearing an empty cell isn't a step" {
  tab = open_tab("/")
  select(tab, at("account.sign_out", fr))
  tab.press("delete")
  expect tab.is_disabled("Undo")
}

test "undo doesn't erase another tab's work" {
  (first, second) = (open_tab("/"), open_tab("/"))
  enter(first, at("trail.parking", fr), "Aire")
  enter(second, at("trail.parking", es), "Zona")
  first.press("ctrl+z")
  expect [fr, es].map(id => text_in(first, at("trail.parking", id))) == ["Aire", "Zona"]
}
