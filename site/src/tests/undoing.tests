import test_tabs { open_tab }
import ../rules/fixtures { place }
import ../rules/sample { en, es, fr }
import ./steps { at, enter, is_selected, mark_in, select, text_in }
import ./storage_steps { store_table, stored_table }

with test_tabs

test "undo brings back a text and its marks, and goes to the cell" {
  tab = open_tab("/")
  enter(tab, at("trail.parking", en), "Garage")
  select(tab, at("share.email", es))
  tab.press("ctrl+z")
  expect text_in(tab, at("trail.parking", en)) == "Parking lot"
  expect mark_in(tab, at("trail.parking", fr)) == "" and is_selected(tab, at("trail.parking", en))
  expect tab.is_disabled("Undo")
  tab.click("Redo")
  expect mark_in(tab, at("trail.parking", fr)) == "Stale"
}

test "clearing an empty cell isn't a step" {
  tab = open_tab("/")
  select(tab, at("account.sign_out", fr))
  tab.press("delete")
  expect tab.is_disabled("Undo")
}

test "undo doesn't erase another tab's work" {
  (first, second) = (open_tab("/"), open_tab("/"))
  enter(first, at("trail.parking", fr), "Aire")
  enter(second, at("trail.parking", es), "Zona")
  first.press("ctrl+z")
  expect [fr, es].map(id => text_in(first, at("trail.parking", id))) == ["Aire", "Zona"]
}

test "a tab that missed the news of another's save doesn't erase it, by an undo or an edit" {
  tab = open_tab("/")
  enter(tab, at("trail.parking", fr), "Aire")
  var theirs = stored_table(tab)
  theirs.write(place("trail.parking", es), "Zona")
  store_table(tab, theirs, is_heard: false)
  if each(false, true) { enter(tab, at("trail.parking", fr), "Garage") }
  tab.press("ctrl+z")
  tab.reload()
  expect [fr, es].map(id => text_in(tab, at("trail.parking", id))) == ["Aire", "Zona"]
}

test "undo has 50 steps, and forgets them at a reload" {
  set_time_limit(120s)
  tab = open_tab("/")
  cell = at("trail.parking", es)
  enter(tab, cell, "first")
  for step in 0..50 {
    tab.press("{step % 10}")
    tab.press("enter")
  }

  for _ in 0..50 { tab.press("ctrl+z") }
  expect text_in(tab, cell) == "first" and tab.is_disabled("Undo")
  tab.click("Redo")
  tab.reload()
  expect text_in(tab, cell) == "0" and tab.is_disabled("Undo") and tab.is_disabled("Redo")
}
