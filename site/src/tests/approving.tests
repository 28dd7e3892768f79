// Closing an editor never approves against a text that changed after it opened.
import test_tabs { css, open_tab }
import ../rules/sample { en, fr, fr_ca }
import ./steps { at, enter, has_to_do, is_selected, mark_in, select, text_in }

with test_tabs

test "Enter in an untouched editor leaves a cell stale if its source has changed since" {
  set_time_limit(120s)
  (keys, is_reworded) = (each("enter", "ctrl+enter"), each(false, true))
  (reader, other) = (open_tab("/"), open_tab("/"))
  french = at("trail.parking", fr)
  select(reader, french)
  reader.press("enter")
  if is_reworded { enter(other, french, "Aire") }
  enter(other, at("trail.parking", en), "Trailhead")
  reader.press(keys)
  expect reader.count(css("#editor")) == 0 and mark_in(reader, french) == "Stale"
  expect text_in(reader, french) == if is_reworded { "Aire" } else { "Parking" }
  expect has_to_do(reader, if is_reworded { 15 } else { 14 })
  expect is_selected(reader, if keys == "enter" { french } else { at("trail.parking", fr_ca) })
}

test "with no other tab, it still approves a stale cell" {
  tab = open_tab("/")
  for _ in 0..2 { tab.press("enter") }
  expect mark_in(tab, at("map.download", fr)) == "" and has_to_do(tab, 8)
}
