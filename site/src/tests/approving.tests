// Closing an editor never approves against a text that changed after it opened.
import json
import test_tabs { BrowserTab, css, open_tab }
import ../rules/catalog { Catalog, Place }
import ../rules/fixtures { place }
import ../rules/phrases { Wording }
import ../rules/sample { ca, en, es, fr, fr_ca }
import ./steps { at, enter, has_to_do, is_selected, mark_in, select, text_in }
import ./storage_steps { store_table, stored_text }

with test_tabs

test "Enter in an untouched editor leaves a cell stale if its source has changed since" {
  set_time_limit(120s)
  (keys, is_reworded) = (each("enter", "ctrl+enter"), each(false, true))
  (reader, other) = (open_tab("/"), open_tab("/"))
  french = at("trail.parking", fr)
  select(reader, french)
  reader.press("enter")
  if is_reworded { enter(other, french, "Aire") }
  enter(other, at("trail.parking", en), "Trailhead")
  reader.press(keys)
  expect reader.count(css("#editor")) == 0 and mark_in(reader, french) == "Stale"
  expect text_in(reader, french) == if is_reworded { "Aire" } else { "Parking" }
  expect has_to_do(reader, if is_reworded { 15 } else { 14 })

  // The Canadian only waits on the French, unless that was reworded.
  next = at("trail.parking", if is_reworded { fr_ca } else { es })
  expect is_selected(reader, if keys == "enter" { french } else { next })
}

test "with no other tab, it still approves a stale cell" {
  tab = open_tab("/")
  for _ in 0..2 { tab.press("enter") }
  expect mark_in(tab, at("map.download", fr)) == "" and has_to_do(tab, 8)
}

type Closing = enter | save_and_next | from_a_button | still_right | tab | retyped

fn close_editor(tab: BrowserTab, closing: Closing) {
  if closing == :retyped {
    for key in ["x", "backspace"] { tab.press(key) }
  }

  if closing == :from_a_button { tab.focus("Next cell to do") }
  match closing {
    :enter | :retyped => tab.press("enter")
    :save_and_next | :from_a_button => tab.press("ctrl+enter")
    :still_right => if tab.is_visible("Still right") {
      tab.click("Still right")
    } else {
      tab.press("escape")
    }
    :tab => tab.press("tab")
  }
}

fn wording_in(table: Catalog, cell: Place) -> Wording? {
  table.phrases[cell.phrase].wordings.get(cell.slot)
}

test "however an editor is closed, it approves only its own text against what it opened with" {
  set_time_limit(240s)
  (closing, is_reworded) = (Closing.all[each(0..Closing.all.size)], each(false, true))
  tab = open_tab("/")

  // These are up to date, stale, waiting on Spanish, and regional.
  for (key, language, above) in [
    ("trail.parking", fr, en),
    ("map.download", fr, en),
    ("map.download", ca, es),
    ("share.email", fr_ca, fr),
  ] {
    (cell, original) = (place(key, language), place(key, above))
    opened = sample.hiking_app()
    store_table(tab, opened)
    select(tab, at(key, language))
    tab.press("enter")
    var theirs = copy opened
    if is_reworded { theirs.write(cell, "Their words") }
    theirs.write(original, "Something else")
    store_table(tab, theirs)
    close_editor(tab, closing)

    var expected = copy theirs
    if closing == :retyped or (closing != :tab and not is_reworded) {
      var approved = copy opened
      approved.write(cell, opened.cell(cell)?.text else panic("it's in the sample"))
      expected.set_wording(cell, wording_in(approved, cell))
    }

    expect stored_text(tab) == json.encode(expected)
    expect tab.count(css("#editor")) == 0 and mark_in(tab, at(key, language)) == "Stale"
  }
}
