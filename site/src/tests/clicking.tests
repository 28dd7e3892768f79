// A press in the cell that's being edited leaves the edit as it was.
import test_tabs { BrowserTab, css, open_tab }
import ../rules/sample { en, es, fr, fr_ca }
import ./steps { at, has_to_do, is_selected, mark_in, start_typing, text_in }

with test_tabs

type Press = click | double_click | right_click

// `across` and `down` are shares of the cell's width and height.
fn press_at(tab: BrowserTab, press: Press, cell: Str, across: F64, down: F64) {
  box = tab.bounding_box(css(cell))
  tab.point_at(css(cell), box.width * across, box.height * down)
  match press {
    :click => {
      tab.pointer_down()
      tab.pointer_up()
    }
    :double_click => tab.double_click(css(cell))
    :right_click => tab.right_click(css(cell))
  }
}

test "after a click or a double click below the text, the keys go on editing it" {
  set_time_limit(120s)
  press = each(Press.click, Press.double_click)
  tab = open_tab("/")
  french = at("trail.parking", fr)
  for (keys, saved) in [
    ("escape", "Parking"),
    ("s enter", "Parking gratuits"),
    ("backspace enter", "Parking gratui"),
  ] {
    start_typing(tab, french, "Parking gratuit")
    press_at(tab, press, french, 0.5, 0.85)
    for key in keys.split(' ') { tab.press(key) }
    expect text_in(tab, french) == saved
  }
}

test "after a click in the margin, an arrow stays in the editor, and a small fix is still one" {
  tab = open_tab("/")
  english = at("trail.parking", en)
  start_typing(tab, english, "Parking Lot")
  press_at(tab, :click, english, 0.02, 0.5)
  tab.press("left")
  expect tab.is_focused(css("#editor"))
  tab.press("ctrl+shift+enter")
  expect tab.is_visible("5 cells were spared a review.") and has_to_do(tab, 9)
}

test "after a click below the text, Escape cancels, and nothing is approved" {
  tab = open_tab("/")
  french = at("map.download", fr)
  for key in ["O", "u", "p", "s"] { tab.press(key) }
  press_at(tab, :click, french, 0.5, 0.85)
  tab.press("escape")
  tab.click(css(at("trail.parking", es)))
  expect text_in(tab, french) == "Téléchargez cette carte avant de partir"
  expect mark_in(tab, french) == "Stale"
}

// The caret is before the last letter, so that this also shows whether it has moved.
fn begin_edit(tab: BrowserTab, cell: Str) {
  start_typing(tab, cell, "ad")
  tab.press("left")
}

fn finish_edit(tab: BrowserTab) {
  tab.press("b")
  tab.paste(css(":focus"), "c")
  tab.press("enter")
}

test "no press around the text, in any kind of cell, changes what the next keys do" {
  set_time_limit(120s)
  press = Press.all[each(0..Press.all.size)]
  tab = open_tab("/")
  for cell in [
    at("trail.parking", en),
    at("share.email", fr_ca),
    at("trail.nearby", fr, form: :one),
  ] {
    for (across, down) in [(0.02, 0.5), (0.98, 0.5), (0.5, 0.05), (0.5, 0.93)] {
      begin_edit(tab, cell)
      press_at(tab, press, cell, across, down)
      finish_edit(tab)
      expect text_in(tab, cell) == "abcd"
    }
  }
}

test "the space beside a phrase's key is part of the source's cell, but only of that one" {
  tab = open_tab("/")
  english = at("trail.parking", en)
  begin_edit(tab, english)
  press_at(tab, :click, ".cells:has({english})", 0.9, 0.9)
  finish_edit(tab)
  expect text_in(tab, english) == "abcd"

  begin_edit(tab, english)
  press_at(tab, :click, ".cells:has({at("share.email", en)})", 0.9, 0.9)
  expect text_in(tab, english) == "ad"
}

test "a press in the text itself still moves the caret" {
  tab = open_tab("/")
  french = at("trail.parking", fr)
  begin_edit(tab, french)
  press_at(tab, :click, "#editor", 0.01, 0.5)
  finish_edit(tab)
  expect text_in(tab, french) == "bcad"
}

// A cell's own keys replace or clear its text.
test "however the focus comes to a cell, it's never there while an editor is open" {
  set_time_limit(120s)
  tab = open_tab("/")
  (edited, other) = (at("trail.parking", fr), at("share.email", es))
  for cell in [edited, other] {
    for press in Press.all {
      begin_edit(tab, edited)
      press_at(tab, press, cell, 0.5, 0.93)
      expect tab.count(css("#editor")) == 0 or tab.is_focused(css("#editor"))
      tab.press("escape")
    }
  }

  // This is what Tab does, from the control before the grid.
  begin_edit(tab, edited)
  tab.focus("Search")
  tab.focus(css(edited))
  finish_edit(tab)
  expect text_in(tab, edited) == "abcd"
}

test "a right click leaves an edit going in its own cell, and saves it from another" {
  tab = open_tab("/")
  english = at("trail.parking", en)
  start_typing(tab, english, "Parking Lot")
  tab.right_click(css(english))
  expect tab.value(css("#editor")) == "Parking Lot"
  tab.right_click(css(at("share.email", es)))
  expect tab.count(css("#editor")) == 0 and text_in(tab, english) == "Parking Lot"
  expect is_selected(tab, english) and has_to_do(tab, 14)
}
