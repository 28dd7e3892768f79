// A press in the cell that's being edited leaves the edit as it was.
import test_tabs { BrowserTab, css, open_tab }
import ../rules/sample { en, es, fr }
import ./steps { at, has_to_do, mark_in, start_typing, text_in }

with test_tabs

type Press = click | double_click | right_click

// `across` and `down` are shares of the cell's width and height.
fn press_at(tab: BrowserTab, press: Press, cell: Str, across: F64, down: F64) {
  box = tab.bounding_box(css(cell))
  tab.point_at(css(cell), box.width * across, box.height * down)
  match press {
    :click => {
      tab.pointer_down()
      tab.pointer_up()
    }
    :double_click => tab.double_click(css(cell))
    :right_click => tab.right_click(css(cell))
  }
}

test "after a click or a double click below the text, the keys go on editing it" {
  set_time_limit(120s)
  press = each(Press.click, Press.double_click)
  tab = open_tab("/")
  french = at("trail.parking", fr)
  for (keys, saved) in [
    ("escape", "Parking"),
    ("s enter", "Parking gratuits"),
    ("backspace enter", "Parking gratui"),
  ] {
    start_typing(tab, french, "Parking gratuit")
    press_at(tab, press, french, 0.5, 0.85)
    for key in keys.split(' ') { tab.press(key) }
    expect text_in(tab, french) == saved
  }
}

test "after a click in the margin, an arrow stays in the editor, and a small fix is still one" {
  tab = open_tab("/")
  english = at("trail.parking", en)
  start_typing(tab, english, "Parking Lot")
  press_at(tab, :click, english, 0.02, 0.5)
  tab.press("left")
  expect tab.is_focused(css("#editor"))
  tab.press("ctrl+shift+enter")
  expect tab.is_visible("5 cells were spared a review.") and has_to_do(tab, 9)
}

test "after a click below the text, Escape cancels, and nothing is approved" {
  tab = open_tab("/")
  french = at("map.download", fr)
  for key in ["O", "u", "p", "s"] { tab.press(key) }
  press_at(tab, :click, french, 0.5, 0.85)
  tab.press("escape")
  tab.click(css(at("trail.parking", es)))
  expect text_in(tab, french) == "Téléchargez cette carte avant de partir"
  expect mark_in(tab, french) == "Stale"
}
