// A key changes only what it was meant to.
import test_tabs { css, open_tab }
import ../rules/sample { en, fr }
import ./steps { at, select, text_in }

with test_tabs

test "holding Backspace in a search doesn't go on to clear the other rows" {
  tab = open_tab("/")
  tab.type("Search", "this")
  select(tab, at("map.download", en))
  tab.key_down("backspace")
  tab.key_repeat("backspace")
  tab.key_up("backspace")
  tab.type("Search", "")
  expect text_in(tab, at("map.download", en)) == ""
  expect text_in(tab, at("plan.weekend", en)) == "Plan a hike this weekend"
}

test "Alt+D, which goes to the address bar, doesn't type over a cell" {
  tab = open_tab("/")
  tab.press("alt+d")
  tab.reload()
  expect text_in(tab, at("map.download", fr)) == "Téléchargez cette carte avant de partir"
}
