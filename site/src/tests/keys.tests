// A key changes only what it was meant to.
import test_tabs { css, open_tab }
import ../rules/sample { en, fr }
import ./steps { at, mark_in, select, text_in }

with test_tabs

test "holding Backspace in a search doesn't go on to clear the other rows" {
  tab = open_tab("/")
  tab.type("Search", "this")
  select(tab, at("map.download", en))
  tab.key_down("backspace")
  tab.key_repeat("backspace")
  tab.key_up("backspace")
  tab.type("Search", "")
  expect text_in(tab, at("map.download", en)) == ""
  expect text_in(tab, at("plan.weekend", en)) == "Plan a hike this weekend"
}

test "Alt+D, which goes to the address bar, doesn't type over a cell" {
  tab = open_tab("/")
  tab.press("alt+d")
  tab.reload()
  expect text_in(tab, at("map.download", fr)) == "Téléchargez cette carte avant de partir"
}

test "a key that's held saves nothing after its first press" {
  set_time_limit(120s)
  key = each("backspace", "delete", "enter", "space", "x")
  tab = open_tab("/")
  tab.type("Search", "this")
  select(tab, at("map.download", en))
  tab.key_down(key)
  saved = tab.stored(:unsent, "catalog")
  for _ in 0..3 { tab.key_repeat(key) }
  tab.key_up(key)
  expect tab.stored(:unsent, "catalog") == saved
}

test "no letter or digit begins an edit as part of a shortcut" {
  set_time_limit(120s)
  tab = open_tab("/")
  for modifier in ["alt", "ctrl", "meta"] {
    for key in "adefhsx019".chars {
      tab.press("{modifier}+{key}")
      expect tab.count(css("#editor")) == 0
    }
  }
}

test "a character that's typed with AltGr or Option does begin one" {
  tab = open_tab("/")
  for (keys, typed) in [("ctrl+alt+ł", "ł"), ("alt+œ", "œ"), ("alt+@", "@")] {
    tab.press(keys)
    expect tab.value(css("#editor")) == typed
    tab.press("escape")
  }
}

test "Ctrl+Enter approves nothing from the search box, but does on the cell" {
  tab = open_tab("/")
  tab.type("Search", "download")
  tab.press_in("Search", "ctrl+enter")
  expect mark_in(tab, at("map.download", fr)) == "Stale"
  select(tab, at("map.download", fr))
  tab.press("ctrl+enter")
  expect mark_in(tab, at("map.download", fr)) == ""
}
