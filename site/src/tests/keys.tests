// A key changes only what it was meant to.
import test_tabs { css, open_tab }
import ../rules/sample { en, fr }
import ./steps { at, enter, mark_in, select, start_typing, text_in }
import ./storage_steps { stored_text }

with test_tabs

test "Alt+D, which goes to the address bar, doesn't type over a cell" {
  tab = open_tab("/")
  tab.press("alt+d")
  tab.reload()
  expect text_in(tab, at("map.download", fr)) == "Téléchargez cette carte avant de partir"
}

test "a key that's held saves nothing after its first press" {
  set_time_limit(120s)
  key = each("backspace", "delete", "enter", "space", "x")
  tab = open_tab("/")
  tab.type("Search", "this")
  select(tab, at("map.download", en))
  tab.key_down(key)
  saved = stored_text(tab)
  for _ in 0..3 { tab.key_repeat(key) }
  tab.key_up(key)
  expect stored_text(tab) == saved
}

test "no letter or digit begins an edit as part of a shortcut" {
  set_time_limit(120s)
  tab = open_tab("/")
  for modifier in ["alt", "ctrl", "meta"] {
    for key in "adefhsx019".chars {
      tab.press("{modifier}+{key}")
      expect tab.count(css("#editor")) == 0
    }
  }
}

test "a character that's typed with AltGr or Option does begin one" {
  tab = open_tab("/")
  for (keys, typed) in [("ctrl+alt+ł", "ł"), ("alt+œ", "œ"), ("alt+@", "@")] {
    tab.press(keys)
    expect tab.value(css("#editor")) == typed
    tab.press("escape")
  }
}

test "Ctrl+Enter approves nothing from the search box, but does on the cell" {
  tab = open_tab("/")
  tab.type("Search", "download")
  tab.press_in("Search", "ctrl+enter")
  expect mark_in(tab, at("map.download", fr)) == "Stale"
  select(tab, at("map.download", fr))
  tab.press("ctrl+enter")
  expect mark_in(tab, at("map.download", fr)) == ""
}

test "Ctrl+Enter saves nothing from any other text field, even while an editor is open" {
  set_time_limit(120s)
  tab = open_tab("/")
  french = at("trail.nearby", fr)
  enter(tab, at("trail.nearby", en), "Trails")
  saved = stored_text(tab)
  for field in ["Search", "Try a count"] {
    for is_editing in [false, true] {
      select(tab, french)
      if is_editing { tab.press("enter") }
      tab.focus(field)
      tab.press("ctrl+enter")
      expect mark_in(tab, french) == "Stale" and stored_text(tab) == saved
    }
  }

  for (button, field) in [("Add a phrase", "Key"), ("Add a language", "Code")] {
    select(tab, french)
    tab.click(button)
    tab.press_in(field, "ctrl+enter")
    tab.click("Cancel")
    expect stored_text(tab) == saved
  }
}

test "in the editor, Ctrl+Enter saves just what Enter does" {
  set_time_limit(120s)
  leaves_search = each(true, false)
  french = at("trail.favorite", fr)
  var saved = List<Text?>()
  for key in ["enter", "ctrl+enter"] {
    tab = open_tab("/", browser: key)
    enter(tab, french, "Garder la carte")
    tab.type("Search", "carte")

    // Once this is saved, its row no longer matches, or it has a source that the typist hasn't
    // read.
    start_typing(tab, french, if leaves_search { "Garder" } else { "Ma carte" })
    if not leaves_search {
      enter(open_tab("/", browser: key), at("trail.favorite", en), "Forget")
    }

    tab.press(key)
    saved.push(stored_text(tab))
  }

  expect saved[0] is not none and saved[0] == saved[1]
}
