import test_tabs { css, open_tab }
import ../rules/sample { ca, en, es, fr, fr_ca, pl }
import ./steps {
  at, enter, exported, has_to_do, import_into, is_selected, mark_in, press_keys_for, select,
  start_typing, text_in,
}

with test_tabs

test "typing over inherited wording keeps it from the parent's edits, until it's deleted" {
  tab = open_tab("/")
  canadian = at("trail.favorite", fr_ca)
  enter(tab, at("trail.favorite", fr), "Favori")
  expect text_in(tab, canadian) == "Favori"

  select(tab, canadian)
  for key in ["o", "u", "i", "enter"] { tab.press(key) }
  enter(tab, at("trail.favorite", fr), "Garder")
  expect text_in(tab, canadian) == "oui" and mark_in(tab, canadian) == "Stale"

  select(tab, canadian)
  tab.press("delete")
  expect text_in(tab, canadian) == "Garder" and mark_in(tab, canadian) == "Inherited"
}

test "regional wording that came before its parent's follows the source, until it's approved again" {
  tab = open_tab("/")
  (french, canadian) = (at("account.sign_out", fr), at("account.sign_out", fr_ca))
  enter(tab, canadian, "Fermer la session")
  for text in ["Déconnexion", "Se déconnecter"] {
    enter(tab, french, text)
    expect text_in(tab, canadian) == "Fermer la session" and mark_in(tab, canadian) == "Regional"
  }

  enter(tab, at("account.sign_out", en), "Log out")
  expect mark_in(tab, canadian) == "Stale"
  for cell in [french, canadian] {
    select(tab, cell)
    tab.click("Still right")
  }

  expect mark_in(tab, canadian) == "Regional"
  enter(tab, french, "Quitter")
  expect text_in(tab, canadian) == "Fermer la session" and mark_in(tab, canadian) == "Stale"
}

test "editing a source marks Catalan through Spanish, and approving Spanish clears both" {
  tab = open_tab("/")
  enter(tab, at("trail.parking", en), "Parking area")
  expect [es, ca].map(id => mark_in(tab, at("trail.parking", id))) == ["Stale", "Stale upstream"]
  select(tab, at("trail.parking", es))
  tab.press("enter")
  tab.press("enter")
  expect [es, ca, pl].map(id => mark_in(tab, at("trail.parking", id))) == ["", "", "Stale"]
}

test "opening a cell and leaving it neither approves it nor stops it inheriting" {
  tab = open_tab("/")
  tab.double_click(css(at("map.download", es)))
  expect tab.value(css("#editor")) == "Descarga este mapa antes de salir"
  tab.double_click(css(at("home.greeting", fr_ca)))
  tab.press("enter")
  expect mark_in(tab, at("map.download", es)) == "Stale"
  expect mark_in(tab, at("home.greeting", fr_ca)) == "Inherited"
}

test "Escape drops an edit, and Tab, a click elsewhere or a reload keeps it" {
  tab = open_tab("/")
  cell = at("trail.parking", fr)
  start_typing(tab, cell, "dropped")
  tab.press("escape")
  expect text_in(tab, cell) == "Parking" and tab.is_focused(css(cell))

  start_typing(tab, cell, "by tab")
  tab.press("tab")
  expect text_in(tab, cell) == "by tab" and is_selected(tab, at("trail.parking", fr_ca))

  start_typing(tab, cell, "by click")
  tab.click(css("th code", text: "es"))
  expect text_in(tab, cell) == "by click"

  start_typing(tab, cell, "by reload")
  tab.reload()
  expect text_in(tab, cell) == "by reload"
}

test "the arrows move through plural cells, and a paste begins an edit" {
  tab = open_tab("/")
  select(tab, at("share.email", ca))
  for key in ["right", "down", "down", "down", "up"] { tab.press(key) }
  cell = at("trail.nearby", pl, form: :few)
  expect tab.is_focused(css(cell))
  tab.paste(css(cell), "szlaki")
  tab.press("enter")
  expect text_in(tab, cell) == "szlaki"
}

test "Ctrl+Enter on a stale inherited cell doesn't make its wording regional" {
  tab = open_tab("/")
  canadian = at("map.download", fr_ca)
  select(tab, canadian)
  tab.press("ctrl+enter")
  enter(tab, at("map.download", fr), "Téléchargez")
  expect text_in(tab, canadian) == "Téléchargez" and mark_in(tab, canadian) == "Inherited"
}

test "holding Enter opens a stale cell without approving it" {
  tab = open_tab("/")
  tab.key_down("enter")
  tab.key_repeat("enter")
  tab.key_up("enter")
  tab.press("escape")
  expect mark_in(tab, at("map.download", fr)) == "Stale"
}

test "a selected cell can be copied" {
  tab = open_tab("/")
  select(tab, at("trail.favorite", fr_ca))
  tab.press("ctrl+c")
  expect tab.copied() == "Ajouter aux favoris"
}

test "regional wording is kept even if it was typed the same as its parent's" {
  tab = open_tab("/")
  canadian = at("trail.favorite", fr_ca)
  enter(tab, canadian, "Ajouter aux favoris")
  enter(tab, at("trail.favorite", fr), each("Favori", ""))
  expect text_in(tab, canadian) == "Ajouter aux favoris" and mark_in(tab, canadian) == "Stale"
}

test "a parent's very words are still inherited after Tab or a click elsewhere" {
  set_time_limit(120s)
  tab = open_tab("/")
  canadian = at("trail.favorite", fr_ca)
  select(tab, canadian)
  press_keys_for(tab, "Ajouter aux favoris")
  if each(true, false) { tab.press("tab") } else { tab.click(css(at("trail.parking", es))) }
  expect mark_in(tab, canadian) == "Inherited" and tab.is_disabled("Undo")
  enter(tab, at("trail.favorite", fr), "Favori")
  expect text_in(tab, canadian) == "Favori" and has_to_do(tab, 9)
}

test "a parent's very words are regional after Ctrl+Enter" {
  set_time_limit(120s)
  tab = open_tab("/")
  canadian = at("trail.favorite", fr_ca)
  select(tab, canadian)
  press_keys_for(tab, "Ajouter aux favoris")
  tab.press("ctrl+enter")
  expect mark_in(tab, canadian) == "Regional"
  enter(tab, at("trail.favorite", fr), "Favori")
  expect text_in(tab, canadian) == "Ajouter aux favoris" and mark_in(tab, canadian) == "Stale"
  expect has_to_do(tab, 10)
}

test "a text keeps its carriage returns until it's typed in, even for a small fix" {
  set_time_limit(120s)
  tab = open_tab("/")
  english = at("trail.parking", en)
  import_into(tab, "English", `{"trail.parking": "Parking\r\nlot"}`)
  select(tab, english)
  for _ in 0..2 { tab.press("enter") }
  expect exported(tab, "en").get("trail.parking") == "Parking\r\nlot"

  select(tab, english)
  for key in ["enter", "s", each("enter", "ctrl+shift+enter")] { tab.press(key) }
  expect exported(tab, "en").get("trail.parking") == "Parking\nlots"
}
