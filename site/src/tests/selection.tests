// What's typed goes into the cell that was chosen, whatever the filters make of its row.
import test_tabs { BrowserTab, css, open_tab }
import ../rules/fixtures { place }
import ../rules/sample { ca, en, es, fr, fr_ca }
import ./steps {
  at, enter, has_to_do, import_into, is_selected, mark_in, press_keys_for, rows, select,
  start_typing, text_in,
}
import ./storage_steps { store_table, stored_table }

with test_tabs

test "when an edit takes its row out of the search, the cursor stays on its cell" {
  tab = open_tab("/")
  tab.type("Search", "cette")
  enter(tab, at("map.download", fr), "Téléchargez la carte")
  expect tab.is_focused(css(at("map.download", fr)))
}

test "a cell that's cleared in a search takes the text that's typed next" {
  set_time_limit(120s)
  tab = open_tab("/")
  (weekend, nearby) = (at("plan.weekend", es), at("trail.nearby", es))
  tab.type("Search", "ruta")
  select(tab, weekend)
  tab.press("backspace")
  press_keys_for(tab, "Sal este fin de semana")
  tab.press("enter")
  expect text_in(tab, nearby) == `{count} rutas cercanas`
  expect text_in(tab, weekend) == "Sal este fin de semana" and is_selected(tab, weekend)
  select(tab, nearby)
  expect rows(tab) == ["trail.nearby"]
  tab.type("Search", "")
  expect has_to_do(tab, 9)
}

test "holding Backspace in a search doesn't go on to clear the other rows" {
  tab = open_tab("/")
  tab.type("Search", "this")
  select(tab, at("map.download", en))
  tab.key_down("backspace")
  tab.key_repeat("backspace")
  tab.key_up("backspace")
  tab.type("Search", "")
  expect text_in(tab, at("map.download", en)) == ""
  expect text_in(tab, at("plan.weekend", en)) == "Plan a hike this weekend"
}

test "the selection stays on a cell that was found by searching for its typo" {
  tab = open_tab("/")
  tab.type("Search", "week-end")
  start_typing(tab, at("plan.weekend", fr), "Prévoir une randonnée ce weekend")
  tab.press("ctrl+shift+enter")
  expect tab.is_focused(css("{at("plan.weekend", fr)}.selected"))
  expect tab.value("Search") == "week-end" and rows(tab) == ["plan.weekend"]
  tab.type("Search", "zzz")
  expect rows(tab) == []
}

test "a button acts on the cell that was being edited, even if that takes it out of the search" {
  tab = open_tab("/")
  enter(tab, at("trail.parking", fr_ca), "Stationnement, courriel")
  tab.type("Search", "courriel")
  start_typing(tab, at("share.email", fr_ca), "Parta")
  tab.click("Inherit again")
  tab.type("Search", "")
  expect text_in(tab, at("trail.parking", fr_ca)) == "Stationnement, courriel"
  expect mark_in(tab, at("share.email", fr_ca)) == "Inherited"
}

// Each is a way to change the selected cell's text or mark.
type Change = clear | inherit | reword | fix | approve | undo | imported | other_tab | mid_edit

// The Canadian `share.email` is all the work in its row, and its last edit put "érable" there. The
// `trail.nearby` below it has that word too, and work of its own.
fn with_two_matches() -> BrowserTab {
  var table = sample.hiking_app()
  table.write(place("trail.nearby", fr_ca), "Sentiers en érable")
  tab = open_tab("/")
  store_table(tab, table)
  start_typing(tab, at("share.email", fr_ca), "Envoyer en érable")
  tab.press("ctrl+shift+enter")
  tab
}

fn make(tab: BrowserTab, change: Change) {
  if change is :reword | :fix | :mid_edit { tab.press("E") }
  match change {
    :clear => tab.press("delete")
    :inherit => tab.click("Inherit again")
    :reword => tab.press("enter")
    :fix => tab.press("ctrl+shift+enter")
    :approve => tab.click("Still right")
    :undo => tab.press("ctrl+z")
    :imported => import_into(tab, "French (Canada)", `{"share.email": "Envoyer"}`)
    :other_tab | :mid_edit => {
      var theirs = stored_table(tab)
      theirs.write(place("share.email", fr_ca), "Envoyer")
      store_table(tab, theirs)
    }
  }
}

test "after any change to the selected row, typing goes into its cell and no other" {
  set_time_limit(120s)
  change = Change.all[each(0..Change.all.size)]
  tab = with_two_matches()

  // The search can also choose the row, when it hides the one that was selected.
  if each(false, true) { select(tab, at("trail.parking", fr_ca)) }
  tab.click("Only to do")
  tab.type("Search", "Érable  EN")
  tab.focus(css(at("share.email", fr_ca)))
  var expected = stored_table(tab)
  make(tab, change)
  for key in ["o", "k", "enter"] { tab.press(key) }
  expected.write(place("share.email", fr_ca), if change == :mid_edit { "Eok" } else { "ok" })
  expect stored_table(tab) == expected
  expect tab.value("Search") == "Érable  EN" and tab.is_checked("Only to do")
  expect rows(tab) == ["share.email", "trail.nearby"]
  tab.press("down")
  expect rows(tab) == ["trail.nearby"]
}

test "a row that no longer matches goes at any change to the search, and doesn't come back" {
  set_time_limit(120s)
  tab = open_tab("/")
  tab.type("Search", "ruta")
  enter(tab, at("plan.weekend", es), "Sal")
  tab.press("left")
  expect is_selected(tab, at("plan.weekend", fr_ca))
  for search in [each("rut", "rutas"), "ruta"] {
    tab.type("Search", search)
    expect rows(tab) == ["trail.nearby"]
  }

  tab.type("Search", "")
  expect is_selected(tab, at("plan.weekend", fr_ca))
}

test "the row stays whatever kind of words the search has" {
  set_time_limit(120s)
  tab = open_tab("/")
  cell = at("plan.weekend", es)
  for words in ["1,000 -2.50", `"a b" (c)`, "Straße İ œ", "駐車場\u{a0}مَسار", "2027-01-08"] {
    tab.type("Search", "")
    enter(tab, cell, words)
    tab.type("Search", " {words} ")
    enter(tab, cell, "1000 2.5")
    expect is_selected(tab, cell)
  }
}

test "the selection that a search chose stays when another tab makes an earlier row match" {
  (tab, other) = (open_tab("/"), open_tab("/"))
  tab.type("Search", "ruta")
  tab.focus(css(at("trail.nearby", fr)))
  enter(other, at("map.download", es), "Descarga esta ruta")
  expect is_selected(tab, at("trail.nearby", fr))
}

test "a search that hides an open edit saves it, and keeps the selection there if it then matches" {
  tab = open_tab("/")
  cell = at("account.sign_out", es)
  start_typing(tab, cell, "Salir de la ruta")
  tab.focus("Search")
  tab.paste("Search", "ruta")
  expect rows(tab) == ["trail.nearby", "plan.weekend", "account.sign_out"]
  expect text_in(tab, cell) == "Salir de la ruta" and is_selected(tab, cell)
}

test "a row whose work is done stays until the cursor leaves it" {
  tab = open_tab("/")
  tab.click("Only to do")
  enter(tab, at("share.email", fr_ca), "Partager par courriel")
  expect rows(tab)
    == ["map.download", "share.email", "trail.nearby", "plan.weekend", "account.sign_out"]
  tab.press("space")
  expect rows(tab) == ["map.download", "trail.nearby", "plan.weekend", "account.sign_out"]
  expect tab.is_focused(css(at("trail.nearby", ca)))
}

test "a double click edits the cell that it began on, though the row above goes at its first press" {
  tab = open_tab("/")
  tab.click("Only to do")
  select(tab, at("share.email", fr_ca))
  tab.click("Still right")
  cell = at("trail.nearby", fr, form: :one)
  tab.double_click(css(cell))
  expect tab.is_focused(css("{cell} #editor"))
}

test "Only to do keeps the selected row through a search, until a search hides it" {
  tab = open_tab("/")
  select(tab, at("trail.parking", fr))
  tab.click("Only to do")
  tab.type("Search", "trail.")
  expect rows(tab) == ["trail.parking", "trail.nearby"]
  expect is_selected(tab, at("trail.parking", fr))
  for search in ["trail.n", "trail."] {
    tab.type("Search", search)
    expect rows(tab) == ["trail.nearby"]
    expect is_selected(tab, at("trail.nearby", fr))
  }
}

test "Only to do still has the selected row after a search that found nothing" {
  tab = open_tab("/")
  select(tab, at("trail.parking", fr))
  tab.click("Only to do")
  tab.type("Search", "ж")
  expect tab.count(css(".cell.selected")) == 0
  tab.type("Search", "")
  expect is_selected(tab, at("trail.parking", fr))
}
