import test_tabs { css, open_tab, role }
import ../rules/sample { ca, es, fr, fr_ca }
import ./steps { at, enter, has_to_do, is_selected, press_keys_for, rows, select, text_in }

with test_tabs

test "the search reads keys and every language's words, whatever their accents" {
  tab = open_tab("/")
  tab.type("Search", "trail.")
  expect rows(tab) == ["trail.parking", "trail.nearby", "trail.favorite"]
  tab.type("Search", "randonnee")
  expect rows(tab) == ["plan.weekend"]
  tab.type("Search", "zzz")
  tab.click("Next cell to do")
  expect tab.is_visible("Nothing to do in this view. Work remains in 9 hidden cells.")
}

test "a row whose work is done stays until the cursor leaves it" {
  tab = open_tab("/")
  tab.click("Only to do")
  enter(tab, at("share.email", fr_ca), "Partager par courriel")
  expect rows(tab)
    == ["map.download", "share.email", "trail.nearby", "plan.weekend", "account.sign_out"]
  tab.press("space")
  expect rows(tab) == ["map.download", "trail.nearby", "plan.weekend", "account.sign_out"]
  expect tab.is_focused(css(at("trail.nearby", ca)))
}

test "the jump passes over hidden languages" {
  tab = open_tab("/")
  tab.click("Columns")
  for name in ["Spanish", "Arabic"] { tab.click(role(:checkbox, name)) }
  tab.press("escape")
  expect has_to_do(tab, 6) and is_selected(tab, at("map.download", fr))
  tab.click("Next cell to do")
  expect is_selected(tab, at("share.email", fr_ca))
}

test "going to the language that a cell waits on brings back its hidden column" {
  tab = open_tab("/")
  tab.click("Columns")
  tab.click(role(:checkbox, "Spanish"))
  tab.press("escape")
  tab.click(css(at("map.download", ca)))
  tab.click("Go to Spanish")
  expect is_selected(tab, at("map.download", es))
}

test "when an edit takes its row out of the search, the cursor stays on its cell" {
  tab = open_tab("/")
  tab.type("Search", "cette")
  enter(tab, at("map.download", fr), "Téléchargez la carte")
  expect tab.is_focused(css(at("map.download", fr)))
}

test "a cell that's cleared in a search takes the text that's typed next" {
  set_time_limit(120s)
  tab = open_tab("/")
  (weekend, nearby) = (at("plan.weekend", es), at("trail.nearby", es))
  tab.type("Search", "ruta")
  select(tab, weekend)
  tab.press("backspace")
  press_keys_for(tab, "Sal este fin de semana")
  tab.press("enter")
  expect text_in(tab, nearby) == `{count} rutas cercanas`
  expect text_in(tab, weekend) == "Sal este fin de semana" and is_selected(tab, weekend)
  select(tab, nearby)
  expect rows(tab) == ["trail.nearby"]
  tab.type("Search", "")
  expect has_to_do(tab, 9)
}
