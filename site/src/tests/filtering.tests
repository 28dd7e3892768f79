import test_tabs { css, open_tab, role }
import ../rules/sample { ca, es, fr, fr_ca }
import ./steps { at, has_to_do, is_selected, rows }

with test_tabs

test "the search reads keys and every language's words, whatever their accents" {
  tab = open_tab("/")
  tab.type("Search", "trail.")
  expect rows(tab) == ["trail.parking", "trail.nearby", "trail.favorite"]
  tab.type("Search", "randonnee")
  expect rows(tab) == ["plan.weekend"]
  tab.type("Search", "zzz")
  tab.click("Next cell to do")
  expect tab.is_visible("Nothing to do in this view. Work remains in 9 hidden cells.")
}

test "the jump passes over hidden languages" {
  tab = open_tab("/")
  tab.click("Columns")
  for name in ["Spanish", "Arabic"] { tab.click(role(:checkbox, name)) }
  tab.press("escape")
  expect has_to_do(tab, 6) and is_selected(tab, at("map.download", fr))
  tab.click("Next cell to do")
  expect is_selected(tab, at("share.email", fr_ca))
}

test "going to the language that a cell waits on brings back its hidden column" {
  tab = open_tab("/")
  tab.click("Columns")
  tab.click(role(:checkbox, "Spanish"))
  tab.press("escape")
  tab.click(css(at("map.download", ca)))
  tab.click("Go to Spanish")
  expect is_selected(tab, at("map.download", es))
}
