// The side pane never makes a cell seem to follow a language that it doesn't.
import test_tabs { BrowserTab, css, open_tab }
import ../rules/sample { ca, es }
import ./steps { at, enter, mark_in, select }

with test_tabs

const key = "account.sign_out"

// Selects a Catalan cell that was typed while its Spanish was empty.
fn open_with_catalan_first() -> BrowserTab {
  tab = open_tab("/")
  for (language, text) in [(es, ""), (ca, "Surt"), (es, "Salir")] {
    enter(tab, at(key, language), text)
  }

  select(tab, at(key, ca))
  tab
}

fn warnings(tab: BrowserTab) -> List<Text> { tab.texts(css("aside .alert")) }

test "Catalan that came before its Spanish is said not to follow it, until it's typed again" {
  tab = open_with_catalan_first()
  expect mark_in(tab, at(key, ca)) == "" and tab.is_visible("Up to date with English.")
  expect warnings(tab)
    == ["This cell doesn’t follow Spanish, and won’t until it’s typed or approved again."]
  enter(tab, at(key, ca), "Surt")
  expect tab.is_visible("Up to date with Spanish.") and warnings(tab) == []
  enter(tab, at(key, es), "Desconectar")
  expect mark_in(tab, at(key, ca)) == "Stale"
}
