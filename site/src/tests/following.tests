// The side pane never makes a cell seem to follow a language that it doesn't.
import test_tabs { BrowserTab, open_tab }
import ../rules/fixtures { place }
import ../rules/languages { Language, LanguageId, Origin }
import ../rules/sample { ca, en, es }
import ./steps { at, enter, mark_in, select, warnings }
import ./storage_steps { store_table, store_text }

with test_tabs

const key = "account.sign_out"

// Selects a Catalan cell that was typed while its Spanish was empty.
fn open_with_catalan_first() -> BrowserTab {
  tab = open_tab("/")
  for (language, text) in [(es, ""), (ca, "Surt"), (es, "Salir")] {
    enter(tab, at(key, language), text)
  }

  select(tab, at(key, ca))
  tab
}

test "Catalan that came before its Spanish is said not to follow it, until it's typed again" {
  tab = open_with_catalan_first()
  expect mark_in(tab, at(key, ca)) == "" and tab.is_visible("Up to date with English.")
  expect warnings(tab)
    == ["This cell doesn’t follow Spanish, and won’t until it’s typed or approved again."]
  enter(tab, at(key, ca), "Surt")
  expect tab.is_visible("Up to date with Spanish.") and warnings(tab) == []
  enter(tab, at(key, es), "Desconectar")
  expect mark_in(tab, at(key, ca)) == "Stale"
}

test "in any order of typing, the pane names just the languages whose edits don't reach the cell" {
  set_time_limit(120s)
  var empty = sample.hiking_app()
  origin = each(Origin.translated(ca), Origin.regional(ca))
  last = empty.add_language(Language { code: "x", name: "Last", plurals: :spanish, origin })
  for language in [es, ca] { empty.write(place(key, language), "") }
  tab = open_tab("/")
  orders: List<List<LanguageId>> = [
    [es, ca, last], [es, last, ca], [ca, es, last], [ca, last, es], [last, es, ca], [last, ca, es],
    [es, ca], [ca, es], [es, last], [last, es], [ca, last], [last, ca],
  ]

  for order in orders {
    var table = copy empty
    for language in order { table.write(place(key, language), "First") }
    cell = table.cell(place(key, last))
    if cell?.state == :missing { continue }
    store_table(tab, table)
    select(tab, at(key, last))
    named = warnings(tab).map(warning => Text(warning.cut_text("follow").1 else "")).join("")
    for language in [en, es, ca].filter(id => id == en or order.has(id)) {
      var edited = copy table
      edited.write(place(key, language), "Second")
      expect named.contains(table.languages.at(language).name)
        == (edited.cell(place(key, last)) == cell)
    }
  }
}

test "each way of approving has it follow Spanish, as the pane says" {
  set_time_limit(120s)
  tab = open_with_catalan_first()
  match each("button", "shortcut", "editor") {
    "button" => tab.click("Still right")
    "shortcut" => tab.press("ctrl+enter")
    else => for _ in 0..2 { tab.press("enter") }
  }

  select(tab, at(key, ca))
  expect tab.is_visible("Up to date with Spanish.") and warnings(tab) == []
  expect not tab.is_visible("Still right")
}

// As the page saved it when every `many` was translated from `many`.
const polish_after_millions: [u8] = embed "polish_after_millions.json"

test "an earlier approval against French `many` stays, and says so, until it's approved again" {
  tab = open_tab("/")
  store_text(tab, polish_after_millions.utf8_lossy())
  (french, polish) = (at("days", 0), at("days", 1, form: :many))
  enter(tab, french, `{count} jours ouvrés`)
  select(tab, polish)
  expect mark_in(tab, polish) == ""
  expect warnings(tab)
    == ["This cell follows the French form for millions, until it’s typed or approved again."]
  tab.click("Still right")
  expect warnings(tab) == [] and not tab.is_visible("Still right")
  enter(tab, french, `{count} jours fériés`)
  expect mark_in(tab, polish) == "Stale"
}
