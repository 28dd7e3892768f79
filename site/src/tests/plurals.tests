import test_tabs { BrowserTab, css, open_tab }
import ../rules/languages { LanguageId, source_id }
import ../rules/sample { ca, en, es, fr, fr_ca }
import ./steps {
  add_language, at, enter, exported, forms_in, has_to_do, import_into, mark_in, open_saved_table,
  rows, select, start_empty_table,
}
import ./storage_steps { earlier_table, store_text }

with test_tabs

fn many(language: LanguageId) -> Text { at("trail.nearby", language, form: :many) }

fn try_count(tab: BrowserTab, count: Int) -> Text {
  tab.type("Try a count", "{count}")
  tab.texts(css(".preview dt")).join(", ")
}

test "a French file's `many` is imported, and exported again" {
  tab = open_tab("/")
  import_into(tab, "French", `{"trail.nearby_many": "{count} de chemins"}`)
  expect exported(tab, "fr").get("trail.nearby_many") == `{count} de chemins`
}

test "`many` is inherited and exported like any cell, and never borrows from `other`" {
  tab = open_tab("/")
  for language in [fr, fr_ca, es, ca] { expect forms_in(tab, language) == "one many other" }
  expect has_to_do(tab, 9)
  expect mark_in(tab, many(fr_ca)) == "Inherited"
  expect exported(tab, "fr-CA").get("trail.nearby_many") == `{count} de sentiers proches`

  select(tab, many(fr))
  tab.press("delete")
  expect has_to_do(tab, 10)
  for code in ["fr", "fr-CA"] { expect not exported(tab, code).has("trail.nearby_many") }
}

test "round millions take `many`, and the counts near them don't" {
  tab = open_tab("/")
  select(tab, many(fr))
  expect tab.has_text(css(".counts"), "The form many is for 1000000, 2000000,")
  for count in [1_000_000, 2_000_000] {
    expect try_count(tab, count)
      == "en other, fr many, fr-CA many, es many, ca many, pl many, ar other, en-GB other"
    expect tab.texts(css(".preview dd"))[2..5]
      == ["{count} de sentiers proches", "{count} de rutas cercanas", "{count} de rutes properes"]
  }

  for count in [1_000_001, 1_500_000] {
    expect try_count(tab, count)
      == "en other, fr other, fr-CA other, es other, ca other, pl many, ar other, en-GB other"
  }

  expect try_count(tab, 0)
    == "en other, fr one, fr-CA one, es other, ca other, pl many, ar zero, en-GB other"
}

test "Italian is added with three cells, and Hindi and German with two" {
  tab = open_tab("/")
  for name in ["Italian", "Hindi", "German"] { add_language(tab, name) }
  added: List<LanguageId> = [8, 9, 10]
  expect added.map(id => forms_in(tab, id)) == ["one many other", "one other", "one other"]
}

test "`many` follows English `other`, and Catalan's follows Spanish `many`" {
  tab = open_tab("/")
  enter(tab, at("trail.nearby", en), `{count} trails close by`)
  expect [fr, es, ca].map(id => mark_in(tab, many(id))) == ["Stale", "Stale", "Stale upstream"]
  expect mark_in(tab, at("trail.nearby", fr, form: :one)) == ""
  select(tab, many(es))
  tab.click("Still right")
  expect mark_in(tab, many(ca)) == "" and mark_in(tab, at("trail.nearby", es)) == "Stale"
}

test "a Spanish source's file without `many` still makes one counted phrase" {
  tab = open_tab("/")
  start_empty_table(tab, "Spanish")
  import_into(tab, "Spanish", `{"days_one": "un día", "days_other": "{count} días"}`)
  expect rows(tab) == ["days"]
  expect mark_in(tab, at("days", source_id, form: :many)) == "Missing"
}

test "a table that was saved earlier opens with the forms that it had" {
  tab = open_tab("/")
  if each(true, false) {
    store_text(tab, earlier_table.utf8_lossy())
  } else {
    open_saved_table(tab, earlier_table)
  }

  for language in [fr, fr_ca, es, ca] { expect forms_in(tab, language) == "one other" }
  expect has_to_do(tab, 9)
  select(tab, at("trail.nearby", en))
  expect try_count(tab, 0)
    == "en other, fr one, fr-CA one, es other, ca other, pl many, ar zero, en-GB other"
  expect try_count(tab, 1_000_000)
    == "en other, fr other, fr-CA other, es other, ca other, pl many, ar other, en-GB other"
}

test "Polish `many` follows French `other`, and Spanish `many` follows French `many`" {
  set_time_limit(120s)
  tab = open_tab("/")
  start_empty_table(tab, "French")
  import_into(tab, "French", `{"days_one": "un jour", "days_other": "{count} jours"}`)
  for name in ["Polish", "Spanish"] { add_language(tab, name) }
  (polish, spanish) = (at("days", 1, form: :many), at("days", 2, form: :many))
  enter(tab, polish, `{count} dni`)
  enter(tab, spanish, `{count} de días`)

  enter(tab, at("days", source_id), `{count} jours ouvrés`)
  expect mark_in(tab, polish) == "Stale" and mark_in(tab, spanish) == ""
  select(tab, polish)
  tab.click("Still right")
  enter(tab, at("days", source_id, form: :many), `{count} de jours ouvrés`)
  expect mark_in(tab, polish) == "" and mark_in(tab, spanish) == "Stale"
}
