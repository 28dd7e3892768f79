import test_tabs { css, open_tab }
import ../rules/sample { ar, ca, en, en_gb, es, fr, fr_ca, pl }
import ./steps { at, forms_in, mark_in, text_in }

with test_tabs

test "each language has a column, which says where its text comes from" {
  tab = open_tab("/")
  expect tab.texts(css("th code")) == ["en", "fr", "fr-CA", "es", "ca", "pl", "ar", "en-GB"]
  expect tab.texts(css("th .origin"))[..5]
    == ["Source", "From English", "Inherits French", "From English", "From Spanish"]
}

test "a regional column shows its own wording, or else its parent's" {
  tab = open_tab("/")
  expect text_in(tab, at("trail.parking", fr_ca)) == "Stationnement"
  expect text_in(tab, at("home.greeting", fr_ca)) == `Bon retour, {name}`
  expect mark_in(tab, at("home.greeting", fr_ca)) == "Inherited"
}

test "a counted phrase opens the plural forms of each language" {
  tab = open_tab("/")
  forms = [en, fr_ca, pl, ar].map(id => forms_in(tab, id))
  expect forms
    == ["one other", "one many other", "one few many other", "zero one two few many other"]
  expect text_in(tab, at("trail.nearby", pl, form: :few)) == `{count} szlaki w pobliżu`
  expect mark_in(tab, at("trail.nearby", pl, form: :many)) == "Missing"
}

test "a changed source marks its translations, and those made through them" {
  tab = open_tab("/")
  marks = [en, fr, fr_ca, es, ca, pl, en_gb].map(id => mark_in(tab, at("map.download", id)))
  expect marks == ["", "Stale", "Stale upstream", "Stale", "Stale upstream", "", "Inherited"]
}
