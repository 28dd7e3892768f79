import test_tabs { css, open_tab, role }
import ../rules/languages { Origin }
import ../rules/plurals { PluralRule }
import ../rules/sample { en, es, pl }
import ./steps { at, enter, forms_in, mark_in, text_in }
import ./storage_steps { stored_table }

with test_tabs

const added = 8

test "a known regional language inherits from its parent at once" {
  tab = open_tab("/")
  tab.click("Add a language")
  tab.type("Name", "mex")
  tab.click(role(:option, "Spanish (Mexico)"))
  tab.click("Add")
  expect tab.texts(css("th code"))[3..6] == ["es", "ca", "es-MX"]
  expect text_in(tab, at("trail.parking", added)) == "Aparcamiento"
}

test "a suggested language opens its own plural forms" {
  tab = open_tab("/")
  tab.click("Add a language")
  tab.type("Name", "russ")
  tab.click(role(:option, "Russian"))
  tab.click("Add")
  expect forms_in(tab, added) == "one few many other"
  tab.click(css(at("trail.nearby", added, form: :one)))
  expect tab.texts(css(".counts")) == ["The form one is for 1, 21, 31, 41, 51…"]
}

test "a language can be entered by hand, and translated through another" {
  tab = open_tab("/")
  tab.click("Add a language")
  tab.type("Name", "Sorbian")
  for refused in ["", "PL", "h s b"] {
    tab.type("Code", refused)
    expect tab.is_disabled("Add")
  }

  tab.type("Code", "hsb")
  tab.type("Translated from", "Polish")
  tab.type("Plural forms", "Like Slovenian: one, two, few, other")
  tab.click("Add")
  expect forms_in(tab, added) == "one two few other"
  enter(tab, at("trail.parking", added), "Parkowanišćo")
  enter(tab, at("trail.parking", pl), "Postój")
  expect mark_in(tab, at("trail.parking", added)) == "Stale"
}

test "a language that another depends on can't be removed" {
  tab = open_tab("/")
  tab.click("Options for Spanish")
  expect tab.is_disabled("Remove (others depend on it)")
}

test "typing a language's name doesn't replace the code that was typed for it" {
  tab = open_tab("/")
  tab.click("Add a language")
  tab.type("Code", "pt-PT")
  tab.type("Name", "Portuguese (Portugal)")
  tab.click("Add")
  expect tab.texts(css("th code")).last() == "pt-PT"
}

test "a name that's recognized fills in only the fields that weren't set by hand" {
  set_time_limit(120s)
  (field, choice, code, plurals, origin) = each(
    ("Code", "es-419", "es-419", PluralRule.spanish, Origin.regional(es)),
    ("Translated from", "Polish", "es-MX", PluralRule.spanish, Origin.translated(pl)),
    ("Plural forms", "Like Japanese: other", "tr", PluralRule.japanese, Origin.translated(en)),
    ("Name", "French (Belgium)", "tr", PluralRule.english, Origin.translated(en)),
  )
  tab = open_tab("/")
  tab.click("Add a language")
  tab.type(field, choice)
  tab.type("Name", if code == "tr" { "Turkish" } else { "Spanish (Mexico)" })
  tab.press_in("Code", "enter")
  saved = stored_table(tab)
  language = saved.languages.at(added)
  expect language.code == code and language.plurals == plurals and language.origin == origin
}

test "ticking Regional first still lets the name suggest the parent" {
  tab = open_tab("/")
  tab.click("Add a language")
  tab.click("Regional, so it inherits until typed over")
  tab.type("Name", "Spanish (Mexico)")
  tab.press_in("Code", "enter")
  expect text_in(tab, at("trail.parking", added)) == "Aparcamiento"
}
