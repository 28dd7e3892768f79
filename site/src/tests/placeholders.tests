import test_tabs { BrowserTab, css, open_tab }
import ../rules/plurals { Form }
import ../rules/sample { ar, en, fr, pl }
import ./steps { at, enter, exported, select }

with test_tabs

fn warnings(tab: BrowserTab) -> List<Text> { tab.texts(css("aside .alert")) }

test "the count can only be left out of a form that's for exactly one number" {
  set_time_limit(120s)
  tab = open_tab("/")
  enter(tab, at("trail.nearby", fr), "sentiers proches")
  expect warnings(tab) == [`This leaves out {count}.`]
  enter(tab, at("trail.nearby", fr, form: :one), "Un sentier proche")
  expect warnings(tab) == [`This leaves out {count}.`]
  enter(tab, at("trail.nearby", pl, form: :one), "Jeden szlak w pobliżu")
  expect warnings(tab) == []
  for form in [Form.zero, Form.one, Form.two] {
    select(tab, at("trail.nearby", ar, form: form))
    expect warnings(tab) == []
  }
}

test "placeholders with spaces, dots, formats and accents are colored and missed, but %s isn't" {
  set_time_limit(120s)
  tab = open_tab("/")
  (english, french) = (at("trail.parking", en), at("trail.parking", fr))
  source = `Parking for {{ name }} {{user.name}} {{price, currency}} {prénom} %s`
  names: List<Text> = [`{{ name }}`, `{{user.name}}`, `{{price, currency}}`, `{prénom}`]
  enter(tab, english, source)
  expect tab.texts(css("{english} .placeholder")) == names
  select(tab, french)
  expect warnings(tab) == names.map(name => "This leaves out {name}.")

  translation = `Parking de {{name}} {{user.name}} {{price,currency}} {prénom}`
  enter(tab, french, translation)
  expect warnings(tab) == []
  expect exported(tab, "en").get("trail.parking") == source
  expect exported(tab, "fr").get("trail.parking") == translation
}
