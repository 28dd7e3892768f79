import json
import test_tabs { css, open_tab }
import ../rules/fixtures { place }
import ../rules/plurals { Form }
import ../rules/sample { ar, ca, en, es, fr, pl }
import ./merge_steps { preview }
import ./steps { at, enter, exported, mark_in, select, start_typing, warnings }

with test_tabs

test "a translated placeholder is pointed out as it's typed, but a spelled-out count isn't" {
  tab = open_tab("/")
  start_typing(tab, at("home.greeting", fr), `Salut, {nom}`)
  expect warnings(tab) == [`This leaves out {name}.`, `The source has no {nom}.`]
  select(tab, at("trail.nearby", ar, form: :two))
  expect tab.count(css("aside .alert")) == 0
  expect tab.texts(css(".counts")) == ["The form two is for 2"]
}

test "the count can only be left out of a form that's for exactly one number" {
  set_time_limit(120s)
  tab = open_tab("/")
  enter(tab, at("trail.nearby", fr), "sentiers proches")
  expect warnings(tab) == [`This leaves out {count}.`]
  enter(tab, at("trail.nearby", fr, form: :one), "Un sentier proche")
  expect warnings(tab) == [`This leaves out {count}.`]
  enter(tab, at("trail.nearby", pl, form: :one), "Jeden szlak w pobliżu")
  expect warnings(tab) == []
  for form in [Form.zero, Form.one, Form.two] {
    select(tab, at("trail.nearby", ar, form: form))
    expect warnings(tab) == []
  }
}

test "placeholders with spaces, dots, formats and accents are colored and missed, but %s isn't" {
  set_time_limit(120s)
  tab = open_tab("/")
  (english, french) = (at("trail.parking", en), at("trail.parking", fr))
  source = `Parking for {{ name }} {{user.name}} {{price, currency}} {prénom} %s`
  names: List<Text> = [`{{ name }}`, `{{user.name}}`, `{{price, currency}}`, `{prénom}`]
  enter(tab, english, source)
  expect tab.texts(css("{english} .placeholder")) == names
  select(tab, french)
  expect warnings(tab) == names.map(name => "This leaves out {name}.")

  translation = `Parking de {{name}} {{user.name}} {{price,currency}} {prénom}`
  enter(tab, french, translation)
  expect warnings(tab) == []
  expect exported(tab, "en").get("trail.parking") == source
  expect exported(tab, "fr").get("trail.parking") == translation
}

test "the source is warned too, and a count with spaces is filled in" {
  set_time_limit(120s)
  tab = open_tab("/")
  enter(tab, at("trail.nearby", en), "trails nearby")
  expect warnings(tab) == [`This leaves out {count}.`]
  enter(tab, at("trail.nearby", en), `{{ count }} trails for {name}`)
  expect warnings(tab) == [] and tab.texts(css(".preview dd"))[0] == `22 trails for {name}`
}

test "a no-break space in a placeholder is still tinted in the grid, and labeled in a merge" {
  var theirs = sample.hiking_app()
  theirs.write(place("account.sign_out", fr), "\{\{a,\u{a0}b}}")
  tab = open_tab("/")
  preview(tab, json.encode(theirs))
  expect tab.count(css("#differences [data-label='no-break space']")) == 1
  tab.click("Merge")
  expect tab.count(css("{at("account.sign_out", fr)} .placeholder .tinted")) == 1
}

test "a language that isn't followed is warned of first, then what's left out, then what's added" {
  set_time_limit(120s)
  tab = open_tab("/")
  for (language, text) in [(es, ""), (ca, `Hola, {nom}`), (es, `Hola, {name}`)] {
    enter(tab, at("home.greeting", language), text)
  }

  catalan = at("home.greeting", ca)
  select(tab, catalan)
  expect mark_in(tab, catalan) == ""
  expect warnings(tab) == [
    "This cell doesn’t follow Spanish, and won’t until it’s typed or approved again.",
    `This leaves out {name}.`,
    `The source has no {nom}.`,
  ]
}

test "a name in double braces isn't the same name in single ones" {
  tab = open_tab("/")
  enter(tab, at("home.greeting", fr), `Bon retour, {{name}}`)
  expect warnings(tab) == [`This leaves out {name}.`, `The source has no {{name}}.`]
}

test "a formatted count is asked for even in a form that's for one number" {
  tab = open_tab("/")
  enter(tab, at("trail.nearby", en, form: :one), `{{count, number}} trail nearby`)
  enter(tab, at("trail.nearby", pl, form: :one), "Jeden szlak w pobliżu")
  expect warnings(tab) == [`This leaves out {{count, number}}.`]
}
