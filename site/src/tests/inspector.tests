import test_tabs { css, open_tab }
import ../rules/fixtures { place }
import ../rules/sample { ca, en, es, fr, fr_ca, pl }
import ./steps { at, enter, is_selected, mark_in, select, start_typing, text_in }
import ./storage_steps { store_table }

with test_tabs

test "the changed words are those since each translation's own approval" {
  tab = open_tab("/")
  enter(tab, at("map.download", en), "Save this map before you lose signal")
  for (language, removed, added) in [
    (fr, "Download|leave", "Save|lose signal"),
    (pl, "Download", "Save"),
  ] {
    select(tab, at("map.download", language))
    for part in [at("map.download", language), "aside"] {
      expect tab.texts(css("{part} del")).join("|") == removed
      expect tab.texts(css("{part} ins")).join("|") == added
    }
  }
}

test "a cell that waits on another language shows the way there, and then that one's change" {
  tab = open_tab("/")
  catalan = at("map.download", ca)
  select(tab, catalan)
  expect tab.is_visible("This is stale until Spanish is reviewed, because English has changed.")
  expect tab.texts(css(".trail strong")) == ["English", "Spanish", "Catalan"]
  expect tab.texts(css(".trail .wording"))[1] == "Descarga este mapa antes de salir"
  tab.click("Go to Spanish")
  expect is_selected(tab, at("map.download", es))

  enter(tab, at("map.download", es), "Descarga este mapa antes de desconectar")
  select(tab, catalan)
  expect tab.is_visible("Spanish has changed since this was approved.")
  expect tab.texts(css("aside ins")) == ["desconectar"]
  tab.click("Still right")
  expect tab.is_visible("Up to date with Spanish.") and mark_in(tab, catalan) == ""
}

test "regional wording can be given up for the parent's" {
  tab = open_tab("/")
  select(tab, at("share.email", fr_ca))
  tab.click("Inherit again")
  expect text_in(tab, at("share.email", fr_ca)) == "Partager par e-mail"
  expect tab.is_visible("Inherited from French. It follows that until you type over it.")
}

test "trying a count picks each language's own form" {
  tab = open_tab("/")
  select(tab, at("trail.nearby", en))
  expect tab.texts(css(".preview dd"))[5] == "22 szlaki w pobliżu"
  tab.type("Try a count", "0")
  expect tab.texts(css(".preview dd")) == [
    "0 trails nearby", "0 sentier proche", "0 sentier proche", "0 rutas cercanas", "Missing",
    "Missing", "لا مسارات قريبة", "0 trails nearby",
  ]
  tab.type("Try a count", "-1")
  expect tab.is_visible("Enter a whole number, from 0 up.")
}

test "the side pane marks a change that's only in spaces or line breaks" {
  tab = open_tab("/")
  select(tab, at("trail.parking", fr))
  for (before, after, mark) in [
    ("a", "a\n", Text("Blank line added")),
    ("a\n", "a", Text("Blank line removed")),
    ("a", "\na", Text("Blank line added")),
    ("a\r\nb", "a\nb", css("aside del")),
    ("a b", "a\nb", Text("Paragraph split")),
    ("a", "a ", Text("Space added")),
    ("a b", "a\u{a0}b", Text("Kind of space changed")),
    ("", "a", css("aside ins")),
    ("a", "", css("aside del")),
  ] {
    var table = sample.hiking_app()
    table.write(place("trail.parking", en), before)
    table.write(place("trail.parking", fr), "Parking")
    table.write(place("trail.parking", en), after)
    store_table(tab, table)
    expect tab.is_visible(mark)
  }
}

test "Inherit again works in the middle of an edit" {
  tab = open_tab("/")
  start_typing(tab, at("share.email", fr_ca), "Parta")
  tab.click("Inherit again")
  expect text_in(tab, at("share.email", fr_ca)) == "Partager par e-mail"
}

test "a button in the pane or the grid saves an open edit, and then does its own job" {
  set_time_limit(120s)
  (cell, button, outcome) = each(
    (at("share.email", fr_ca), Text("Still right"), css(".selected .regional")),
    (at("share.email", fr_ca), Text("Edit"), css("#editor")),
    (at("map.download", fr_ca), Text("Go to French"), css("{at("map.download", fr)}.selected")),
    (
      at("account.sign_out", fr_ca),
      Text("Go to French"),
      css("{at("account.sign_out", fr)}.selected"),
    ),
    (at("trail.parking", en), Text("Phrase settings"), css("dialog")),
    (at("trail.parking", en), css(".phrase-key", text: "share.email"), css("dialog")),
  )
  tab = open_tab("/")
  start_typing(tab, cell, "Something else entirely")
  tab.click(button)
  expect tab.is_visible(outcome)
  tab.press("escape")
  expect text_in(tab, cell) == "Something else entirely"
}
