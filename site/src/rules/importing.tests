import ./exporting
import ./fixtures { en, fr, fr_ca, place, pl, two_phrases }
import ./languages { Languages }
import ./plurals { PluralRule }

test "importing what was just exported changes nothing" {
  language = each(0..7)
  var table = two_phrases()
  outcome = take_texts(edit table, language, read(exporting.file_of(two_phrases(), language)))
  expect table == two_phrases() and outcome.changed == 0 and outcome.skipped.is_empty()
}

test "a file comes back unchanged whatever its keys and texts are" (
  rows: List<(Text, Bool, Text)>,
) {
  var table = two_phrases()
  for (key, is_counted, text) in rows {
    if table.key_problem(key, is_counted) is none { table.add_phrase(key, is_counted: is_counted) }
    for language in [fr, en] { table.write(place(key, language), text) }
  }

  before = copy table
  for language in [en, fr, fr_ca] {
    outcome = take_texts(edit table, language, read(exporting.file_of(before, language)))
    expect table == before
    expect outcome == Outcome { unchanged: exporting.texts_of(before, language).size }
  }
}

test "names and texts are read character for character, nested or not" {
  text = each(" a ", " ", "a  b", "\ta\r\nb\n", "\u{a0}A\u{202f}", "\u{feff}e\u{301}", `"\<&amp;`)
  quoted = json.quote(text)
  texts = read("{each("", "\u{feff}")}\{{quoted}: {quoted}, \"in\": \{{quoted}: {quoted}}}")
  expect texts.keys() == [text, "in.{text}"] and texts.values() == [text, text]
}

test "a file for a language that has been removed is skipped, and not reported as saved" {
  var table = two_phrases()
  table.remove_language(pl)
  expect take_texts(edit table, pl, read(`{"hello": "Hej", "maps_few": "# plany"}`))
    == Outcome { skipped: ["hello", "maps_few"] }
}

test "a parent's file keeps regional wording, and marks it stale" {
  var table = two_phrases()
  table.write(place("hello", fr_ca), "Allô")
  expect take_texts(edit table, fr, read(`{"hello": "Salut", "maps_one": "1 plan"}`)).changed == 2
  expect table.cell(place("hello", fr))?.state == :current
  expect table.cell(place("hello", fr_ca))?.text == "Allô"
  expect table.cell(place("hello", fr_ca))?.state == :changed
  expect table.cell(place("maps", fr_ca, form: :one))?.text == "1 plan"
}

test "a regional file types over only the cells that it changes" {
  var table = two_phrases(), typed = two_phrases()
  expect take_texts(edit table, fr_ca, read(`{"hello": "Bonjour", "maps_one": "1 carte "}`))
    == Outcome { changed: 1, unchanged: 1 }
  typed.write(place("maps", fr_ca, form: :one), "1 carte ")
  expect table == typed
}

test "the source's file adds phrases, and tells plural forms from keys that look like them" {
  var table = two_phrases()
  file = `{"a": {"b": "B"}, "cats_one": "cat", "cats_other": "cats", "step_one": "1", "kind_other": "?", "maps": "x"}`
  expect take_texts(edit table, en, read(file)) == Outcome { changed: 5, skipped: ["maps"] }
  expect table.phrases.keys() == ["hello", "maps", "a.b", "cats", "step_one", "kind_other"]
  expect table.cell(place("cats", en, form: :one))?.text == "cat"
}

test "a source's file may leave out the form for millions, and no other" {
  (rule, suffixes, keys) = each(
    (PluralRule.spanish, "one other", "days"),
    (PluralRule.french, "other one", "days"),
    (PluralRule.french, "many one other", "days"),
    (PluralRule.french, "many other", "days_many days_other"),
    (PluralRule.french, "one many", "days_one days_many"),
    (PluralRule.polish, "one few other", "days_one days_few days_other"),
  )
  var table = Catalog(Languages("source", "Source", rule))
  texts = Map.of(suffixes.words().list(), suffix => ("days_{suffix}", Text(suffix)))
  expect take_texts(edit table, source_id, texts) == Outcome { changed: texts.size }
  expect table.phrases.keys().join(" ") == keys and exporting.texts_of(table, source_id) == texts
}

test "an English `_zero` is skipped and reported" {
  var table = two_phrases()
  expect take_texts(
    edit table,
    en,
    read(`{"cats_zero": "none", "cats_one": "1", "cats_other": "#"}`),
  ) == Outcome { changed: 2, skipped: ["cats_zero"] }
}

test "a translation's file skips what has no cell, and an empty text clears nothing" {
  var table = two_phrases()
  outcome = take_texts(
    edit table,
    fr,
    read(`{"hello": "", "new": "x", "maps_few": "x", "maps_other": "cartes"}`),
  )
  expect outcome == Outcome { changed: 1, skipped: ["new", "maps_few"] }
  expect table.cell(place("hello", fr))?.text == "Bonjour"
}

test "other files are refused" {
  expect read(each("", "[]", `"a"`, "null", `{"a": 1`)) fails Refusal.not_an_object
  expect read(each(`{"a": 1}`, `{"a": ["b"]}`)) fails Refusal.not_a_text("a")
}

test "a file that has a name twice is refused, so that neither text is dropped unseen" {
  expect read(`{"a": {"b": "x"}, "a.b": "y"}`) fails Refusal.repeated("a.b")
  file = each(`{"a": "x", "a": "y"}`, `{"a": "x", "\u0061": "x"}`, `{"a": {"b": "x"}, "a": {}}`)
  expect read(file) fails Refusal.repeated("a")
}

test "an object that's nested too deeply to read is refused as not a text" {
  expect read("{`{"a":`.repeat(200)}\"x\"{"}".repeat(200)}") fails Refusal.not_a_text(_)
}

table Name | text: Str {
  short    | "a"
  other    | "b"
  dotted   | "a.b"
  empty    | ""
}

table Misfit | written: Str {
  number     | "3"
  null       | "null"
  truth      | "true"
  list       | `["x", {"a": 1, "a": 2}]`
}

type Part = text(Name) | open(Name) | close | misfit(Name, Misfit)

test "any file is refused for its first fault, or else is read whole" (parts: List<Part>) {
  var file = `{`, path = List<Text>(), paths = Set<List<Text>>()
  var names = List<Text>(), faults = List<Refusal>()
  for part in parts {
    (name, value) = match part {
      :text(its_name) => (its_name, `"x"`)
      :open(its_name) => (its_name, `{`)
      :misfit(its_name, misfit) => (its_name, misfit.written)
      :close => {
        if path.pop() is not none { file.add("}") }
        continue
      }
    }

    if not file.ends_with(`{`) { file.add(",") }
    file.add("\"{name.text}\": {value}")
    whole_path = path + [Text(name.text)]
    dotted = whole_path.join(".")
    if paths.has(whole_path) or (part is :text(_) and names.has(dotted)) {
      faults.push(:repeated(dotted))
    }

    _ = paths.add(whole_path)
    if part is :text(_) { names.push(dotted) }
    is_too_deep = part is :open(_) and whole_path.size == 50
    if part is :misfit(_, _) or is_too_deep { faults.push(:not_a_text(dotted)) }
    if part is :open(_) { path = whole_path }
  }

  file.add("}".repeat(path.size + 1))
  texts = read(file) catch refusal {
    expect faults.first() == refusal
    return
  }

  expect faults.is_empty() and texts.keys() == names
}
