import ./fixtures { ca, en, es, fr, fr_ca, ht, pl, place, two_phrases }

test "each cell has the state that says where its work is" {
  table = two_phrases()
  row = [en, fr, fr_ca, ht, es, ca, pl].filter_map(id => table.cell(place("hello", id)))
  expect row.map(cell => cell.state)
    == [:current, :changed, :waiting, :missing, :changed, :waiting, :current]
  expect row.filter(cell => cell.needs_work()).map(cell => cell.slot.language) == [fr, ht, es]
}

test "writing to a cell that isn't there does nothing" {
  var table = two_phrases()
  table.write(place("gone", en), "x")
  table.write(place("hello", 99), "x")
  table.write(place("hello", en, form: :one), "x")
  table.write(place("maps", en, form: :few), "x")
  expect table == two_phrases()
}

test "keys that would be exported under one name are refused" {
  var table = two_phrases()
  expect table.add_phrase(" ") fails KeyProblem.blank
  expect table.add_phrase("hello") fails KeyProblem.taken
  expect table.add_phrase("maps_few") fails KeyProblem.clashes("maps")
  table.add_phrase("hello_one")
  expect table.describe_phrase("hello", "hello", "", true) fails KeyProblem.clashes("hello_one")
  expect table.describe_phrase("hello", "maps", "", false) fails KeyProblem.taken
}

test "a renamed phrase keeps its row, its wording and its marks" {
  var table = two_phrases()
  table.describe_phrase("hello", "welcome", "On the first screen", false)
  expect table.phrases.keys() == ["welcome", "maps"]
  expect table.cell(place("welcome", fr)) == two_phrases().cell(place("hello", fr))
}

test "plural forms come back when a phrase is counted again" {
  var table = two_phrases()
  table.describe_phrase("maps", "maps", "", false)
  expect table.cell(place("maps", pl, form: :few)) is none
  table.describe_phrase("maps", "maps", "", true)
  expect table == two_phrases()
}

test "a removed language takes its wording with it, and no other" {
  var table = two_phrases()
  table.remove_language(pl)
  expect not json.encode(table).contains("mapy")
  expect table.cell(place("hello", ca))?.text == "Bon dia"
}
