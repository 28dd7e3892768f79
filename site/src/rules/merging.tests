import ./fixtures { ca, en, es, fr, fr_ca, pl, place, two_phrases }
import ./languages { Languages }

fn Catalog.beside(self, theirs: Catalog) -> Comparison { compare(self, json.encode(theirs)) }

fn Comparison.merged(self, choices: Choices) -> Catalog {
  var table = @mine
  @merge(edit table, choices)
  table
}

test "a file is refused unless it's a saved table with my source" {
  mine = two_phrases()
  for file in ["", `{}`, `{"hello": "Bonjour"}`] {
    expect compare(mine, file) fails Refusal.not_a_table
  }

  expect mine.beside(Catalog(Languages("de", "English", :english))) fails Refusal.other_source(_, _)
  expect mine.beside(Catalog(Languages("en", "English", :hindi))) fails Refusal.other_plurals(
    :english, :hindi,
  )
}

test "a cell differs by its own text or its approval, and not by what it inherits or its mark" {
  var theirs = two_phrases()
  theirs.write(place("hello", fr), "Salut")
  theirs.write(place("hello", es), "Hola")
  theirs.write(place("maps", pl, form: :few), "")
  expect two_phrases().beside(theirs).differences
    == Set.of([place("hello", fr), place("hello", es), place("maps", pl, form: :few)])
}

test "a region's own text differs from the same words inherited" {
  var mine = two_phrases()
  mine.write(place("hello", fr_ca), "Bonjour")
  comparison = mine.beside(two_phrases())
  expect comparison.differences == Set.of([place("hello", fr_ca)])
  expect comparison.merged(Choices {}) == mine
  expect comparison.merged(Choices { theirs: comparison.differences }) == two_phrases()
}

test "a text that's taken follows the same language, though their table numbers it differently" {
  var theirs = Catalog(Languages("en", "English", :english))
  spanish = theirs.add_language(Language {
    code: "es",
    name: "",
    plurals: :spanish,
    origin: :translated(en),
  })

  catalan = theirs.add_language(Language {
    code: "ca",
    name: "",
    plurals: :spanish,
    origin: :translated(spanish),
  })

  theirs.add_phrase("hello")
  theirs.write(place("hello", spanish), "Buenas")
  theirs.write(place("hello", catalan), "Bones")

  table = two_phrases().beside(theirs).merged(Choices { theirs: Set.of([place("hello", ca)]) })
  wording = table.phrases["hello"].wordings[Slot { language: ca }]
  expect wording.text == "Bones"
  expect wording.against?.slot == Slot { language: es } and wording.against?.text == "Buenas"
  expect table.cell(place("hello", ca))?.state == :changed
}

test "nothing is merged into a table that has changed since it was compared" {
  var theirs = two_phrases(), table = two_phrases()
  theirs.write(place("hello", fr), "Salut")
  comparison = table.beside(theirs)
  table.write(place("hello", fr), "Coucou")
  expect comparison.merge(edit table, Choices {
    theirs: comparison.differences,
  }) fails TableChanged {}

  expect table.cell(place("hello", fr))?.text == "Coucou"
}
