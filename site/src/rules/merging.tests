import ./fixtures { ca, en, es, fr, fr_ca, pl, place, two_phrases }
import ./languages { Languages }

fn Catalog.beside(self, theirs: Catalog) -> Comparison { compare(self, json.encode(theirs)) }

fn Comparison.merged(self, choices: Choices) -> Catalog {
  var table = @mine
  @merge(edit table, choices)
  table
}

test "a file is refused unless it's a saved table with my source" {
  mine = two_phrases()
  for file in ["", `{}`, `{"hello": "Bonjour"}`] {
    expect compare(mine, file) fails Refusal.not_a_table
  }

  expect mine.beside(Catalog(Languages("de", "English", :english))) fails Refusal.other_source(_, _)
  expect mine.beside(Catalog(Languages("en", "English", :hindi))) fails Refusal.other_plurals(
    :english, :hindi,
  )
}

test "a cell differs by its own text or its approval, and not by what it inherits or its mark" {
  var theirs = two_phrases()
  theirs.write(place("hello", fr), "Salut")
  theirs.write(place("hello", es), "Hola")
  theirs.write(place("maps", pl, form: :few), "")
  expect two_phrases().beside(theirs).differences
    == Set.of([place("hello", fr), place("hello", es), place("maps", pl, form: :few)])
}

test "a region's own text differs from the same words inherited" {
  var mine = two_phrases()
  mine.write(place("hello", fr_ca), "Bonjour")
  comparison = mine.beside(two_phrases())
  expect comparison.differences == Set.of([place("hello", fr_ca)])
  expect comparison.merged(Choices {}) == mine
  expect comparison.merged(Choices { theirs: comparison.differences }) == two_phrases()
}

test "a text that's taken follows the same language, though their table numbers it differently" {
  var theirs = Catalog(Languages("en", "English", :english))
  spanish = theirs.add_language(Language {
    code: "es",
    name: "",
    plurals: :spanish,
    origin: :translated(en),
  })

  catalan = theirs.add_language(Language {
    code: "ca",
    name: "",
    plurals: :spanish,
    origin: :translated(spanish),
  })

  theirs.add_phrase("hello")
  theirs.write(place("hello", spanish), "Buenas")
  theirs.write(place("hello", catalan), "Bones")

  table = two_phrases().beside(theirs).merged(Choices { theirs: Set.of([place("hello", ca)]) })
  wording = table.phrases["hello"].wordings[Slot { language: ca }]
  expect wording.text == "Bones"
  expect wording.against?.slot == Slot { language: es } and wording.against?.text == "Buenas"
  expect table.cell(place("hello", ca))?.state == :changed
}

test "nothing is merged into a table that has changed since it was compared" {
  var theirs = two_phrases(), table = two_phrases()
  theirs.write(place("hello", fr), "Salut")
  comparison = table.beside(theirs)
  table.write(place("hello", fr), "Coucou")
  expect comparison.merge(edit table, Choices {
    theirs: comparison.differences,
  }) fails TableChanged {}

  expect table.cell(place("hello", fr))?.text == "Coucou"
}

const de: LanguageId = 7
const de_at: LanguageId = 8

fn with_additions() -> Catalog {
  var table = two_phrases()
  _ = table.add_language(Language {
    code: "de",
    name: "German",
    plurals: :english,
    origin: :translated(en),
  })

  _ = table.add_language(Language {
    code: "de-AT",
    name: "Austrian",
    plurals: :english,
    origin: :regional(de),
  })

  for key in ["zoom", "back"] { table.add_phrase(key, note: "A button.") }
  for language in [en, fr, de, de_at] { table.write(place("zoom", language), "Zoom {language}") }
  table.write(place("zoom", en), "Zoom in")
  table.write(place("hello", de_at), "Servus")
  table
}

test "what's ticked comes as it is in the file, and in the file's order" {
  comparison = two_phrases().beside(with_additions())
  expect comparison.differences.is_empty() and comparison.merged(Choices {}) == two_phrases()
  table = comparison.merged(Choices { ticked: Set.of(comparison.standings.keys().reversed()) })
  expect table == with_additions() and table.phrases.keys() == ["hello", "maps", "zoom", "back"]
}

test "a language isn't added without the one above it, and a phrase brings no text of either" {
  ticked = Set.of([Item.language(de_at), Item.phrase("zoom")])
  table = two_phrases().beside(with_additions()).merged(Choices { ticked })
  expect table.languages == two_phrases().languages
  expect table.phrases["zoom"].wordings.keys() == [Slot { language: en }, Slot { language: fr }]
}

test "an added language has no text in a phrase that's left out, and my notes and names stay" {
  var mine = json.decode<Catalog>(json.encode(two_phrases()).replace("Polish", "Polski"))
  mine.describe_phrase("hello", "hello", "", true)
  mine.describe_phrase("maps", "maps", "My note.", true)
  comparison = mine.beside(with_additions())
  table = comparison.merged(Choices { ticked: Set.of(comparison.standings.keys()) })
  for key in ["hello", "maps"] { expect table.phrases[key] == mine.phrases[key] }
  expect table.languages.at(pl).name == "Polski" and table.languages.at(de_at).name == "Austrian"
}
