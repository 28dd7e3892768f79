import json
import ./fixtures { ca, en, es, fr, fr_ca, ht, pl, seven_languages, two_phrases }
import ./languages { Language }

// The table, with something replaced in its saved text.
fn Catalog.edited(self, from: Str, to: Str) -> Catalog {
  json.decode<Catalog>(json.encode(self).replace(from, to))
}

fn standings(theirs: Catalog, ids: [LanguageId]) -> List<Standing> {
  ids.map(id => of_language(seven_languages(), theirs.languages, id))
}

test "languages match by code, whatever their ids, names or spelling" {
  var theirs = Catalog(Languages("EN", "Anglais", :english))
  for language in [
    Language { code: "de", name: "French", plurals: :english, origin: :translated(0) },
    Language { code: "fr", name: "Français", plurals: :french, origin: :translated(0) },
    Language { code: "fr_ca", name: "Québécois", plurals: :english, origin: :regional(2) },
    Language { code: "de-AT", name: "Autrichien", plurals: :english, origin: :regional(1) },
    Language { code: "ca", name: "Catalan", plurals: :spanish, origin: :translated(2) },
  ] {
    _ = theirs.add_language(language)
  }

  expect standings(theirs, [0, 1, 2, 3, 4]) == [:shared, :offered, :shared, :shared, :offered]

  // Their French has the id of my Spanish.
  expect standings(theirs, [5]) == [:left_out(:other_origin(:translated(es), :translated(2)))]
}

test "a region isn't the same as a translation, and what's below it is left out too" {
  var theirs = two_phrases().edited(`{"regional":1}`, `{"translated":1}`)
  added =
    theirs.add_language(Language { code: "x", name: "X", plurals: :english, origin: :regional(ht) })
  expect standings(theirs, [fr, fr_ca, ht, added]) == [
    :shared,
    :left_out(:other_origin(:regional(fr), :translated(fr))),
    :left_out(:below(fr_ca)),
    :left_out(:below(ht)),
  ]
}

test "plural forms differ if they have the same names, but are for other counts" {
  expect standings(two_phrases().edited(`"polish"`, `"czech"`), [pl])
    == [:left_out(:other_plurals(:polish, :czech))]
}

test "a phrase is left out if it's counted in just one table, or its key would clash" {
  var mine = two_phrases(), theirs = Catalog(seven_languages())
  for key in ["days_one", "same"] { mine.add_phrase(key) }
  for key in ["hello", "days"] { theirs.add_phrase(key, is_counted: true) }
  for key in ["maps", "maps_few", "same", "same_one"] { theirs.add_phrase(key) }
  expect theirs.phrases.keys().map(key => of_phrase(mine, theirs, key)) == [
    :left_out(:counted_in_one(false)),
    :left_out(:refused_key(:clashes("days_one"))),
    :left_out(:counted_in_one(true)),
    :left_out(:refused_key(:clashes("maps"))),
    :shared,
    :offered,
  ]
}

test "what a hand has broken is left out" {
  twice = two_phrases().edited(`"ca"`, `"pl"`)
  expect standings(twice, [ca, pl]) == [:left_out(:repeated_code), :left_out(:repeated_code)]
  moved = two_phrases().edited(`{"translated":2}`, `{"translated":0}`)
  expect of_phrase(two_phrases(), moved, "hello") == :left_out(:stray_approval)
  expect of_phrase(two_phrases(), moved, "maps") == :shared
}
