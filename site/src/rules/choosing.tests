import json
import ./catalog { Catalog }
import ./fixtures { ca, en, es, fr, fr_ca, ht, pl, place, two_phrases }
import ./languages { Languages }

fn compare(mine: Catalog, theirs: Catalog) -> Comparison {
  merging.compare(mine, json.encode(theirs))
}

fn with_hello(edits: [(LanguageId, Str)]) -> Catalog {
  var table = two_phrases()
  for (language, text) in edits { table.write(place("hello", language), text) }
  table
}

fn starting_at_theirs(mine: [(LanguageId, Str)], theirs: [(LanguageId, Str)]) -> List<LanguageId> {
  at_start(compare(with_hello(mine), with_hello(theirs))).theirs.map(at => at.slot.language)
}

test "a cell where I have no text of my own starts at theirs, even if that's stale" {
  expect starting_at_theirs([(pl, "")], [(fr_ca, "Allô")]) == [fr_ca, pl]
}

test "a stale text of mine gives way only to one of their own that's up to date" {
  expect starting_at_theirs([], [(fr, "Salut"), (pl, "Hej")]) == [fr]
  expect starting_at_theirs([(en, "Hey")], [(fr, "Salut")]) == []
  expect starting_at_theirs([(fr_ca, "Allô")], [(fr, "Salut"), (es, "")]) == [fr]
}

test "a cell's start and its marks follow the choices above it" {
  comparison = compare(two_phrases(), with_hello([(es, "Buenas"), (ca, "Bones")]))
  var choices = at_start(comparison)
  catalan = place("hello", ca)
  expect side_at(choices, catalan) == :theirs
  expect Side.all.map(side => candidate(comparison, choices, catalan, side).cell.state)
    == [:changed, :current]
  choose_language(edit choices, comparison, es, :mine)
  expect choices.theirs == Set.of([catalan])
  expect Side.all.map(side => candidate(comparison, choices, catalan, side).cell.state)
    == [:waiting, :changed]
}

test "the source text is the one that's chosen" {
  comparison = compare(two_phrases(), with_hello([(en, "Hey"), (ca, "Ei")]))
  var choices = at_start(comparison)
  expect source_text(comparison, choices, place("hello", ca)) == "Hi"
  choose(edit choices, place("hello", en), :theirs)
  expect source_text(comparison, choices, place("hello", ca)) == "Hey"
}

test "ticking a language ticks those above it, and unticking one unticks those below" {
  comparison = compare(Catalog(Languages("en", "English", :english)), two_phrases())
  var choices = at_start(comparison)
  tick(edit choices, comparison, :phrase("maps"), true)
  tick(edit choices, comparison, :language(ht), true)
  expect choices.ticked
    == Set.of([Item.phrase("maps"), :language(fr), :language(fr_ca), :language(ht)])
  tick(edit choices, comparison, :language(fr_ca), false)
  expect choices.ticked == Set.of([Item.phrase("maps"), :language(fr)])
}

test "my small fix survives an older file, whose new translation of the typo comes in stale" {
  var mine = two_phrases()
  _ = mine.fix(place("hello", en), "Hi!")
  comparison = compare(mine, with_hello([(fr, "Salut")]))
  choices = at_start(comparison)
  expect comparison.differences.map(at => at.slot.language) == [en, fr, pl]
  expect choices.theirs.is_empty()
  expect candidate(comparison, choices, place("hello", fr), :theirs).cell.state == :changed
}
