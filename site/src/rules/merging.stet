// Compares another copy of the table with mine, and takes from it what was chosen.
import json
import ./catalog { Catalog, Place }
import ./languages { Language, LanguageId, is_same_code, source_id }
import ./matching { Standing }
import ./pairing { Pairs, their_wording }
import ./phrases { Slot }
import ./plurals { PluralRule }

pub type Refusal =
  | not_a_table
  | other_source(mine: Language, theirs: Language)
  | other_plurals(mine: PluralRule, theirs: PluralRule)

pub data TableChanged {}

// A language or a phrase of theirs.
pub type Item = language(LanguageId) | phrase(Text)

// `theirs` has the cells where "Theirs" is chosen.
pub data Choices { theirs: Set<Place> = Set() }

// The differences are places in my table, in the grid's order.
pub type Comparison {
  pub readonly mine: Catalog,
  pub readonly theirs: Catalog,
  pub readonly standings: Map<Item, Standing>,
  pub readonly pairs: Pairs,
  pub readonly differences: Set<Place>,
}

pub fn compare(mine: Catalog, file: Str) -> Comparison {
  theirs = json.try_decode<Catalog>(file) else fail Refusal.not_a_table
  (my_source, their_source) = (mine.languages.at(source_id), theirs.languages.at(source_id))
  if not is_same_code(my_source.code, their_source.code) {
    fail Refusal.other_source(my_source, their_source)
  }

  if my_source.plurals != their_source.plurals {
    fail Refusal.other_plurals(my_source.plurals, their_source.plurals)
  }

  standings = standings_of(mine, theirs)
  pairs = shared_languages(mine, theirs, standings)
  differences = differing_cells(mine, theirs, standings, pairs)
  Comparison { mine, theirs, standings, pairs, differences }
}

fn standings_of(mine: Catalog, theirs: Catalog) -> Map<Item, Standing> {
  var standings = Map<Item, Standing>()
  for id in theirs.languages.in_order() {
    standings[:language(id)] = matching.of_language(mine.languages, theirs.languages, id)
  }

  for key, _ in theirs.phrases {
    standings[:phrase(key)] = matching.of_phrase(mine, theirs, key)
  }

  standings
}

fn shared_languages(mine: Catalog, theirs: Catalog, standings: Map<Item, Standing>) -> Pairs {
  var pairs: Pairs = Map()
  for id, language in theirs.languages.by_id {
    if standings.get(:language(id)) != :shared { continue }
    pairs[mine.languages.id_of(language.code) else panic("I have each shared language")] = id
  }

  pairs
}

fn differing_cells(
  mine: Catalog,
  theirs: Catalog,
  standings: Map<Item, Standing>,
  pairs: Pairs,
) -> Set<Place> {
  var differences = Set<Place>()
  columns = mine.languages.in_order().filter(id => pairs.has(id))
  for key, phrase in mine.phrases {
    if standings.get(:phrase(key)) != :shared { continue }
    for language in columns {
      for form in phrase.forms(mine.languages, language) {
        slot = Slot { language, form }
        if phrase.wordings.get(slot) != their_wording(pairs, theirs.phrases[key], slot) {
          differences.add(Place { phrase: key, slot })
        }
      }
    }
  }

  differences
}

// Fails if the table is no longer the one that was compared, since the choices were about that.
pub fn Comparison.merge(self, edit table: Catalog, choices: Choices) {
  if table != @mine { fail TableChanged {} }
  for place in @differences {
    if choices.theirs.has(place) {
      table.set_wording(place, their_wording(@pairs, @theirs.phrases[place.phrase], place.slot))
    }
  }
}
