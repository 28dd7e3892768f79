// Compares another copy of the table with mine, and takes from it what was chosen.
import json
import ./catalog { Catalog, Place }
import ./languages { Language, LanguageId, Origin, is_same_code, source_id }
import ./matching { Reason, Standing }
import ./meaning { wording_at }
import ./merge_meaning {
  go_by_code, has_same_frame, is_as_in_file, is_copy_at, is_same_language, is_within,
}
import ./pairing { Pairs, my_id, their_wording }
import ./phrases { Slot }
import ./plurals { Form, PluralRule }

pub type Refusal =
  | not_a_table
  | other_source(mine: Language, theirs: Language)
  | other_plurals(mine: PluralRule, theirs: PluralRule)

pub data TableChanged {}

// A language or a phrase of theirs.
pub type Item = language(LanguageId) | phrase(Text)

// `theirs` has the cells where "Theirs" is chosen, and `ticked` has the additions.
pub data Choices { theirs: Set<Place> = Set(), ticked: Set<Item> = Set() }

// The differences are places in my table, in the grid's order.
pub type Comparison {
  pub readonly mine: Catalog,
  pub readonly theirs: Catalog,
  pub readonly standings: Map<Item, Standing>,
  pub readonly pairs: Pairs,
  pub readonly differences: Set<Place>,
}
  claim go_by_code(@pairs, @mine.languages, @theirs.languages)

pub fn compare(mine: Catalog, file: Str) -> Comparison {
  claim if succeeds {
    identical(result.mine, mine) and json.try_decode<Catalog>(file) == result.theirs
  }

  claim if json.try_decode<Catalog>(file) == mine { succeeds and result.is_empty() }

  theirs = json.try_decode<Catalog>(file) else fail Refusal.not_a_table
  (my_source, their_source) = (mine.languages.at(source_id), theirs.languages.at(source_id))
  if not is_same_code(my_source.code, their_source.code) {
    fail Refusal.other_source(my_source, their_source)
  }

  if my_source.plurals != their_source.plurals {
    fail Refusal.other_plurals(my_source.plurals, their_source.plurals)
  }

  standings = standings_of(mine, theirs)
  pairs = shared_languages(mine, theirs, standings)
  differences = differing_cells(mine, theirs, standings, pairs)
  Comparison { mine, theirs, standings, pairs, differences }
}

fn standings_of(mine: Catalog, theirs: Catalog) -> Map<Item, Standing> {
  claim if theirs == mine {
    every _, standing in result { standing != :offered }
  }

  claim every shared: LanguageId {
    if result.get(:language(shared)) == :shared { matching.has_own_code(theirs.languages, shared) }
  }

  var standings = Map<Item, Standing>()
  for id in theirs.languages.in_order() {
    standings[:language(id)] = matching.of_language(mine.languages, theirs.languages, id)
  }

  for key, _ in theirs.phrases {
    standings[:phrase(key)] = matching.of_phrase(mine, theirs, key)
  }

  standings
}

fn shared_languages(mine: Catalog, theirs: Catalog, standings: Map<Item, Standing>) -> Pairs {
  proved require every shared: LanguageId {
    if standings.get(:language(shared)) == :shared {
      matching.has_own_code(theirs.languages, shared)
    }
  }

  claim go_by_code(result, mine.languages, theirs.languages)
  claim if theirs == mine {
    every a, b in result { a == b }
  }

  var pairs: Pairs = Map()
  for id, language in theirs.languages.by_id {
    if standings.get(:language(id)) != :shared { continue }
    pairs[mine.languages.id_of(language.code) else panic("I have each shared language")] = id
  }

  pairs
}

fn differing_cells(
  mine: Catalog,
  theirs: Catalog,
  standings: Map<Item, Standing>,
  pairs: Pairs,
) -> Set<Place> {
  claim if theirs == mine and every a, b in pairs { a == b } { result.is_empty() }

  var differences = Set<Place>()
  columns = mine.languages.in_order().filter(id => pairs.has(id))
  for key, phrase in mine.phrases {
    if standings.get(:phrase(key)) != :shared { continue }
    for language in columns {
      for form in phrase.forms(mine.languages, language) {
        slot = Slot { language, form }
        if phrase.wordings.get(slot) != their_wording(pairs, theirs.phrases[key], slot) {
          differences.add(Place { phrase: key, slot })
        }
      }
    }
  }

  differences
}

// What only the file has, with its languages first.
pub fn Comparison.additions(self) -> List<Item> {
  @standings.keys().filter(item => @standings.get(item) == :offered)
}

pub fn Comparison.left_out(self) -> List<(Item, Reason)> {
  var found = List<(Item, Reason)>()
  for item, standing in @standings {
    if standing is :left_out(reason) { found.push((item, reason)) }
  }

  found
}

pub fn Comparison.is_empty(self) -> Bool {
  @differences.is_empty() and not @standings.any((_, standing) => standing == :offered)
}

// Fails if the table is no longer the one that was compared, since the choices were about that.
pub fn Comparison.merge(self, edit table: Catalog, choices: Choices) {
  claim fails == (old table != @mine)
  claim if fails or @is_empty() { identical(table, old table) }

  // A merge approves nothing. Each text keeps the approval from the table that it came from.
  claim every place: Place {
    wording_at(table, place) == wording_at(old table, place) or is_as_in_file(table, @theirs, place)
  }

  // My wording and approvals change only in the listed cells where "Theirs" is chosen.
  claim if succeeds {
    every place: Place {
      if @differences.has(place) and choices.theirs.has(place) {
        is_as_in_file(table, @theirs, place)
      } else if is_within(old table, place) {
        wording_at(table, place) == wording_at(old table, place)
      }
    }
  }

  // What only I have stays, as do my notes and names.
  claim every id, language in old table.languages.by_id {
    table.languages.by_id.get(id) == language
  }

  claim every key, phrase in old table.phrases {
    table.phrases.get(key) is some(kept)
      and kept.note == phrase.note
      and kept.is_counted == phrase.is_counted
  }

  // Nothing that I removed comes back unless it's ticked.
  claim every key, _ in table.phrases {
    (old table).phrases.has(key) or choices.ticked.has(:phrase(key))
  }

  claim every id, _ in table.languages.by_id {
    (old table).languages.by_id.has(id) or any ticked: LanguageId {
      choices.ticked.has(:language(ticked))
        and is_same_language(table.languages, id, @theirs.languages, ticked)
    }
  }

  if table != @mine { fail TableChanged {} }
  pairs = @add_languages(edit table, choices)
  @add_phrases(edit table, choices)
  taken = @taken_cells(table, pairs, choices)
  prove if @is_empty() {
    every at in taken { @differences.has(at) }
  }

  prove if @is_empty() { taken.is_empty() }
  take_cells(edit table, @theirs, pairs, taken)
}

// Merging a table's own file changes nothing, whatever is chosen. Nothing calls this: it's a
// function only because a lemma can't edit.
pub fn own_file_changes_nothing(edit table: Catalog, choices: Choices) {
  claim succeeds and identical(table, old table)

  proof catalog.reads_back(table)
  comparison = compare(table, json.encode(table))
  comparison.merge(edit table, choices)
}

fn take_cells(edit table: Catalog, theirs: Catalog, pairs: Pairs, taken: Set<Place>) {
  proved require go_by_code(pairs, table.languages, theirs.languages)
  claim has_same_frame(old table, table)
  claim if taken.is_empty() { identical(table, old table) }
  claim every at in taken { is_as_in_file(table, theirs, at) }
  claim every at: Place {
    taken.has(at) or wording_at(table, at) == wording_at(old table, at)
  }

  for place in taken {
    invariant every at in taken {
      _rest.has(at)
        or (pairs.get(at.slot.language) is some(id) and is_copy_at(table, theirs, at, id))
    }

    table.set_wording(place, their_wording(pairs, theirs.phrases[place.phrase], place.slot))
    prove pairs.get(place.slot.language) is some(id) and is_copy_at(table, theirs, place, id)
  }
}

fn Comparison.is_added(self, item: Item, choices: Choices) -> Bool {
  @standings.get(item) == :offered and choices.ticked.has(item)
}

// Returns the pairs of all the merged languages. One isn't added without the one above it.
fn Comparison.add_languages(self, edit table: Catalog, choices: Choices) -> Pairs {
  proved require go_by_code(@pairs, table.languages, @theirs.languages)
  claim go_by_code(result, table.languages, @theirs.languages)
  claim if @is_empty() { identical(table, old table) }
  claim identical(table.phrases, old table.phrases)
  claim every own, kept in old table.languages.by_id { table.languages.by_id.get(own) == kept }
  claim every own, _ in table.languages.by_id {
    (old table).languages.by_id.has(own)
      or (result.get(own) is some(ticked) and choices.ticked.has(:language(ticked)))
  }

  var pairs = @pairs
  for id in @theirs.languages.in_order() {
    if not @is_added(:language(id), choices) { continue }
    language = @theirs.languages.at(id)
    above = my_id(pairs, language.origin.upstream() else panic("I have their source")) else continue
    origin: Origin = if language.origin is :regional(_) {
      :regional(above)
    } else {
      :translated(above)
    }

    added = table.add_language(Language { ..language, origin }) catch _ {
      panic("its code is free")
    }

    pairs[added] = id
  }

  pairs
}

fn Comparison.add_phrases(self, edit table: Catalog, choices: Choices) {
  claim if @is_empty() { identical(table, old table) }
  claim identical(table.languages, old table.languages)
  claim every own, before in old table.phrases {
    table.phrases.get(own) is some(kept) and identical(kept, before)
  }

  claim every own, added in table.phrases {
    (old table).phrases.has(own) or (choices.ticked.has(:phrase(own)) and added.wordings.is_empty())
  }

  for key, phrase in @theirs.phrases {
    if not @is_added(:phrase(key), choices) { continue }
    table.add_phrase(key, note: phrase.note, is_counted: phrase.is_counted) catch _ {
      panic("its key is free")
    }
  }
}

// The chosen cells, and those of what was added. That includes the forms that a phrase hides while
// it isn't counted.
fn Comparison.taken_cells(self, table: Catalog, pairs: Pairs, choices: Choices) -> Set<Place> {
  claim every at: Place {
    is_chosen = @differences.has(at) and choices.theirs.has(at)
    if is_chosen or is_within(@mine, at) { result.has(at) == is_chosen }
  }

  claim every at in result {
    @differences.has(at) or (table.phrases.has(at.phrase) and pairs.has(at.slot.language))
  }

  var taken = @differences.intersection(choices.theirs)
  for key, _ in table.phrases {
    if @standings.get(:phrase(key)) is not some(:shared | :offered) { continue }
    for language, _ in pairs {
      if @mine.phrases.has(key) and @mine.languages.by_id.has(language) { continue }
      for form in Form.all {
        taken.add(Place { phrase: key, slot: Slot { language, form } })
      }
    }
  }

  taken
}
