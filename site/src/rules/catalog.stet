// The whole table: its languages, and its phrases by their keys.
import json { Json }
import ./cells { Cell }
import ./languages { Language, LanguageId, Languages }
import ./meaning
import ./merge_meaning
import ./phrases { Phrase, Slot, Wording }
import ./plurals { Form }

pub data Place { phrase: Text, slot: Slot }

pub type KeyProblem = blank | taken | clashes(other: Text) | phrase_is_gone

pub type Catalog { pub readonly languages: Languages, pub readonly phrases: Map<Text, Phrase> }
  // No two cells of a language are exported under the same name.
  claim every key, _ in @phrases {
    every form in Form.all { counted_stem(@phrases, key, form) is none }
  }

pub Catalog is Json

// A table that's saved, in the browser or in a file, reads back with all its wording and approvals.
pub proof fn reads_back(table: Catalog) {
  claim json.try_decode<Catalog>(json.encode(table)) == table
}

// The key of the counted phrase that would export this form under `name`, if there is one.
fn counted_stem(all: Map<Text, Phrase>, name: Str, form: Form) -> Str? {
  stem = try name.strip_suffix(form.suffix)
  if all.get(stem)?.is_counted == true { stem } else { none }
}

pub fn Catalog.new(take all: Languages) -> Catalog { Catalog { languages: all, phrases: Map() } }

// The cell at a place, if its phrase, its language and its form are all still there.
pub fn Catalog.cell(self, place: Place) -> Cell? {
  claim (result is not none) == meaning.has_cell(self, place)
  claim if result is some(cell) {
    @phrases.get(place.phrase) is some(phrase) and cell == cells.at(phrase, @languages, place.slot)
  }

  phrase = try @phrases.get(place.phrase)
  if not phrase.has_cell(@languages, place.slot) { return none }
  cells.at(phrase, @languages, place.slot)
}

// Does nothing if the cell has gone, as when another tab removed it during an edit.
pub fn Catalog.write(edit self, place: Place, text: Str) {
  claim identical(@languages, old @languages)
  claim if text != "" and (old self).cell(place) is not none {
    @phrases.get(place.phrase) is some(phrase)
      and meaning.shown(phrase, @languages, place.slot) == text
  }

  claim if (old self).cell(place) is none {
    identical(self, old self)
  } else {
    (old @phrases).get(place.phrase) is some(before)
      and @phrases.get(place.phrase) is some(after)
      and if text == "" {
        not after.wordings.has(place.slot)
      } else {
        meaning.was_approved(before, after, @languages, place.slot)
      }
  }

  claim every key, _ in @phrases { (old @phrases).has(key) }
  claim every key, before in old @phrases {
    @phrases.get(key) is some(after)
      and after.note == before.note
      and after.is_counted == before.is_counted
  }

  claim every key, before in old @phrases {
    @phrases.get(key) is some(after) and every slot: Slot {
      place == Place { phrase: key, slot } or after.wordings.get(slot) == before.wordings.get(slot)
    }
  }

  if @cell(place) is none { return }
  if edit @phrases.get(place.phrase) is some(phrase) { phrase.write(@languages, place.slot, text) }
}

pub fn Catalog.fix(edit self, place: Place, text: Str) -> Int {
  @phrases[place.phrase].fix(@languages, place.slot, text)
}

pub fn Catalog.set_wording(edit self, place: Place, given: Wording?) {
  claim merge_meaning.has_same_frame(old self, self)
  claim every other: Place {
    meaning.wording_at(self, other)
      == if other == place { given } else { meaning.wording_at(old self, other) }
  }

  @phrases[place.phrase].set_wording(place.slot, given)
}

// Why a phrase can't have this key. `current` is the key that it has now, if it isn't new.
pub fn Catalog.key_problem(self, key: Str, is_counted: Bool, current: Str? = none) -> KeyProblem? {
  if current is some(old_key) and not @phrases.has(old_key) { return :phrase_is_gone }
  if key.is_blank() { return :blank }
  if key != current and @phrases.has(key) { return :taken }
  for form in Form.all {
    longer = "{key}{form.suffix}"
    if is_counted and longer != current and @phrases.has(longer) { return :clashes(longer) }
    if counted_stem(@phrases, key, form) is some(stem) and stem != current { return :clashes(stem) }
  }

  none
}

pub fn Catalog.add_phrase(edit self, key: Str, note: Str = "", is_counted: Bool = false) {
  claim if fails {
    identical(self, old self)
  } else {
    @phrases.get(key) is some(added)
      and added.is_counted == is_counted
      and added.wordings.is_empty()
  }

  claim identical(@languages, old @languages)
  claim every other, phrase in old @phrases {
    @phrases.get(other) is some(kept) and identical(kept, phrase)
  }

  if @key_problem(key, is_counted) is some(problem) { fail problem }
  @phrases[key] = Phrase(note, is_counted)
}

// The phrase keeps its row and all its wording. If it stops being counted, its other forms are only
// hidden, and come back when it's counted again.
pub fn Catalog.describe_phrase(edit self, current: Str, key: Str, note: Str, is_counted: Bool) {
  claim if fails { identical(self, old self) } else { identical(@languages, old @languages) }
  claim every other, phrase in old @phrases { other == current or @phrases.get(other) == phrase }
  claim if succeeds {
    (old @phrases).get(current) is some(before)
      and @phrases.get(key) is some(after)
      and after.wordings == before.wordings
      and after.note == note
      and after.is_counted == is_counted
  }

  if @key_problem(key, is_counted, current: current) is some(problem) { fail problem }
  var described = Map<Text, Phrase>()
  for other, phrase in @phrases {
    invariant every name, kept in described {
      if name == key {
        kept.is_counted == is_counted
      } else {
        name != current and @phrases.get(name) == kept
      }
    }

    invariant every name, before in @phrases {
      _rest.has(name)
        or if name == current {
          described.get(key) == before.described(note, is_counted)
        } else {
          described.get(name) == before
        }
    }

    if other == current {
      described[key] = phrase.described(note, is_counted)
    } else {
      described[other] = phrase
    }
  }

  @phrases = described
}

pub fn Catalog.remove_phrase(edit self, key: Str) {
  claim identical(@languages, old @languages) and not @phrases.has(key)
  claim every other, phrase in old @phrases { other == key or @phrases.get(other) == phrase }

  @phrases.retain((other, _) => other != key)
}

pub fn Catalog.add_language(edit self, take language: Language) -> LanguageId {
  claim identical(@phrases, old @phrases)
  claim every id, other in old @languages.by_id { @languages.by_id.get(id) == other }
  claim if succeeds {
    not (old @languages).by_id.has(result)
      and @languages.by_id.get(result) is some(added)
      and added.origin == old language.origin
  }

  @languages.add(language)
}

pub fn Catalog.remove_language(edit self, id: LanguageId) {
  claim if fails { identical(self, old self) } else { not @languages.by_id.has(id) }
  claim fails == (id == languages.source_id or (old @languages).has_dependents(id))
  claim every other, language in old @languages.by_id {
    other == id or @languages.by_id.get(other) == language
  }

  claim every key, before in old @phrases {
    @phrases.get(key) is some(after) and every slot: Slot {
      after.wordings.get(slot)
        == if succeeds and slot.language == id { none } else { before.wordings.get(slot) }
    }
  }

  @languages.remove(id)
  for _, edit phrase in @phrases { phrase.forget(id) }
}
