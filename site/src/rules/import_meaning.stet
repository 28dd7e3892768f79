// What an import may change, and what it has to. None of this runs.
import ./catalog { Catalog, Place }
import ./languages { LanguageId, Languages }
import ./meaning
import ./phrases { Phrase, Slot }

// Whether every phrase is still there, as it was but for its wording in one language.
pub spec fn keeps_other_columns(before: Catalog, after: Catalog, language: LanguageId) -> Bool {
  identical(after.languages, before.languages) and every key, phrase in before.phrases {
    after.phrases.get(key) is some(kept) and differ_only_in(phrase, kept, language)
  }
}

spec fn differ_only_in(before: Phrase, after: Phrase, language: LanguageId) -> Bool {
  after.note == before.note and after.is_counted == before.is_counted and every slot: Slot {
    slot.language == language or after.wordings.get(slot) == before.wordings.get(slot)
  }
}

// Whether there's a cell at this place, and a file has this name for it.
pub spec fn is_name_of(name: Str, table: Catalog, place: Place) -> Bool {
  phrase = table.phrases.get(place.phrase) else return false
  meaning.has_cell(table, place)
    and if phrase.is_counted {
      name.strip_suffix(place.slot.form.suffix) == place.phrase
    } else {
      name == place.phrase
    }
}

// What a file's text does to its cell. A cell that the file doesn't name is given an empty one.
pub spec fn was_given(before: Catalog, after: Catalog, place: Place, text: Str) -> Bool {
  opaque

  if text == "" or text == shown(before, place) {
    is_untouched(before, after, place)
  } else {
    was_typed(before, after, place, text)
  }
}

// Whether a cell has this text as its own wording, approved just as if it had been typed.
spec fn was_typed(before: Catalog, after: Catalog, place: Place, text: Str) -> Bool {
  earlier = before.phrases.get(place.phrase) else return false
  later = after.phrases.get(place.phrase) else return false
  later.wordings.get(place.slot)?.text == text
    and meaning.was_approved(earlier, later, before.languages, place.slot)
}

// Whether a cell has the wording and the approval that it had, or still has none.
pub spec fn is_untouched(before: Catalog, after: Catalog, place: Place) -> Bool {
  earlier = before.phrases.get(place.phrase) else return false
  later = after.phrases.get(place.phrase) else return false
  later.wordings.get(place.slot) == earlier.wordings.get(place.slot)
}

spec fn shown(table: Catalog, place: Place) -> Text {
  phrase = table.phrases.get(place.phrase) else return ""
  meaning.shown(phrase, table.languages, place.slot)
}

// Whether one text was given to the cell that it names, and nothing else changed.
pub spec fn took_text(
  before: Catalog,
  after: Catalog,
  language: LanguageId,
  name: Str,
  text: Str,
) -> Bool {
  keeps_other_columns(before, after, language) and every place: Place {
    if place.slot.language == language and is_name_of(name, before, place) {
      was_given(before, after, place, text)
    } else {
      is_untouched(before, after, place) or not before.phrases.has(place.phrase)
    }
  }
}

// An import began at `first`, and has reached `before`. It may add a phrase, and then it takes one
// more text. That does to its cell what it would have done at first, and the other cells keep what
// they were given.
pub proof fn texts_add_up(
  first: Catalog,
  before: Catalog,
  between: Catalog,
  after: Catalog,
  language: LanguageId,
  name: Str,
  text: Str,
) {
  require keeps_other_columns(first, before, language)
    and identical(between.languages, before.languages)
  require every key, phrase in before.phrases {
    between.phrases.get(key) is some(kept) and identical(kept, phrase)
  }

  require took_text(between, after, language, name, text)
  claim every place: Place {
    if place.slot.language == language
        and is_name_of(name, first, place)
        and was_given(first, before, place, "") {
      was_given(first, after, place, text)
    }
  } by {
    prove keeps_other_columns(first, between, language)
    order_is_ignored(first, between, place)
    prove is_name_of(name, between, place) and is_untouched(first, between, place)
    prove was_given(between, after, place, text)
  }

  claim every place: Place {
    every other: Text {
      every given: Text {
        if other != name
            and is_name_of(other, first, place)
            and was_given(first, before, place, given) {
          was_given(first, after, place, given)
        }
      }
    }
  } by {
    prove not is_name_of(name, between, place)
    prove is_untouched(before, after, place)
  }
}

// No cell draws on another in its own column, so the order of a file's texts doesn't matter.
proof fn order_is_ignored(before: Catalog, after: Catalog, place: Place) {
  require keeps_other_columns(before, after, place.slot.language)
  claim if is_untouched(before, after, place) { shown(after, place) == shown(before, place) }
  claim if before.phrases.get(place.phrase) is some(earlier)
      and after.phrases.get(place.phrase) is some(later) {
    meaning.reference(later, before.languages, place.slot)
        == meaning.reference(earlier, before.languages, place.slot)
      and every above: Slot {
        if above.language < place.slot.language {
          meaning.shown(later, before.languages, above)
            == meaning.shown(earlier, before.languages, above)
        }
      }
  }

  earlier = before.phrases.get(place.phrase) else return
  later = after.phrases.get(place.phrase) else return
  all = before.languages

  // Both the choice of an original and its text depend only on the languages above.
  reference_is_kept(earlier, later, all, place.slot, place.slot.language)
  prove every above: Slot {
    if above.language < place.slot.language {
      meaning.shown(later, all, above) == meaning.shown(earlier, all, above)
    }
  } by {
    text_above_is_kept(earlier, later, all, place.slot.language, above)
  }
}

proof fn text_above_is_kept(
  before: Phrase,
  after: Phrase,
  all: Languages,
  edited: LanguageId,
  slot: Slot,
) {
  require differ_only_in(before, after, edited) and slot.language < edited
  claim meaning.shown(after, all, slot) == meaning.shown(before, all, slot)
  decreases slot.language

  if all.parent(slot.language) is some(language) {
    text_above_is_kept(before, after, all, edited, Slot { ..slot, language })
  }
}

proof fn reference_is_kept(
  before: Phrase,
  after: Phrase,
  all: Languages,
  slot: Slot,
  passed: LanguageId,
) {
  require differ_only_in(before, after, slot.language) and passed <= slot.language
  claim meaning.reference_above(after, all, slot, passed)
    == meaning.reference_above(before, all, slot, passed)
  decreases passed

  language = all.upstream(passed) else return
  text_above_is_kept(before, after, all, slot.language, meaning.counterpart(all, language, slot))
  reference_is_kept(before, after, all, slot, language)
}
