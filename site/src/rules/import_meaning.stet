// What an import may change, and what it has to. None of this runs.
import ./catalog { Catalog, Place }
import ./languages { LanguageId }
import ./meaning
import ./phrases { Phrase, Slot }

// Whether every phrase is still there, as it was but for its wording in one language.
pub spec fn keeps_other_columns(before: Catalog, after: Catalog, language: LanguageId) -> Bool {
  identical(after.languages, before.languages) and every key, phrase in before.phrases {
    after.phrases.get(key) is some(kept) and differ_only_in(phrase, kept, language)
  }
}

spec fn differ_only_in(before: Phrase, after: Phrase, language: LanguageId) -> Bool {
  after.note == before.note and after.is_counted == before.is_counted and every slot: Slot {
    slot.language == language or after.wordings.get(slot) == before.wordings.get(slot)
  }
}

// Whether there's a cell at this place, and a file has this name for it.
pub spec fn is_name_of(name: Str, table: Catalog, place: Place) -> Bool {
  phrase = table.phrases.get(place.phrase) else return false
  meaning.has_cell(table, place) and if phrase.is_counted {
    name.strip_suffix(place.slot.form.suffix) == place.phrase
  } else {
    name == place.phrase
  }
}
