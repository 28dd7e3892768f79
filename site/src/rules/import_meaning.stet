// What an import may change, and what it has to. None of this runs.
import ./catalog { Catalog }
import ./languages { LanguageId }
import ./phrases { Phrase, Slot }

// Whether every phrase is still there, as it was but for its wording in one language.
pub spec fn keeps_other_columns(before: Catalog, after: Catalog, language: LanguageId) -> Bool {
  identical(after.languages, before.languages) and every key, phrase in before.phrases {
    after.phrases.get(key) is some(kept) and differ_only_in(phrase, kept, language)
  }
}

spec fn differ_only_in(before: Phrase, after: Phrase, language: LanguageId) -> Bool {
  after.note == before.note and after.is_counted == before.is_counted and every slot: Slot {
    slot.language == language or after.wordings.get(slot) == before.wordings.get(slot)
  }
}
