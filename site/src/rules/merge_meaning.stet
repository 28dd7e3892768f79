// What it means for a cell to be as it is in another copy of the table. That goes by the languages'
// codes, since their ids mean nothing outside their own table. None of this runs.
import ./catalog { Catalog, Place }
import ./languages { LanguageId, Languages, is_same_code }
import ./meaning { wording_at }
import ./pairing { Pairs }
import ./phrases { Slot, Wording }

// Whether a cell has the text and the approval that it has in the file, or has none in either.
pub spec fn is_as_in_file(table: Catalog, file: Catalog, place: Place) -> Bool {
  any language: LanguageId {
    is_same_language(table.languages, place.slot.language, file.languages, language)
      and is_copy_at(table, file, place, language)
  }
}

pub spec fn is_copy_at(table: Catalog, file: Catalog, place: Place, language: LanguageId) -> Bool {
  theirs = wording_at(file, Place { ..place, slot: Slot { ..place.slot, language } })
  is_copy(table.languages, wording_at(table, place), file.languages, theirs)
}

// The same text, approved against the same words in the same cell.
pub spec fn is_copy(mine: Languages, a: Wording?, theirs: Languages, b: Wording?) -> Bool {
  a?.text == b?.text and match (a?.against, b?.against) {
    (none, none) => true
    (some(x), some(y)) => x.text == y.text
      and x.slot.form == y.slot.form
      and is_same_language(mine, x.slot.language, theirs, y.slot.language)
    else => false
  }
}

pub spec fn is_same_language(
  mine: Languages,
  a: LanguageId,
  theirs: Languages,
  b: LanguageId,
) -> Bool {
  mine.by_id.get(a) is some(x) and theirs.by_id.get(b) is some(y) and is_same_code(x.code, y.code)
}

pub spec fn go_by_code(pairs: Pairs, mine: Languages, theirs: Languages) -> Bool {
  every a, b in pairs { is_same_language(mine, a, theirs, b) }
}

// Whether the table has this place's phrase and language. The form may be a hidden one.
pub spec fn is_within(table: Catalog, place: Place) -> Bool {
  table.phrases.has(place.phrase) and table.languages.by_id.has(place.slot.language)
}

// Whether the two have the same languages and phrases, and differ at most in their wording.
pub spec fn has_same_frame(before: Catalog, after: Catalog) -> Bool {
  identical(after.languages, before.languages) and every key: Text {
    after.phrases.get(key)?.note == before.phrases.get(key)?.note
      and after.phrases.get(key)?.is_counted == before.phrases.get(key)?.is_counted
  }
}
