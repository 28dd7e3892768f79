// What the brief's words mean, written as plainly as they can be. None of this runs. The code that
// does is proved to agree with it.
import ./catalog { Catalog, Place }
import ./languages { LanguageId, Languages, source_id }
import ./phrases { Phrase, Slot, Wording }

// A regional language inherits from its parent until someone types over it.
pub spec fn shown(phrase: Phrase, all: Languages, slot: Slot) -> Text {
  decreases slot.language

  if phrase.wordings.get(slot) is some(wording) { return wording.text }
  parent = all.parent(slot.language) else return ""
  shown(phrase, all, Slot { language: parent, form: slot.form })
}

// A translation is stale exactly when the text it was approved against has changed or is itself
// stale. Inherited wording is as stale as it is in the parent.
pub spec fn is_stale(phrase: Phrase, all: Languages, slot: Slot) -> Bool {
  claim if result { shown(phrase, all, slot) != "" }
  decreases slot.language

  if phrase.wordings.get(slot) is some(wording) {
    against = wording.against else return false
    return shown(phrase, all, against.slot) != against.text or is_stale(phrase, all, against.slot)
  }

  parent = all.parent(slot.language) else return false
  is_stale(phrase, all, Slot { language: parent, form: slot.form })
}

// Whether the text that a cell's own wording was approved against has changed since.
pub spec fn has_changed(phrase: Phrase, all: Languages, slot: Slot) -> Bool {
  phrase.wordings.get(slot)?.against is some(against)
    and shown(phrase, all, against.slot) != against.text
}

// A cell needs work if its own wording has to be reviewed, or it has none and can't inherit any.
pub spec fn needs_work(phrase: Phrase, all: Languages, slot: Slot) -> Bool {
  if phrase.wordings.has(slot) {
    has_changed(phrase, all, slot)
  } else {
    all.parent(slot.language) is none
  }
}

// Counted phrases open a cell for each plural form that's defined for the language.
pub spec fn is_open(phrase: Phrase, all: Languages, slot: Slot) -> Bool {
  if not phrase.is_counted { return slot.form == :other }
  all.by_id.get(slot.language) is some(language) and language.plurals.forms().has(slot.form)
}

// Whether the grid has a cell at this place.
pub spec fn has_cell(table: Catalog, place: Place) -> Bool {
  table.phrases.get(place.phrase) is some(phrase)
    and table.languages.by_id.has(place.slot.language)
    and is_open(phrase, table.languages, place.slot)
}

pub spec fn wording_at(table: Catalog, place: Place) -> Wording? {
  (try table.phrases.get(place.phrase)).wordings.get(place.slot)
}

// Whether this is the `many` of French, Spanish or a language like them.
pub spec fn is_for_millions(all: Languages, slot: Slot) -> Bool {
  slot.form == :many and all.by_id.get(slot.language)?.plurals is some(:spanish | :french)
}

// A plural form is translated from the same form upstream, or from `other` if that language has no
// such form. A `many` that isn't for millions is translated from `other` wherever the upstream
// `many` is for millions.
pub spec fn counterpart(all: Languages, language: LanguageId, slot: Slot) -> Slot {
  same = Slot { language, form: slot.form }
  has_form = all.by_id.get(language) is some(found) and found.plurals.forms().has(slot.form)
  is_alike = is_for_millions(all, slot) or not is_for_millions(all, same)
  if has_form and is_alike { same } else { Slot { language, form: :other } }
}

// A translation is made from the nearest language above it that shows a text, whether that's its
// own or inherited, or else from the source.
pub spec fn reference(phrase: Phrase, all: Languages, slot: Slot) -> Slot? {
  reference_above(phrase, all, slot, slot.language)
}

// The same, among the languages above `passed`.
pub spec fn reference_above(
  phrase: Phrase,
  all: Languages,
  slot: Slot,
  passed: LanguageId,
) -> Slot? {
  decreases passed

  language = try all.upstream(passed)
  above = counterpart(all, language, slot)
  if language == source_id or shown(phrase, all, above) != "" { return above }
  reference_above(phrase, all, slot, language)
}

// Whether a cell's own wording in `after` was approved against its reference as that was in
// `before`.
pub spec fn was_approved(before: Phrase, after: Phrase, all: Languages, slot: Slot) -> Bool {
  wording = after.wordings.get(slot) else return false
  against = wording.against else return slot.language == source_id
  reference(before, all, slot) == against.slot and against.text == shown(before, all, against.slot)
}
