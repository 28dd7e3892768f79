// What the brief's words mean, written as plainly as they can be. None of this runs. The code that
// does is proved to agree with it.
import ./languages { Languages }
import ./phrases { Phrase, Slot }

// A regional language inherits from its parent until someone types over it.
pub spec fn shown(phrase: Phrase, all: Languages, slot: Slot) -> Text {
  decreases slot.language

  if phrase.wordings.get(slot) is some(wording) { return wording.text }
  parent = all.parent(slot.language) else return ""
  shown(phrase, all, Slot { language: parent, form: slot.form })
}

// A translation is stale exactly when the text it was approved against has changed or is itself
// stale. Inherited wording is as stale as it is in the parent.
pub spec fn is_stale(phrase: Phrase, all: Languages, slot: Slot) -> Bool {
  claim if result { shown(phrase, all, slot) != "" }
  decreases slot.language

  if phrase.wordings.get(slot) is some(wording) {
    against = wording.against else return false
    return shown(phrase, all, against.slot) != against.text or is_stale(phrase, all, against.slot)
  }

  parent = all.parent(slot.language) else return false
  is_stale(phrase, all, Slot { language: parent, form: slot.form })
}

// Whether the text that a cell's own wording was approved against has changed since.
pub spec fn has_changed(phrase: Phrase, all: Languages, slot: Slot) -> Bool {
  phrase.wordings.get(slot)?.against is some(against)
    and shown(phrase, all, against.slot) != against.text
}

// Counted phrases open a cell for each plural form that's defined for the language.
pub spec fn is_open(phrase: Phrase, all: Languages, slot: Slot) -> Bool {
  if not phrase.is_counted { return slot.form == :other }
  all.by_id.get(slot.language) is some(language) and language.plurals.forms().has(slot.form)
}
