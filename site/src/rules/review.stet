// What a translator needs to know to review one cell.
import ./cells { Cell }
import ./languages { LanguageId, Languages }
import ./meaning
import ./phrases { Phrase, Slot }

// The text of `edited` has changed since the translation in `unreviewed` was approved against it.
pub data Change { edited: LanguageId, unreviewed: Slot, before: Text, after: Text }

// The nearest change that makes a cell stale.
pub fn change_behind(phrase: Phrase, all: Languages, slot: Slot) -> Change? {
  // Every stale cell has changed words to show, and no other cell has.
  claim (result is not none) == meaning.is_stale(phrase, all, slot)
  claim if result is some(change) { change.before != change.after }

  // They're from the text that a translation was approved against, to what that cell shows now.
  claim if meaning.has_changed(phrase, all, slot) { result?.unreviewed == slot }
  claim if result is some(change) {
    phrase.wordings.get(change.unreviewed)?.against is some(approval)
      and change.edited == approval.slot.language
      and change.before == approval.text
      and change.after == meaning.shown(phrase, all, approval.slot)
  }

  unreviewed = try phrase.stale_at(all, slot)
  against = try phrase.wordings.get(unreviewed)?.against
  after = phrase.shown(all, against.slot)
  Change { edited: against.slot.language, unreviewed, before: against.text, after }
}

// The cells that a text comes through, from the source down to this one.
pub fn trail(phrase: Phrase, all: Languages, slot: Slot) -> List<Cell> {
  var slots: List<Slot> = [slot]
  while phrase.reference(all, slots[0]) is some(reference) { slots.insert(0, reference) }
  slots.map(step => cells.at(phrase, all, step))
}

// The cells on the way to this one that its approval passed over, and that have a text now.
pub fn passed_over(phrase: Phrase, all: Languages, slot: Slot) -> List<Slot> {
  // There are some just when approving it again would have it follow a nearer language.
  claim (not result.is_empty())
    == (phrase.wordings.get(slot)?.against is some(approval)
      and meaning.reference(phrase, all, slot) is some(nearest)
      and nearest.language > approval.slot.language)
  claim result.is_empty() or result.last() == meaning.reference(phrase, all, slot)
  claim every passed in result {
    phrase.wordings.get(slot)?.against is some(approval)
      and approval.slot.language < passed.language < slot.language
      and meaning.shown(phrase, all, passed) != ""
  }

  against = phrase.wordings.get(slot)?.against else return []
  var slots = List<Slot>()
  while phrase.reference(all, slots.first() else slot) is some(above)
      and above.language > against.slot.language {
    slots.insert(0, above)
  }

  slots
}

// The language whose form for millions a cell was approved against, if its own form isn't for
// millions. Only a table that was saved earlier has such an approval.
pub fn millions_followed(phrase: Phrase, all: Languages, slot: Slot) -> LanguageId? {
  // Approving it again has it follow another cell.
  claim if result is some(language) {
    phrase.wordings.get(slot)?.against is some(approval)
      and approval.slot == Slot { language, form: :many }
      and meaning.counterpart(all, language, slot) != approval.slot
  }

  against = try phrase.wordings.get(slot)?.against
  (own, above) = (try all.by_id.get(slot.language), try all.by_id.get(against.slot.language))
  is_unlike =
    above.plurals.is_for_millions(against.slot.form) and not own.plurals.is_for_millions(slot.form)
  if is_unlike { against.slot.language } else { none }
}

// Whether approving a cell again would have it follow another.
pub fn would_follow_another(phrase: Phrase, all: Languages, slot: Slot) -> Bool {
  not passed_over(phrase, all, slot).is_empty() or millions_followed(phrase, all, slot) is not none
}
