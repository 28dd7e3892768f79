// What a translator can count on when one cell is edited. These don't restate the rule for
// staleness. They rule out the harm that a wrong rule would do: a change that nobody is told of,
// work that's marked for no reason, or a mark that can't be cleared.
import ./languages { Languages }
import ./meaning { is_stale, shown }
import ./phrases { Phrase, Slot }

// Changing a cell's text marks every up-to-date translation that was made from it, however many
// languages lie between them.
pub proof fn change_is_noticed(
  before: Phrase,
  after: Phrase,
  all: Languages,
  edited: Slot,
  slot: Slot,
) {
  require differ_only_at(before, after, edited)
  require shown(before, all, edited) != shown(after, all, edited)
  require is_made_from(before, all, slot, edited) and not is_stale(before, all, slot)
  claim is_stale(after, all, slot)
  decreases slot.language

  if before.wordings.get(slot)?.against is some(against) {
    if mirrors(before, all, against.slot, edited) {
      heirs_follow(before, after, all, edited, against.slot)
    } else {
      change_is_noticed(before, after, all, edited, against.slot)
    }
  } else if all.parent(slot.language) is some(parent) {
    change_is_noticed(before, after, all, edited, Slot { language: parent, form: slot.form })
  }
}

// Someone translates a text that the language above shows, and then that text is reworded. The
// translation never stays up to date, even if the text was only inherited or is a form that the
// source lacks. This leaves out `meaning.reference`, so that it can't share a mistake there.
// Nothing calls it: it's a function only because a lemma can't edit.
pub fn rewording_is_noticed(
  edit phrase: Phrase,
  all: Languages,
  original: Slot,
  slot: Slot,
  translation: Str,
  reworded: Str,
) {
  spec text = shown(old phrase, all, original)
  spec is_only_millions_above = meaning.is_for_millions(all, Slot { ..original, form: slot.form })
    and not meaning.is_for_millions(all, slot)
  spec is_above = all.upstream(slot.language) == original.language
    and original.form == (if is_only_millions_above { :other } else { slot.form })
    and meaning.is_open(old phrase, all, original)
  claim if is_above and text != "" and translation != "" and reworded != "" and reworded != text {
    meaning.has_changed(phrase, all, slot) and shown(phrase, all, slot) == translation
  }

  phrase.write(all, slot, translation)
  phrase.write(all, original, reworded)
}

// A cell that inherits from the edited one shows the same text as it, before and afterward.
pub proof fn heirs_follow(before: Phrase, after: Phrase, all: Languages, edited: Slot, slot: Slot) {
  require differ_only_at(before, after, edited) and mirrors(before, all, slot, edited)
  claim shown(before, all, slot) == shown(before, all, edited)
  claim shown(after, all, slot) == shown(after, all, edited)
  decreases slot.language

  if slot != edited and all.parent(slot.language) is some(parent) {
    heirs_follow(before, after, all, edited, Slot { language: parent, form: slot.form })
  }
}

// An edit never travels toward the source. Languages that come earlier keep their text and marks.
pub proof fn upstream_is_untouched(
  before: Phrase,
  after: Phrase,
  all: Languages,
  edited: Slot,
  slot: Slot,
) {
  require differ_only_at(before, after, edited) and slot.language < edited.language
  claim shown(after, all, slot) == shown(before, all, slot)
  claim is_stale(after, all, slot) == is_stale(before, all, slot)
  decreases slot.language

  if before.wordings.get(slot)?.against is some(against) {
    upstream_is_untouched(before, after, all, edited, against.slot)
  } else if all.parent(slot.language) is some(parent) {
    upstream_is_untouched(before, after, all, edited, Slot { language: parent, form: slot.form })
  }
}

// `Phrase.write` claims this of the phrase before and after it.
pub spec fn differ_only_at(before: Phrase, after: Phrase, edited: Slot) -> Bool {
  every slot: Slot {
    slot == edited or after.wordings.get(slot) == before.wordings.get(slot)
  }
}

// Whether a cell is `original`, or inherits from it.
pub spec fn mirrors(phrase: Phrase, all: Languages, slot: Slot, original: Slot) -> Bool {
  claim if result { original.language <= slot.language }
  decreases slot.language

  if slot == original { return true }
  if phrase.wordings.has(slot) { return false }
  parent = all.parent(slot.language) else return false
  mirrors(phrase, all, Slot { language: parent, form: slot.form }, original)
}

// Whether a cell's text is a translation of `original`, or of a translation of it, and so on.
spec fn is_made_from(phrase: Phrase, all: Languages, slot: Slot, original: Slot) -> Bool {
  claim if result { original.language < slot.language }
  decreases slot.language

  if phrase.wordings.get(slot) is some(wording) {
    against = wording.against else return false
    return mirrors(phrase, all, against.slot, original)
      or is_made_from(phrase, all, against.slot, original)
  }

  parent = all.parent(slot.language) else return false
  is_made_from(phrase, all, Slot { language: parent, form: slot.form }, original)
}
