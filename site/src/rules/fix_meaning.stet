// What a small fix means, and the harm that it never does. None of this runs.
import ./languages { Languages }
import ./meaning { is_stale, needs_work, shown }
import ./phrases { Approval, Phrase, Slot, Wording }
import ./promises { mirrors }

// The fixed cell has the text, with the approval that it had. An approval of its former text, there
// or in a cell that inherits it, is now of the corrected one. Everything else stays.
pub spec fn was_fixed(
  before: Phrase,
  after: Phrase,
  all: Languages,
  fixed: Slot,
  text: Str,
) -> Bool {
  text != "" and before.wordings.has(fixed) and every slot: Slot {
    after.wordings.get(slot) == fixed_wording(before, all, fixed, text, slot)
  }
}

pub spec fn fixed_wording(
  before: Phrase,
  all: Languages,
  fixed: Slot,
  text: Str,
  slot: Slot,
) -> Wording? {
  wording = try before.wordings.get(slot)
  if slot == fixed { return Wording { ..wording, text } }
  against = wording.against else return wording
  if mirrors(before, all, against.slot, fixed) and against.text == shown(before, all, fixed) {
    Wording { ..wording, against: Approval { ..against, text } }
  } else {
    wording
  }
}

// The cells that inherit the fixed one show the corrected text, and every other shows what it did.
pub proof fn only_heirs_follow(
  before: Phrase,
  after: Phrase,
  all: Languages,
  fixed: Slot,
  text: Str,
  slot: Slot,
) {
  require was_fixed(before, after, all, fixed, text)
  claim if mirrors(before, all, slot, fixed) {
    shown(after, all, slot) == text and shown(before, all, slot) == shown(before, all, fixed)
  } else {
    shown(after, all, slot) == shown(before, all, slot)
  }

  decreases slot.language

  if all.parent(slot.language) is some(parent) {
    only_heirs_follow(before, after, all, fixed, text, Slot { language: parent, form: slot.form })
  }
}

// Nobody gets a new cell to do or a new mark. Nor is anyone let off a review that was due, unless
// the fix brings back the very text that they approved.
pub spec fn is_harmless(
  before: Phrase,
  after: Phrase,
  all: Languages,
  text: Str,
  slot: Slot,
) -> Bool {
  (if needs_work(after, all, slot) { needs_work(before, all, slot) })
    and (if is_stale(after, all, slot) { is_stale(before, all, slot) })
    and (if needs_work(before, all, slot) and not needs_work(after, all, slot) {
      before.wordings.get(slot)?.against?.text == text
    })
}

pub proof fn does_no_harm(
  before: Phrase,
  after: Phrase,
  all: Languages,
  fixed: Slot,
  text: Str,
  slot: Slot,
) {
  require was_fixed(before, after, all, fixed, text)
  claim is_harmless(before, after, all, text, slot)
  decreases slot.language

  if before.wordings.get(slot)?.against is some(against) {
    only_heirs_follow(before, after, all, fixed, text, against.slot)
    does_no_harm(before, after, all, fixed, text, against.slot)
  } else if all.parent(slot.language) is some(parent) {
    does_no_harm(before, after, all, fixed, text, Slot { language: parent, form: slot.form })
  }
}
