// Two copies of a table can number their languages differently, and a wording names its original
// by number. So one has to be renumbered before it's compared or taken.
import ./languages { LanguageId }
import ./phrases { Approval, Phrase, Slot, Wording }

// Their id for each of my languages that's merged.
pub type Pairs = Map<LanguageId, LanguageId>

// What their phrase has in one of my cells, with its approval in my numbering.
pub fn their_wording(pairs: Pairs, theirs: Phrase, slot: Slot) -> Wording? {
  wording = try theirs.wordings.get(Slot { ..slot, language: pairs[slot.language] })
  against = wording.against else return wording
  language =
    my_id(pairs, against.slot.language) else panic("what's above a merged language is merged")
  Wording { ..wording, against: Approval { ..against, slot: Slot { ..against.slot, language } } }
}

pub fn my_id(pairs: Pairs, their_id: LanguageId) -> LanguageId? {
  for mine, theirs in pairs {
    if theirs == their_id { return mine }
  }

  none
}
