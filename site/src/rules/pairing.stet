// Two copies of a table can number their languages differently, and a wording names its original
// by number. So one has to be renumbered before it's compared or taken.
import ./languages { LanguageId }
import ./phrases { Approval, Phrase, Slot, Wording }

// Their id for each of my languages that's merged.
pub type Pairs = Map<LanguageId, LanguageId>

// What their phrase has in one of my cells, with its approval in my numbering.
pub fn their_wording(pairs: Pairs, theirs: Phrase, slot: Slot) -> Wording? {
  claim pairs.get(slot.language) is some(id)
    and is_renumbered(pairs, result, theirs.wordings.get(Slot { ..slot, language: id }))

  wording = try theirs.wordings.get(Slot { ..slot, language: pairs[slot.language] })
  against = wording.against else return wording
  language =
    my_id(pairs, against.slot.language) else panic("what's above a merged language is merged")
  Wording { ..wording, against: Approval { ..against, slot: Slot { ..against.slot, language } } }
}

spec fn is_renumbered(pairs: Pairs, mine: Wording?, theirs: Wording?) -> Bool {
  against = mine?.against else return mine == theirs
  language = pairs.get(against.slot.language) else return false
  mine?.text == theirs?.text
    and theirs?.against == Approval { ..against, slot: Slot { ..against.slot, language } }
}

pub fn my_id(pairs: Pairs, their_id: LanguageId) -> LanguageId? {
  claim if result is some(id) { pairs.get(id) == their_id }

  for mine, theirs in pairs {
    if theirs == their_id { return mine }
  }

  none
}
