// One row of the table: what each of its cells shows, and which of them are stale.
//
// Only what someone typed is stored, with a copy of the text that it was approved against.
// Inheritance and staleness are worked out from that each time, so no edit has to keep them right.
import json { Json }
import ./fix_meaning
import ./languages { LanguageId, Languages, source_id }
import ./meaning
import ./plurals { Form }
import ./promises

// Where a cell is in its row. A phrase that isn't counted has only the form `other`.
pub data Slot { language: LanguageId, form: Form = :other }

// The cell that a translation was approved against, and what that showed at the time.
pub data Approval { slot: Slot, text: Text }

pub data Wording { text: Text, against: Approval? }

pub type Phrase { pub note: Text, pub is_counted: Bool, pub readonly wordings: Map<Slot, Wording> }
  claim every _, wording in @wordings { not wording.text.is_empty() }
  // Every translation was approved against an earlier language, so approvals never form a circle.
  claim every slot, wording in @wordings {
    match wording.against {
      some(against) => against.slot.language < slot.language
      none => slot.language == source_id
    }
  }

pub Phrase is Json

pub fn Phrase.new(note: Str = "", is_counted: Bool = false) -> Phrase {
  Phrase { note, is_counted, wordings: Map() }
}

pub fn Phrase.described(self, note: Str, is_counted: Bool) -> Phrase {
  Phrase { ..self, note, is_counted }
}

// The cells that this phrase has in one language.
pub fn Phrase.forms(self, all: Languages, language: LanguageId) -> List<Form> {
  claim every form: Form {
    result.has(form) == meaning.is_open(self, all, Slot { language, form })
  }

  if @is_counted { all.at(language).plurals.forms() } else { [:other] }
}

pub fn Phrase.has_cell(self, all: Languages, slot: Slot) -> Bool {
  all.by_id.has(slot.language) and @forms(all, slot.language).has(slot.form)
}

// The cell whose wording shows in this one. That's the cell itself, unless it inherits.
pub fn Phrase.owner(self, all: Languages, slot: Slot) -> Slot {
  claim (result == slot) == (@wordings.has(slot) or all.parent(slot.language) is none)
  claim @wordings.has(result) or all.parent(result.language) is none
  claim meaning.shown(self, all, result) == meaning.shown(self, all, slot)
  claim every original, _ in @wordings {
    (result == original) == promises.mirrors(self, all, slot, original)
  }

  var at = slot
  while not @wordings.has(at) {
    invariant every original, _ in @wordings {
      promises.mirrors(self, all, at, original) == promises.mirrors(self, all, slot, original)
    }

    at.language = all.parent(at.language) else break
  }

  at
}

// The text that a cell shows, which is empty if it's missing.
pub fn Phrase.shown(self, all: Languages, slot: Slot) -> Text {
  claim result == meaning.shown(self, all, slot)

  wording = @wordings.get(@owner(all, slot)) else return ""
  wording.text
}

// The first cell on the way to the source whose approval no longer matches. It's this cell if the
// text that it was approved against has changed, and it's none unless this cell is stale.
pub fn Phrase.stale_at(self, all: Languages, slot: Slot) -> Slot? {
  claim (result is not none) == meaning.is_stale(self, all, slot)
  claim if result is some(cause) { meaning.has_changed(self, all, cause) }
  claim if meaning.has_changed(self, all, slot) { result == slot }

  var at = slot
  loop {
    invariant meaning.is_stale(self, all, at) == meaning.is_stale(self, all, slot)

    if @wordings.get(at) is some(wording) {
      against = try wording.against
      if @shown(all, against.slot) != against.text { return at }
      at = against.slot
    } else {
      at.language = try all.parent(at.language)
    }
  }
}

// The cell that a translator works from, which is none in the source. A language in between that
// has no text yet is passed over, or a translation that was made meanwhile would never go stale.
pub fn Phrase.reference(self, all: Languages, slot: Slot) -> Slot? {
  claim result == meaning.reference(self, all, slot)
  claim (result is none) == (slot.language == source_id)
  claim if result is some(found) { found.language < slot.language }
  claim if result is some(found) {
    found.language == source_id or meaning.shown(self, all, found) != ""
  }

  if slot.language == source_id { return none }
  rule = all.at(slot.language).plurals
  var language = slot.language
  loop {
    invariant meaning.reference_above(self, all, slot, language)
      == meaning.reference(self, all, slot)

    language = all.upstream(language) else panic("there's no such language")
    candidate = Slot { language, form: rule.original_form(slot.form, all.at(language).plurals) }
    if language == source_id or @shown(all, candidate) != "" { return candidate }
  }
}

// Gives a cell its own wording, approved against its reference as that is now. An empty text takes
// the wording away, so a regional cell inherits again.
pub fn Phrase.write(edit self, all: Languages, slot: Slot, text: Str) {
  claim promises.differ_only_at(old self, self, slot)
  claim @note == old @note and @is_counted == old @is_counted
  claim if text == "" { not @wordings.has(slot) } else { meaning.shown(self, all, slot) == text }
  claim if text != "" { meaning.was_approved(old self, self, all, slot) }

  // Editing a parent never overwrites regional wording, or any other.
  claim every other, wording in old @wordings {
    other == slot or meaning.shown(self, all, other) == wording.text
  }

  // A translation that was just written is stale only if what it was made from is.
  claim if text != "" and (old self).reference(all, slot) is some(reference) {
    meaning.is_stale(self, all, slot) == meaning.is_stale(old self, all, reference)
  }

  if text == "" {
    _ = @wordings.swap_remove(slot)
    return
  }

  spec before = self
  against = @reference(all, slot).map(found => Approval { slot: found, text: @shown(all, found) })
  @wordings[slot] = Wording { text, against }
  if against is some(approval) {
    proof promises.upstream_is_untouched(before, self, all, slot, approval.slot)
  }
}

// Whether a wording was approved against the text that `original` has now, there or in a cell that
// inherits it.
fn Phrase.is_up_to_date_with(self, all: Languages, wording: Wording, original: Slot) -> Bool {
  wording.against is some(against)
    and @owner(all, against.slot) == original
    and @shown(all, against.slot) == against.text
}

// A small fix corrects a cell's own text, and the copies of it that its translations keep. It
// returns how many of the grid's cells that spares a review.
pub fn Phrase.fix(edit self, all: Languages, slot: Slot, text: Str) -> Int {
  require text != "" and @wordings.has(slot)
  claim fix_meaning.was_fixed(old self, self, all, slot, text)
  claim @note == old @note and @is_counted == old @is_counted
  claim every other: Slot { fix_meaning.is_harmless(old self, self, all, text, other) }

  before = copy self
  var spared = 0
  for other, edit wording in @wordings {
    invariant every cell: Slot {
      @wordings.get(cell)
        == if _rest.has(cell) {
          before.wordings.get(cell)
        } else {
          fix_meaning.fixed_wording(before, all, slot, text, cell)
        }
    }

    if other == slot { wording.text = text }
    if before.is_up_to_date_with(all, wording, slot) and edit wording.against is some(against) {
      against.text = text
      if before.has_cell(all, other) { spared += 1 }
    }
  }

  prove every other: Slot { fix_meaning.is_harmless(before, self, all, text, other) } by {
    fix_meaning.does_no_harm(before, self, all, slot, text, other)
  }

  spared
}

// Gives a cell a wording whose approval was made elsewhere, or takes its own away.
pub fn Phrase.set_wording(edit self, slot: Slot, given: Wording?) {
  require given?.text != ""
  require match given?.against {
    some(against) => against.slot.language < slot.language
    none => given is none or slot.language == source_id
  }

  claim @wordings.get(slot) == given
  claim promises.differ_only_at(old self, self, slot)
  claim @note == old @note and @is_counted == old @is_counted

  match given {
    some(wording) => @wordings[slot] = wording
    none => _ = @wordings.swap_remove(slot)
  }
}

pub fn Phrase.forget(edit self, language: LanguageId) {
  claim every slot: Slot {
    @wordings.get(slot) == if slot.language == language { none } else { (old @wordings).get(slot) }
  }

  @wordings.retain((slot, _) => slot.language != language)
}
