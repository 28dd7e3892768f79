// Saving what someone decided about a cell. Another tab may have changed the table since they saw
// it, and they can only vouch for what they saw.
import ./catalog { Catalog, Place }
import ./cells
import ./fix_meaning
import ./import_meaning { keeps_other_columns }
import ./languages { Languages }
import ./meaning { wording_at }
import ./phrases { Phrase, Slot }
import ./review

// A cell and the rest of its row, as a tab showed them.
pub data Sighting { place: Place, phrase: Phrase, languages: Languages }

pub fn of(table: Catalog, place: Place) -> Sighting? {
  // Every cell of the grid can be saved to, for as long as its table hasn't changed.
  claim if meaning.has_cell(table, place) {
    result is some(seen)
      and seen.is_in(table)
      and seen.place == place
      and table.phrases.get(place.phrase) == seen.phrase
      and seen.languages == table.languages
  }

  Sighting { place, phrase: try table.phrases.get(place.phrase), languages: table.languages }
}

pub fn Sighting.text(self) -> Text { @phrase.shown(@languages, @place.slot) }

// Whether the table still has the cell that was seen. One that has replaced it may have given that
// language's id to another.
pub fn Sighting.is_in(self, table: Catalog) -> Bool {
  id = @place.slot.language
  table.cell(@place) is not none and table.languages.by_id.get(id) == @languages.by_id.get(id)
}

// Gives the cell this text, or clears it. It does nothing if the cell has gone.
pub fn save(edit table: Catalog, seen: Sighting, text: Str) {
  claim if seen.is_in(old table) {
    (wording_at(table, seen.place)?.text else "") == text
  } else {
    identical(table, old table)
  }

  claim keeps_other_columns(old table, table, seen.place.slot.language)
  claim every key, _ in table.phrases { (old table).phrases.has(key) }
  claim every place: Place {
    place == seen.place or wording_at(table, place) == wording_at(old table, place)
  }

  claim if seen.is_in(old table) and text != "" { is_approved_as_seen(table, seen) }

  // A translation of a text that has since been reworded never passes for up to date.
  claim if seen.is_in(old table)
      and text != ""
      and table.phrases.get(seen.place.phrase) is some(now)
      and meaning.reference(seen.phrase, seen.languages, seen.place.slot) is some(original)
      and meaning.shown(now, table.languages, original)
        != meaning.shown(seen.phrase, seen.languages, original) {
    meaning.is_stale(now, table.languages, seen.place.slot)
  }

  if not seen.is_in(table) { return }
  var edited = copy seen.phrase
  edited.write(seen.languages, seen.place.slot, text)
  table.set_wording(seen.place, edited.wordings.get(seen.place.slot))
}

// Whether there's a review to be done here, or an approval that would follow another cell.
pub fn Sighting.can_be_approved(self) -> Bool {
  cells.at(@phrase, @languages, @place.slot).state == :changed
    or review.would_follow_another(@phrase, @languages, @place.slot)
}

// Says that the cell's own wording is still right. It does nothing if someone else has edited or
// approved that since.
pub fn approve(edit table: Catalog, seen: Sighting) {
  // Approving changes nobody's words.
  claim every place: Place {
    wording_at(table, place)?.text == wording_at(old table, place)?.text
  }

  spec wording = seen.phrase.wordings.get(seen.place.slot)
  claim if seen.is_in(old table)
      and wording is not none
      and wording == wording_at(old table, seen.place) {
    is_approved_as_seen(table, seen)
  } else {
    identical(table, old table)
  }

  current = table.phrases.get(seen.place.phrase)?.wordings.get(seen.place.slot) else return
  if seen.phrase.wordings.get(seen.place.slot) == current { save(edit table, seen, seen.text()) }
}

// Whether this text could be a small fix of what was seen.
pub fn Sighting.is_corrected_by(self, text: Str) -> Bool {
  @phrase.wordings.has(@place.slot) and text != "" and text != @text()
}

// Saves a small fix, and returns how many cells it spared a review. It's refused if someone else
// has reworded the cell since: nobody has vouched that this text means the same as theirs.
pub fn fix(edit table: Catalog, seen: Sighting, text: Str) -> Int? {
  spec typo = seen.phrase.wordings.get(seen.place.slot)?.text
  claim (result is not none)
    == (seen.is_in(old table)
      and typo is not none
      and typo == wording_at(old table, seen.place)?.text
      and text != ""
      and typo != text)
  claim if result is none {
    identical(table, old table)
  } else {
    (old table).phrases.get(seen.place.phrase) is some(before)
      and table.phrases.get(seen.place.phrase) is some(after)
      and fix_meaning.was_fixed(before, after, table.languages, seen.place.slot, text)
  }

  // A small fix changes no other cell's own wording.
  claim every place: Place {
    place == seen.place or wording_at(table, place)?.text == wording_at(old table, place)?.text
  }

  // A small fix never gives anyone a new cell to do, in any row.
  claim identical(table.languages, (old table).languages)
  claim every key, after in table.phrases {
    (old table).phrases.get(key) is some(before)
      and after.is_counted == before.is_counted
      and every slot: Slot {
        fix_meaning.is_harmless(before, after, table.languages, text, slot)
      }
  }

  if not seen.is_corrected_by(text) or not seen.is_in(table) { return none }
  current = try table.phrases[seen.place.phrase].wordings.get(seen.place.slot)
  if current.text != seen.text() { return none }
  table.fix(seen.place, text)
}

spec fn is_approved_as_seen(table: Catalog, seen: Sighting) -> Bool {
  table.phrases.get(seen.place.phrase) is some(now)
    and meaning.was_approved(seen.phrase, now, seen.languages, seen.place.slot)
}
