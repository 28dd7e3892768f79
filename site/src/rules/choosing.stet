// The choices in a merge's preview: where they start, how they change, and what each would give.
import ./catalog { Place }
import ./cells { Cell }
import ./languages { LanguageId }
import ./merging { Choices, Comparison, Item }
import ./pairing { their_wording }
import ./phrases { Phrase, Slot, Wording }
import ./review

pub table Side | label: Str {
  mine         | "Mine"
  theirs       | "Theirs"
}

// One side's own wording in a cell, and the cell that the grid would then draw.
pub data Candidate { own: Wording?, cell: Cell }

// What a listed cell would be if this side were chosen, and the other choices stayed.
pub fn candidate(comparison: Comparison, choices: Choices, place: Place, side: Side) -> Candidate {
  row = row_with(comparison, choices, place, side)
  Candidate {
    own: row.wordings.get(place.slot),
    cell: cells.at(row, comparison.mine.languages, place.slot),
  }
}

// The text in the source that a listed cell would come from.
pub fn source_text(comparison: Comparison, choices: Choices, place: Place) -> Text {
  row = row_with(comparison, choices, place, side_at(choices, place))
  review.trail(row, comparison.mine.languages, place.slot)[0].text
}

fn row_with(comparison: Comparison, choices: Choices, place: Place, side: Side) -> Phrase {
  var row = comparison.mine.phrases[place.phrase]
  theirs = comparison.theirs.phrases[place.phrase]
  for language, _ in comparison.pairs {
    for form in row.forms(comparison.mine.languages, language) {
      slot = Slot { language, form }
      chosen = if slot == place.slot { side } else { side_at(choices, Place { ..place, slot }) }
      if chosen == :theirs {
        row.set_wording(slot, their_wording(comparison.pairs, theirs, slot))
      }
    }
  }

  row
}

// The differences are in the grid's order, so each is decided after those above it.
pub fn at_start(comparison: Comparison) -> Choices {
  var choices = Choices {}
  for place in comparison.differences {
    if starts_at_theirs(comparison, choices, place) { choices.theirs.add(place) }
  }

  choices
}

fn starts_at_theirs(comparison: Comparison, choices: Choices, place: Place) -> Bool {
  mine = candidate(comparison, choices, place, :mine)
  if mine.own is none { return true }
  if not mine.cell.is_stale() { return false }
  theirs = candidate(comparison, choices, place, :theirs)
  theirs.own is not none and not theirs.cell.is_stale()
}

pub fn side_at(choices: Choices, place: Place) -> Side {
  if choices.theirs.has(place) { :theirs } else { :mine }
}

pub fn choose(edit choices: Choices, place: Place, side: Side) {
  if side == :theirs { choices.theirs.add(place) } else { choices.theirs.swap_remove(place) }
}

pub fn choose_language(
  edit choices: Choices,
  comparison: Comparison,
  language: LanguageId,
  side: Side,
) {
  for place in comparison.differences {
    if place.slot.language == language { choose(edit choices, place, side) }
  }
}

// A language needs the one above it. So ticking one ticks those above it, and unticking one unticks
// those below.
pub fn tick(edit choices: Choices, comparison: Comparison, item: Item, is_ticked: Bool) {
  for other in comparison.additions() {
    if is_ticked and needs(comparison, item, other) { choices.ticked.add(other) }
    if not is_ticked and needs(comparison, other, item) { choices.ticked.swap_remove(other) }
  }
}

fn needs(comparison: Comparison, item: Item, needed: Item) -> Bool {
  (:language(id), :language(above)) = (item, needed) else return item == needed
  comparison.theirs.languages.lineage(id).has(above)
}
