// A cell as the grid draws it.
import ./languages { LanguageId, Languages }
import ./meaning
import ./phrases { Phrase, Slot }
import ./plurals { Form }

// A stale cell is `changed` if the text that it was approved against has changed. It's `waiting` if
// that text is the same but is itself stale, so the work to be done is in another language.
pub type State = current | missing | changed | waiting

pub data Cell { key slot: Slot, text: Text, is_inherited: Bool, state: State }

pub fn Cell.is_stale(self) -> Bool { @state is :changed | :waiting }

// Whether there's something to do in this cell itself, and not in one that it depends on.
pub fn Cell.needs_work(self) -> Bool { not @is_inherited and @state is :missing | :changed }

pub fn at(phrase: Phrase, all: Languages, slot: Slot) -> Cell {
  claim result.slot == slot and result.text == meaning.shown(phrase, all, slot)
  claim result.is_stale() == meaning.is_stale(phrase, all, slot)
  claim (result.state == :changed) == meaning.has_changed(phrase, all, slot)
  claim (result.state == :missing) == (result.text == "")
  claim result.is_inherited
    == (not phrase.wordings.has(slot) and all.parent(slot.language) is not none)

  text = phrase.shown(all, slot)
  state: State = match phrase.stale_at(all, slot) {
    some(cause) if cause == slot => :changed
    some(_) => :waiting
    none if text == "" => :missing
    none => :current
  }

  Cell { slot, text, is_inherited: phrase.owner(all, slot) != slot, state }
}

// A phrase's cells in one language, which is one for each plural form if it's counted.
pub fn in_language(phrase: Phrase, all: Languages, language: LanguageId) -> List<Cell> {
  claim every form: Form {
    result.any(cell => cell.slot == Slot { language, form })
      == meaning.is_open(phrase, all, Slot { language, form })
  }

  phrase.forms(all, language).map(form => at(phrase, all, Slot { language, form }))
}
