// What it means for an export to match the grid: it has every text that a language's column shows,
// each under its cell's name, and nothing else. None of this runs.
import ./catalog { Catalog }
import ./languages { LanguageId }
import ./meaning
import ./phrases { Slot }
import ./plurals { Form }

pub spec fn matches_grid(texts: Map<Text, Text>, table: Catalog, language: LanguageId) -> Bool {
  has_only_cells(texts, table, language)
    and every key, _ in table.phrases { has_row(texts, table, key, language) }
}

// Whether this is a cell's name, and the text that it shows.
pub spec fn is_entry(name: Str, text: Str, table: Catalog, key: Str, slot: Slot) -> Bool {
  phrase = table.phrases.get(key) else return false
  is_named = if phrase.is_counted {
    name.strip_suffix(slot.form.suffix) == key
  } else {
    name == key
  }

  is_named and shows_text(table, key, slot) and text == meaning.shown(phrase, table.languages, slot)
}

spec fn shows_text(table: Catalog, key: Str, slot: Slot) -> Bool {
  phrase = table.phrases.get(key) else return false
  meaning.is_open(phrase, table.languages, slot)
    and meaning.shown(phrase, table.languages, slot) != ""
}

pub spec fn has_only_cells(texts: Map<Text, Text>, table: Catalog, language: LanguageId) -> Bool {
  every name, text in texts {
    any key, _ in table.phrases {
      any form: Form { is_entry(name, text, table, key, Slot { language, form }) }
    }
  }
}

pub spec fn has_row(
  texts: Map<Text, Text>,
  table: Catalog,
  key: Str,
  language: LanguageId,
) -> Bool {
  every form: Form { has_cell(texts, table, key, Slot { language, form }) }
}

pub spec fn has_cell(texts: Map<Text, Text>, table: Catalog, key: Str, slot: Slot) -> Bool {
  not shows_text(table, key, slot)
    or any name, text in texts { is_entry(name, text, table, key, slot) }
}

// Adding one cell's text never replaces another's.
pub proof fn name_has_one_text(
  texts: Map<Text, Text>,
  name: Str,
  text: Str,
  table: Catalog,
  key: Str,
  slot: Slot,
) {
  require has_only_cells(texts, table, slot.language) and is_entry(name, text, table, key, slot)
  claim not texts.has(name) or texts.get(name) == text

  found = texts.get(name) else return
  prove every other, _ in table.phrases {
    every form: Form {
      found == text or not is_entry(name, found, table, other, Slot { ..slot, form })
    }
  } by {
    one_suffix_fits(name, slot.form, form)
  }
}

proof fn one_suffix_fits(name: Str, a: Form, b: Form) {
  claim a == b or name.strip_suffix(a.suffix) is none or name.strip_suffix(b.suffix) is none
}
