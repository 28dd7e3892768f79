// One language as a JSON file, with its plural forms named as i18next names them.
import json
import ./catalog { Catalog }
import ./export_meaning {
  has_cell, has_only_cells, has_row, is_entry, matches_grid, name_has_one_text,
}
import ./languages { LanguageId }
import ./meaning
import ./phrases { Slot }

// Exported text matches what the grid shows, character for character.
pub fn file_of(table: Catalog, language: LanguageId) -> Text {
  claim json.try_decode<Map<Text, Text>>(result) is some(texts)
    and matches_grid(texts, table, language)

  json.pretty(json.encode(texts_of(table, language))) + "\n"
}

pub fn texts_of(table: Catalog, language: LanguageId) -> Map<Text, Text> {
  claim matches_grid(result, table, language)

  var texts = Map<Text, Text>()
  for key, _ in table.phrases {
    invariant every done, _ in table.phrases {
      _rest.has(done) or has_row(texts, table, done, language)
    }

    add_row(edit texts, table, key, language)
  }

  texts
}

fn add_row(edit texts: Map<Text, Text>, table: Catalog, key: Str, language: LanguageId) {
  proved require has_only_cells(texts, table, language)
  claim has_only_cells(texts, table, language) and has_row(texts, table, key, language)
  claim every name, text in old texts { texts.get(name) == text }

  phrase = table.phrases.get(key) else return
  forms = phrase.forms(table.languages, language)
  for i, form in forms {
    invariant has_only_cells(texts, table, language)
    invariant every name, text in old texts { texts.get(name) == text }
    invariant every done in forms[..i] {
      has_cell(texts, table, key, Slot { language, form: done })
    }

    text = phrase.shown(table.languages, Slot { language, form })
    if text == "" { continue }
    name: Text = if phrase.is_counted { "{key}{form.suffix}" } else { key }
    prove is_entry(name, text, table, key, Slot { language, form })
    proof name_has_one_text(texts, name, text, table, key, Slot { language, form })
    texts[name] = text
  }
}
